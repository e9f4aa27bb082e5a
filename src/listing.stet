// Decides which felling year each beam is listed by, and puts the list in order.
import ./confidence { Verdict }
import ./dating { Finding }
import ./felling { Felling, Outer, felling }

// Why a year isn't settled.
pub type Doubt = recount | too_close | weak | weak_and_close

table doubt_of(verdict: Verdict) -> Doubt? {
  :clear          => none
  :recount(_)     => :recount
  :too_close      => :too_close
  :weak           => :weak
  :weak_and_close => :weak_and_close
}

// It's settled if there's no doubt.
pub data Date { last_ring: Int, outer: Outer, doubt: Doubt? }

pub fn Date.felled(self) -> Felling { felling(@last_ring, @outer) }

pub fn date_alone(finding: Finding, outer: Outer) -> Date? {
  :scored(dating) = finding else return none
  Date { last_ring: dating.best.last_ring, outer, doubt: doubt_of(dating.verdict) }
}

// Returns the beams' positions, with the oldest felling first and those with no date last. The sort
// is stable, so ties stay as they were given.
pub fn order(dates: [Date?]) -> List<Size> {
  List.filled_by(dates.size, at => Size(at)).sorted_by(beam => sort_key(dates[beam]))
}

fn sort_key(date: Date?) -> (Bool, Int) {
  if date is some(known) { (false, known.felled().year()) } else { (true, 0) }
}

// The latest felling that's settled. Within a year, a beam with missing rings counts as the later,
// since it may be.
pub fn latest(dates: [Date?]) -> Felling? {
  dates
    .filter_map(date => if date is some(known) and known.doubt is none {
      known.felled()
    } else {
      none
    })
    .max_by(felled => (felled.year(), felled is :no_earlier_than(_)))
}
