// Decides which felling year each beam is listed by, and puts the list in order.
import parallel
import ./confidence { Verdict }
import ./dating { Archive, Finding }
import ./felling { Felling, Outer, felling }
import ./lineup { Member }
import ./packing { PackedBeam }
import ./rough { team_size }
import ./screen { Survey }
import ./together { Barn, DatedGroup }

// Why a year isn't settled.
pub type Doubt = recount | too_close | weak | weak_and_close | disagreement

table doubt_of(verdict: Verdict) -> Doubt? {
  :clear          => none
  :recount(_)     => :recount
  :too_close      => :too_close
  :weak           => :weak
  :weak_and_close => :weak_and_close
}

// It's settled if there's no doubt.
pub data Date { last_ring: Int, outer: Outer, doubt: Doubt? }

pub fn Date.felled(self) -> Felling { felling(@last_ring, @outer) }

fn date_alone(finding: Finding, outer: Outer) -> Date? {
  :scored(dating) = finding else return none
  Date { last_ring: dating.best.last_ring, outer, doubt: doubt_of(dating.verdict) }
}

// Dates each beam. Large batches make better teams, but there have to be enough for every core.
pub fn dates_alone(beams: [PackedBeam], archive: Archive) -> List<Date?> {
  size = (beams.size / 32).clamp(1, 256).round_up(team_size)
  batches = parallel.filled_by(beams.size.ceil_div(size), number => {
    batch = beams[number * size..].first_items(size)
    var survey = Survey()
    found = archive.date(batch, edit survey)
    List.filled_by(batch.size, at => date_alone(found[at], batch[at].outer))
  })

  batches.flat_map(dates => dates)
}

// Returns a date for each beam. `outers` has every beam's outer rings.
pub fn dates_together(barn: Barn, outers: [Outer]) -> List<Date?> {
  require outers.size == barn.own.size

  var dates = List.filled_by(outers.size, beam => date_alone(barn.own[beam], outers[beam]))
  for dated in barn.groups {
    for member in dated.group.lineup.members {
      dates[member.beam] = date_in_group(dated, member, barn.own, outers[member.beam])
    }
  }

  dates
}

fn date_in_group(dated: DatedGroup, member: Member, own: [Finding], outer: Outer) -> Date? {
  // No group replaces a clear date. One that settles its beams' years has the same one anyway.
  if own[member.beam].clear_year() is some(last_ring) {
    is_disputed = dated.dissenters(own).has(member.beam)
    return Date { last_ring, outer, doubt: if is_disputed { :disagreement } else { none } }
  }

  match dated.date_of(member, own) {
    :settled(last_ring) => Date { last_ring, outer, doubt: none }
    :only_if(last_ring) => Date { last_ring, outer, doubt: doubt_about(dated) }
    :not_dated => date_alone(own[member.beam], outer)
  }
}

// Why a group that was scored settles nothing.
fn doubt_about(dated: DatedGroup) -> Doubt {
  if dated.finding is :scored(dating) and doubt_of(dating.verdict) is some(doubt) { return doubt }
  :disagreement
}

// Returns the beams' positions, with the oldest felling first and those with no date last. The sort
// is stable, so ties stay as they were given.
pub fn order(dates: [Date?]) -> List<Size> {
  List.filled_by(dates.size, at => Size(at)).sorted_by(beam => sort_key(dates[beam]))
}

fn sort_key(date: Date?) -> (Bool, Int) {
  if date is some(known) { (false, known.felled().year()) } else { (true, 0) }
}

// The latest felling that's settled. Within a year, a beam with missing rings counts as the later,
// since it may be.
pub fn latest(dates: [Date?]) -> Felling? {
  dates
    .filter_map(date => if date is some(known) and known.doubt is none {
      known.felled()
    } else {
      none
    })
    .max_by(felled => (felled.year(), felled is :no_earlier_than(_)))
}
