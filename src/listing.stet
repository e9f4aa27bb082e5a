// Decides which felling year each beam is listed by, and puts the list in order.
import parallel
import ./confidence { Verdict }
import ./dating { Archive, Finding }
import ./felling { Felling, Outer, felling }
import ./lineup { Member }
import ./packing { PackedBeam }
import ./rough { team_size }
import ./screen { Survey }
import ./together { Barn, DatedGroup }

// Why a year isn't settled.
pub type Doubt = recount | too_close | weak | weak_and_close | disagreement | beyond

table doubt_of(verdict: Verdict) -> Doubt? {
  :clear          => none
  :recount(_)     => :recount
  :too_close      => :too_close
  :weak           => :weak
  :weak_and_close => :weak_and_close
}

// It's settled if there's no doubt.
pub data Date { last_ring: Int, outer: Outer, doubt: Doubt? }

pub fn Date.felled(self) -> Felling { felling(@last_ring, @outer) }

fn date_alone(finding: Finding, outer: Outer) -> Date? {
  claim (result is none) == (finding is not :scored(_))
  claim if finding is :scored(dating) and result is some(date) {
    date.last_ring == dating.best.last_ring
      and date.outer == outer
      and (date.doubt is none) == (dating.verdict is :clear)
  }

  :scored(dating) = finding else return none
  Date { last_ring: dating.best.last_ring, outer, doubt: doubt_of(dating.verdict) }
}

// Dates each beam. Large batches make better teams, but there have to be enough for every core.
pub fn dates_alone(beams: [PackedBeam], archive: Archive) -> List<Date?> {
  size = (beams.size / 32).clamp(1, 256).round_up(team_size)
  batches = parallel.filled_by(beams.size.ceil_div(size), number => {
    batch = beams[number * size..].first_items(size)
    var survey = Survey()
    found = archive.date(batch, edit survey)
    List.filled_by(batch.size, at => date_alone(found[at], batch[at].outer))
  })

  batches.flat_map(dates => dates)
}

// Returns a date for each beam. `outers` has every beam's outer rings.
pub fn dates_together(barn: Barn, outers: [Outer]) -> List<Date?> {
  require outers.size == barn.own.size
  claim result.size == outers.size

  // The list settles no year that the report doesn't, and no group replaces a beam's own clear one.
  claim every beam, date in result {
    if date is some(known) {
      known.outer == outers[beam] and if known.doubt is none { barn.settles(beam, known.last_ring) }
    }
  }

  claim every beam, own in barn.own {
    if own.clear_year() is some(year) { result[beam] is some(known) and known.last_ring == year }
  }

  var dates = List.filled_by(outers.size, beam => date_alone(barn.own[beam], outers[beam]))
  for dated in barn.groups {
    for member in dated.group.lineup.members {
      dates[member.beam] = date_in_group(dated, member, barn.own, outers[member.beam])
    }
  }

  dates
}

fn date_in_group(dated: DatedGroup, member: Member, own: [Finding], outer: Outer) -> Date? {
  // No group replaces a clear date. One that settles its beams' years has the same one anyway.
  if own[member.beam].clear_year() is some(last_ring) {
    is_disputed = dated.dissenters(own).has(member.beam)
    return Date { last_ring, outer, doubt: if is_disputed { :disagreement } else { none } }
  }

  match dated.date_of(member, own) {
    :settled(last_ring) => Date { last_ring, outer, doubt: none }
    :beyond(last_ring) => Date { last_ring, outer, doubt: :beyond }
    :only_if(last_ring) => Date { last_ring, outer, doubt: doubt_about(dated) }
    :not_dated => date_alone(own[member.beam], outer)
  }
}

// Why a group that was scored settles nothing.
fn doubt_about(dated: DatedGroup) -> Doubt {
  if dated.finding is :scored(dating) and doubt_of(dating.verdict) is some(doubt) { return doubt }
  :disagreement
}

spec fn Date.felling_year(self) -> Int {
  if @outer is :missing(lost) { @last_ring + lost } else { @last_ring }
}

// The oldest felling is first, and beams with no date are last. Ties stay as they were given.
spec fn goes_before(dates: [Date?], first: Int, second: Int) -> Bool {
  match (dates.get(first), dates.get(second)) {
    (some(some(one)), some(some(other))) => one.felling_year() < other.felling_year()
      or (one.felling_year() == other.felling_year() and first < second)
    (some(some(_)), some(none)) => true
    (some(none), some(none)) => first < second
    else => false
  }
}

// Returns the beams' positions, in the order of their lines.
pub fn order(dates: [Date?]) -> List<Size> {
  claim result.size == dates.size
  claim every beam in 0..dates.size { result.count(each => each == beam) == 1 }
  claim every later in 0..result.size {
    every earlier in 0..later { goes_before(dates, result[earlier], result[later]) }
  }

  List.filled_by(dates.size, at => Size(at)).sorted_by(beam => sort_key(dates[beam]))
}

fn sort_key(date: Date?) -> (Bool, Int) {
  if date is some(known) { (false, known.felled().year()) } else { (true, 0) }
}

// The latest felling year that's settled.
pub fn latest(dates: [Date?]) -> Felling? {
  claim if result is some(felled) {
    any date in dates {
      date is some(known) and known.doubt is none and known.felling_year() == felled.year()
    }
  }

  claim every date in dates {
    if date is some(known) and known.doubt is none {
      result is some(felled) and known.felling_year() <= felled.year()
    }
  }

  // It's never given as exact while a settled beam has missing rings, since that may be the later.
  claim every date in dates {
    if date is some(known) and known.doubt is none and result is some(:after_growing(_)) {
      known.outer is :bark
    }
  }

  claim if result is some(:no_earlier_than(_)) {
    any date in dates {
      date is some(known) and known.doubt is none and known.outer is :missing(_)
    }
  }

  fellings = dates.filter_map(date => if date is some(known) and known.doubt is none {
    known.felled()
  } else {
    none
  })

  year = (try fellings.max_by(felled => felled.year())).year()
  if fellings.any(felled => felled is :no_earlier_than(_)) {
    :no_earlier_than(year)
  } else {
    :after_growing(year)
  }
}
