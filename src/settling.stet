// Decides which year each beam is given, and whether it's settled. The report's lines on groups,
// the count that follows them and the list all come from here, so they can't disagree.
import ./confidence { Verdict }
import ./dating { Dating, Finding }
import ./felling { Felling, Outer, felling }
import ./lineup { Member }
import ./together { Barn, DatedGroup }

// Why a year isn't settled.
pub type Doubt =
  | recount
  | too_close
  | weak
  | weak_and_close
  | disagreement  // The group would be clear, but one of its beams has another clear date.
  | beyond        // The group is clear, but this beam shares too few rings with its chronology.

table doubt_of(verdict: Verdict) -> Doubt? {
  :clear          => none
  :recount(_)     => :recount
  :too_close      => :too_close
  :weak           => :weak
  :weak_and_close => :weak_and_close
}

// It's settled if there's no doubt.
pub data Date { last_ring: Int, outer: Outer, doubt: Doubt? }

pub fn Date.felled(self) -> Felling { felling(@last_ring, @outer) }

// What a beam's own match says.
pub fn date_alone(finding: Finding, outer: Outer) -> Date? {
  claim (result is none) == (finding is not :scored(_))
  claim if finding is :scored(dating) and result is some(date) {
    date.last_ring == dating.best.last_ring
      and date.outer == outer
      and (date.doubt is none) == (dating.verdict is :clear)
  }

  :scored(dating) = finding else return none
  date_for(dating, outer)
}

pub fn date_for(dating: Dating, outer: Outer) -> Date {
  Date { last_ring: dating.best.last_ring, outer, doubt: doubt_of(dating.verdict) }
}

// What a group says about one of its beams. `own` has what every beam got alone.
pub fn date_from_group(dated: DatedGroup, member: Member, own: [Finding], outer: Outer) -> Date? {
  claim (result is none) == (dated.finding is not :scored(_))
  claim if result is some(date) {
    dated.puts(member, date.last_ring)
      and date.outer == outer
      and (date.doubt is none) == (dated.is_clear(own) and not dated.only_links(member, own))
      and (date.doubt is some(:beyond)) == dated.only_links(member, own)
  }

  :scored(dating) = dated.finding else return none
  doubt: Doubt? = if dating.verdict is not :clear {
    doubt_of(dating.verdict)
  } else if not dissenters(dated, own).is_empty() {
    :disagreement
  } else if dated.beyond.has(member.beam) and own[member.beam].clear_year() is none {
    :beyond
  } else {
    none
  }

  Date { last_ring: year_of(dated, member, dating.best.last_ring), outer, doubt }
}

// The beams whose own clear dates keep a group from being clear, as they were given.
pub fn dissenters(dated: DatedGroup, own: [Finding]) -> List<Size> {
  claim dated.is_clear(own) == (dated.finding.clear_year() is not none and result.is_empty())

  last_ring = dated.finding.clear_year() else return []
  dated.group.lineup.members
    .filter(member => {
      own[member.beam].clear_year() is some(year) and year != year_of(dated, member, last_ring)
    })
    .map(member => member.beam)
}

// The year of a member's last ring, if the group's is this one.
fn year_of(dated: DatedGroup, member: Member, last_ring: Int) -> Int {
  last_ring - (dated.group.lineup.rings() - member.last_ring)
}

// Returns the date that each beam ends up with. `outers` has every beam's outer rings.
pub fn final_dates(barn: Barn, outers: [Outer]) -> List<Date?> {
  require outers.size == barn.own.size
  claim result.size == outers.size

  // Only a beam's own match or a clear group settles a year, and no group replaces a clear one.
  claim every beam, date in result {
    if date is some(known) {
      known.outer == outers[beam] and if known.doubt is none { barn.settles(beam, known.last_ring) }
    }
  }

  claim every beam, own in barn.own {
    if own.clear_year() is some(year) { result[beam] is some(known) and known.last_ring == year }
  }

  var dates = List.filled_by(outers.size, beam => date_alone(barn.own[beam], outers[beam]))
  for dated in barn.groups {
    for member in dated.group.lineup.members {
      dates[member.beam] = final_date(dated, member, barn.own, outers[member.beam])
    }
  }

  dates
}

// A beam keeps its own clear year, which a group that settles its beams' years has anyway. Any
// other beam takes its group's date, if the group has one.
fn final_date(dated: DatedGroup, member: Member, own: [Finding], outer: Outer) -> Date? {
  alone = own[member.beam]
  last_ring = alone.clear_year()
    else return date_from_group(dated, member, own, outer) else date_alone(alone, outer)
  is_dissenter = dissenters(dated, own).has(member.beam)
  Date { last_ring, outer, doubt: if is_dissenter { :disagreement } else { none } }
}

pub fn settled_count(dates: [Date?]) -> Int {
  dates.count(date => date is some(known) and known.doubt is none)
}
