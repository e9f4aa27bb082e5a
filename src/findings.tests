// Made-up findings and dates, for tests of what's done with them.
import ./confidence { Verdict }
import ./dating { Dating, Finding }
import ./felling { Outer }
import ./grouping { Group }
import ./lineup { Lineup }
import ./miscount { Miscount }
import ./ranking { Candidate }
import ./settling { Date, Doubt }
import ./together { Barn, DatedGroup }

pub const recount = Verdict.recount(Miscount { slip: :overlooked, ring: 9 })

pub fn scored(verdict: Verdict, last_ring: Int) -> Finding {
  best = Candidate { last_ring, chronology: 0, shared_rings: 50, correlation: 0.7, t_value: 7.0 }
  :scored(Dating { best, runners_up: [], tries: 1, luck: 0.0, verdict })
}

// The first three beams end at the group's rings 10, 13 and 12, and any others are outside it.
pub fn barn_of(finding: Finding, own: [Finding], beyond: [Size] = []) -> Barn {
  beams = List.filled(3, List.filled(6, 1.0))
  var lineup = Lineup(beams, 0)
  lineup.add(beams, 1, 13)
  lineup.add(beams, 2, 12)
  Barn { own, groups: [DatedGroup { group: Group { lineup, left_out: [] }, finding, beyond }] }
}

pub fn settled(last_ring: Int, outer: Outer = :bark) -> Date? {
  Date { last_ring, outer, doubt: none }
}

pub fn doubted(last_ring: Int, doubt: Doubt) -> Date? { Date { last_ring, outer: :bark, doubt } }

// What each group says of each of its beams. Here and below, every beam has its bark.
pub fn dates_from_groups(barn: Barn) -> List<Date?> {
  barn.groups.flat_map(dated => {
    dated.group.lineup.members.map(
      member => settling.date_from_group(dated, member, barn.own, :bark)
    )
  })
}

pub fn clear_count(barn: Barn) -> Int {
  settling.settled_count(settling.final_dates(barn, List.filled(barn.own.size, Outer.bark)))
}
