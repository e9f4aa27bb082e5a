// Made-up findings, for tests of what's done with them.
import ./confidence { Verdict }
import ./dating { Dating, Finding }
import ./miscount { Miscount }
import ./ranking { Candidate }

pub const recount = Verdict.recount(Miscount { slip: :overlooked, ring: 9 })

pub fn scored(verdict: Verdict, last_ring: Int) -> Finding {
  best = Candidate { last_ring, chronology: 0, shared_rings: 50, correlation: 0.7, t_value: 7.0 }
  :scored(Dating { best, runners_up: [], tries: 1, luck: 0.0, verdict })
}
