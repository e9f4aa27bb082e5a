// Dates beams against chronologies.
import ./confidence { Rhythm, Verdict }
import ./packing { PackedBeam }
import ./ranking { Candidate, Shortlist }
import ./ranks
import ./rough { team_size }
import ./screen { Survey }
import ./search { Master, Search }
import ./series { edge_rings }
import ./sliding { PairCount, Track }
import ./timbers { Chronology }

// A count of shared rings. Those at the edges have no index, and a score takes three that do.
pub type MinOverlap = Int where 7 <= it < 1 << 32

pub data Dating {
  best: Candidate,
  runners_up: List<Candidate>,
  tries: Int,  // How many positions were scored, in all the chronologies.
  luck: F64,
  verdict: Verdict,
}

pub type Finding = scored(Dating) | too_few_rings | no_pattern | chronologies_too_short

spec fn is_close_behind(other: Candidate, best: Candidate) -> Bool {
  lead = best.t_value - other.t_value
  lead < 1.0 or lead < 0.2 * best.t_value
}

// This is README.md's table of verdicts.
spec fn Dating.follows_the_table(self) -> Bool {
  is_close = @runners_up.first() is some(next) and is_close_behind(next, @best)
  (@verdict is :too_close | :weak_and_close) == is_close
    and (@verdict is :clear | :too_close) == (@luck <= 0.01)
}

spec fn Dating.stands_out(self) -> Bool {
  @luck <= 0.01 and every other in @runners_up {
    other.t_value < @best.t_value and not is_close_behind(other, @best)
  }
}

// What all the beams are dated against.
pub type Archive {
  min_overlap: MinOverlap,
  search: Search,
  rhythms: List<Rhythm>,  // One for each chronology.
}

// `ring_counts` has to include that of every beam that will be dated.
pub fn Archive.new(
  chronologies: [Chronology],
  ring_counts: [Size],
  min_overlap: MinOverlap,
) -> Archive {
  masters = chronologies.map(chronology => Master {
    first_year: chronology.first_year,
    indexes: series.detrend(chronology.widths),
  })

  sizes =
    ring_counts.filter(rings => rings >= min_overlap).map(rings => Size(rings - 2 * edge_rings))
  Archive {
    min_overlap,
    rhythms: masters.map(master => Rhythm(master.indexes)),
    search: Search(masters, sizes, PairCount(min_overlap - 2 * edge_rings)),
  }
}

// Returns a finding for each beam, in order. Beams of similar size are searched for together, so a
// few hundred at once are quickest.
pub fn Archive.date(self, beams: [PackedBeam], edit survey: Survey) -> List<Finding> {
  claim result.size == beams.size
  claim every finding in result {
    if finding is :scored(dating) { dating.follows_the_table() }
  }

  // A date is never called clear while any runner-up is close behind it, or if it could be luck.
  claim every finding in result {
    if finding is :scored(dating) and dating.verdict is :clear { dating.stands_out() }
  }

  var findings = List.filled(beams.size, Finding.too_few_rings)
  var order = List.filled_by(beams.size, at => at).filter(at => beams[at].rings >= @min_overlap)
  order.sort_by_int(at => beams[at].rings)

  // The longest go first, since they need the most room.
  for team in reverse order.chunks(team_size).list() {
    var places = List<Int>(), tracks = List<Track>()
    for at in team {
      indexes = series.detrend(beams[at].widths())
      if series.varies(indexes) {
        places.push(at)
        tracks.push(Track(indexes))
      } else {
        findings[at] = :no_pattern
      }
    }

    for member, shortlist in @search.best_years(tracks, edit survey) {
      findings[places[member]] = @judge(tracks[member].indexes(), shortlist)
    }
  }

  findings
}

fn Archive.judge(self, indexes: [F64], shortlist: Shortlist) -> Finding {
  claim if result is :scored(dating) { dating.follows_the_table() }
  claim if result is :scored(dating) and dating.verdict is :clear { dating.stands_out() }

  best = shortlist.candidates.first() else return :chronologies_too_short
  runners_up = shortlist.candidates[1..]

  tries = @search.tries(indexes.size)
  luck = @luck(indexes, best, tries)
  verdict = confidence.verdict(best.t_value, runners_up.first()?.t_value, luck)
  :scored(Dating { best, runners_up, tries, luck, verdict })
}

// A correlation can rest on a few extreme years, so the match has to beat luck by its ranks too.
fn Archive.luck(self, indexes: [F64], best: Candidate, tries: Int) -> F64 {
  (rings, years) = @search.compared(indexes, best)
  by_rank = ranks.agreement(rings, years)
  worth = confidence.independent_pairs(rings.size, Rhythm(indexes), @rhythms[best.chronology])
  confidence.luck(min(best.correlation, by_rank), worth, tries)
}
