// Dates beams against chronologies.
import parallel
import ./confidence { Verdict }
import ./ranking { Candidate, Shortlist, TValue }
import ./series { edge_rings }
import ./sliding { PairCount, Score, Track }
import ./timbers { Beam, Chronology }

// A count of shared rings. Those at the edges have no index, and a score takes three that do.
pub type MinOverlap = Int where 7 <= it < 1 << 32

pub data Dating {
  best: Candidate,
  runners_up: List<Candidate>,
  tries: Int,  // How many positions were scored, in all the chronologies.
  luck: F64,
  verdict: Verdict,
}

pub type Finding = scored(Dating) | too_few_rings | no_pattern | chronologies_too_short

// A chronology that's ready for any number of beams.
type Reference { first_year: i32, track: Track }

// Returns a finding for each beam, in order.
pub fn date_all(
  beams: [Beam],
  chronologies: [Chronology],
  min_overlap: MinOverlap,
) -> List<Finding> {
  references = chronologies.map(chronology => Reference {
    first_year: chronology.first_year,
    track: Track(series.detrend(chronology.widths)),
  })

  parallel.map(beams, beam => date(beam, references, min_overlap))
}

fn date(beam: Beam, references: [Reference], min_overlap: MinOverlap) -> Finding {
  // A date is never called clear while a runner-up is close behind it.
  claim if result is :scored(dating) and dating.verdict is :clear {
    every other in dating.runners_up { dating.best.t_value > other.t_value }
      and if dating.runners_up.first() is some(next) {
        not (dating.best.t_value - next.t_value < 1.0)
      }
  }

  if beam.widths.size < min_overlap { return :too_few_rings }
  indexes = series.detrend(beam.widths)
  if not series.varies(indexes) { return :no_pattern }

  (shortlist, tries) = search(Track(indexes), references, PairCount(min_overlap - 2 * edge_rings))
  best = shortlist.candidates.first() else return :chronologies_too_short
  runners_up = shortlist.candidates[1..]

  pairs = best.shared_rings - 2 * edge_rings
  worth = confidence.independent_pairs(pairs, indexes, references[best.chronology].track.indexes())
  luck = confidence.luck(best.correlation, worth, tries)
  verdict = confidence.verdict(best.t_value, runners_up.first()?.t_value, luck)
  :scored(Dating { best, runners_up, tries, luck, verdict })
}

// Returns the best years, and the number of positions that were scored.
fn search(beam: Track, references: [Reference], min_pairs: PairCount) -> (Shortlist, Int) {
  rings = beam.size() + 2 * edge_rings
  var shortlist = Shortlist(), tries = 0
  for chronology, reference in references {
    sliding.slide(beam, reference.track, min_pairs, score => {
      tries += 1
      if not shortlist.shuts_out(score.t_value) {
        // Both series lost the same number of rings at the start, so a shift counts rings too.
        last_ring = reference.first_year + score.shift + rings - 1
        shortlist.offer(candidate(score, last_ring, chronology))
      }
    })
  }

  (shortlist, tries)
}

fn candidate(score: Score, last_ring: Int, chronology: Size) -> Candidate {
  Candidate {
    last_ring,
    chronology,
    shared_rings: score.pairs + 2 * edge_rings,
    correlation: score.correlation,
    t_value: TValue(score.t_value),
  }
}
