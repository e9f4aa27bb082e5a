// Whether a match rests only on sudden jumps in growth.
//
// Pollarding or insects narrow several rings in a row. Unrelated wood will line up a few such
// setbacks somewhere, and each sways so many indexes that even their ranks agree. But only wood of
// the right years also matches in between.
import math
import ./alignment { Alignment }
import ./confidence
import ./correlation { PairSums, whole }
import ./series { edge_rings }

// A jump is a change from one year to the next of over this many times the mean change. A lower
// limit costs ordinary wood its dates, and a higher one misses setbacks: see test/setbacks.py.
const jump_ratio = 2.4

// With fewer indexes left than this, even a clean copy might not beat luck.
const least_left = 12

// Whether luck could explain how well the two agree away from their jumps, at this one position.
// It's false if there's too little left to tell by.
pub fn could_explain(alignment: Alignment) -> Bool {
  Alignment { beam, chronology, .. } = alignment
  var sums = PairSums {}
  for at, is_near in near_jumps(beam, chronology) {
    if not is_near { sums.add(whole(beam[at]), whole(F64(chronology[at]))) }
  }

  if sums.pairs < least_left or sums.year_spread() == 0.0 { return false }
  not confidence.beats_luck(confidence.luck(sums.measures().0, F64(sums.pairs), 1))
}

// For each year, whether its index was worked out across a jump. The two series are added, so that
// a jump which they share stands out most.
fn near_jumps(beam: [F64], chronology: [F32]) -> List<Bool> {
  changes = List.filled_by(beam.size - 1, at => {
    (beam[at + 1] + F64(chronology[at + 1]) - (beam[at] + F64(chronology[at]))).abs()
  })

  limit = jump_ratio * math.sum(changes) / F64(changes.size)
  var is_near = List.filled(beam.size, false)

  // Growth can fall as steeply from the pith as it does in a setback.
  is_near.first_items(edge_rings).fill(true)
  for at, change in changes {
    if change <= limit { continue }
    is_near[..at + 1].last_items(edge_rings).fill(true)
    is_near[at + 1..].first_items(edge_rings).fill(true)
  }

  is_near
}
