// Looks for a ring that was overlooked or counted twice. All the rings that are younger than such a
// slip lie a year out, so they fit better if they're moved while the older ones stay put.
part proofs/miscount

import ./alignment { Alignment }
import ./correlation { PairSums, whole }
import ./ranking { TValue }
import ./series { edge_rings }
import ./sliding { spread_of }

// A stretch is at least this many of the youngest rings that were compared, but not all of them.
const min_stretch = 5

// Moving one has to raise the t-value by at least this much.
const min_gain = 1.0

// Each slip is undone by moving the younger rings this many years later.
pub table Slip  | years: Int {
  overlooked    | 1
  counted_twice | -1
}

pub data Miscount {
  slip: Slip,
  ring: Size,  // The stretch's oldest, counting the beam's first ring as 1.
}

// Whether no move of any stretch raises this t-value by 1 or more.
pub spec fn shows_no_slip(alignment: Alignment, t_value: F64) -> Bool {
  every oldest: Int, slip: Slip {
    if is_stretch(alignment.beam.size, oldest) {
      moved_t_value(whole_rings(alignment), whole_years(alignment), oldest, slip) - t_value < 1.0
    }
  }
}

// Whether this is the best of all the moves, and raises the t-value by 1 or more.
pub spec fn points_to(alignment: Alignment, found: Miscount, t_value: F64) -> Bool {
  any move: Move {
    move.is_best(whole_rings(alignment), whole_years(alignment))
      and move.t_value - t_value >= 1.0
      and found.slip == move.slip
      and found.ring == alignment.skipped + move.oldest + 3
  }
}

// `t_value` is the beam's with nothing moved.
pub fn find(alignment: Alignment, t_value: TValue) -> Miscount? {
  claim if result is some(found) {
    points_to(alignment, found, t_value)
  } else {
    shows_no_slip(alignment, t_value)
  }

  (rings, years) = (whole_rings(alignment), whole_years(alignment))
  best = try best_move(rings, years)
  prove every oldest: Int, slip: Slip {
    if is_stretch(rings.size, oldest) {
      moved_t_value(rings, years, oldest, slip) - t_value <= best.t_value - t_value
    }
  } by {
    lower_gains_less(t_value, best.t_value, moved_t_value(rings, years, oldest, slip))
  }

  if best.t_value - t_value < min_gain { return none }
  Miscount { slip: best.slip, ring: alignment.skipped + best.oldest + edge_rings + 1 }
}

// The index of each ring that's compared.
fn whole_rings(alignment: Alignment) -> List<i32> { alignment.beam.map(index => whole(index)) }

// The chronology's index for each year that one of those rings could be moved to.
fn whole_years(alignment: Alignment) -> List<i32> {
  size = alignment.chronology.size
  var indexes = List.filled(size + Int(alignment.following is not none), i32(0))
  for at, index in alignment.chronology { indexes[at] = whole(F64(index)) }
  if alignment.following is some(index) { indexes[size] = whole(F64(index)) }
  indexes
}

// The rings from `oldest` on, moved to undo a slip.
data Move { oldest: Size, slip: Slip, t_value: TValue }

// Among equal t-values the shorter stretch wins, and then the move later.
fn best_move(rings: [i32], years: [i32]) -> Move? {
  require rings.size <= years.size
  claim if result is some(best) { best.is_best(rings, years) } else { rings.size <= 5 }

  if rings.size <= min_stretch { return none }

  // Both slips start from the sums with nothing moved, but one of them may leave out the last ring.
  var sums = PairSums {}
  for at in 0..rings.size - 1 { sums.add(rings[at], years[at]) }

  later = try best_move_for(:overlooked, rings, years, sums)
  earlier = try best_move_for(:counted_twice, rings, years, sums)
  if (earlier.t_value, earlier.oldest) > (later.t_value, later.oldest) { earlier } else { later }
}

// The stretch grows by a ring at a time, so each score only takes a change to the sums.
fn best_move_for(slip: Slip, rings: [i32], years: [i32], unmoved: PairSums) -> Move? {
  require min_stretch < rings.size <= years.size
  proved require are_unmoved(unmoved, rings, years, rings.size - 1)
  claim if result is some(best) { best.is_real(rings, years) and best.slip == slip }
  claim every oldest: Int {
    if is_stretch(rings.size, oldest) {
      result is some(best) and best.beats(rings, years, oldest, slip)
    }
  }

  // A ring that would move past the chronology's end is left out.
  count = min(rings.size, years.size - slip.years)
  var sums = unmoved, best: Move? = none
  if count == rings.size { sums.add(rings[count - 1], years[count - 1]) }

  for oldest in reverse 1..count {
    invariant sums.pairs == count and are_equal(sums, moved_sums(rings, years, oldest, slip, count))
    invariant if best is some(move) {
      move.is_real(rings, years) and move.slip == slip and move.oldest >= oldest
    }

    invariant every done: Int {
      if done >= oldest and is_stretch(rings.size, done) {
        best is some(move) and move.beats(rings, years, done, slip)
      }
    }

    proof move_one_more(rings, years, oldest, slip, count)
    sums.change_year(rings[oldest], years[oldest], years[oldest + slip.years])
    if rings.size - oldest < min_stretch { continue }
    t_value = TValue(sums.measures().1)
    if best is some(shorter) and shorter.t_value >= t_value { continue }
    best = Move { oldest, slip, t_value }
  }

  best
}
