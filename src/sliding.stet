// Slides one series of indexes along another, and scores every position with vector instructions.
//
// A position is a *shift*: item i of the beam lies on item i + shift of the chronology. The beam
// may hang over either end, and only the items that overlap are compared.

// Each lane scores one shift. With AVX2 that's eight vectors of sums, which is enough to keep the
// multiply-add units busy, and still fits in registers.
const lanes = 32

// A t-value is worked out as if at least this share of the variance were unexplained. Otherwise an
// exact copy would score infinity, and a near copy would seem to be far behind it.
pub const least_unexplained = 0.02

// A t-value takes at least three pairs.
pub type PairCount = Int where 3 <= it < 1 << 32

// A series that's laid out for sliding.
pub type Track {
  // The indexes, with `lanes` zeros at each end, so that lanes which overhang add nothing.
  padded: List<F64>,
  // Item i is the total of the first i indexes, or of their squares.
  sums: List<F64>,
  squares: List<F64>,
} where sums.size >= 1, squares.size == sums.size, padded.size == sums.size - 1 + 2 * lanes

// The indexes have to be small whole numbers, as `series.detrend` gives, for the totals to be
// exact.
pub fn Track.new(indexes: [F64]) -> Track {
  claim result.size() == indexes.size and identical(result.indexes(), indexes)

  var padded = List.filled(indexes.size + 2 * lanes, 0.0)
  padded[lanes..][..indexes.size].copy_from(indexes)
  var sums = List.filled(indexes.size + 1, 0.0), squares = List.filled(indexes.size + 1, 0.0)
  var sum = 0.0, sum_of_squares = 0.0
  for at, index in indexes {
    sum += index
    sum_of_squares += index * index
    sums[at + 1] = sum
    squares[at + 1] = sum_of_squares
  }

  Track { padded, sums, squares }
}

pub fn Track.size(self) -> Size { @sums.size - 1 }

pub fn Track.indexes(self) -> [F64] { @padded[lanes..lanes + @size()] }

// Item i is the total of the first i indexes.
pub fn Track.totals(self) -> [F64] { @sums }

// The indexes from `from` on, and then enough zeros to finish any vector.
pub fn Track.padded_from(self, from: Int) -> [F64] { @padded[lanes + from..] }

// How well two series agree at one shift. Where either is flat, both measures are 0.
pub data Score { shift: Int, pairs: Int, correlation: F64, t_value: F64 }

// How many items overlap at a shift.
pub inline fn pairs_at(shift: Int, beam_size: Size, chronology_size: Size) -> Int {
  min(beam_size, chronology_size - shift) - max(0, -shift)
}

// Passes `visit` the score of each shift at which at least `min_pairs` items overlap, in order.
pub simd fn slide(beam: Track, chronology: Track, min_pairs: PairCount, visit: fn(Score)) {
  // The shifts begin with the first that has enough overlap, and none is skipped or repeated.
  claim before pass_on(score, _) { score.shift == min_pairs - beam.size() + pass_on.calls.size }
  claim if beam.size() >= min_pairs and chronology.size() >= min_pairs {
    pass_on.calls.size == beam.size() + chronology.size() - 2 * min_pairs + 1
  }

  if beam.size() < min_pairs or chronology.size() < min_pairs { return }

  end = chronology.size() - min_pairs + 1
  for first in min_pairs - beam.size()..end by lanes {
    invariant pass_on.calls.size == min(first, end) - (min_pairs - beam.size())

    products = product_sums(beam, chronology, first)
    overlaps = overlaps_from(beam, chronology, first)
    var correlations = [0.0; lanes], t_values = [0.0; lanes]
    for lane in 0..lanes {
      (correlations[lane], t_values[lane]) = measures(
        overlaps.counts[lane],
        products[lane],
        overlaps.sum_products[lane],
        overlaps.spreads[lane],
      )
    }

    for lane in 0..min(lanes, end - first) {
      shift = first + lane
      pairs = pairs_at(shift, beam.size(), chronology.size())
      pass_on(
        Score { shift, pairs, correlation: correlations[lane], t_value: t_values[lane] },
        visit,
      )
    }
  }
}

// A claim can count this function's calls, but not a parameter's.
inline fn pass_on(score: Score, visit: fn(Score)) { visit(score) }

// Returns the correlation and the t-value. `Overlaps` explains the arguments.
pub inline fn measures(count: F64, products: F64, sum_product: F64, spreads: F64) -> (F64, F64) {
  covariance = count * products - sum_product
  r = if spreads > 0.0 { covariance / spreads.sqrt() } else { 0.0 }
  (r, r * ((count - 2.0) / max(1.0 - r * r, least_unexplained)).sqrt())
}

// If both series have the same sums, as a copy and its source do, the correlation is 1.
pub proof fn a_copy_correlates_fully(count: F64, sum: F64, squares: F64) {
  spec spread = spread_of(count, sum, squares)

  require 1.0 <= spread <= 1e25

  claim (measures(count, squares, sum * sum, spread * spread).0 - 1.0).abs() <= 1e-14

  root_of_square(spread)
}

proof fn root_of_square(number: F64) {
  require 1.0 <= number <= 1e25
  claim number * number > 0.0 and (number / (number * number).sqrt() - 1.0).abs() <= 1e-14
}

// Returns the sum of the overlapping items' products, for `lanes` shifts from `first` on.
inline fn product_sums(beam: Track, chronology: Track, first: Int) -> [F64; lanes] {
  // These are the beam's items that overlap in any lane.
  from = max(0, -(first + lanes - 1))
  to = min(beam.size(), chronology.size() - first)
  own = beam.indexes()[from..to]
  beside = chronology.padded[lanes + first + from..][..own.size + lanes - 1]

  var sums = [0.0; lanes]
  for at, index in own {
    for lane in 0..lanes { sums[lane] = index.mul_add(beside[at + lane], sums[lane]) }
  }

  sums
}

// The terms of the correlation that come from running totals, for each lane.
type Overlaps {
  counts: [F64; lanes] = [0.0; lanes],
  sum_products: [F64; lanes] = [0.0; lanes],  // One series' sum, times the other's.
  spreads: [F64; lanes] = [0.0; lanes],       // One series' spread, times the other's.
}

inline fn overlaps_from(beam: Track, chronology: Track, first: Int) -> Overlaps {
  var overlaps = Overlaps {}
  if first >= 0 and first + lanes - 1 + beam.size() <= chronology.size() {
    // Most shifts have the whole beam inside the chronology, and their totals lie side by side.
    size = beam.size()
    count = F64(size)
    (own_sum, own_spread) = beam.sum_and_spread(0, size)
    sums = chronology.sums[first..][..size + lanes]
    squares = chronology.squares[first..][..size + lanes]
    for lane in 0..lanes {
      sum = sums[size + lane] - sums[lane]
      overlaps.counts[lane] = count
      overlaps.sum_products[lane] = own_sum * sum
      overlaps.spreads[lane] =
        own_spread * spread_of(count, sum, squares[size + lane] - squares[lane])
    }
  } else {
    // Lanes whose shift leaves no overlap keep their zeros.
    for lane in 0..min(lanes, chronology.size() - first) {
      shift = first + lane
      from = max(0, -shift)
      to = min(beam.size(), chronology.size() - shift)
      (own_sum, own_spread) = beam.sum_and_spread(from, to)
      (sum, spread) = chronology.sum_and_spread(from + shift, to + shift)
      overlaps.counts[lane] = F64(to - from)
      overlaps.sum_products[lane] = own_sum * sum
      overlaps.spreads[lane] = own_spread * spread
    }
  }

  overlaps
}

pub inline fn Track.sum_and_spread(self, from: Int, to: Int) -> (F64, F64) {
  require 0 <= from <= to <= @size()

  sum = @sums[to] - @sums[from]
  (sum, spread_of(F64(to - from), sum, @squares[to] - @squares[from]))
}

// The variance, times the count squared. It's exactly 0 if the items are all equal.
pub inline fn spread_of(count: F64, sum: F64, squares: F64) -> F64 { count * squares - sum * sum }
