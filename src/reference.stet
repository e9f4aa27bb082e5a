// A chronology that's ready for beams to be screened against it.
import ./pattern { Means, Pattern, margin }
import ./rough { Strip, quad_size, lanes, row_size, step_size }
import ./sliding { PairCount, Score }

// Beams of similar size share a table of norms, which is right for the whole range.
pub data SizeRange { least: Size, most: Size }

pub fn SizeRange.around(size: Size) -> SizeRange {
  width = 1 << max(size.bit_width() - 5, 0)
  least = size / width * width
  SizeRange { least, most: least + width - 1 }
}

pub type Reference {
  pub readonly size: Size,
  // The number of zeros before the first index, which is room for any beam to overhang.
  pub readonly lead: Size,
  padded: List<F32>,
  pub readonly scale: F32,
  pub readonly strip: Strip,
  // For each range of sizes and each quad of shifts, at least 1 / the norm of the scaled overlap.
  inverse_norms: List<List<F32>>,
  // For each range of sizes, the most that rounding changed any overlap by, as a norm.
  pub readonly rounding: List<F64>,
  pub readonly means: Means,
}

// `ranges` have to cover every beam that will be screened.
pub fn Reference.new(indexes: [F64], ranges: [SizeRange], min_pairs: PairCount) -> Reference {
  require indexes.size >= min_pairs
  claim result.size == indexes.size

  longest = ranges.map(range => range.most).max() else 0
  lead = max(longest - min_pairs, quad_size).round_up(step_size)
  quads = (lead + indexes.size + row_size) / quad_size
  var padded = List.filled(quad_size * quads + longest.round_up(step_size) + 2 * step_size, F32(0))
  for at, index in indexes { padded[lead + at] = F32(index) }

  rounded = rough.round_chronology(padded)
  totals = RunningTotals(indexes, F64(rounded.scale), rounded.items[lead..][..indexes.size])
  Reference {
    size: indexes.size,
    lead,
    scale: rounded.scale,
    strip: Strip(rounded.items),
    inverse_norms: ranges.map(
      range => totals.inverse_norms(range, lead, quads, min_pairs, F64(rounded.scale))
    ),
    rounding: ranges.map(range => totals.most_rounding(range.most)),
    means: Means {
      anywhere: margin * F64(rounded.scale) * totals.largest_mean(min_pairs),
      at_ends: margin * F64(rounded.scale) * totals.largest_mean_at_ends(min_pairs, longest),
    },
    padded,
  }
}

// Item i of each list covers the first i indexes.
type RunningTotals { sums: List<Int>, squares: List<Int>, squared_errors: List<F64> }

fn RunningTotals.new(indexes: [F64], scale: F64, rounded: [i32]) -> RunningTotals {
  size = indexes.size + 1
  var totals = RunningTotals {
    sums: List.filled(size, 0),
    squares: List.filled(size, 0),
    squared_errors: List.filled(size, 0.0),
  }

  var sum = 0, squares = 0, squared_errors = 0.0
  for at, index in indexes {
    whole = index.to_int() else panic("indexes are small whole numbers")
    error = index * scale - F64(rounded[at])
    sum += whole
    squares += whole * whole
    squared_errors += error * error
    totals.sums[at + 1] = sum
    totals.squares[at + 1] = squares
    totals.squared_errors[at + 1] = squared_errors
  }

  totals
}

fn RunningTotals.size(self) -> Int { @sums.size - 1 }

// The squared norm of these items, times their count.
inline fn RunningTotals.spread(self, from: Int, to: Int) -> Int {
  sum = @sums[to] - @sums[from]
  (to - from) * (@squares[to] - @squares[from]) - sum * sum
}

// This stands in for 1 / 0, and can be multiplied by any sum of products.
const huge = F32(1e25)

fn RunningTotals.inverse_norms(
  self,
  range: SizeRange,
  lead: Size,
  quads: Size,
  min_pairs: PairCount,
  scale: F64,
) -> List<F32> {
  size = @size()
  unit = F32(margin / scale)
  List.filled_by(quads, quad => {
    first = quad_size * quad - lead
    last = first + quad_size - 1

    // Every overlap that's long enough has these items, and a part never has more norm than a
    // whole.
    from = min(max(last, 0), size - min_pairs)
    to = max(min(first + max(range.least, min_pairs), size), min_pairs)
    spread = @spread(from, to)
    if spread > 0 { return unit * (F32(to - from) / F32(spread)).sqrt() }

    // If all the overlaps are flat, their scores are 0. Otherwise they could be anything.
    is_flat = @spread(first.clamp(0, size), (last + range.most).clamp(0, size)) == 0
    if is_flat { F32(0) } else { huge }
  })
}

fn RunningTotals.most_rounding(self, pairs: Size) -> F64 {
  width = min(pairs, @size())
  var most = 0.0
  for at, later in @squared_errors[width..] {
    errors = later - @squared_errors[at]
    most = if errors > most { errors } else { most }
  }

  margin * most.sqrt() + (margin - 1.0)
}

// Any overlap can be cut into pieces of `min_pairs` items up to twice that, and its mean lies among
// theirs. Each such piece is inside one of the windows that are tried here.
fn RunningTotals.largest_mean(self, min_pairs: PairCount) -> F64 {
  var widest = 0
  for start in 0..@sums.size by min_pairs {
    window = @sums[start..].first_items(3 * min_pairs)
    widest = max(widest, (window.max() else 0) - (window.min() else 0))
  }

  F64(widest) / F64(min_pairs)
}

fn RunningTotals.largest_mean_at_ends(self, min_pairs: PairCount, longest: Size) -> F64 {
  var largest = 0.0
  for pairs in min_pairs..=min(longest, @size()) {
    last = @sums[@size()] - @sums[@size() - pairs]
    largest = max(largest, F64(max(@sums[pairs].abs(), last.abs())) / F64(pairs))
  }

  largest
}

pub fn Reference.narrow_indexes(self) -> [F32] { @padded[@lead..][..@size] }

pub fn Reference.indexes(self) -> List<F64> { @narrow_indexes().map(index => F64(index)) }

// The table for one range of sizes, from the quad that begins at `shift` on.
pub inline fn Reference.inverse_norms_from(self, range: Size, shift: Int) -> [F32] {
  @inverse_norms[range][(@lead + shift) / quad_size..]
}

// The sums of products of the centered beam and the indexes, for the quad that begins at `shift`.
// They're much closer than `rough`'s. Call it from a `simd fn`.
pub inline fn Reference.close_products(self, beam: Pattern, shift: Int) -> [F32; quad_size] {
  rings = beam.centered[..beam.size().round_up(lanes)]
  years = @padded[@lead + shift..][..rings.size + quad_size - 1]
  var sums = [[F32(0); lanes]; quad_size]
  for start in 0..rings.size - lanes + 1 by lanes {
    for at in 0..quad_size {
      for lane in 0..lanes {
        sums[at][lane] = rings[start + lane].mul_add(years[start + at + lane], sums[at][lane])
      }
    }
  }

  [rough.total(sums[0]), rough.total(sums[1]), rough.total(sums[2]), rough.total(sums[3])]
}

// The exact score at one shift, just as `sliding.slide` gives it. Call it from a `simd fn`.
pub inline fn Reference.score(self, beam: Pattern, shift: Int) -> Score {
  claim result.shift == shift and result.pairs == min(beam.size(), @size - shift) - max(0, -shift)

  from = max(0, -shift)
  pairs = sliding.pairs_at(shift, beam.size(), @size)
  rings = beam.track.padded_from(from)[..pairs.round_up(lanes)]
  years = @padded[@lead + shift + from..][..rings.size]
  var products = [0.0; lanes], sums = [0.0; lanes], squares = [0.0; lanes]
  for start in 0..rings.size - lanes + 1 by lanes {
    for lane in 0..lanes {
      year = F64(if lane < pairs - start { years[start + lane] } else { F32(0) })
      products[lane] = year.mul_add(rings[start + lane], products[lane])
      sums[lane] += year
      squares[lane] = year.mul_add(year, squares[lane])
    }
  }

  count = F64(pairs)
  sum = exact_total(sums)
  (own_sum, own_spread) = beam.track.sum_and_spread(from, from + pairs)
  spreads = own_spread * sliding.spread_of(count, sum, exact_total(squares))
  (correlation, t_value) = sliding.measures(count, exact_total(products), own_sum * sum, spreads)
  Score { shift, pairs, correlation, t_value }
}

// The items are whole numbers, so their order doesn't matter.
inline fn exact_total(row: [F64; lanes]) -> F64 {
  var eight = [0.0; 8], four = [0.0; 4]
  for lane in 0..8 { eight[lane] = row[lane] + row[lane + 8] }
  for lane in 0..4 { four[lane] = eight[lane] + eight[lane + 4] }
  (four[0] + four[2]) + (four[1] + four[3])
}
