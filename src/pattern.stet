// A beam that's ready to be screened, and what a rough sum of products says about its t-value.
//
// A *reach* is the covariance of the overlapping items divided by the chronology's norm there. In
// other words, it's the correlation times the norm of the beam's overlapping part. It's in the
// units of the rounded beam, and every norm is taken about the mean.
import ./rough { Rounded, quad_size, lanes, row_size }
import ./sliding { PairCount, Track, least_unexplained }

// Limits are worked out in floats, and widened by this factor to cover their own rounding.
pub const margin = 1.0001

pub type Pattern {
  pub readonly track: read Track,
  pub readonly centered: List<F32>,  // The indexes less their mean, and zeros to fill the last row.
  pub readonly rounded: Rounded,
  pub readonly norm: F64,      // Of the rounded items.
  pub readonly rounding: F64,  // The norm of what rounding changed.
  // Before or after rounding, all the items add up to no more than `total`, and no run of them to
  // more than `drift`.
  total: F64,
  drift: F64,
}
  claim every at in @track.size()..@rounded.items.size { @rounded.items[at] == 0 }

pub fn Pattern.new(track: Track) -> Pattern {
  require 1 <= track.size() <= rough.max_beam_size
  claim identical(result.track, track)

  indexes = track.indexes()
  mean = track.totals()[indexes.size] / F64(indexes.size)
  centered = centered_rows(indexes, mean)
  rounded = rough.round_beam(centered)
  (sum, norm, rounding) = norms(centered, rounded)
  root = F64(indexes.size).sqrt()
  covered = margin * rounding + (margin - 1.0) * root
  drift = margin * F64(rounded.scale) * widest_swing(track, mean) + covered * root
  Pattern {
    track,
    centered,
    rounded,
    norm: margin * norm,
    rounding: covered,
    total: sum.abs() + 1.0,
    drift,
  }
}

simd fn centered_rows(indexes: [F64], mean: F64) -> List<F32> {
  claim every at in indexes.size..result.size { result[at] == 0.0 }

  var centered = List.filled(indexes.size.round_up(row_size), F32(0))
  for at, index in indexes { centered[at] = F32(index - mean) }
  centered
}

// Returns the sum and the norm of the rounded items, and the norm of their errors.
simd fn norms(centered: [F32], rounded: Rounded) -> (F64, F64, F64) {
  require rounded.items.size == centered.size

  var sums = [F32(0); lanes], squares = [F32(0); lanes], errors = [F32(0); lanes]
  for start in 0..centered.size - lanes + 1 by lanes {
    for lane in 0..lanes {
      item = F32(rounded.items[start + lane])
      error = centered[start + lane] * rounded.scale - item
      sums[lane] += item
      squares[lane] += item * item
      errors[lane] += error * error
    }
  }

  (F64(rough.total(sums)), F64(rough.total(squares)).sqrt(), F64(rough.total(errors)).sqrt())
}

// The most that any run of the indexes adds up to, above or below their mean.
fn widest_swing(track: Track, mean: F64) -> F64 {
  var lowest = 0.0, highest = 0.0
  for count, total in track.totals() {
    swing = total - F64(count) * mean
    lowest = if swing < lowest { swing } else { lowest }
    highest = if swing > highest { swing } else { highest }
  }

  highest - lowest
}

pub fn Pattern.size(self) -> Size { @track.size() }

// How far from 0 the mean of a scaled chronology can be, in any overlap, and in one that reaches an
// end of it.
pub data Means { anywhere: F64, at_ends: F64 }

// The most by which the means can make a covariance differ from a sum of products.
pub inline fn Pattern.allowance_for(self, means: Means) -> F64 {
  max(@total * means.anywhere, @drift * means.at_ends)
}

// What the overlaps at a quad's shifts have in common.
pub data Overlap {
  most_pairs: F64,
  least_squares: F64,  // The square of a norm that the beam's part has at least.
}

pub inline fn Pattern.whole(self) -> Overlap {
  Overlap { most_pairs: F64(@size()), least_squares: @squares(0, @size()) }
}

// For the shifts with enough overlap in the quad that begins at `shift`, in a chronology of
// `years` items.
pub inline fn Pattern.overlap(self, shift: Int, years: Size, min_pairs: PairCount) -> Overlap {
  require min_pairs <= @size(), min_pairs <= years

  last = shift + quad_size - 1
  most_pairs = min(@size(), years - shift) - max(0, -last)

  // Every overlap that's long enough has these items, and a part never has more norm than a whole.
  from = min(max(0, -shift), @size() - min_pairs)
  to = max(min(@size(), years - last), min_pairs)
  Overlap { most_pairs: F64(most_pairs), least_squares: @squares(from, to) }
}

inline fn Pattern.squares(self, from: Int, to: Int) -> F64 {
  (_, spread) = @track.sum_and_spread(from, to)
  scale = F64(@rounded.scale)
  spread * scale * scale / F64(max(to - from, 1))
}

// No t-value is above this, if its reach is at most `reach`.
pub inline fn Overlap.t_limit(self, reach: F64) -> F64 {
  explained = margin * reach * reach
  unexplained = max(@least_squares - explained, least_unexplained * @least_squares)
  if reach > 0.0 { (explained * (@most_pairs - 2.0) / unexplained).sqrt() } else { 0.0 }
}

// Whether this reach could have this t-value, which has to be positive.
pub inline fn Overlap.allows(self, reach: F64, t_value: F64) -> Bool {
  explained = margin * reach * reach.abs()
  needed = t_value * t_value
  explained * (@most_pairs - 2.0 + needed) >= needed * @least_squares
}

// The least reach that could have this t-value, which has to be positive.
pub inline fn Overlap.reach_for(self, t_value: F64) -> F64 {
  t_value * (@least_squares / (@most_pairs - 2.0 + t_value * t_value)).sqrt() / margin
}

// The same, for any shift at which the beam hangs over one end of a chronology, or neither.
pub fn Pattern.overhanging_reach_for(self, t_value: F64, min_pairs: PairCount) -> F64 {
  stride = 4
  var least = F64.infinity()
  for pairs in min_pairs..@size() + 1 by stride {
    (_, first) = @track.sum_and_spread(0, pairs)
    (_, last) = @track.sum_and_spread(@size() - pairs, @size())
    share = min(first, last) / (F64(pairs) * (F64(pairs + stride - 3) + t_value * t_value))
    least = if share < least { share } else { least }
  }

  t_value * least.sqrt() * F64(@rounded.scale) / margin
}
