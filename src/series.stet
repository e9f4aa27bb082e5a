// Ring widths with their growth trend removed.
//
// Each ring is compared with the mean of the two rings on either side of it. That removes the slow
// change that comes with age, and the unit of measurement, and leaves the good and bad years that
// the trees of a region share. An index depends on just five rings, so a piece that's cut from a
// series has exactly the indexes that it had there.

pub type Width = F64 where 0.0 <= it <= F64.max_value()

// This many rings at each end of a series lack neighbors, and so get no index.
pub const edge_rings = 2

// Indexes are whole numbers of at most this size. So sums of their products are exact in an F64, in
// any order, for up to eight million rings, and running totals can be subtracted with no loss.
const full_scale = 32768.0

// Returns an index for each ring but those at the edges. It's positive for a ring that's wider than
// its neighbors.
pub fn detrend(widths: [Width]) -> List<F64> {
  claim result.size == max(widths.size - 2 * edge_rings, 0)
  claim every at, index in result { identical(index, middle_index(widths[at..at + 5])) }

  List.filled_by(max(widths.size - 2 * edge_rings, 0), at => middle_index(widths[at..at + 5]))
}

// So a clean copy meets exactly its own indexes, at the shift that it was cut from.
pub proof fn a_piece_keeps_its_indexes(whole: [Width], start: Size, end: Size) {
  require start <= end <= whole.size
  claim every at, index in detrend(whole[start..end]) {
    identical(index, detrend(whole)[start + at])
  }
}

// This is close to the usual logarithm of a ratio, but it's bounded, and allows a width of 0.
fn middle_index(five: [Width]) -> F64 {
  require five.size == 5

  // Both are halved, so that their sum can't overflow.
  own = five[2] / 2.0
  around = (five[0] / 8.0 + five[1] / 8.0) + (five[3] / 8.0 + five[4] / 8.0)
  if own == around { return 0.0 }  // They may both be 0.
  ((own - around) / (own + around) * full_scale).round()
}

// Whether there's any pattern to match.
pub fn varies(indexes: [F64]) -> Bool { indexes.any(index => index != indexes[0]) }
