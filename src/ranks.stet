// How well two series agree on the order of their years, from the worst to the best.
//
// A drought or an absent ring can outweigh all the other rings in a correlation, and unrelated wood
// will line up with one somewhere. By rank, it counts for little more than any other poor year.

// Indexes are ranked by counting them into grades, which is much quicker than sorting them. There
// are eight grades to each doubling, so they suit a calm series as well as a wild one.
const middle_grade = 127
const grade_count = 2 * middle_grade + 2

// This is Spearman's correlation, averaged over every way of breaking the ties. So equal indexes
// are no evidence, and two series that are flat but for one year hardly agree at all.
pub simd fn agreement(beam: [F64], chronology: [F32]) -> F64 {
  require beam.size == chronology.size, beam.size >= 2

  rings = beam.map(index => grade(F32(index)))
  years = chronology.map(index => grade(index))
  (own, other) = (standings(rings), standings(years))
  var products = i128(0)
  for at, ring in rings { products += own[ring] * other[years[at]] }

  count = F64(beam.size)
  3.0 * F64(products) / (count * (count * count - 1.0))
}

// A float's top bits are its exponent and then its fraction, so they count eighths of a doubling.
inline fn grade(index: F32) -> u8 {
  steps = i32((index.abs() + 1.0).bits() >> 20) - i32(F32(1).bits() >> 20)
  u8(if index < 0.0 { middle_grade - steps } else { middle_grade + steps })
}

// For each grade, how many of the items are below it, less how many are above it.
inline fn standings(grades: [u8]) -> [Int; grade_count] {
  var counts = [u32(0); grade_count], found = [0; grade_count], below = 0
  for each in grades { counts[each] += 1 }
  for at in 0..grade_count {
    found[at] = 2 * below + counts[at] - grades.size
    below += counts[at]
  }

  found
}
