import math

fn agreement_of(beam: [Int], chronology: [Int]) -> F64 {
  agreement(beam.map(index => F64(index)), chronology.map(index => F32(index)))
}

// Equal items share the mean of their places in a sorted list.
fn centered_ranks(series: [Int]) -> List<F64> {
  sorted = series.sorted()
  series.map(item => {
    first = sorted.partition_point(each => each < item)
    last = sorted.partition_point(each => each <= item) - 1
    F64(first + last) / 2.0 - F64(series.size - 1) / 2.0
  })
}

test "only the order of the years counts" {
  expect agreement_of([1, 2, 3, 4], [-30_000, 5, 6, 7]) == 1.0
  expect agreement_of([1, 2, 3, 4], [9, 5, 0, -1]) == -1.0
  expect agreement_of([1, 2, 3, 4], [2, 1, 3, 4]) == 0.8
}

test "series that are flat but for one year hardly agree" {
  series = List.filled_by(100, at => if at == 40 { -32_768 } else { 0 })
  expect 0.0 < agreement_of(series, series) < 0.03
}

test "every index has a grade, in order, and an eighth more is a higher grade" {
  for index in -32_768..32_768 { expect grade(F32(index)) <= grade(F32(index + 1)) }
  for index in 0..29_000 { expect grade(F32(index)) < grade(F32(index + index / 8 + 1)) }
}

test "the agreement is that of ranks that are found by sorting" (pairs: List<(i16, i16)>) {
  all = pairs + [(0, 1), (1, 0)]
  (beam, chronology) = (all.map(pair => Int(pair.0)), all.map(pair => Int(pair.1)))
  products = math.dot(
    centered_ranks(beam.map(index => Int(grade(F32(index))))),
    centered_ranks(chronology.map(index => Int(grade(F32(index))))),
  )
  without_ties = centered_ranks(List.filled_by(all.size, at => at))
  expect agreement_of(beam, chronology) == products / math.dot(without_ties, without_ties)
}
