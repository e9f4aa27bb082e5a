test verdict {
  9.0, 4.0, 0.0001  => :clear
  9.0, none, 0.0001 => :clear
  5.0, 4.0, 0.01    => :clear
  9.0, 9.0, 0.0     => :too_close
  4.5, 3.55, 0.001  => :too_close
  50.0, 41.0, 0.0   => :too_close
  5.0, 3.0, 0.011   => :weak
  2.0, none, 0.5    => :weak
  4.1, 4.0, 0.9     => :weak_and_close
  -1.0, -1.5, 1.0   => :weak_and_close
}

// These are from a table of the critical values of r, for one tail.
test "luck at one position is a little above the table's figure" {
  (correlation, pairs, listed) =
    each((0.306, 30.0, 0.05), (0.322, 52.0, 0.01), (0.321, 102.0, 0.0005))
  expect 0.99 * listed <= luck(correlation, pairs, 1) <= 1.05 * listed
}

test "luck grows with the number of positions, up to certainty" {
  expect luck(0.6, 60.0, 1000) == 1000.0 * luck(0.6, 60.0, 1)
  expect luck(0.3, 60.0, 1000) == 1.0
}

test "a mirror image or a tiny overlap is no evidence, and a copy is no accident" {
  expect luck(-0.9, 100.0, 1) == 1.0
  expect luck(1.0, 3.0, 1) == 1.0
  expect luck(1.0, 46.0, 40_000) == 0.0
  expect luck(1.0 + F64.epsilon(), 46.0, 40_000) == 0.0
}

test "pairs are worth less when both series have the same rhythm" {
  zigzag = Rhythm(List.filled_by(1000, at => F64(at % 2)))
  slow = Rhythm(List.filled_by(1000, at => F64(at / 2 % 2)))
  expect independent_pairs(90, zigzag, zigzag).round() == 10.0
  expect independent_pairs(90, zigzag, slow).round() == 90.0
  expect independent_pairs(90, zigzag, Rhythm(List.filled(9, 1.0))) == 90.0
}

test "a rhythm is a series' plain correlation with itself at each lag" (numbers: List<i16>) {
  mean = numbers.sum(number => F64(number)) / F64(numbers.size)
  centered = numbers.map(number => F64(number) - mean)
  spread = centered.sum(each => each * each)
  for at, found in Rhythm(numbers.map(number => F64(number))).by_lag {
    var products = 0.0
    for later in at + 1..centered.size { products += centered[later] * centered[later - at - 1] }
    expect (found - if spread > 0.0 { products / spread } else { 0.0 }).abs() <= 1e-9
  }
}

fn outbreaks_every(years: Int) -> Rhythm {
  Rhythm(List.filled_by(1000, at => F64(Int(at % years == 0))))
}

test "pairs are worth as little as a sixth when both series have the same cycle" {
  years = each(5..=32)
  expect independent_pairs(90, outbreaks_every(years), outbreaks_every(years)) == 15.0
  expect independent_pairs(90, outbreaks_every(years), outbreaks_every(41)) > 80.0
}
