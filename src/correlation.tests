import ./plain
import ./shapes { Shape }

type Pairs = Int where 3 <= it <= 200

test "sums give the plain version's correlation, even after a year has been changed" (
  seed: u16,
  kinds: (Shape, Shape),
  size: Pairs,
) {
  rings = shapes.indexes(kinds.0, seed, size)
  years = shapes.indexes(kinds.1, Int(seed) + 1, size)
  var sums = PairSums {}
  for at, ring in rings {
    sums.add(whole(ring), if at == 1 { 77 } else { whole(years[at]) })
  }

  sums.change_year(whole(rings[1]), 77, whole(years[1]))
  expect (sums.measures().0 - plain.pearson(rings, years)).abs() <= 1e-12
  expect (sums.year_spread() == 0.0) == years.all(year => year == years[0])
}
