// Each has four more rings than it has indexes.
const beams: List<List<F64>> = [[10.0, 20.0, 30.0], [1.0, 2.0, 4.0, -41.0], [90.0, 60.0, 7.0, 8.0]]

test "each ring's mean is over the beams that have an index there" {
  var lineup = Lineup(beams, 0)
  lineup.add(beams, 2, 9)
  expect lineup.mean == [10.0, 55.0, 45.0, 7.0, 8.0]
  expect lineup.rings() == 9
}

test "an older beam moves the others' rings on, and takes its place among them as given" {
  var lineup = Lineup(beams, 0)
  lineup.add(beams, 2, 9)
  lineup.add(beams, 1, 6)
  expect lineup.members.map(member => (Int(member.beam), member.first_ring, member.last_ring))
    == [(0, 3, 9), (1, 1, 8), (2, 4, 11)]

  // Every beam has the same weight, whenever it joined.
  expect lineup.mean == [1.0, 2.0, 7.0, 23.0, 45.0, 7.0, 8.0]
}

test "a mean is a whole number" {
  var lineup = Lineup(beams, 1)
  lineup.add(beams, 0, 8)
  expect lineup.mean == [1.0, 6.0, 12.0, -6.0]
}
