import ./plain_timbers

test "a sample's file reads back as the same timbers" (seed: u16) {
  sample = make(seed, 6, 2, 250)
  found = plain_timbers.unpacked(timbers.parse(sample.file_text()))
  expect found.beams == sample.beams.map(known => known.beam)
  expect found.chronologies == sample.chronologies
}

test "a sample has the size that was asked for, and can start before AD 1" {
  sample = make(1, 7, 3, 2100)
  expect sample.beams.size == 7
  expect sample.chronologies.map(each => each.widths.size) == [2100, 2100, 2100]
  expect sample.file_text().contains("first-year 80 BC\n")
}

test "a seed repeats its sample" {
  expect make(1, 2, 1, 250) == make(1, 2, 1, 250)
  expect make(1, 2, 1, 250) != make(2, 2, 1, 250)
}
