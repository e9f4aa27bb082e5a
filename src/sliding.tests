import ./plain
import ./shapes

fn scores(beam: [F64], chronology: [F64], min_pairs: PairCount) -> List<Score> {
  var found = List<Score>()
  slide(Track(beam), Track(chronology), min_pairs, score => found.push(score))
  found
}

fn expect_agreement(beam: [F64], chronology: [F64], min_pairs: PairCount) {
  fast = scores(beam, chronology, min_pairs)
  slow = plain.scores(beam, chronology, min_pairs)
  expect fast.map(score => (score.shift, score.pairs))
    == slow.map(score => (score.shift, score.pairs))
  for at, score in fast {
    expect (score.correlation - slow[at].correlation).abs() <= 1e-12
    expect (score.t_value - slow[at].t_value).abs() <= 1e-9
  }
}

test "a case that was worked out by hand" {
  found = scores([1.0, 2.0, 3.0], [2.0, 4.0, 6.0, 5.0, 4.0], 3)
  expect found.map(score => (score.shift, score.correlation)) == [(0, 1.0), (1, 0.5), (2, -1.0)]
  expect found.map(score => score.t_value.to_fixed(3)) == ["7.071", "0.577", "-7.071"]
}

type SmallCount = Int where 3 <= it <= 40

test "any short series agree with the plain version" (
  beam: List<i16>,
  chronology: List<i16>,
  min_pairs: SmallCount,
) {
  expect_agreement(beam.map(index => F64(index)), chronology.map(index => F64(index)), min_pairs)
}

test "series of several blocks agree with the plain version" (
  seed: u32,
  beam_size: u8,
  chronology_size: u8,
  min_pairs: SmallCount,
) {
  expect_agreement(
    shapes.indexes(:noise, seed, beam_size / 2),
    shapes.indexes(:noise, Int(seed) + 1, chronology_size),
    min_pairs,
  )
}

test "sizes on either side of a block's agree with the plain version" {
  beam = shapes.indexes(:noise, 1, each(2, 3, 4, 31, 32, 33, 70))
  expect_agreement(
    beam,
    shapes.indexes(:noise, 2, each(2, 3, 31, 32, 33, 34, 62, 63, 64, 65, 101)),
    3,
  )
}

test "a beam and a chronology of real size agree with the plain version" {
  expect_agreement(shapes.indexes(:noise, 1, 150), shapes.indexes(:noise, 2, 2000), 46)
}

// Subtracting running totals would lose these small differences if the totals weren't exact.
test "flat and nearly flat stretches after loud ones agree with the plain version" {
  nearly_flat = List.filled_by(60, at => if at % 17 == 0 { 32_767.0 } else { 32_768.0 })
  chronology = shapes.indexes(:noise, 1, 500) + List.filled(60, 32_768.0) + nearly_flat
  expect_agreement(shapes.indexes(:noise, 2, 20), chronology, 10)
  expect_agreement(nearly_flat, chronology, 10)
}

test "a flat beam scores 0 everywhere" {
  found = scores(List.filled(20, 7.0), shapes.indexes(:noise, 1, 100), 20)
  expect found.size == 81
  expect found.all(score => score.correlation == 0.0 and score.t_value == 0.0)
}
