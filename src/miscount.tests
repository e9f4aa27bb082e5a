import ./plain
import ./shapes { Shape }

// The chronology has one more index than the beam, or just as many.
fn slip_in(beam: [F64], chronology: [F64], t_value: TValue, skipped: Size = 0) -> Miscount? {
  narrow = chronology.map(index => F32(index))
  following = narrow.get(beam.size)
  find(Alignment { skipped, beam, chronology: narrow[..beam.size], following }, t_value)
}

type PairCount = Int where 3 <= it <= 90

test "series of any shape get the plain version's best move" (
  seed: u16,
  kinds: (Shape, Shape),
  pairs: PairCount,
  has_next_year: Bool,
) {
  rings = shapes.indexes(kinds.0, seed, pairs)
  years = shapes.indexes(kinds.1, Int(seed) + 1, pairs + Int(has_next_year))
  found = best_move(rings.map(index => whole(index)), years.map(index => whole(index)))
  expected = plain.best_move(rings, years, 0)
  expect found.map(move => (Int(move.oldest), move.slip.years))
    == expected.map(move => (move.oldest, move.years))
  if found is some(move) and expected is some(same) {
    expect (move.t_value - same.t_value).abs() <= 1e-9
  }
}

const varied = [9.0, -4.0, 0.0, 7.0, -8.0, 3.0, -1.0, 6.0, -5.0, 2.0, 8.0, -7.0]

test "among equal t-values, the shorter stretch wins" {
  // Three rings lie on a run of equal years, so moving them too changes nothing.
  years = varied[..4] + [5.0, 5.0, 5.0, 5.0] + varied[4..]
  rings = years[..4] + years[5..]
  expect slip_in(rings, years, 0.0) == Miscount { slip: :overlooked, ring: 10 }
}

test "among equal t-values and stretches, the move later wins" {
  // The years alternate, so a move either way meets the same ones.
  years = List.filled_by(21, at => F64(at % 2))
  rings = years[..12] + years[13..]
  expect slip_in(rings, years, 0.0, skipped: 100) == Miscount { slip: :overlooked, ring: 115 }
}

test "a gain of exactly 1 is enough" {
  // These years are flat, so every move has a t-value of 0.
  years = [3.0; 12]
  expect slip_in(varied, years, -1.0) is not none
  expect slip_in(varied, years, -0.999_999_999) is none
}
