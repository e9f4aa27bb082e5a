import random
import ./plain
import ./series { Width }
import ./shapes { Shape }

fn explains(beam: [F64], chronology: [F64]) -> Bool {
  narrow = chronology.map(index => F32(index))
  could_explain(Alignment { skipped: 0, beam, chronology: narrow[..], following: none })
}

// Four of every 20 rings are narrow. Each seed has its own weather.
fn pollarded(seed: Int, swing: F64 = 0.1) -> List<F64> {
  var rng = random.new(seed)
  series.detrend(List.filled_by(100, age => {
    Width((if age % 20 >= 16 { 0.4 } else { 1.0 }) * (swing * rng.normal()).exp())
  }))
}

test "setbacks could explain a match unless the years between them agree too" {
  // A few unrelated trees do agree, by luck.
  strangers = List.filled_by(400, at => pollarded(at + 2))
  expect strangers.count(beam => explains(beam, pollarded(1))) >= 380
  expect not explains(pollarded(1, 0.05), pollarded(1))
}

test "two indexes on either side of a jump are left out, and so are the oldest two" {
  (step, left_out) =
    each((6, [0, 1, 4, 5, 6, 7].list()), (1, [0, 1, 2].list()), (9, [0, 1, 7, 8, 9].list()))
  rings = List.filled_by(10, at => if at < step { 0.0 } else { 900.0 })
  is_near = near_jumps(rings, List.filled(10, F32(0)))
  expect List.filled_by(10, at => at).filter(at => is_near[at]) == left_out
}

test "a chronology that's flat between its setbacks says nothing against a beam" {
  expect not explains(pollarded(1), pollarded(1, 0.0))
  expect explains(pollarded(1, 0.0), pollarded(1))
}

test "it takes twelve indexes to tell" {
  zigzag = List.filled_by(14, at => F64(at % 2))
  mirror = zigzag.map(index => -index)
  expect explains(zigzag, mirror)
  expect not explains(zigzag[..13], mirror[..13])
}

type Pairs = Int where 3 <= it <= 200

test "an exact copy is never put down to setbacks" (shape: Shape, seed: u16, size: Pairs) {
  wood = shapes.indexes(shape, seed, size)
  expect not explains(wood, wood)
}

test "any two series get the plain version's answer" (
  shape: Shape,
  other: Shape,
  seed: u16,
  size: Pairs,
) {
  wood = shapes.indexes(shape, seed, size)
  own = shapes.indexes(other, Int(seed) + 1, size)
  beam = List.filled_by(size, at => ((wood[at] + 3.0 * own[at]) / 4.0).round())
  expect explains(beam, wood) == plain.rests_on_jumps(beam, wood, 0)
}
