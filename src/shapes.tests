// Series of indexes for tests, in the shapes that are hardest on rounding and on limits.
import random

pub type Shape = noise | quiet | spiked | flat_stretches | lopsided | repeating | droughts

pub fn indexes(shape: Shape, seed: Int, size: Size) -> List<F64> {
  var rng = random.new(seed)
  List.filled_by(size, at => {
    noise = rng.below(65_537) - 32_768
    F64(match shape {
      :noise => noise
      :quiet => noise / 16_000
      :spiked => if rng.below(50) == 0 { -32_768 } else { noise / 200 }
      :flat_stretches => if at / 25 % 2 == 1 { 32_768 } else { noise }
      :lopsided => if at / 40 % 2 == 0 { 30_000 + noise / 100 } else { noise / 100 - 30_000 }
      :repeating => [900, -200, 0, 3000, -4000, 5, 70][at % 7]
      :droughts =>
        noise / 30 + ([3100, 3100, -17_600, 3100, 3100].get((at + seed).floor_mod(43)) else 0)
    })
  })
}
