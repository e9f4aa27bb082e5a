import ./plain
import ./shapes
import ./sliding { Track }

// The reach that a score really has.
pub fn reach_of(pattern: Pattern, score: plain.Score) -> F64 {
  part = pattern.track.indexes()[max(0, -score.shift)..][..score.pairs]
  mean = part.sum() / F64(part.size)
  score.correlation * part.sum(index => (index - mean).powi(2)).sqrt() * F64(pattern.rounded.scale)
}

type SmallCount = Int where 3 <= it <= 30

test "a score is never above the limit for its reach" (
  seed: u32,
  rings: u8,
  years: u8,
  min_pairs: SmallCount,
) {
  beam = shapes.indexes(:noise, seed, min_pairs + rings / 4)
  chronology = shapes.indexes(:noise, Int(seed) + 1, min_pairs + years / 4)
  track = Track(beam)
  pattern = Pattern(track)
  for score in plain.scores(beam, chronology, min_pairs) {
    reach = reach_of(pattern, score)
    for first in score.shift - quad_size + 1..=score.shift {
      overlap = pattern.overlap(first, chronology.size, min_pairs)
      expect score.t_value <= overlap.t_limit(reach)
      expect score.t_value <= 0.0 or overlap.allows(reach, score.t_value)
    }

    if score.t_value <= 0.0 or beam.size > chronology.size { continue }
    expect pattern.overhanging_reach_for(score.t_value, min_pairs) <= reach
    if score.pairs == beam.size { expect pattern.whole().reach_for(score.t_value) <= reach }
  }
}

test "the limits are close for a beam that lies within the chronology" {
  beam = shapes.indexes(:noise, 1, 100)
  track = Track(beam)
  pattern = Pattern(track)
  for score in plain.scores(beam, shapes.indexes(:noise, 2, 140), 100)
      .filter(score => score.t_value > 0.0) {
    reach = reach_of(pattern, score)
    expect pattern.whole().t_limit(reach) < 1.001 * score.t_value
    expect pattern.whole().reach_for(score.t_value) > 0.999 * reach
  }
}

test "no run of rounded items adds up to more than the drift" (numbers: List<i16>) {
  track = Track([0.0] + numbers.first_items(60).map(number => F64(number)))
  pattern = Pattern(track)
  for to in 0..=pattern.size() {
    for from in 0..to {
      expect F64(pattern.rounded.items[from..to].sum().abs()) <= pattern.drift
    }
  }
}
