// How convincing the best year is. It has to be both ahead of the next year, and better than luck.
import math
import ./miscount { Miscount }
import ./ranking { TValue }

// The best year's t-value has to be ahead by at least this much, and by this share of itself.
const min_lead = 1.0
const min_lead_share = 0.2

// The most that the chance of so good a match with unrelated wood may be.
const max_luck = 0.01

// Rings that are further apart than this share no neighbors, so detrending doesn't link them.
const near_lags = 4

// Only a cycle, such as an insect's outbreaks, links those that are further apart.
const max_lag = 32

// Unrelated wood can keep step with a whole run of outbreaks, which is far likelier than Bartlett's
// formula says. So what the far lags add beyond their usual noise counts many times over. It has a
// ceiling, so that a copy still beats luck. Both were found by trial: see test/climates.py.
const cycle_weight = 8.0
const most_cycle_inflation = 6.0

pub type Verdict =
  | clear
  | recount(Miscount)  // It would be clear, but its younger rings fit better a year away.
  | too_close          // The match is better than luck, but another year is nearly as good.
  | weak               // The year is ahead, but luck could explain it.
  | weak_and_close

// `runner_up` is none if only one year could be tried. The count of rings is checked afterwards.
pub fn verdict(best: TValue, runner_up: TValue?, luck: F64) -> Verdict {
  claim (result is :too_close | :weak_and_close)
    == (runner_up is some(next) and (best - next < 1.0 or best - next < 0.2 * best))
  claim (result is :clear | :too_close) == (luck <= 0.01)
  claim result is not :recount(_)

  // A year is never called clear while another scores as well.
  claim if result is :clear and runner_up is some(next) { best > next }

  is_close = runner_up is some(next) and is_too_close(best, next)
  if beats_luck(luck) {
    if is_close { :too_close } else { :clear }
  } else {
    if is_close { :weak_and_close } else { :weak }
  }
}

pub fn beats_luck(luck: F64) -> Bool { luck <= max_luck }

fn is_too_close(best: TValue, next: TValue) -> Bool {
  lead = best - next
  lead < min_lead or lead < min_lead_share * best
}

// Estimates the chance that an unrelated beam would reach this correlation at any of `tries`
// positions. `worth` is how many independent pairs the overlap is worth.
pub fn luck(correlation: F64, worth: F64, tries: Int) -> F64 {
  require tries >= 1

  if correlation <= 0.0 or worth <= 3.0 { return 1.0 }
  if correlation >= 1.0 { return 0.0 }

  // This is Wallace's approximation of Student's t by a normal deviate. It errs toward luck.
  deviate = (-(worth - 2.5) * (-correlation * correlation).log1p()).sqrt()
  at_one_position = (deviate / 2.0.sqrt()).erfc() / 2.0
  min(F64(tries) * at_one_position, 1.0)
}

// Indexes aren't independent of their neighbors, or of those a cycle away, so chance correlations
// run higher than the count of pairs suggests. This count allows for that, by Bartlett's formula.
pub fn independent_pairs(pairs: Int, beam: Rhythm, chronology: Rhythm) -> F64 {
  // A noisy estimate mustn't make the pairs worth more than there are.
  by_neighbors = max(1.0 + beam.shared_with(chronology, 0, near_lags), 1.0)
  cycle = beam.shared_with(chronology, near_lags, max_lag) - cycle_noise(beam, chronology)
  with_cycle = min(by_neighbors + cycle_weight * cycle, most_cycle_inflation)
  F64(pairs) / max(by_neighbors, with_cycle)
}

// What the far lags can add with no cycle. It's more for short series, since a true match then
// shares most of its accidents with its chronology.
fn cycle_noise(beam: Rhythm, chronology: Rhythm) -> F64 {
  max(0.1, 40.0 / F64(max(beam.size, chronology.size)))
}

// A series' correlations with itself, at lags from 1 on.
pub type Rhythm { size: Size, by_lag: [F64; max_lag] = [0.0; max_lag] }

pub simd fn Rhythm.new(indexes: [F64]) -> Rhythm {
  var rhythm = Rhythm { size: indexes.size }
  if indexes.is_empty() { return rhythm }

  mean = math.sum(indexes) / F64(indexes.size)
  var centered = List.filled(indexes.size + max_lag, 0.0)
  for at, index in indexes { centered[at] = index - mean }
  spread = math.dot(centered, centered)
  if spread == 0.0 { return rhythm }

  var sums = [0.0; max_lag]
  for at, own in centered[..indexes.size] {
    later = centered[at + 1..][..max_lag]
    for lane in 0..max_lag { sums[lane] = own.mul_add(later[lane], sums[lane]) }
  }

  for lane in 0..max_lag { rhythm.by_lag[lane] = sums[lane] / spread }
  rhythm
}

// The terms of Bartlett's formula for the lags above `from`, up to `to`.
fn Rhythm.shared_with(self, other: Rhythm, from: Int, to: Int) -> F64 {
  2.0 * math.dot(@by_lag[from..to], other.by_lag[from..to])
}
