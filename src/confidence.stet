// How convincing the best year is. It has to be both ahead of the next year, and better than luck.
import math
import ./ranking { TValue }

// The best year's t-value has to be ahead by at least this much, and by this share of itself.
const min_lead = 1.0
const min_lead_share = 0.2

// The most that the chance of so good a match with unrelated wood may be.
const max_luck = 0.01

// Rings that are further apart than this share no neighbors, so detrending doesn't link them.
const max_lag = 4

pub type Verdict =
  | clear
  | too_close  // The match is better than luck, but another year is nearly as good.
  | weak       // The year is ahead, but luck could explain it.
  | weak_and_close

// `runner_up` is none if only one year could be tried.
pub fn verdict(best: TValue, runner_up: TValue?, luck: F64) -> Verdict {
  claim (result is :too_close | :weak_and_close)
    == (runner_up is some(next) and (best - next < 1.0 or best - next < 0.2 * best))
  claim (result is :clear | :too_close) == (luck <= 0.01)

  // A year is never called clear while another scores as well.
  claim if result is :clear and runner_up is some(next) { best > next }

  is_close = runner_up is some(next) and is_too_close(best, next)
  if luck <= max_luck {
    if is_close { :too_close } else { :clear }
  } else {
    if is_close { :weak_and_close } else { :weak }
  }
}

fn is_too_close(best: TValue, next: TValue) -> Bool {
  lead = best - next
  lead < min_lead or lead < min_lead_share * best
}

// Estimates the chance that an unrelated beam would reach this correlation at any of `tries`
// positions. `worth` is how many independent pairs the overlap is worth.
pub fn luck(correlation: F64, worth: F64, tries: Int) -> F64 {
  require tries >= 1

  if correlation <= 0.0 or worth <= 3.0 { return 1.0 }
  if correlation >= 1.0 { return 0.0 }

  // This is Wallace's approximation of Student's t by a normal deviate. It errs toward luck.
  deviate = (-(worth - 2.5) * (-correlation * correlation).log1p()).sqrt()
  at_one_position = (deviate / 2.0.sqrt()).erfc() / 2.0
  min(F64(tries) * at_one_position, 1.0)
}

// Neighboring indexes aren't independent, so chance correlations run higher than the count of pairs
// suggests. This is Bartlett's formula for the count that allows for that.
pub fn independent_pairs(pairs: Int, beam: Rhythm, chronology: Rhythm) -> F64 {
  var inflation = 1.0
  for at in 0..max_lag { inflation += 2.0 * beam.by_lag[at] * chronology.by_lag[at] }

  // A noisy estimate mustn't make the pairs worth more than there are.
  F64(pairs) / max(inflation, 1.0)
}

// A series' correlations with itself, at lags from 1 on.
pub type Rhythm { by_lag: [F64; max_lag] = [0.0; max_lag] }

pub fn Rhythm.new(indexes: [F64]) -> Rhythm {
  var rhythm = Rhythm {}
  if indexes.is_empty() { return rhythm }

  mean = math.sum(indexes) / F64(indexes.size)
  centered = indexes.map(index => index - mean)
  spread = math.dot(centered, centered)
  if spread == 0.0 { return rhythm }
  for lag in 1..=min(max_lag, centered.size - 1) {
    rhythm.by_lag[lag - 1] = math.dot(centered[lag..], centered[..centered.size - lag]) / spread
  }

  rhythm
}
