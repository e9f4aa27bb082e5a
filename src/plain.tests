// The plain version of the scoring, which tries one year at a time by the textbook's formulas. It
// shares no code with the program but the formula for luck.
import ./confidence

pub data Score { shift: Int, pairs: Int, correlation: F64, t_value: F64 }

pub fn scores(beam: [F64], chronology: [F64], min_pairs: Int) -> List<Score> {
  var found = List<Score>()
  for shift in -beam.size..=chronology.size {
    var xs = List<F64>(), ys = List<F64>()
    for at, x in beam {
      if chronology.get(at + shift) is some(y) {
        xs.push(x)
        ys.push(y)
      }
    }

    if xs.size < min_pairs { continue }
    found.push(Score {
      shift,
      pairs: xs.size,
      correlation: pearson(xs, ys),
      t_value: t_value(xs, ys),
    })
  }

  found
}

// The beam's items from `oldest` on, compared this many years later.
pub data Move { oldest: Int, years: Int, t_value: F64 }

// Scores each stretch of five or more of the youngest items that are compared at this shift, short
// of them all. The shorter stretches come first, and each moves later before it moves earlier.
pub fn moves(beam: [F64], chronology: [F64], shift: Int) -> List<Move> {
  compared = List.filled_by(beam.size, at => at).filter(at => 0 <= at + shift < chronology.size)
  var found = List<Move>()
  for length in 5..compared.size {
    oldest = compared[compared.size - length]
    for years in [1, -1] {
      var xs = List<F64>(), ys = List<F64>()
      for at in compared {
        y = chronology.get(at + shift + if at >= oldest { years } else { 0 }) else continue
        xs.push(beam[at])
        ys.push(y)
      }

      found.push(Move { oldest, years, t_value: t_value(xs, ys) })
    }
  }

  found
}

// The first of the moves with the highest t-value. Equal ones can round differently here.
pub fn best_move(beam: [F64], chronology: [F64], shift: Int) -> Move? {
  all = moves(beam, chronology, shift)
  highest = (try all.max_by(move => move.t_value)).t_value
  try all.first_where(move => move.t_value >= highest - 1e-11)
}

// Whether the match at this shift fails README.md's check for setbacks.
pub fn rests_on_jumps(beam: [F64], chronology: [F64], shift: Int) -> Bool {
  compared = List.filled_by(beam.size, at => at).filter(at => 0 <= at + shift < chronology.size)
  sums = compared.map(at => beam[at] + chronology[at + shift])
  changes = List.filled_by(sums.size - 1, at => (sums[at + 1] - sums[at]).abs())
  usual = mean(changes)
  var xs = List<F64>(), ys = List<F64>()
  for place in 2..compared.size {
    if changes[place - 2..].first_items(4).any(change => change > 2.4 * usual) { continue }
    xs.push(beam[compared[place]])
    ys.push(chronology[compared[place] + shift])
  }

  xs.size >= 12
    and ys.any(y => y != ys[0])
    and confidence.luck(pearson(xs, ys), F64(xs.size), 1) > 0.01
}

fn t_value(xs: [F64], ys: [F64]) -> F64 {
  r = pearson(xs, ys)
  r * F64(xs.size - 2).sqrt() / max(1.0 - r * r, 0.02).sqrt()
}

pub fn pearson(xs: [F64], ys: [F64]) -> F64 {
  (x_mean, y_mean) = (mean(xs), mean(ys))
  var xy = 0.0, xx = 0.0, yy = 0.0
  for at in 0..xs.size {
    (x, y) = (xs[at] - x_mean, ys[at] - y_mean)
    xy += x * y
    xx += x * x
    yy += y * y
  }

  if xx == 0.0 or yy == 0.0 { 0.0 } else { xy / (xx * yy).sqrt() }
}

fn mean(xs: [F64]) -> F64 {
  var total = 0.0
  for x in xs { total += x }
  total / F64(xs.size)
}

// Compares each ring with the mean of the two on either side. For whole widths, the ratio is
// rounded just once.
pub fn indexes(widths: [F64]) -> List<F64> {
  List.filled_by(max(widths.size - 4, 0), at => {
    own = 4.0 * widths[at + 2]
    around = widths[at..at + 5].sum() - widths[at + 2]
    if own == around { 0.0 } else { (32_768.0 * (own - around) / (own + around)).round() }
  })
}
