// The plain version of the scoring, which tries one year at a time by the textbook's formulas. It
// shares no code with the program.

pub data Score { shift: Int, pairs: Int, correlation: F64, t_value: F64 }

pub fn scores(beam: [F64], chronology: [F64], min_pairs: Int) -> List<Score> {
  var found = List<Score>()
  for shift in -beam.size..=chronology.size {
    var xs = List<F64>(), ys = List<F64>()
    for at, x in beam {
      if chronology.get(at + shift) is some(y) {
        xs.push(x)
        ys.push(y)
      }
    }

    if xs.size < min_pairs { continue }
    r = pearson(xs, ys)
    t_value = r * F64(xs.size - 2).sqrt() / max(1.0 - r * r, 0.02).sqrt()
    found.push(Score { shift, pairs: xs.size, correlation: r, t_value })
  }

  found
}

pub fn pearson(xs: [F64], ys: [F64]) -> F64 {
  (x_mean, y_mean) = (mean(xs), mean(ys))
  var xy = 0.0, xx = 0.0, yy = 0.0
  for at in 0..xs.size {
    (x, y) = (xs[at] - x_mean, ys[at] - y_mean)
    xy += x * y
    xx += x * x
    yy += y * y
  }

  if xx == 0.0 or yy == 0.0 { 0.0 } else { xy / (xx * yy).sqrt() }
}

fn mean(xs: [F64]) -> F64 {
  var total = 0.0
  for x in xs { total += x }
  total / F64(xs.size)
}

// Compares each ring with the mean of the two on either side. For whole widths, the ratio is
// rounded just once.
pub fn indexes(widths: [F64]) -> List<F64> {
  List.filled_by(max(widths.size - 4, 0), at => {
    own = 4.0 * widths[at + 2]
    around = widths[at..at + 5].sum() - widths[at + 2]
    if own == around { 0.0 } else { (32_768.0 * (own - around) / (own + around)).round() }
  })
}
