fn widths_of(numbers: [u16]) -> List<Width> { numbers.map(number => Width(F64(number))) }

test "a ring is compared with the two on either side" {
  expect detrend([1.0, 1.0, 3.0, 1.0, 1.0]) == [16384.0]
  expect detrend([2.0, 4.0, 1.0, 5.0, 1.0]) == [-16384.0]
  expect detrend([1.0, 2.0, 3.0, 4.0]).is_empty()
}

test "absent rings and huge widths have indexes too" {
  huge = F64.max_value()
  expect detrend([1.0, 1.0, 0.0, 1.0, 1.0]) == [-32768.0]
  expect detrend([0.0, 0.0, 0.0, 0.0, 0.0]) == [0.0]
  expect detrend([huge, huge, huge, huge, 0.0]) == [4681.0]
}

test "a trend by itself leaves no pattern" {
  expect not varies(detrend(List.filled_by(80, age => Width(400.0 - 3.0 * F64(age)))))
  expect not varies(detrend(List.filled_by(80, age => Width(400.0 * 0.97.powi(age)))))
  expect varies(detrend([1.0, 2.0, 1.0, 2.0, 1.0, 2.0]))
}

test "every index is a whole number within the scale" (widths: List<Width>) {
  expect detrend(widths).all(index => index == index.round() and index.abs() <= 32768.0)
}

test "the unit of measurement doesn't matter" (numbers: List<u16>) {
  widths = widths_of(numbers)
  expect detrend(widths.map(width => Width(width * 100.0))) == detrend(widths)
}

test "a piece keeps the indexes that it had in the whole" (before: List<u16>, piece: List<u16>) {
  whole = detrend(widths_of(before + piece))
  alone = detrend(widths_of(piece))
  expect whole.last_items(alone.size) == alone
}
