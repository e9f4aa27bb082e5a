test parse {
  "1787"        => 1787
  "1"           => 1
  "1 BC"        => 0
  "44  BC"      => -43
  "0"           => none
  "0 BC"        => none
  "-44"         => none
  "44 BC maybe" => none
  "99999999999" => none
  ""            => none
}

test "1 BC is followed by 1" {
  expect [-1, 0, 1, 2].map(year => text(year)) == ["2 BC", "1 BC", "1", "2"]
}

test "a year that's printed reads back the same" (year: i32) { expect parse(text(year)) == year }
