// Calendar years. People go from 1 BC straight to AD 1, but rings are counted without a gap. So
// inside the program, 0 is 1 BC and -1 is 2 BC, and only this module knows that.

pub type Era = bc | ad

// A year as people write it.
pub data Written { number: Int, era: Era } where number >= 1

pub fn Written.year(self) -> Int {
  if @era is :ad { @number } else { 1 - @number }
}

pub fn written(year: Int) -> Written {
  require year > Int.min_value() + 1
  claim result.year() == year
  claim if year >= 1 { result.era is :ad and result.number == year }

  if year >= 1 {
    Written { number: year, era: :ad }
  } else {
    Written { number: 1 - year, era: :bc }
  }
}

// Reads a year such as "1787" or "44 BC". It has to fit in 32 bits, so that adding a count of rings
// to it can't overflow.
pub fn parse(text: Str) -> i32? {
  (digits, era) = match text.words().list() {
    [number] => (number, Era.ad)
    [number, "BC"] => (number, Era.bc)
    else => return none
  }

  number = try digits.parse_digits(10)
  if number < 1 { return none }
  i32.of(Written { number, era }.year())
}

pub fn add(edit out: List<u8>, year: Int) {
  Written { number, era } = written(year)
  out.extend_number(number, 10)
  if era is :bc { out.extend(" BC") }
}

pub fn text(year: Int) -> Text {
  Written { number, era } = written(year)
  if era is :bc { "{number} BC" } else { "{number}" }
}
