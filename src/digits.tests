// Returns the numbers that were read from the text, and the text that was left.
fn scan(text: Str) -> (List<u16>, Text) {
  file = "999\n{text}"
  var numbers = WholeNumbers()
  end = numbers.add_lines(file, 4)
  (numbers.values, file[end..])
}

const far = "#".repeat(64)

test "it stops at the start of a line that has anything unusual" {
  unusual =
    each("beam a", "7 8.5", "7 12345 8", "7 -1", " 7 #", "7\u{c}8", "1 2 3 ".repeat(30) + "x")
  expect scan("1 22\t333\r\n\n  4444 0007\n{unusual}\n{far}")
    == ([1, 22, 333, 4444, 7], "{unusual}\n{far}")
}

type Gap = space | two_spaces | tab | line | windows_line

test "any short numbers read back, and none is lost at the end of the text" (
  items: List<(u16, Gap)>,
  repeats: u8,
  is_last: Bool,
) {
  var text = "", expected = List<Int>()
  for (number, gap) in items.repeat(1 + repeats % 8) {
    short = number / 4 % 10.pow(1 + number % 4)
    expected.push(short)
    text.add("{short}" + [" ", "  ", "\t", "\n", "\r\n"][Int(gap)])
  }

  (values, rest) = scan(if is_last { text } else { "{text}\n{far}" })
  left = if is_last { rest.words().filter_map(word => word.to_int()) } else { List<Int>() }
  expect values.map(value => Int(value)) + left == expected
}

test "a block that's full of single digits" {
  expect scan("5 ".repeat(100) + "\n{far}") == (List.filled(100, u16(5)), far)
}
