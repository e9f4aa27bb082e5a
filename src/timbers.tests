import ./plain_timbers { unpacked }

fn contents(file: [u8]) -> plain_timbers.Timbers { unpacked(parse(file)) }

const every_part = """
  # Measured in May.
  beam north sill #2
  outer bark
  120 98.5

  # The second radius starts here.
  0\t77
  chronology Upland oak
  first-year 44 BC
  1.2 0.9
  beam post
  outer missing
  1
  beam tie
  outer missing 9
  2
  """

test "a file with every part of the format" {
  expect contents(every_part) == plain_timbers.Timbers {
    beams: [
      Beam { name: "north sill #2", outer: :bark, widths: [120.0, 98.5, 0.0, 77.0] },
      Beam { name: "post", outer: :missing(1), widths: [1.0] },
      Beam { name: "tie", outer: :missing(9), widths: [2.0] },
    ],
    chronologies: [Chronology { name: "Upland oak", first_year: -43, widths: [1.2, 0.9] }],
  }
}

test "Windows line endings read the same" {
  expect contents(every_part.replace("\n", "\r\n")) == contents(every_part)
}

test "a comment that ends in a lone carriage return doesn't swallow what follows" {
  expect parse(every_part.replace("\n", "\r")) fails Mistake { line_number: 1, .. }
  expect parse("beam a\nouter bark\n1 2\n# Cracked here.\r3 4\n5") fails Mistake {
    line_number: 4,
    ..,
  }
}

// These are all that Unicode says must end a line, so an editor may show any of them as doing so.
const line_endings: List<Text> = [
  "\n",
  "\r\n",
  "\r",
  "\u{b}",
  "\u{c}",
  "\u{85}",
  "\u{2028}",
  "\u{2029}",
]

test "however a line ends, the file reads as it looks, or that line is pointed out" {
  lines = (every_part + "\nbeam brace\nouter missing\n7\n8\n").lines()
  next = each(1..lines.size)
  file =
    lines[..next].join("\n") + line_endings[each(0..line_endings.size)] + lines[next..].join("\n")
  found = contents(file) catch mistake {
    expect mistake.line_number == next
    return
  }

  expect found == contents(lines.join("\n"))
}

expect contents("") == plain_timbers.Timbers {}

test "each mistake is reported with its line" {
  (text, line_number, problem) = each(
    ("\n1 2 3", 2, Problem.expected_heading),
    ("beam \nouter bark\n1", 1, Problem.no_name),
    ("beam a\n1 2 3", 2, Problem.expected_outer),
    ("beam a\nouter missing 0\n1", 2, Problem.expected_outer),
    ("beam a\nouter missing 99999999999\n1", 2, Problem.expected_outer),
    ("beam a\nouter bark 3\n1", 2, Problem.expected_outer),
    ("chronology a\n1201\n1", 2, Problem.expected_first_year),
    ("chronology a\nfirst-year 0\n1", 2, Problem.expected_first_year),
    ("beam a\nbeam b\nouter bark\n1", 1, Problem.no_widths),
    ("# Note\nbeam a\nouter bark\n", 2, Problem.no_widths),
    ("beam a\nouter bark\n1\nbaem b\nouter bark\n1", 4, Problem.bad_width("baem")),
  )
  expect parse(text) fails Mistake(mistake) and mistake == Mistake { line_number, problem }
}

test "a width that can't be read is never skipped" {
  word = each("-1", "1,5", "12O", "nan", "inf", "1e999", "?", "#")
  expect parse("beam a\nouter bark\n\n1 {word} 2") fails Mistake {
    line_number: 4,
    problem: :bad_width(_),
  }
}

expect parse(concat(["\nbeam ", [0xe9]])) fails Mistake { line_number: 2, problem: :not_utf8 }

test "widths read back exactly, however they're spread over lines" (rest: List<(Width, Bool)>) {
  var text = "beam a\nouter bark\n1"
  for (width, starts_line) in rest { text.add("{if starts_line { "\n" } else { " " }}{width}") }
  expect contents(text).beams[0].widths[1..] == rest.map(pair => pair.0)
}

test "odd details read as they do in the plain version" {
  detail = each(
    "outer",
    "outer missing9",
    "outer missing +9",
    "outer missing 9 9",
    "outer barks",
    "Outer bark",
  )
  file = "beam a\n{detail}\n1"
  expect parse(file) fails Mistake { line_number: 2, problem: :expected_outer }
  expect plain_timbers.parse(file) fails Mistake { line_number: 2, problem: :expected_outer }
}
