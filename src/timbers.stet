// Reads the files that hold beams and chronologies. README.md describes the format.
import ./felling { LostRings, Outer }
import ./series { Width }
import ./years

// Widths run from the oldest ring to the youngest.
pub data Beam { name: Text, outer: Outer, widths: List<Width> }
pub data Chronology { name: Text, first_year: i32, widths: List<Width> }
pub data Timbers { beams: List<Beam> = [], chronologies: List<Chronology> = [] }

pub type Problem =
  | not_utf8
  | expected_heading
  | no_name
  | expected_outer
  | expected_first_year
  | bad_width(Text)
  | no_widths

pub data Mistake { line_number: Int, problem: Problem }

pub fn Problem.message(self) -> Text {
  match self {
    :not_utf8 => "the text isn't UTF-8"
    :expected_heading => "expected 'beam NAME' or 'chronology NAME'"
    :no_name => "a beam or a chronology needs a name"
    :expected_outer => "expected 'outer bark', 'outer missing' or 'outer missing N', with N from 1"
    :expected_first_year => "expected a line such as 'first-year 1201' or 'first-year 44 BC'"
    :bad_width(word) => "'{word}' isn't a ring width, which is a number that isn't negative"
    :no_widths => "no ring widths follow this heading"
  }
}

// A line that isn't blank or a comment, split after its first word.
type Line { number: Int, text: Str, keyword: Str, rest: Str }

fn Line.is_heading(self) -> Bool { @keyword == "beam" or @keyword == "chronology" }

fn Line.mistake(self, problem: Problem) -> Mistake { Mistake { line_number: @number, problem } }

pub fn parse(file: [u8]) -> Timbers {
  lines = meaningful_lines(file)
  var timbers = Timbers {}, at = 0
  while at < lines.size {
    heading = lines[at]
    if not heading.is_heading() { fail heading.mistake(:expected_heading) }
    if heading.rest.is_empty() { fail heading.mistake(:no_name) }

    below = lines[at + 1..]
    body = below[..below.find_where(line => line.is_heading()) else below.size]
    if body.is_empty() { fail heading.mistake(:no_widths) }
    if heading.keyword == "beam" {
      outer = parse_outer(body[0]) else fail body[0].mistake(:expected_outer)
      timbers.beams.push(Beam {
        name: heading.rest,
        outer,
        widths: parse_widths(heading, body[1..]),
      })
    } else {
      first_year = parse_first_year(body[0]) else fail body[0].mistake(:expected_first_year)
      widths = parse_widths(heading, body[1..])
      timbers.chronologies.push(Chronology { name: heading.rest, first_year, widths })
    }

    at += 1 + body.size
  }

  timbers
}

fn meaningful_lines(file: [u8]) -> List<Line> {
  without_byte_order_mark = file.strip_prefix("\u{feff}") else file
  var lines = List<Line>(), number = 0
  for bytes in without_byte_order_mark.split('\n') {
    number += 1
    text = bytes.trim().utf8() else fail Mistake { line_number: number, problem: :not_utf8 }
    keyword = text.words().first() else continue
    if keyword.starts_with("#") { continue }
    lines.push(Line { number, text, keyword, rest: text[keyword.size..].trim() })
  }

  lines
}

fn parse_outer(line: Line) -> Outer? {
  match line.text.words().list() {
    ["outer", "bark"] => :bark
    ["outer", "missing"] => :missing(1)
    ["outer", "missing", count] => :missing(try LostRings.of(try count.parse_digits(10)))
    else => none
  }
}

fn parse_first_year(line: Line) -> i32? {
  if line.keyword == "first-year" { years.parse(line.rest) } else { none }
}

fn parse_widths(heading: Line, lines: [Line]) -> List<Width> {
  if lines.is_empty() { fail heading.mistake(:no_widths) }

  var widths = List<Width>()
  for line in lines {
    for word in line.text.words() {
      widths.push(parse_width(word) else fail line.mistake(:bad_width(word)))
    }
  }

  widths
}

fn parse_width(word: Str) -> Width? { Width.of(try word.to_float()) }
