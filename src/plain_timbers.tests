// The plain version of reading a file, which lists all its lines and then takes them word by word.
import ./felling { LostRings, Outer }
import ./series { Width }
import ./timbers { Beam, Chronology, Mistake, Problem }
import ./years

pub data Timbers { beams: List<Beam> = [], chronologies: List<Chronology> = [] }

// A line that isn't blank or a sound comment, split after its first word.
type Line { number: Int, text: Str, keyword: Str, rest: Str }

fn Line.is_heading(self) -> Bool { @keyword == "beam" or @keyword == "chronology" }

fn Line.mistake(self, problem: Problem) -> Mistake { Mistake { line_number: @number, problem } }

fn Line.has_odd_ending(self) -> Bool {
  ["\r", "\u{b}", "\u{c}", "\u{85}", "\u{2028}", "\u{2029}"].any(ending => @text.contains(ending))
}

pub fn parse(file: [u8]) -> Timbers {
  lines = meaningful_lines(file)
  var timbers = Timbers {}, at = 0
  while at < lines.size {
    heading = lines[at]
    if heading.has_odd_ending() { fail heading.mistake(:odd_line_ending) }
    if not heading.is_heading() { fail heading.mistake(:expected_heading) }
    if heading.rest.is_empty() { fail heading.mistake(:no_name) }

    below = lines[at + 1..]
    body = below[..below.find_where(line => line.is_heading()) else below.size]
    if body.is_empty() { fail heading.mistake(:no_widths) }
    if body[0].has_odd_ending() { fail body[0].mistake(:odd_line_ending) }
    if heading.keyword == "beam" {
      outer = parse_outer(body[0]) else fail body[0].mistake(:expected_outer)
      timbers.beams.push(Beam {
        name: heading.rest,
        outer,
        widths: parse_widths(heading, body[1..]),
      })
    } else {
      first_year = parse_first_year(body[0]) else fail body[0].mistake(:expected_first_year)
      widths = parse_widths(heading, body[1..])
      timbers.chronologies.push(Chronology { name: heading.rest, first_year, widths })
    }

    at += 1 + body.size
  }

  timbers
}

fn meaningful_lines(file: [u8]) -> List<Line> {
  without_byte_order_mark = file.strip_prefix("\u{feff}") else file
  var lines = List<Line>(), number = 0
  for bytes in without_byte_order_mark.split('\n') {
    number += 1
    text = bytes.trim().utf8() else fail Mistake { line_number: number, problem: :not_utf8 }
    keyword = text.words().first() else continue
    line = Line { number, text, keyword, rest: text[keyword.size..].trim() }
    if not keyword.starts_with("#") or line.has_odd_ending() { lines.push(line) }
  }

  lines
}

fn parse_outer(line: Line) -> Outer? {
  match line.text.words().list() {
    ["outer", "bark"] => :bark
    ["outer", "missing"] => :missing(1)
    ["outer", "missing", count] => :missing(try LostRings.of(try count.parse_digits(10)))
    else => none
  }
}

fn parse_first_year(line: Line) -> i32? {
  if line.keyword == "first-year" { years.parse(line.rest) } else { none }
}

fn parse_widths(heading: Line, lines: [Line]) -> List<Width> {
  if lines.is_empty() { fail heading.mistake(:no_widths) }

  var widths = List<Width>()
  for line in lines {
    if line.text.starts_with("#") { fail line.mistake(:odd_line_ending) }
    for word in line.text.words() {
      widths.push(parse_width(word) else fail line.mistake(:bad_width(word)))
    }
  }

  widths
}

fn parse_width(word: Str) -> Width? { Width.of(try word.to_float()) }

// What the program read, in the plain version's form.
pub fn unpacked(found: timbers.Timbers) -> Timbers {
  beams = found.beams.range(0, found.beams.count)
    .map(beam => Beam { name: beam.name.utf8_lossy(), outer: beam.outer, widths: beam.widths() })
  Timbers { beams, chronologies: found.chronologies }
}
