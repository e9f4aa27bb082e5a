// Reads the files that hold beams and chronologies. README.md describes the format.
import masks
import ./digits { WholeNumbers }
import ./felling { LostRings, Outer }
import ./packing { PackedBeams }
import ./series { Width }
import ./years

// Widths run from the oldest ring to the youngest.
pub data Beam { name: Text, outer: Outer, widths: List<Width> }
pub data Chronology { name: Text, first_year: i32, widths: List<Width> }
pub data Timbers { beams: PackedBeams = PackedBeams(), chronologies: List<Chronology> = [] }

pub spec fn Timbers.is_join_of(self, earlier: Timbers, later: Timbers) -> Bool {
  identical(@beams.originals, earlier.beams.originals + later.beams.originals)
    and identical(@chronologies, earlier.chronologies + later.chronologies)
}

pub fn Timbers.append(edit self, take later: Timbers) {
  claim @is_join_of(old self, old later)

  Timbers { beams, chronologies } = take later
  @beams.append(beams)
  @chronologies.append(chronologies)
}

pub type Problem =
  | not_utf8
  | odd_line_ending
  | expected_heading
  | no_name
  | expected_outer
  | expected_first_year
  | bad_width(Text)
  | no_widths

pub data Mistake { line_number: Int, problem: Problem }

pub fn Problem.message(self) -> Text {
  match self {
    :not_utf8 => "the text isn't UTF-8"
    :odd_line_ending =>
      "a line here doesn't end with LF or CR LF, so save the file with one of those"
    :expected_heading => "expected 'beam NAME' or 'chronology NAME'"
    :no_name => "a beam or a chronology needs a name"
    :expected_outer => "expected 'outer bark', 'outer missing' or 'outer missing N', with N from 1"
    :expected_first_year => "expected a line such as 'first-year 1201' or 'first-year 44 BC'"
    :bad_width(word) => "'{word}' isn't a ring width, which is a number that isn't negative"
    :no_widths => "no ring widths follow this heading"
  }
}

// A line that isn't blank or a comment, split after its first word.
type Line { start: Size, text: Str, keyword: Str, rest: Str }

pub fn begins_series(keyword: [u8]) -> Bool {
  keyword == "beam".bytes or keyword == "chronology".bytes
}

fn Line.is_heading(self) -> Bool { begins_series(@keyword) }

// `at` is where a line begins, or the end of the text.
type Cursor { text: Str, at: Size = 0 }

fn Cursor.next_line(edit self) -> Line? {
  while @at < @text.size {
    start = @at
    end = start + @text.bytes[start..].find_or_end('\n')
    @at = min(end + 1, @text.size)
    line = @text[start..end].trim()
    if line.is_empty() { continue }
    if line[0] == '#' {
      @check_is_one_line(start, line)
      continue
    }

    keyword = line.words().first() else panic("the line isn't blank")
    return Line { start, text: line, keyword, rest: line[keyword.size..].trim() }
  }

  none
}

// An editor may show any of these as a new line, which would be lost inside a comment or a name, or
// misread as part of a detail. Between widths, they hide nothing.
fn Cursor.check_is_one_line(self, start: Size, line: Str) {
  if line.chars.any(char => char is '\u{b}'..='\r' | '\u{85}' | '\u{2028}' | '\u{2029}') {
    fail mistake_at(@text, start, :odd_line_ending)
  }
}

pub simd fn count_line_feeds(text: [u8]) -> Int {
  claim result == text.count(byte => byte == '\n')

  var count = 0, at = 0
  while at + 64 <= text.size {
    feeds = masks.bitmask_x64(k => text[at + k] == '\n')
    prove feeds.count_ones() == text[at..at + 64].count(byte => byte == '\n')
    count += feeds.count_ones()
    at += 64
  }

  count + text[at..].count(byte => byte == '\n')
}

fn mistake_at(text: [u8], offset: Int, problem: Problem) -> Mistake {
  Mistake { line_number: 1 + count_line_feeds(text[..offset]), problem }
}

fn Cursor.mistake(self, line: Line, problem: Problem) -> Mistake {
  mistake_at(@text, line.start, problem)
}

// Reads a file with no byte-order mark, or a piece of one that begins at a heading.
pub fn parse(bytes: [u8]) -> Timbers {
  text = bytes.utf8()
    else fail mistake_at(bytes, bytes.find_invalid_utf8() else panic("it isn't valid"), :not_utf8)
  var timbers = Timbers {}, cursor = Cursor { text }, widths = Widths {}
  var next = cursor.next_line()
  while next is some(heading) {
    cursor.check_is_one_line(heading.start, heading.text)
    if not heading.is_heading() { fail cursor.mistake(heading, :expected_heading) }
    if heading.rest.is_empty() { fail cursor.mistake(heading, :no_name) }
    detail = cursor.next_line() else fail cursor.mistake(heading, :no_widths)
    if detail.is_heading() { fail cursor.mistake(heading, :no_widths) }
    cursor.check_is_one_line(detail.start, detail.text)

    name = heading.rest
    if heading.keyword == "beam" {
      outer = parse_outer(detail) else fail cursor.mistake(detail, :expected_outer)
      next = cursor.read_widths(heading, edit widths)
      if widths.others.is_empty() {
        timbers.beams.add_whole(name, outer, edit widths.whole.values)
      } else {
        timbers.beams.add(name, outer, widths.others)
      }
    } else {
      first_year = parse_first_year(detail) else fail cursor.mistake(detail, :expected_first_year)
      next = cursor.read_widths(heading, edit widths)
      if widths.others.is_empty() { widths.widen() }
      timbers.chronologies.push(Chronology { name, first_year, widths: widths.others.take() })
    }
  }

  timbers.beams.shrink()
  timbers
}

fn parse_outer(line: Line) -> Outer? {
  if line.keyword != "outer" { return none }
  if line.rest == "bark" { return :bark }
  count = try line.rest.strip_prefix("missing")
  if count.is_empty() { return :missing(1) }
  if not count[0].is_space() { return none }
  :missing(try LostRings.of(try count.trim().parse_digits(10)))
}

fn parse_first_year(line: Line) -> i32? {
  if line.keyword == "first-year" { years.parse(line.rest) } else { none }
}

// A series' widths are in `whole` until one doesn't fit there, and then they're all in `others`.
type Widths { whole: WholeNumbers = WholeNumbers(), others: List<Width> = [] }

spec fn Widths.all(self) -> [F64] {
  if @others.is_empty() {
    @whole.values.map(width => F64(width))
  } else {
    @others.map(width => F64(width))
  }
}

fn Widths.widen(edit self) { @others = @whole.values.map(width => Width(F64(width))) }

fn Widths.push(edit self, width: Width) {
  claim identical(@all(), (old self).all() + [F64(width)])

  if @others.is_empty() {
    if width.to_int(0, 65_535) is some(whole) and F64(whole).bits() == width.bits() {
      return @whole.values.push(u16(whole))
    }

    @widen()
  }

  @others.push(width)
}

// Reads up to the next heading, and returns that.
fn Cursor.read_widths(edit self, heading: Line, edit widths: Widths) -> Line? {
  widths.whole.values.clear()
  widths.others.clear()
  loop {
    if widths.others.is_empty() and @at < @text.size { @at = widths.whole.add_lines(@text, @at) }
    next = @next_line()
    if next is some(line) and not line.is_heading() {
      @add_width(line, line.keyword, edit widths)
      for word in line.rest.words() { @add_width(line, word, edit widths) }
      continue
    }

    if widths.whole.values.is_empty() and widths.others.is_empty() {
      fail @mistake(heading, :no_widths)
    }

    return next
  }
}

fn Cursor.add_width(self, line: Line, word: Str, edit widths: Widths) {
  widths.push(parse_width(word) else fail @mistake(line, :bad_width(word)))
}

fn parse_width(word: Str) -> Width? { Width.of(try word.to_float()) }
