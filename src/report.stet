// Words the findings for a historian.
part group_report, list_report

import printf
import unicode
import ./confidence { Verdict }
import ./dating { Dating, Finding }
import ./felling { Felling, Outer, felling }
import ./miscount { Miscount, Slip }
import ./ranking { Candidate }
import ./settling { Date, Doubt }
import ./timbers { Chronology }
import ./years

// What the reports on all the beams have in common.
pub type Reporter {
  min_overlap: Int,
  names: List<Text>,
  row_endings: List<Text>,  // For each chronology, what follows the numbers in a table's row.
}

pub fn Reporter.new(chronologies: [Chronology], min_overlap: Int) -> Reporter {
  names = chronologies.map(chronology => chronology.name)
  row_endings = names.map(name => "{unicode.format_table([["-", name]], [])[1..]}")
  Reporter { min_overlap, names, row_endings }
}

// The report on some of the beams, as UTF-8.
pub data Excerpt { bytes: List<u8> = [], clear: Int = 0 }

pub fn Reporter.add_beam(
  self,
  edit excerpt: Excerpt,
  name: [u8],
  rings: Int,
  outer: Outer,
  finding: Finding,
) {
  edit out = excerpt.bytes
  add_name(edit out, name)
  out.extend(" (")
  add_count(edit out, rings)
  out.extend(if rings == 1 { " ring): " } else { " rings): " })
  @add_verdict(edit out, finding)
  if finding is :scored(dating) {
    add_felling_lines(edit out, dating, outer)
    @add_evidence(edit out, dating)
  }

  out.push('\n')
  excerpt.clear += Int(finding is :scored(dating) and dating.verdict is :clear)
}

pub fn last_line(clear: Int, beams: Int) -> Text {
  "Clearly dated: {clear.with_commas()} of {beams.with_noun("beam", "beams")}.\n"
}

inline fn add_name(edit out: List<u8>, name: [u8]) {
  if name.all(byte => byte is ' '..='~') {
    out.extend(name)
  } else {
    out.extend(printf.replace_control_chars(name.utf8_lossy()))
  }
}

// Writes the rest of a heading's line.
fn Reporter.add_verdict(self, edit out: List<u8>, finding: Finding) {
  match finding {
    :scored(dating) => {
      out.extend(headline(dating.verdict))
      if dating.verdict is :recount(found) { add_miscount(edit out, found) }
      out.push('\n')
    }
    :too_few_rings => out.extend("NOT DATED. A match takes at least {@min_overlap} rings.\n")
    :no_pattern => out.extend("NOT DATED. Its widths have no pattern apart from their trend.\n")
    :chronologies_too_short => out.extend("NOT DATED. No chronology has {@min_overlap} years.\n")
  }
}

table headline(verdict: Verdict) -> Str {
  :clear          => "CLEAR MATCH."
  :recount(_)     => "CHECK THE COUNT."
  :too_close      => "TOO CLOSE TO CALL. Another year fits nearly as well."
  :weak           => "NO CONVINCING MATCH. The best year could be luck."
  :weak_and_close => "NO CONVINCING MATCH. The top years are too close to call, and could be luck."
}

// The short form, which goes before a year on the same line.
table doubt_words(doubt: Doubt) -> Str {
  :recount        => "CHECK THE COUNT."
  :too_close      => "TOO CLOSE TO CALL."
  :weak           => "NO CONVINCING MATCH."
  :weak_and_close => "NO CONVINCING MATCH, and too close to call."
  :disagreement   => "BEAMS DISAGREE."
  :beyond         => "BEYOND THE CHRONOLOGY."
}

// A recount gives two years, and any other verdict one.
fn add_felling_lines(edit out: List<u8>, dating: Dating, outer: Outer) {
  date = settling.date_for(dating, outer)
  if dating.verdict is :recount(found) {
    moved = date.last_ring + found.slip.years
    add_felling_line(edit out, "  If so, the last ring is ", moved, outer)
    add_felling_line(edit out, "  If not, the last ring is ", date.last_ring, outer)
  } else {
    out.extend("  ")
    add_date(edit out, date)
  }
}

// Writes the rest of a line.
fn add_date(edit out: List<u8>, date: Date) {
  opening = if date.doubt is none { "Last ring " } else { "Only if the last ring is " }
  add_felling_line(edit out, opening, date.last_ring, date.outer)
}

fn Reporter.add_evidence(self, edit out: List<u8>, dating: Dating) {
  add_lead_line(edit out, dating)
  add_luck_line(edit out, dating)
  if not dating.runners_up.is_empty()
      and fits_headings(dating.best)
      and dating.runners_up.all(each => fits_headings(each)) {
    @add_usual_table(edit out, dating)
  } else {
    @add_any_table(edit out, dating)
  }
}

table slip_words(slip: Slip) -> Str {
  :overlooked    => " A ring may have been overlooked near ring "
  :counted_twice => " A ring may have been counted twice near ring "
}

fn add_miscount(edit out: List<u8>, found: Miscount) {
  out.extend(slip_words(found.slip))
  add_count(edit out, found.ring)
  out.push('.')
}

fn add_felling_line(edit out: List<u8>, opening: Str, last_ring: Int, outer: Outer) {
  out.extend(opening)
  years.add(edit out, last_ring)
  out.extend(": ")
  add_felling(edit out, felling(last_ring, outer))
}

// Writes the rest of a line.
fn add_felling(edit out: List<u8>, felled: Felling) {
  match felled {
    :after_growing(year) => {
      out.extend("felled in ")
      years.add(edit out, year)
      out.extend(" or the winter after.\n")
    }
    :no_earlier_than(year) => {
      out.extend("outer rings missing, so felled in ")
      years.add(edit out, year)
      out.extend(" at the earliest.\n")
    }
  }
}

fn add_lead_line(edit out: List<u8>, dating: Dating) {
  next = dating.runners_up.first()
    else return out.extend("  No other year has enough overlap to compare.\n")
  out.extend("  Its t-value leads that of ")
  years.add(edit out, next.last_ring)
  out.extend(" by ")
  add_hundredths(edit out, dating.best.t_value - next.t_value)
  out.extend(".\n")
}

fn add_luck_line(edit out: List<u8>, dating: Dating) {
  out.extend("  Chance of unrelated wood matching this well in ")
  add_count(edit out, dating.tries)
  if dating.tries == 1 { out.extend(" try: ") } else { out.extend(" tries: ") }
  add_chance(edit out, dating.luck)
  out.extend(".\n")
}

// The estimate is rough at both extremes, so it isn't shown in full there.
fn add_chance(edit out: List<u8>, chance: F64) {
  if chance < 0.0001 { return out.extend("under 0.01%") }
  if chance > 0.5 { return out.extend("high") }
  add_hundredths(edit out, 100.0 * chance)
  out.push('%')
}

fn Reporter.add_any_table(self, edit out: List<u8>, dating: Dating) {
  var rows: List<List<Text>> = [
    ["", "last ring", "t-value", "correlation", "overlap", "chronology"],
  ]
  for rank, candidate in [dating.best] + dating.runners_up {
    rows.push([
      if rank == 0 { "best" } else { "runner-up" },
      years.text(candidate.last_ring),
      candidate.t_value.to_fixed(2),
      candidate.correlation.to_fixed(3),
      "{candidate.shared_rings}",
      @names[candidate.chronology],
    ])
  }

  for line in unicode.format_table(rows, [:left, :right, :right, :right, :right, :left]).lines() {
    out.extend("  {line}\n")
  }
}

// Whether none of a candidate's numbers is wider than its column's heading.
fn fits_headings(candidate: Candidate) -> Bool {
  candidate.last_ring.abs() < 99_999
    and candidate.t_value.abs() < 999.0
    and candidate.shared_rings <= 9_999_999
}

// Nearly every table has the same columns, so its numbers can be written into a blank row.
fn Reporter.add_usual_table(self, edit out: List<u8>, dating: Dating) {
  out.extend("             last ring  t-value  correlation  overlap  chronology\n")
  @add_row(edit out, "  best", dating.best)
  for candidate in dating.runners_up { @add_row(edit out, "  runner-up", candidate) }
}

inline fn Reporter.add_row(self, edit out: List<u8>, label: Str, candidate: Candidate) {
  start = out.size
  out.extend([u8(' '); 53])
  edit row = out[start..][..53]
  row[..label.size].copy_from(label)
  if candidate.last_ring >= 1 {
    put_digits(edit row[..22], candidate.last_ring)
  } else {
    put_text(edit row[..22], years.text(candidate.last_ring))
  }

  put_fixed(edit row[..31], candidate.t_value, 2)
  put_fixed(edit row[..44], candidate.correlation, 3)
  put_digits(edit row, candidate.shared_rings)
  out.extend(@row_endings[candidate.chronology])
}

// These three write at the end of a cell.
fn put_text(edit cell: [u8], text: Str) { cell.last_items(text.size).copy_from(text) }

inline fn put_digits(edit cell: [u8], number: Int) {
  require number >= 0

  var rest = u64(number), at = cell.size
  loop {
    at -= 1
    cell[at] = '0' + u8(rest % 10)
    rest /= 10
    if rest == 0 { return }
  }
}

inline fn put_fixed(edit cell: [u8], number: F64, places: Int) {
  units =
    in_units(number, F64(10.pow(places))) else return put_text(edit cell, number.to_fixed(places))
  var rest = units
  for place in 1..=places {
    cell[cell.size - place] = '0' + u8(rest % 10)
    rest /= 10
  }

  point = cell.size - places - 1
  cell[point] = '.'
  put_digits(edit cell[..point], rest)
}

fn add_hundredths(edit out: List<u8>, number: F64) {
  units = in_units(number, 100.0) else return out.extend(number.to_fixed(2))
  out.extend_number(units / 100, 10)
  out.extend(['.', '0' + u8(units / 10 % 10), '0' + u8(units % 10)])
}

// Rounds `number` times `per_one` as `to_fixed` does. It's none unless the number is positive and
// so far from a tie that the rounding of the product can't matter.
inline fn in_units(number: F64, per_one: F64) -> Size? {
  scaled = number * per_one
  nearest = scaled.round_half_even()
  if not (0.0 < scaled < 1e9 and (scaled - nearest).abs() < 0.499) { return none }
  Size(try nearest.to_int(0, 1_000_000_000))
}

// Writes a count with commas between its thousands.
fn add_count(edit out: List<u8>, count: Int) {
  if count < 1000 { return out.extend_number(count, 10) }
  add_count(edit out, count / 1000)
  out.extend([',', '0' + u8(count / 100 % 10), '0' + u8(count / 10 % 10), '0' + u8(count % 10)])
}
