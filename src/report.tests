import ./packing { PackedBeams }
import ./plain_report
import ./ranking { TValue }

const best = Candidate {
  last_ring: -3,
  chronology: 1,
  shared_rings: 90,
  correlation: 0.7,
  t_value: 9.0,
}

const next = Candidate {
  last_ring: 1650,
  chronology: 0,
  shared_rings: 61,
  correlation: 0.5,
  t_value: 4.25,
}

const clear = Dating { best, runners_up: [next], tries: 4000, luck: 0.0012, verdict: :clear }

fn named(names: [Str]) -> List<Chronology> {
  names.map(name => Chronology { name, first_year: 1, widths: [] })
}

fn report_on(finding: Finding, outer: Outer = :bark, name: Str = "sill") -> Text {
  var excerpt = Excerpt {}
  Reporter(named(["Vale", "Upland oak"]), 50).add_beam(edit excerpt, name, 2, outer, finding)
  excerpt.bytes.utf8_lossy() + last_line(excerpt.clear, 1)
}

fn chance_text(chance: F64) -> Text {
  var out = List<u8>()
  add_chance(edit out, chance)
  out.utf8_lossy()
}

test "a clear match, in full" {
  expect report_on(:scored(clear)) == """
    sill (2 rings): CLEAR MATCH.
      Last ring 4 BC: felled in 4 BC or the winter after.
      Its t-value leads that of 1650 by 4.75.
      Chance of unrelated wood matching this well in 4,000 tries: 0.12%.
                 last ring  t-value  correlation  overlap  chronology
      best            4 BC     9.00        0.700       90  Upland oak
      runner-up       1650     4.25        0.500       61  Vale

    Clearly dated: 1 of 1 beam.

    """
}

test "a beam without its outer rings gets only an earliest year, and there's no year 0" {
  expect report_on(:scored(clear), :missing(4)).lines()[1]
    == "  Last ring 4 BC: outer rings missing, so felled in 1 at the earliest."
}

test "only a clear match gives its felling year as settled" {
  verdict = each(Verdict.too_close, Verdict.weak, Verdict.weak_and_close)
  report = report_on(:scored(Dating { ..clear, verdict }))
  expect report.lines()[1] == "  Only if the last ring is 4 BC: felled in 4 BC or the winter after."
  expect report.lower_ascii().contains("too close to call") == (verdict != :weak)
  expect report.contains("NO CONVINCING MATCH") == (verdict != :too_close)
  expect report.ends_with("Clearly dated: 0 of 1 beam.\n")
}

test "a beam that's sent for a recount gets two years, and neither is settled" {
  verdict = Verdict.recount(Miscount { slip: :counted_twice, ring: 1000 })
  report = report_on(:scored(Dating { ..clear, verdict }), :missing(4))
  expect report.lines()[..3] == [
    "sill (2 rings): CHECK THE COUNT. A ring may have been counted twice near ring 1,000.",
    "  If so, the last ring is 5 BC: outer rings missing, so felled in 1 BC at the earliest.",
    "  If not, the last ring is 4 BC: outer rings missing, so felled in 1 at the earliest.",
  ]
  expect report.lines()[3..9] == report_on(:scored(clear)).lines()[2..8]
  expect report.ends_with("Clearly dated: 0 of 1 beam.\n")
}

test "a single position has no lead" {
  report = report_on(:scored(Dating { ..clear, runners_up: [], tries: 1 }))
  expect report.lines()[2] == "  No other year has enough overlap to compare."
  expect report.contains("in 1 try:")
}

test "a beam that wasn't scored says why" {
  (finding, reason) = each(
    (Finding.too_few_rings, "A match takes at least 50 rings."),
    (Finding.no_pattern, "Its widths have no pattern apart from their trend."),
    (Finding.chronologies_too_short, "No chronology has 50 years."),
  )
  expect report_on(finding).lines()[0] == "sill (2 rings): NOT DATED. {reason}"
}

expect report_on(:no_pattern, name: "a\u{1b}[2J").starts_with("a\u{fffd}[2J ")

test chance_text {
  0.0  => "under 0.01%"
  0.25 => "25.00%"
  1.0  => "high"
}

fn expect_plain_wording(name: Str, rings: Int, outer: Outer, dating: Dating, names: [Str]) {
  var excerpt = Excerpt {}
  Reporter(named(names), 50).add_beam(edit excerpt, name, rings, outer, :scored(dating))
  expect excerpt.bytes.utf8_lossy() == plain_report.text(name, rings, outer, dating, named(names))
}

// Sixteenths and thousandths give exact ties and near ones.
data Numbers { last_ring: i16, shared_rings: u16, correlation: i16, t_value: i16 }

fn Numbers.candidate(self) -> Candidate {
  Candidate {
    last_ring: @last_ring,
    chronology: @shared_rings % 2,
    shared_rings: @shared_rings,
    correlation: F64(@correlation % 2001) / 2000.0,
    t_value: TValue(F64(@t_value) / if @t_value % 3 == 0 { 16.0 } else { 1000.0 }),
  }
}

test "any finding is worded as the plain version words it" (
  names: (Text, Text),
  rings: u32,
  outer: Outer,
  top: Numbers,
  others: List<Numbers>,
  tries: u32,
  luck: u16,
  verdict: Verdict,
) {
  runners_up = others.first_items(3).map(numbers => numbers.candidate())
  dating = Dating { best: top.candidate(), runners_up, tries, luck: F64(luck) / 100_000.0, verdict }
  expect_plain_wording(names.0, rings, outer, dating, [names.1, "Vale"])
}

test "numbers that widen their columns, and odd names, are worded as the plain version words them" {
  odd = each(
    Candidate { ..next, last_ring: -99_998 },
    Candidate { ..next, last_ring: -999_999 },
    Candidate { ..next, last_ring: 2_147_483_647 },
    Candidate { ..next, t_value: -998.999 },
    Candidate { ..next, t_value: -1000.0 },
    Candidate { ..next, t_value: -0.0, correlation: -0.0001 },
    Candidate { ..next, t_value: 10_000.0 },
    Candidate { ..next, shared_rings: 9_999_999 },
    Candidate { ..next, shared_rings: 10_000_000 },
  )
  name = each("Vale", "\u{200e}", "a \u{200f}", "\u{6a6b}\ta\u{1b}", "\u{a0}", "a\u{7f}")
  expect_plain_wording(name, 1, :bark, Dating { ..clear, runners_up: [odd] }, [name, "Upland oak"])
}

fn list_of(names: [Str], dates: [Date?]) -> Text {
  var packed = PackedBeams()
  for at, name in names { packed.add(name, dates[at]?.outer else :bark, []) }
  list(packed.range(0, packed.count), dates).utf8_lossy()
}

test "a list has a line for each beam, and only a settled year stands alone" {
  dates: List<Date?> = [
    none,
    Date { last_ring: 1790, outer: :bark, doubt: :disagreement },
    Date { last_ring: 1753, outer: :bark, doubt: none },
    Date { last_ring: 1752, outer: :bark, doubt: :recount },
    Date { last_ring: 1741, outer: :missing(9), doubt: none },
    Date { last_ring: 1700, outer: :missing(1), doubt: :too_close },
    Date { last_ring: 0, outer: :bark, doubt: :weak },
    Date { last_ring: -43, outer: :bark, doubt: :weak_and_close },
  ]
  expect list_of(["a\u{1b}", "b", "c", "d", "e", "f", "g", "h"], dates).lines() == [
    "h: NO CONVINCING MATCH, and too close to call. Only if the last ring is 44 BC: felled in 44 BC or the winter after.",
    "g: NO CONVINCING MATCH. Only if the last ring is 1 BC: felled in 1 BC or the winter after.",
    "f: TOO CLOSE TO CALL. Only if the last ring is 1700: outer rings missing, so felled in 1701 at the earliest.",
    "e: outer rings missing, so felled in 1750 at the earliest.",
    "d: CHECK THE COUNT. Only if the last ring is 1752: felled in 1752 or the winter after.",
    "c: felled in 1753 or the winter after.",
    "b: BEAMS DISAGREE. Only if the last ring is 1790: felled in 1790 or the winter after.",
    "a\u{fffd}: no date.",
    "Latest felling: 1753 at the earliest.",
  ]
}

test "the latest felling is worded as exact, as an earliest year or as not known" {
  (date, words) = each(
    (Date { last_ring: -3, outer: :bark, doubt: none }, "4 BC"),
    (Date { last_ring: -3, outer: :missing(4), doubt: none }, "1 at the earliest"),
    (Date { last_ring: -3, outer: :bark, doubt: :too_close }, "not known"),
  )
  expect list_of(["sill"], [date]).ends_with(".\nLatest felling: {words}.\n")
}
