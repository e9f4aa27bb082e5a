import ./ranking { Candidate }
import ./timbers { Beam }

const best = Candidate {
  last_ring: -3,
  chronology: 1,
  shared_rings: 90,
  correlation: 0.7,
  t_value: 9.0,
}

const next = Candidate {
  last_ring: 1650,
  chronology: 0,
  shared_rings: 61,
  correlation: 0.5,
  t_value: 4.25,
}

const clear = Dating { best, runners_up: [next], tries: 4000, luck: 0.0012, verdict: :clear }

fn report_on(finding: Finding, outer: Outer = :bark, name: Str = "sill") -> Text {
  chronologies =
    ["Vale", "Upland oak"].map(region => Chronology { name: region, first_year: 1, widths: [] })
  beam = Beam { name, outer, widths: [1.0, 2.0] }
  text(Timbers { beams: [beam], chronologies }, [finding], 50)
}

test "a clear match, in full" {
  expect report_on(:scored(clear)) == """
    sill (2 rings): CLEAR MATCH.
      Last ring 4 BC: felled in 4 BC or the winter after.
      Its t-value leads that of 1650 by 4.75.
      Chance of unrelated wood matching this well in 4,000 tries: 0.12%.
                 last ring  t-value  correlation  overlap  chronology
      best            4 BC     9.00        0.700       90  Upland oak
      runner-up       1650     4.25        0.500       61  Vale

    Clearly dated: 1 of 1 beam.

    """
}

test "a beam without its outer rings gets only an earliest year, and there's no year 0" {
  expect report_on(:scored(clear), :missing(4)).lines()[1]
    == "  Last ring 4 BC: outer rings missing, so felled in 1 at the earliest."
}

test "only a clear match gives its felling year as settled" {
  verdict = each(Verdict.too_close, Verdict.weak, Verdict.weak_and_close)
  report = report_on(:scored(Dating { ..clear, verdict }))
  expect report.lines()[1] == "  Only if the last ring is 4 BC: felled in 4 BC or the winter after."
  expect report.lower_ascii().contains("too close to call") == (verdict != :weak)
  expect report.contains("NO CONVINCING MATCH") == (verdict != :too_close)
  expect report.ends_with("Clearly dated: 0 of 1 beam.\n")
}

test "a single position has no lead" {
  report = report_on(:scored(Dating { ..clear, runners_up: [], tries: 1 }))
  expect report.lines()[2] == "  No other year has enough overlap to compare."
  expect report.contains("in 1 try:")
}

test "a beam that wasn't scored says why" {
  (finding, reason) = each(
    (Finding.too_few_rings, "A match takes at least 50 rings."),
    (Finding.no_pattern, "Its widths have no pattern apart from their trend."),
    (Finding.chronologies_too_short, "No chronology has 50 years."),
  )
  expect report_on(finding).lines()[0] == "sill (2 rings): NOT DATED. {reason}"
}

expect report_on(:no_pattern, name: "a\u{1b}[2J").starts_with("a\u{fffd}[2J ")

test chance_text {
  0.0  => "under 0.01%"
  0.25 => "25.00%"
  1.0  => "high"
}
