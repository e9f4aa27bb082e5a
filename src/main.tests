// These tests run the real main on a simulated machine.
import server/scenarios { CommandResult, run_command, start_command }

const timber_files = embed "end_to_end/timbers/"

// Runs the program on a machine that has just those of the files that the arguments name.
pub fn beam_dater(arguments: Str, input: [u8] = []) -> CommandResult {
  var result = CommandResult {}
  files = timber_files.filter(((name, _)) => arguments.words().has(name))
  scenarios.run(main, autostart: false, files: files, () => {
    result = run_command(arguments, input: input)
  })

  result
}

pub fn timbers(file: Str) -> [u8] {
  (timber_files.first_where(((name, _)) => name == file) else panic("there's no {file}")).1
}

pub fn success(stdout: Str) -> CommandResult { CommandResult { stdout } }

pub fn failure(exit_code: u8, message: Str) -> CommandResult {
  CommandResult { exit_code, stderr: "beam-dater: {message}\n" }
}

test "a beam is dated from files in any order, or from standard input" with scenarios {
  dated = beam_dater("date sill.txt vale.txt --min-overlap 10")
  expect (dated.exit_code, dated.stderr) == (0, "")
  expect dated.stdout.lines()[..2] == [
    "sill (14 rings): CLEAR MATCH.",
    "  Last ring 1717: outer rings missing, so felled in 1726 at the earliest.",
  ]
  expect beam_dater("date vale.txt - --min-overlap 10", input: timbers("sill.txt")) == dated
}

test "a match takes 50 rings, unless another number is given" with scenarios {
  expect beam_dater("date sill.txt vale.txt") == success("""
    sill (14 rings): NOT DATED. A match takes at least 50 rings.

    Clearly dated: 0 of 1 beam.

    """)
}

test "the sample can be dated as it's printed" with scenarios {
  made = beam_dater("sample --beams 1 --chronologies 1 --years 250").stdout
  year = made.lines()[2].words().list()[4].trim_suffix(",")
  expect beam_dater("date -", input: made).stdout.lines()[1]
    == "  Last ring {year}: felled in {year} or the winter after."
}

test "a mistake stops the run, with its exit code" with scenarios {
  expect beam_dater("date sill.txt vale.txt typo.txt")
    == failure(1, "typo.txt:3: '2,5' isn't a ring width, which is a number that isn't negative")
  expect beam_dater("date vale.txt") == failure(1, "the files hold no beam to date")
  expect beam_dater("date sill.txt") == failure(1, "the files hold no chronology")
  expect beam_dater("date sill.txt x") == failure(2, "\"x\": no such file or folder")
  expect beam_dater("date").exit_code == 2
  expect beam_dater("date sill.txt vale.txt --min-overlap 6").exit_code == 2
  expect beam_dater("sample --years 249").exit_code == 2
  expect beam_dater("--help").stdout.contains("usage")
}

// This one has to act while the program is running.
test "a reader that goes away ends the tool with 141" with scenarios {
  files = [("sill.txt", timbers("sill.txt")), ("vale.txt", timbers("vale.txt"))]
  scenarios.run(main, autostart: false, files: files, () => {
    process = start_command("date sill.txt vale.txt")
    process.close_output()
    expect process.wait_for_exit(1m) == 141
  })
}

// The beams are out of order by size, many share a size, and some can't be scored.
fn mixed_beams(region: [Str]) -> List<Text> {
  List.filled_by(21, at => {
    widths = match at % 7 {
      2 => "7 ".repeat(60)
      5 => region[at..][..20].join(" ")
      else => region[7 * at..][..[70, 60, 55][at % 3]].join(" ")
    }

    "beam number {at}\nouter missing {at + 1}\n{widths}\n"
  })
}

test "beams that share a run get the reports that they get alone, in order" with scenarios {
  region = beam_dater("sample --beams 0 --chronologies 1 --years 250").stdout
  beams = mixed_beams(region.words().list().last_items(250))
  alone = beams.map(
    beam => "{beam_dater("date -", input: region + beam).stdout.cut_text("Clearly dated").0}"
  )
  expect beam_dater("date -", input: region + beams.join("")).stdout
    == alone.join("") + "Clearly dated: 15 of 21 beams.\n"
}

test "an overlooked ring sends a beam for a recount" with scenarios {
  expect beam_dater("date upland_oak.txt overlooked_ring.txt") == success("""
    sill (89 rings): CHECK THE COUNT. A ring may have been overlooked near ring 69.
      If so, the last ring is 1753: felled in 1753 or the winter after.
      If not, the last ring is 1752: felled in 1752 or the winter after.
      Its t-value leads that of 1766 by 4.10.
      Chance of unrelated wood matching this well in 190 tries: under 0.01%.
                 last ring  t-value  correlation  overlap  chronology
      best            1752     7.05        0.612       89  Upland oak
      runner-up       1766     2.94        0.307       89  Upland oak
      runner-up       1715     2.83        0.296       89  Upland oak
      runner-up       1822     2.71        0.328       67  Upland oak

    Clearly dated: 0 of 1 beam.

    """)
}

test "a ring that was counted twice sends a beam for a recount, with only earliest years"
    with scenarios {
  expect beam_dater("date upland_oak.txt ring_counted_twice.txt") == success("""
    post (91 rings): CHECK THE COUNT. A ring may have been counted twice near ring 78.
      If so, the last ring is 1740: outer rings missing, so felled in 1749 at the earliest.
      If not, the last ring is 1741: outer rings missing, so felled in 1750 at the earliest.
      Its t-value leads that of 1715 by 3.68.
      Chance of unrelated wood matching this well in 192 tries: under 0.01%.
                 last ring  t-value  correlation  overlap  chronology
      best            1741     6.56        0.580       91  Upland oak
      runner-up       1715     2.88        0.298       91  Upland oak
      runner-up       1748     2.61        0.273       91  Upland oak
      runner-up       1811     2.47        0.276       80  Upland oak

    Clearly dated: 0 of 1 beam.

    """)
}

test "recounted beams, a copy, and a beam with an early miscount are clear matches" with scenarios {
  expect beam_dater("date upland_oak.txt recounted.txt") == success("""
    sill, recounted (90 rings): CLEAR MATCH.
      Last ring 1753: felled in 1753 or the winter after.
      Its t-value leads that of 1767 by 13.07.
      Chance of unrelated wood matching this well in 191 tries: under 0.01%.
                 last ring  t-value  correlation  overlap  chronology
      best            1753    16.32        0.872       90  Upland oak
      runner-up       1767     3.25        0.334       90  Upland oak
      runner-up       1739     3.02        0.313       90  Upland oak
      runner-up       1653     2.90        0.390       53  Upland oak

    post, recounted (90 rings): CLEAR MATCH.
      Last ring 1740: outer rings missing, so felled in 1749 at the earliest.
      Its t-value leads that of 1810 by 16.03.
      Chance of unrelated wood matching this well in 191 tries: under 0.01%.
                 last ring  t-value  correlation  overlap  chronology
      best            1740    18.86        0.899       90  Upland oak
      runner-up       1810     2.83        0.312       80  Upland oak
      runner-up       1754     2.44        0.258       90  Upland oak
      runner-up       1776     2.27        0.240       90  Upland oak

    sill, without its tenth ring (89 rings): CLEAR MATCH.
      Last ring 1753: felled in 1753 or the winter after.
      Its t-value leads that of 1739 by 8.12.
      Chance of unrelated wood matching this well in 190 tries: under 0.01%.
                 last ring  t-value  correlation  overlap  chronology
      best            1753    11.15        0.774       89  Upland oak
      runner-up       1739     3.03        0.316       89  Upland oak
      runner-up       1653     2.90        0.390       53  Upland oak
      runner-up       1807     2.48        0.274       82  Upland oak

    copy (70 rings): CLEAR MATCH.
      Last ring 1770: felled in 1770 or the winter after.
      Its t-value leads that of 1708 by 53.51.
      Chance of unrelated wood matching this well in 171 tries: under 0.01%.
                 last ring  t-value  correlation  overlap  chronology
      best            1770    56.57        1.000       70  Upland oak
      runner-up       1708     3.06        0.357       70  Upland oak
      runner-up       1719     2.99        0.350       70  Upland oak
      runner-up       1802     2.62        0.316       68  Upland oak

    Clearly dated: 4 of 4 beams.

    """)
}

test "a move has to gain at least 1" with scenarios {
  expect beam_dater("date upland_oak.txt gains_near_1.txt") == success("""
    gains just over 1 (79 rings): CHECK THE COUNT. A ring may have been overlooked near ring 72.
      If so, the last ring is 1760: felled in 1760 or the winter after.
      If not, the last ring is 1759: felled in 1759 or the winter after.
      Its t-value leads that of 1795 by 7.15.
      Chance of unrelated wood matching this well in 180 tries: 0.42%.
                 last ring  t-value  correlation  overlap  chronology
      best            1759    10.65        0.780       79  Upland oak
      runner-up       1795     3.51        0.380       79  Upland oak
      runner-up       1711     2.97        0.328       79  Upland oak
      runner-up       1659     2.81        0.361       59  Upland oak

    gains just under 1 (80 rings): CLEAR MATCH.
      Last ring 1760: felled in 1760 or the winter after.
      Its t-value leads that of 1712 by 4.72.
      Chance of unrelated wood matching this well in 181 tries: 0.79%.
                 last ring  t-value  correlation  overlap  chronology
      best            1760     8.50        0.703       80  Upland oak
      runner-up       1712     3.78        0.402       80  Upland oak
      runner-up       1774     3.29        0.357       80  Upland oak
      runner-up       1660     2.75        0.351       60  Upland oak

    Clearly dated: 1 of 2 beams.

    """)
}

test "a stretch has at least five rings" with scenarios {
  expect beam_dater("date upland_oak.txt short_stretches.txt") == success("""
    five rings move (69 rings): CHECK THE COUNT. A ring may have been overlooked near ring 63.
      If so, the last ring is 1749: felled in 1749 or the winter after.
      If not, the last ring is 1748: felled in 1748 or the winter after.
      Its t-value leads that of 1700 by 11.01.
      Chance of unrelated wood matching this well in 170 tries: under 0.01%.
                 last ring  t-value  correlation  overlap  chronology
      best            1748    14.58        0.878       69  Upland oak
      runner-up       1700     3.56        0.410       69  Upland oak
      runner-up       1686     2.77        0.329       69  Upland oak
      runner-up       1762     2.58        0.309       69  Upland oak

    only four would (70 rings): CLEAR MATCH.
      Last ring 1753: felled in 1753 or the winter after.
      Its t-value leads that of 1705 by 10.94.
      Chance of unrelated wood matching this well in 171 tries: 0.01%.
                 last ring  t-value  correlation  overlap  chronology
      best            1753    16.48        0.900       70  Upland oak
      runner-up       1705     5.53        0.569       70  Upland oak
      runner-up       1779     3.02        0.353       70  Upland oak
      runner-up       1691     2.84        0.334       70  Upland oak

    Clearly dated: 1 of 2 beams.

    """)
}

test "a beam can overhang both its chronology and the year 1 BC" with scenarios {
  expect beam_dater("date upland_oak.txt overhang_at_1_bc.txt") == success("""
    pile (99 rings): CHECK THE COUNT. A ring may have been overlooked near ring 70.
      If so, the last ring is 1: felled in 1 or the winter after.
      If not, the last ring is 1 BC: felled in 1 BC or the winter after.
      Its t-value leads that of 1703 by 5.34.
      Chance of unrelated wood matching this well in 350 tries: under 0.01%.
                 last ring  t-value  correlation  overlap  chronology
      best            1 BC     9.33        0.715       89  Valley fir
      runner-up       1703     3.99        0.382       99  Upland oak
      runner-up       1780     2.99        0.296       99  Upland oak
      runner-up       1744     2.65        0.265       99  Upland oak

    Clearly dated: 0 of 1 beam.

    """)
}

test "only a beam that would be a clear match is checked" with scenarios {
  expect beam_dater("date upland_oak.txt unclear_beams.txt") == success("""
    tie beam (119 rings): TOO CLOSE TO CALL. Another year fits nearly as well.
      Only if the last ring is 1779: felled in 1779 or the winter after.
      Its t-value leads that of 1780 by 0.76.
      Chance of unrelated wood matching this well in 220 tries: 0.63%.
                 last ring  t-value  correlation  overlap  chronology
      best            1779     5.60        0.466      119  Upland oak
      runner-up       1780     4.84        0.414      119  Upland oak
      runner-up       1849     3.17        0.368       70  Upland oak
      runner-up       1652     2.80        0.381       52  Upland oak

    brace (69 rings): NO CONVINCING MATCH. The best year could be luck.
      Only if the last ring is 1749: outer rings missing, so felled in 1750 at the earliest.
      Its t-value leads that of 1668 by 1.53.
      Chance of unrelated wood matching this well in 170 tries: 5.95%.
                 last ring  t-value  correlation  overlap  chronology
      best            1749     4.17        0.465       69  Upland oak
      runner-up       1668     2.65        0.318       68  Upland oak
      runner-up       1800     2.60        0.311       69  Upland oak
      runner-up       1707     2.28        0.276       69  Upland oak

    Clearly dated: 0 of 2 beams.

    """)
}

// What `--together` prints after the usual report, which has to be unchanged.
pub fn groups_part(arguments: Str, input: [u8] = []) -> Text {
  usual = beam_dater("date {arguments}", input).stdout + "\n"
  dated = beam_dater("date --together {arguments}", input)
  expect (dated.exit_code, dated.stderr) == (0, "")
  expect dated.stdout.starts_with(usual)
  dated.stdout[usual.size..]
}

test "beams with no clear date of their own get one from their group" with scenarios {
  expect groups_part("weak_alone.txt") == """
    Group 1 (4 beams, 104 rings): CLEAR MATCH.
      sill, rings 21 to 104. Last ring 1753: felled in 1753 or the winter after.
      post, rings 1 to 92. Last ring 1741: outer rings missing, so felled in 1750 at the earliest.
      plate, rings 30 to 99. Last ring 1748: outer rings missing, so felled in 1749 at the earliest.
      tie beam, rings 27 to 104. Last ring 1753: felled in 1753 or the winter after.
      Its t-value leads that of 1656 by 4.21.
      Chance of unrelated wood matching this well in 225 tries: under 0.01%.
                 last ring  t-value  correlation  overlap  chronology
      best            1753     8.07        0.632      104  Upland oak
      runner-up       1656     3.86        0.419       76  Upland oak
      runner-up       1747     3.62        0.344      104  Upland oak
      runner-up       1638     3.53        0.440       58  Upland oak

    Clearly dated, alone or in a group: 4 of 6 beams.

    """
}

test "beams that share too few rings make no group" with scenarios {
  expect groups_part("no_group.txt") == """
    No group was found.

    Clearly dated, alone or in a group: 2 of 2 beams.

    """
}

test "--together takes 200 beams, and refuses any more" with scenarios {
  peg = "beam peg\nouter bark\n5 7 6\n"
  expect groups_part("- vale.txt", input: peg).ends_with("in a group: 0 of 1 beam.\n")
  expect groups_part("- vale.txt", input: peg.repeat(200))
    .ends_with("in a group: 0 of 200 beams.\n")
  refusal = failure(1, "--together takes at most 200 beams, and the files hold 201")
  expect beam_dater("date --together - vale.txt", input: peg.repeat(201)) == refusal
  expect beam_dater("date --together - sill.txt vale.txt", input: peg.repeat(200)) == refusal
  expect beam_dater("date - vale.txt", input: peg.repeat(201)).exit_code == 0
}

test "groups are numbered as they were made, and each has its own verdict" with scenarios {
  expect groups_part("two_groups.txt") == """
    Group 1 (2 beams, 87 rings): NO CONVINCING MATCH. The top years are too close to call, and could be luck.
      old joist, rings 1 to 75. Only if the last ring is 1695: outer rings missing, so felled in 1699 at the earliest.
      old rafter, rings 8 to 87. Only if the last ring is 1707: felled in 1707 or the winter after.
      Its t-value leads that of 1673 by 0.01.
      Chance of unrelated wood matching this well in 208 tries: high.
                 last ring  t-value  correlation  overlap  chronology
      best            1707     3.14        0.329       87  Upland oak
      runner-up       1673     3.13        0.329       87  Upland oak
      runner-up       1669     3.00        0.316       87  Upland oak
      runner-up       1821     2.51        0.308       66  Upland oak

    Group 2 (2 beams, 91 rings): CLEAR MATCH.
      sill, rings 1 to 90. Last ring 1770: felled in 1770 or the winter after.
      post, rings 20 to 91. Last ring 1771: felled in 1771 or the winter after.
      Its t-value leads that of 1672 by 2.78.
      Chance of unrelated wood matching this well in 212 tries: 0.04%.
                 last ring  t-value  correlation  overlap  chronology
      best            1771     6.18        0.557       91  Upland oak
      runner-up       1672     3.40        0.346       91  Upland oak
      runner-up       1828     2.71        0.337       63  Upland oak
      runner-up       1665     2.66        0.286       85  Upland oak

    Clearly dated, alone or in a group: 2 of 4 beams.

    """
}

test "a beam whose count differs is left out, and one that's sent for a recount isn't tried"
    with scenarios {
  expect groups_part("left_out.txt") == """
    Group 1 (2 beams, 100 rings): CLEAR MATCH.
      sill, rings 1 to 100. Last ring 1760: felled in 1760 or the winter after.
      plate, rings 3 to 97. Last ring 1757: outer rings missing, so felled in 1760 at the earliest.
      Left out: post. Its count and the group's may differ near its ring 92.
      Its t-value leads that of 1650 by 8.52.
      Chance of unrelated wood matching this well in 221 tries: under 0.01%.
                 last ring  t-value  correlation  overlap  chronology
      best            1760    11.60        0.767      100  Upland oak
      runner-up       1650     3.08        0.359       70  Upland oak
      runner-up       1639     2.73        0.351       59  Upland oak
      runner-up       1689     2.55        0.254      100  Upland oak

    Clearly dated, alone or in a group: 2 of 4 beams.

    """
}

test "a group isn't clear if one of its beams has another clear date" with scenarios {
  expect groups_part("disagreement.txt") == """
    Group 1 (3 beams, 190 rings): BEAMS DISAGREE. On its own, post has another clear date.
      sill, rings 1 to 130. Only if the last ring is 1730: felled in 1730 or the winter after.
      post, rings 71 to 190. Only if the last ring is 1790: felled in 1790 or the winter after.
      plate, rings 9 to 128. Only if the last ring is 1728: outer rings missing, so felled in 1730 at the earliest.
      Its t-value leads that of 1539 by 10.23.
      Chance of unrelated wood matching this well in 372 tries: under 0.01%.
                 last ring  t-value  correlation  overlap  chronology
      best            1790    17.80        0.868      110  Upland oak
      runner-up       1539     7.57        0.717       60  Vale oak
      runner-up       1663     2.95        0.318       83  Upland oak
      runner-up       1686     2.49        0.242      106  Upland oak

    Clearly dated, alone or in a group: 2 of 3 beams.

    """
}

test "a group that's sent for a recount settles no year" with scenarios {
  expect groups_part("group_recount.txt") == """
    Group 1 (2 beams, 109 rings): CHECK THE COUNT. A ring may have been overlooked near ring 89.
      sill, rings 1 to 109. Only if the last ring is 1759: felled in 1759 or the winter after.
      post, rings 15 to 109. Only if the last ring is 1759: outer rings missing, so felled in 1764 at the earliest.
      Its t-value leads that of 1780 by 2.43.
      Chance of unrelated wood matching this well in 230 tries: 0.03%.
                 last ring  t-value  correlation  overlap  chronology
      best            1759     5.91        0.504      109  Upland oak
      runner-up       1780     3.49        0.325      109  Upland oak
      runner-up       1749     2.70        0.257      109  Upland oak
      runner-up       1725     2.63        0.250      109  Upland oak

    Clearly dated, alone or in a group: 0 of 2 beams.

    """
}

test "a group that can't be dated still has its beams lined up" with scenarios {
  expect groups_part("undated_group.txt --min-overlap 30") == """
    Group 1 (2 beams, 56 rings): NOT DATED. No chronology has 30 years.
      lath, rings 13 to 56.
      stud, rings 1 to 48.

    Clearly dated, alone or in a group: 0 of 2 beams.

    """
}

test "a group's rings have commas from 1,000, and its names are safe to show" with scenarios {
  made = sample.make(1, 0, 1, 1200).chronologies[0].widths.map(width => "{width}")
  beams = [made[..1100].list(), made[1000..].list(), made[..1050] + made[1051..1070]]
  input = beams.map(widths => "beam a\u{1b}\nouter bark\n{widths.join(" ")}\n").join("")
  expect groups_part("- vale.txt", input).lines()[..4] == [
    "Group 1 (2 beams, 1,200 rings): NOT DATED. No chronology has 50 years.",
    "  a\u{fffd}, rings 1 to 1,100.",
    "  a\u{fffd}, rings 1,001 to 1,200.",
    "  Left out: a\u{fffd}. Its count and the group's may differ near its ring 1,051.",
  ]
}

test "--list gives each beam's felling year, oldest first" with scenarios {
  expect beam_dater("date --list small_barn.txt") == success("""
    post: felled in 1741 or the winter after.
    sill: felled in 1753 or the winter after.
    peg: no date.
    Latest felling: 1753.

    """)
}

test "a mistake stops the run with no list" with scenarios {
  expect beam_dater("date --list small_barn.txt letter_for_zero.txt") == failure(
    1,
    "letter_for_zero.txt:3: '2O4' isn't a ring width, which is a number that isn't negative",
  )
}

test "a list has at most 200 beams only with --together" with scenarios {
  pegs = List.filled_by(201, at => "beam peg {at + 1}\nouter bark\n5 7 6\n").join("")
  input = pegs + "chronology Upland oak\nfirst-year 1601\n100 90 110 95\n"
  expect beam_dater("date --list --together -", input)
    == failure(1, "--together takes at most 200 beams, and the files hold 201")

  lines = List.filled_by(201, at => "peg {at + 1}: no date.\n").join("")
  expect beam_dater("date --list -", input) == success(lines + "Latest felling: not known.\n")
}

test "ties, and beams with no date, are listed as they were given, across files" with scenarios {
  expect beam_dater("date --list ties_barn.txt ties_oak.txt ties_shed.txt") == success("""
    tie: felled in 1702 or the winter after.
    rafter: felled in 1702 or the winter after.
    wall plate: felled in 1753 or the winter after.
    rafter: felled in 1753 or the winter after.
    brace: felled in 1753 or the winter after.
    shim: no date.
    peg: no date.
    Latest felling: 1753.

    """)
}

test "years BC are listed first" with scenarios {
  expect beam_dater("date --list -", input: timbers("years_bc.txt")) == success("""
    trough: felled in 44 BC or the winter after.
    plank: felled in 1 BC or the winter after.
    pile: felled in 1 or the winter after.
    stake: felled in 9 or the winter after.
    lintel: felled in 100 or the winter after.
    Latest felling: 100.

    """)
}

test "--min-overlap applies to a list" with scenarios {
  expect beam_dater("date --list --min-overlap 30 short_beams.txt") == success("""
    sill: felled in 1753 or the winter after.
    stud: felled in 1760 or the winter after.
    peg: no date.
    Latest felling: 1760.

    """)
}

test "the latest felling isn't known if no beam has a date" with scenarios {
  expect beam_dater("date --list no_dates.txt") == success("""
    peg: no date.
    sill: no date.
    Latest felling: not known.

    """)
}

test "with --together, a beam is listed by its group's year" with scenarios {
  expect beam_dater("date --list --together group_and_loner.txt") == success("""
    old tie: felled in 1612 or the winter after.
    post: felled in 1741 or the winter after.
    brace: felled in 1752 or the winter after.
    sill: felled in 1753 or the winter after.
    peg: no date.
    Latest felling: 1753.

    """)
}

test "setbacks that line up don't date an unrelated beam" with scenarios {
  expect beam_dater("date --list pollarded.txt") == success("""
    stranger: NO CONVINCING MATCH. Only if the last ring is 1656: felled in 1656 or the winter after.
    sill: felled in 1753 or the winter after.
    Latest felling: 1753.

    """)

  dated = beam_dater(each("date pollarded.txt", "date upland_oak.txt pollarded.txt"))
  expect (dated.exit_code, dated.stderr) == (0, "")
  stranger = dated.stdout.cut_text("stranger").1 else panic("it's reported")
  expect stranger.starts_with(" (80 rings): NO CONVINCING MATCH. The best year could be luck.\n")
  expect stranger.contains(" tries: high.\n")
}

test "setbacks that line up don't bring an unrelated beam into a group" with scenarios {
  expect beam_dater("date --list --together pollarded_barn.txt") == success("""
    stranger: NO CONVINCING MATCH, and too close to call. Only if the last ring is 1537: felled in 1537 or the winter after.
    post: felled in 1690 or the winter after.
    sill: felled in 1700 or the winter after.
    Latest felling: 1700.

    """)

  groups = groups_part("pollarded_barn.txt")
  expect groups.starts_with("Group 1 (2 beams, 100 rings): CLEAR MATCH.\n")
  expect not groups.contains("stranger")
}

test "a slip in a linking beam doesn't settle the year of one beyond the chronology"
    with scenarios {
  expect groups_part("slip_in_link.txt") == """
    Group 1 (2 beams, 229 rings): CLEAR MATCH.
      old, rings 1 to 70. BEYOND THE CHRONOLOGY. Only if the last ring is 1591: outer rings missing, so felled in 1592 at the earliest.
      long, rings 1 to 229. Last ring 1750: felled in 1750 or the winter after.
      Its t-value leads that of 1773 by 18.62.
      Chance of unrelated wood matching this well in 330 tries: under 0.01%.
                 last ring  t-value  correlation  overlap  chronology
      best            1750    22.31        0.881      150  c
      runner-up       1773     3.70        0.275      173  c
      runner-up       1724     2.78        0.248      124  c
      runner-up       1703     2.78        0.271      103  c

    Clearly dated, alone or in a group: 1 of 2 beams.

    """
}

test "a group settles a beam that shares just enough rings, or has its own date" with scenarios {
  expect beam_dater("date --list --together beyond_chronology.txt") == success("""
    joist: felled in 1590 or the winter after.
    shares 49: BEYOND THE CHRONOLOGY. Only if the last ring is 1649: felled in 1649 or the winter after.
    shares 50: felled in 1650 or the winter after.
    tie beam: felled in 1740 or the winter after.
    rafter: BEYOND THE CHRONOLOGY. Only if the last ring is 1760: outer rings missing, so felled in 1765 at the earliest.
    Latest felling: 1740.

    """)

  expect beam_dater("date --list --together --min-overlap 49 beyond_chronology.txt") == success("""
    joist: felled in 1590 or the winter after.
    shares 49: felled in 1649 or the winter after.
    shares 50: felled in 1650 or the winter after.
    tie beam: felled in 1740 or the winter after.
    rafter: outer rings missing, so felled in 1765 at the earliest.
    Latest felling: 1765 at the earliest.

    """)

  groups = groups_part("beyond_chronology.txt")
  expect groups.contains(
    "  joist, rings 1 to 90. Last ring 1590: felled in 1590 or the winter after.\n"
  )
  expect groups.ends_with("Clearly dated, alone or in a group: 3 of 5 beams.\n")
}

test "the latest felling is only an earliest year if an older beam has missing rings"
    with scenarios {
  expect beam_dater("date --list older_missing_rings.txt") == success("""
    plate: outer rings missing, so felled in 1750 at the earliest.
    sill: felled in 1753 or the winter after.
    Latest felling: 1753 at the earliest.

    """)
}

test "missing rings on a beam that isn't settled leave the latest felling exact" with scenarios {
  expect beam_dater("date --list unsettled_missing_rings.txt") == success("""
    brace: NO CONVINCING MATCH, and too close to call. Only if the last ring is 1737: outer rings missing, so felled in 1741 at the earliest.
    sill: felled in 1753 or the winter after.
    peg: no date.
    Latest felling: 1753.

    """)
}

test "a copy from the pith is dated if its years differ enough, or its oldest rings are left off"
    with scenarios {
  expect beam_dater("date --list copies_from_pith.txt") == success("""
    calm, without its oldest 10: felled in 1720 or the winter after.
    ordinary, from the pith: felled in 1750 or the winter after.
    Latest felling: 1750.

    """)
}
