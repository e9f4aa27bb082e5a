// These tests run the real main on a simulated machine.
import server/scenarios { CommandResult, run_command, start_command }

// The beam is the chronology's years 1704 to 1717, in other units.
const vale = """
  chronology Vale
  first-year 1701
  10 14 9 17 12 8 15 21 11 13 7 16 18 9 14 10 19 12 8 13
  """

const barn = """
  # From the threshing floor.
  beam sill
  outer missing 9
  1.7 1.2 0.8 1.5 2.1 1.1 1.3 0.7 1.6 1.8 0.9 1.4 1.0 1.9
  """

fn with_tool(scene: fn()) {
  files: List<(Str, [u8])> = [("vale", vale), ("barn", barn), ("typo", "beam a\nouter bark\n1 2,5")]
  scenarios.run(main, autostart: false, files: files, scene)
}

fn failure(exit_code: u8, message: Str) -> CommandResult {
  CommandResult { exit_code, stderr: "beam-dater: {message}\n" }
}

test "a beam is dated from files in any order, or from standard input" with scenarios {
  with_tool(() => {
    dated = run_command("date barn vale --min-overlap 10")
    expect (dated.exit_code, dated.stderr) == (0, "")
    expect dated.stdout.lines()[..2] == [
      "sill (14 rings): CLEAR MATCH.",
      "  Last ring 1717: outer rings missing, so felled in 1726 at the earliest.",
    ]
    expect run_command("date vale - --min-overlap 10", input: barn) == dated
  })
}

test "a match takes 50 rings, unless another number is given" with scenarios {
  with_tool(() => {
    expect run_command("date barn vale") == CommandResult {
      stdout: "sill (14 rings): NOT DATED. A match takes at least 50 rings.\n\n"
        + "Clearly dated: 0 of 1 beam.\n",
    }
  })
}

test "the sample can be dated as it's printed" with scenarios {
  with_tool(() => {
    made = run_command("sample --beams 1 --chronologies 1 --years 250").stdout
    year = made.lines()[2].words().list()[4].trim_suffix(",")
    expect run_command("date -", input: made).stdout.lines()[1]
      == "  Last ring {year}: felled in {year} or the winter after."
  })
}

test "a mistake stops the run, with its exit code" with scenarios {
  with_tool(() => {
    expect run_command("date barn vale typo")
      == failure(1, "typo:3: '2,5' isn't a ring width, which is a number that isn't negative")
    expect run_command("date vale") == failure(1, "the files hold no beam to date")
    expect run_command("date barn") == failure(1, "the files hold no chronology")
    expect run_command("date barn x") == failure(2, "\"x\": no such file or folder")
    expect run_command("date").exit_code == 2
    expect run_command("date barn vale --min-overlap 6").exit_code == 2
    expect run_command("sample --years 249").exit_code == 2
    expect run_command("--help").stdout.contains("usage")
  })
}

test "a reader that goes away ends the tool with 141" with scenarios {
  with_tool(() => {
    process = start_command("date barn vale")
    process.close_output()
    expect process.wait_for_exit(1m) == 141
  })
}

// The beams are out of order by size, many share a size, and some can't be scored.
fn mixed_beams(region: [Str]) -> List<Text> {
  List.filled_by(21, at => {
    widths = match at % 7 {
      2 => "7 ".repeat(60)
      5 => region[at..][..20].join(" ")
      else => region[7 * at..][..[70, 60, 55][at % 3]].join(" ")
    }

    "beam number {at}\nouter missing {at + 1}\n{widths}\n"
  })
}

test "beams that are dated together get the reports that they get alone, in order" with scenarios {
  with_tool(() => {
    region = run_command("sample --beams 0 --chronologies 1 --years 250").stdout
    beams = mixed_beams(region.words().list().last_items(250))
    alone = beams.map(
      beam => "{run_command("date -", input: region + beam).stdout.cut_text("Clearly dated").0}"
    )
    expect run_command("date -", input: region + beams.join("")).stdout
      == alone.join("") + "Clearly dated: 15 of 21 beams.\n"
  })
}

const upland_oak = """
  chronology Upland oak
  first-year 1601
  121 125 131 112 70 115 111 118 91 88 92 90 87 81 92 140 168 101 87 102
  99 82 85 107 90 100 106 83 92 80 114 76 126 81 117 116 89 93 123 107
  73 77 90 105 112 78 91 75 104 108 123 112 87 79 96 101 81 75 89 99
  135 117 89 79 61 84 63 94 88 105 87 97 139 118 104 139 101 94 79 118
  111 152 106 127 97 80 175 109 97 79 108 97 81 84 73 62 84 74 71 63
  92 88 84 87 79 116 92 87 91 115 111 95 98 109 72 96 114 124 92 88
  116 87 101 107 121 103 115 112 84 113 97 90 76 73 137 104 73 121 102 88
  61 67 75 90 97 90 69 94 112 111 116 137 118 82 75 91 123 97 92 95
  124 68 99 124 102 93 91 73 83 121 181 156 94 88 109 105 98 75 57 96
  113 109 93 106 88 88 95 124 130 87 92 133 107 116 133 90 102 96 110 96
  """

fn report_on(timbers: Str) -> Text {
  var report = ""
  scenarios.run(main, autostart: false, () => {
    dated = run_command("date -", input: "{upland_oak}\n{timbers}")
    expect (dated.exit_code, dated.stderr) == (0, "")
    report = dated.stdout
  })

  report
}

test "an overlooked ring sends a beam for a recount" with scenarios {
  timbers = """
    beam sill
    outer bark
    266 224 269 170 220 220 236 174 223 335 306 231 317 230 178 175 271 330 393 243
    321 225 194 368 226 221 179 225 168 152 156 145 119 174 138 129 119 143 133 124
    168 136 204 164 138 116 176 158 149 125 139 111 167 150 141 112 122 158 120 120
    141 177 132 122 116 103 111 104 89 80 153 139 95 171 126 97 69 53 69 91
    86 92 66 70 95 92 100 125 131
    """

  expect report_on(timbers) == """
    sill (89 rings): CHECK THE COUNT. A ring may have been overlooked near ring 69.
      If so, the last ring is 1753: felled in 1753 or the winter after.
      If not, the last ring is 1752: felled in 1752 or the winter after.
      Its t-value leads that of 1766 by 4.10.
      Chance of unrelated wood matching this well in 190 tries: under 0.01%.
                 last ring  t-value  correlation  overlap  chronology
      best            1752     7.05        0.612       89  Upland oak
      runner-up       1766     2.94        0.307       89  Upland oak
      runner-up       1715     2.83        0.296       89  Upland oak
      runner-up       1822     2.71        0.328       67  Upland oak

    Clearly dated: 0 of 1 beam.

    """
}

test "a ring that was counted twice sends a beam for a recount, with only earliest years"
    with scenarios {
  timbers = """
    beam post
    outer missing 9
    474 340 264 230 297 244 193 168 185 202 283 253 179 179 130 125 132 191 168 218
    185 205 258 233 170 293 174 165 144 221 198 287 125 176 144 119 326 166 149 96
    151 117 90 143 126 98 128 91 82 84 96 108 87 103 86 170 143 115 93 117
    123 98 113 144 89 110 144 144 117 102 160 104 102 114 60 60 94 112 124 70
    105 93 87 83 66 141 102 73 117 95 79
    """

  expect report_on(timbers) == """
    post (91 rings): CHECK THE COUNT. A ring may have been counted twice near ring 78.
      If so, the last ring is 1740: outer rings missing, so felled in 1749 at the earliest.
      If not, the last ring is 1741: outer rings missing, so felled in 1750 at the earliest.
      Its t-value leads that of 1715 by 3.68.
      Chance of unrelated wood matching this well in 192 tries: under 0.01%.
                 last ring  t-value  correlation  overlap  chronology
      best            1741     6.56        0.580       91  Upland oak
      runner-up       1715     2.88        0.298       91  Upland oak
      runner-up       1748     2.61        0.273       91  Upland oak
      runner-up       1811     2.47        0.276       80  Upland oak

    Clearly dated: 0 of 1 beam.

    """
}
