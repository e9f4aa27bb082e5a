// These tests run the real main on a simulated machine.
import server/scenarios { CommandResult, run_command, start_command }

// The beam is the chronology's years 1704 to 1717, in other units.
const vale = """
  chronology Vale
  first-year 1701
  10 14 9 17 12 8 15 21 11 13 7 16 18 9 14 10 19 12 8 13
  """

const barn = """
  # From the threshing floor.
  beam sill
  outer missing 9
  1.7 1.2 0.8 1.5 2.1 1.1 1.3 0.7 1.6 1.8 0.9 1.4 1.0 1.9
  """

fn with_tool(scene: fn()) {
  files: List<(Str, [u8])> = [("vale", vale), ("barn", barn), ("typo", "beam a\nouter bark\n1 2,5")]
  scenarios.run(main, autostart: false, files: files, scene)
}

fn failure(exit_code: u8, message: Str) -> CommandResult {
  CommandResult { exit_code, stderr: "beam-dater: {message}\n" }
}

test "a beam is dated from files in any order, or from standard input" with scenarios {
  with_tool(() => {
    dated = run_command("date barn vale --min-overlap 10")
    expect (dated.exit_code, dated.stderr) == (0, "")
    expect dated.stdout.lines()[..2] == [
      "sill (14 rings): CLEAR MATCH.",
      "  Last ring 1717: outer rings missing, so felled in 1726 at the earliest.",
    ]
    expect run_command("date vale - --min-overlap 10", input: barn) == dated
  })
}

test "a match takes 50 rings, unless another number is given" with scenarios {
  with_tool(() => {
    expect run_command("date barn vale") == CommandResult {
      stdout: "sill (14 rings): NOT DATED. A match takes at least 50 rings.\n\n"
        + "Clearly dated: 0 of 1 beam.\n",
    }
  })
}

test "the sample can be dated as it's printed" with scenarios {
  with_tool(() => {
    made = run_command("sample --beams 1 --chronologies 1 --years 250").stdout
    year = made.lines()[2].words().list()[4].trim_suffix(",")
    expect run_command("date -", input: made).stdout.lines()[1]
      == "  Last ring {year}: felled in {year} or the winter after."
  })
}

test "a mistake stops the run, with its exit code" with scenarios {
  with_tool(() => {
    expect run_command("date barn vale typo")
      == failure(1, "typo:3: '2,5' isn't a ring width, which is a number that isn't negative")
    expect run_command("date vale") == failure(1, "the files hold no beam to date")
    expect run_command("date barn") == failure(1, "the files hold no chronology")
    expect run_command("date barn x") == failure(2, "\"x\": no such file or folder")
    expect run_command("date").exit_code == 2
    expect run_command("date barn vale --min-overlap 6").exit_code == 2
    expect run_command("sample --years 249").exit_code == 2
    expect run_command("--help").stdout.contains("usage")
  })
}

test "a reader that goes away ends the tool with 141" with scenarios {
  with_tool(() => {
    process = start_command("date barn vale")
    process.close_output()
    expect process.wait_for_exit(1m) == 141
  })
}

// The beams are out of order by size, many share a size, and some can't be scored.
fn mixed_beams(region: [Str]) -> List<Text> {
  List.filled_by(21, at => {
    widths = match at % 7 {
      2 => "7 ".repeat(60)
      5 => region[at..][..20].join(" ")
      else => region[7 * at..][..[70, 60, 55][at % 3]].join(" ")
    }

    "beam number {at}\nouter missing {at + 1}\n{widths}\n"
  })
}

test "beams that are dated together get the reports that they get alone, in order" with scenarios {
  with_tool(() => {
    region = run_command("sample --beams 0 --chronologies 1 --years 250").stdout
    beams = mixed_beams(region.words().list().last_items(250))
    alone = beams.map(
      beam => "{run_command("date -", input: region + beam).stdout.cut_text("Clearly dated").0}"
    )
    expect run_command("date -", input: region + beams.join("")).stdout
      == alone.join("") + "Clearly dated: 15 of 21 beams.\n"
  })
}

const upland_oak = """
  chronology Upland oak
  first-year 1601
  121 125 131 112 70 115 111 118 91 88 92 90 87 81 92 140 168 101 87 102
  99 82 85 107 90 100 106 83 92 80 114 76 126 81 117 116 89 93 123 107
  73 77 90 105 112 78 91 75 104 108 123 112 87 79 96 101 81 75 89 99
  135 117 89 79 61 84 63 94 88 105 87 97 139 118 104 139 101 94 79 118
  111 152 106 127 97 80 175 109 97 79 108 97 81 84 73 62 84 74 71 63
  92 88 84 87 79 116 92 87 91 115 111 95 98 109 72 96 114 124 92 88
  116 87 101 107 121 103 115 112 84 113 97 90 76 73 137 104 73 121 102 88
  61 67 75 90 97 90 69 94 112 111 116 137 118 82 75 91 123 97 92 95
  124 68 99 124 102 93 91 73 83 121 181 156 94 88 109 105 98 75 57 96
  113 109 93 106 88 88 95 124 130 87 92 133 107 116 133 90 102 96 110 96
  """

fn report_on(timbers: Str) -> Text {
  var report = ""
  scenarios.run(main, autostart: false, () => {
    dated = run_command("date -", input: "{upland_oak}\n{timbers}")
    expect (dated.exit_code, dated.stderr) == (0, "")
    report = dated.stdout
  })

  report
}

test "an overlooked ring sends a beam for a recount" with scenarios {
  timbers = """
    beam sill
    outer bark
    266 224 269 170 220 220 236 174 223 335 306 231 317 230 178 175 271 330 393 243
    321 225 194 368 226 221 179 225 168 152 156 145 119 174 138 129 119 143 133 124
    168 136 204 164 138 116 176 158 149 125 139 111 167 150 141 112 122 158 120 120
    141 177 132 122 116 103 111 104 89 80 153 139 95 171 126 97 69 53 69 91
    86 92 66 70 95 92 100 125 131
    """

  expect report_on(timbers) == """
    sill (89 rings): CHECK THE COUNT. A ring may have been overlooked near ring 69.
      If so, the last ring is 1753: felled in 1753 or the winter after.
      If not, the last ring is 1752: felled in 1752 or the winter after.
      Its t-value leads that of 1766 by 4.10.
      Chance of unrelated wood matching this well in 190 tries: under 0.01%.
                 last ring  t-value  correlation  overlap  chronology
      best            1752     7.05        0.612       89  Upland oak
      runner-up       1766     2.94        0.307       89  Upland oak
      runner-up       1715     2.83        0.296       89  Upland oak
      runner-up       1822     2.71        0.328       67  Upland oak

    Clearly dated: 0 of 1 beam.

    """
}

test "a ring that was counted twice sends a beam for a recount, with only earliest years"
    with scenarios {
  timbers = """
    beam post
    outer missing 9
    474 340 264 230 297 244 193 168 185 202 283 253 179 179 130 125 132 191 168 218
    185 205 258 233 170 293 174 165 144 221 198 287 125 176 144 119 326 166 149 96
    151 117 90 143 126 98 128 91 82 84 96 108 87 103 86 170 143 115 93 117
    123 98 113 144 89 110 144 144 117 102 160 104 102 114 60 60 94 112 124 70
    105 93 87 83 66 141 102 73 117 95 79
    """

  expect report_on(timbers) == """
    post (91 rings): CHECK THE COUNT. A ring may have been counted twice near ring 78.
      If so, the last ring is 1740: outer rings missing, so felled in 1749 at the earliest.
      If not, the last ring is 1741: outer rings missing, so felled in 1750 at the earliest.
      Its t-value leads that of 1715 by 3.68.
      Chance of unrelated wood matching this well in 192 tries: under 0.01%.
                 last ring  t-value  correlation  overlap  chronology
      best            1741     6.56        0.580       91  Upland oak
      runner-up       1715     2.88        0.298       91  Upland oak
      runner-up       1748     2.61        0.273       91  Upland oak
      runner-up       1811     2.47        0.276       80  Upland oak

    Clearly dated: 0 of 1 beam.

    """
}

test "recounted beams, a copy, and a beam with an early miscount are clear matches" with scenarios {
  timbers = """
    beam sill, recounted
    outer bark
    266 224 269 170 220 220 236 174 223 335 306 231 317 230 178 175 271 330 393 243
    321 225 194 368 226 221 179 225 168 152 156 145 119 174 138 129 119 143 133 124
    168 136 204 164 138 116 176 158 149 125 139 111 167 150 141 112 122 158 120 120
    141 177 132 122 116 103 111 104 89 80 79 153 139 95 171 126 97 69 53 69
    91 86 92 66 70 95 92 100 125 131
    beam post, recounted
    outer missing 9
    474 340 264 230 297 244 193 168 185 202 283 253 179 179 130 125 132 191 168 218
    185 205 258 233 170 293 174 165 144 221 198 287 125 176 144 119 326 166 149 96
    151 117 90 143 126 98 128 91 82 84 96 108 87 103 86 170 143 115 93 117
    123 98 113 144 89 110 144 144 117 102 160 104 102 114 120 94 112 124 70 105
    93 87 83 66 141 102 73 117 95 79
    beam sill, without its tenth ring
    outer bark
    266 224 269 170 220 220 236 174 223 306 231 317 230 178 175 271 330 393 243 321
    225 194 368 226 221 179 225 168 152 156 145 119 174 138 129 119 143 133 124 168
    136 204 164 138 116 176 158 149 125 139 111 167 150 141 112 122 158 120 120 141
    177 132 122 116 103 111 104 89 80 79 153 139 95 171 126 97 69 53 69 91
    86 92 66 70 95 92 100 125 131
    beam copy
    outer bark
    92 88 84 87 79 116 92 87 91 115 111 95 98 109 72 96 114 124 92 88
    116 87 101 107 121 103 115 112 84 113 97 90 76 73 137 104 73 121 102 88
    61 67 75 90 97 90 69 94 112 111 116 137 118 82 75 91 123 97 92 95
    124 68 99 124 102 93 91 73 83 121
    """

  expect report_on(timbers) == """
    sill, recounted (90 rings): CLEAR MATCH.
      Last ring 1753: felled in 1753 or the winter after.
      Its t-value leads that of 1767 by 13.07.
      Chance of unrelated wood matching this well in 191 tries: under 0.01%.
                 last ring  t-value  correlation  overlap  chronology
      best            1753    16.32        0.872       90  Upland oak
      runner-up       1767     3.25        0.334       90  Upland oak
      runner-up       1739     3.02        0.313       90  Upland oak
      runner-up       1653     2.90        0.390       53  Upland oak

    post, recounted (90 rings): CLEAR MATCH.
      Last ring 1740: outer rings missing, so felled in 1749 at the earliest.
      Its t-value leads that of 1810 by 16.03.
      Chance of unrelated wood matching this well in 191 tries: under 0.01%.
                 last ring  t-value  correlation  overlap  chronology
      best            1740    18.86        0.899       90  Upland oak
      runner-up       1810     2.83        0.312       80  Upland oak
      runner-up       1754     2.44        0.258       90  Upland oak
      runner-up       1776     2.27        0.240       90  Upland oak

    sill, without its tenth ring (89 rings): CLEAR MATCH.
      Last ring 1753: felled in 1753 or the winter after.
      Its t-value leads that of 1739 by 8.12.
      Chance of unrelated wood matching this well in 190 tries: under 0.01%.
                 last ring  t-value  correlation  overlap  chronology
      best            1753    11.15        0.774       89  Upland oak
      runner-up       1739     3.03        0.316       89  Upland oak
      runner-up       1653     2.90        0.390       53  Upland oak
      runner-up       1807     2.48        0.274       82  Upland oak

    copy (70 rings): CLEAR MATCH.
      Last ring 1770: felled in 1770 or the winter after.
      Its t-value leads that of 1708 by 53.51.
      Chance of unrelated wood matching this well in 171 tries: under 0.01%.
                 last ring  t-value  correlation  overlap  chronology
      best            1770    56.57        1.000       70  Upland oak
      runner-up       1708     3.06        0.357       70  Upland oak
      runner-up       1719     2.99        0.350       70  Upland oak
      runner-up       1802     2.62        0.316       68  Upland oak

    Clearly dated: 4 of 4 beams.

    """
}

test "a move has to gain at least 1" with scenarios {
  timbers = """
    beam gains just over 1
    outer bark
    238 512 290 375 312 172 407 254 203 197 263 282 203 255 250 176 262 187 146 173
    172 247 261 169 148 219 214 197 204 195 253 186 220 254 169 188 237 178 139 197
    234 188 188 169 211 144 140 118 127 162 136 96 98 121 317 172 114 222 150 138
    94 113 96 114 123 111 63 106 132 91 105 117 116 77 111 149 122 89 129
    beam gains just under 1
    outer bark
    411 595 265 223 205 221 454 208 193 233 218 264 227 235 215 144 184 231 170 130
    144 144 178 229 205 294 229 201 230 240 267 194 135 131 99 134 137 150 133 146
    222 127 165 207 221 241 195 176 131 156 134 130 106 92 164 129 70 140 101 95
    57 75 82 99 98 101 109 91 131 136 128 120 160 105 109 107 120 124 125 109
    """

  expect report_on(timbers) == """
    gains just over 1 (79 rings): CHECK THE COUNT. A ring may have been overlooked near ring 72.
      If so, the last ring is 1760: felled in 1760 or the winter after.
      If not, the last ring is 1759: felled in 1759 or the winter after.
      Its t-value leads that of 1795 by 7.15.
      Chance of unrelated wood matching this well in 180 tries: 0.42%.
                 last ring  t-value  correlation  overlap  chronology
      best            1759    10.65        0.780       79  Upland oak
      runner-up       1795     3.51        0.380       79  Upland oak
      runner-up       1711     2.97        0.328       79  Upland oak
      runner-up       1659     2.81        0.361       59  Upland oak

    gains just under 1 (80 rings): CLEAR MATCH.
      Last ring 1760: felled in 1760 or the winter after.
      Its t-value leads that of 1712 by 4.72.
      Chance of unrelated wood matching this well in 181 tries: 0.79%.
                 last ring  t-value  correlation  overlap  chronology
      best            1760     8.50        0.703       80  Upland oak
      runner-up       1712     3.78        0.402       80  Upland oak
      runner-up       1774     3.29        0.357       80  Upland oak
      runner-up       1660     2.75        0.351       60  Upland oak

    Clearly dated: 1 of 2 beams.

    """
}

test "a stretch has at least five rings" with scenarios {
  timbers = """
    beam five rings move
    outer bark
    344 286 403 320 311 270 208 501 240 203 164 239 223 162 179 199 183 208 182 154
    130 153 155 142 172 165 195 143 165 165 218 193 173 155 210 131 145 200 209 150
    116 167 130 168 177 181 143 159 188 125 158 137 119 113 109 190 120 86 125 112
    81 61 68 89 111 95 84 111 139
    beam only four would
    outer bark
    327 252 195 394 225 218 180 256 283 239 240 217 144 171 150 142 128 162 187 178
    233 170 232 171 189 173 189 173 174 185 220 139 179 201 207 158 152 206 134 146
    166 189 131 150 154 113 167 149 144 122 95 176 134 91 167 124 135 91 87 97
    112 135 116 80 85 118 140 125 142 121
    """

  expect report_on(timbers) == """
    five rings move (69 rings): CHECK THE COUNT. A ring may have been overlooked near ring 63.
      If so, the last ring is 1749: felled in 1749 or the winter after.
      If not, the last ring is 1748: felled in 1748 or the winter after.
      Its t-value leads that of 1700 by 11.01.
      Chance of unrelated wood matching this well in 170 tries: under 0.01%.
                 last ring  t-value  correlation  overlap  chronology
      best            1748    14.58        0.878       69  Upland oak
      runner-up       1700     3.56        0.410       69  Upland oak
      runner-up       1686     2.77        0.329       69  Upland oak
      runner-up       1762     2.58        0.309       69  Upland oak

    only four would (70 rings): CLEAR MATCH.
      Last ring 1753: felled in 1753 or the winter after.
      Its t-value leads that of 1705 by 10.94.
      Chance of unrelated wood matching this well in 171 tries: 0.01%.
                 last ring  t-value  correlation  overlap  chronology
      best            1753    16.48        0.900       70  Upland oak
      runner-up       1705     5.53        0.569       70  Upland oak
      runner-up       1779     3.02        0.353       70  Upland oak
      runner-up       1691     2.84        0.334       70  Upland oak

    Clearly dated: 1 of 2 beams.

    """
}

test "a beam can overhang both its chronology and the year 1 BC" with scenarios {
  timbers = """
    beam pile
    outer bark
    265 302 321 367 342 302 423 211 320 278 211 198 244 182 136 280 400 230 232 207
    158 243 263 180 240 161 167 136 137 174 177 219 278 149 202 122 167 168 193 169
    144 119 152 138 123 155 154 157 154 164 142 235 141 188 162 187 237 153 134 98
    86 111 116 170 179 123 136 94 128 85 97 131 139 171 128 156 103 73 67 92
    87 143 186 138 130 73 73 74 99 122 107 59 131 110 140 97 173 92 87
    chronology Valley fir
    first-year 160 BC
    109 180 156 149 133 120 124 108 88 79 72 96 114 154 133 121 127 111 70 114
    97 107 99 196 168 135 88 120 89 128 79 93 123 91 102 107 130 101 120 176
    89 81 106 90 73 128 139 149 151 140 96 59 96 79 96 111 80 88 147 141
    80 91 100 117 129 111 101 126 81 124 120 98 89 104 74 54 90 138 111 107
    104 83 105 125 111 130 88 103 87 86 103 106 126 128 84 128 77 90 104 101
    113 106 82 113 103 82 95 98 107 90 100 96 142 104 135 109 133 187 114 108
    84 80 82 95 121 131 98 103 73 102 95 77 78 104 104 117 96 102 95 70
    85 92 83 112 168 165 120 82 90 84
    """

  expect report_on(timbers) == """
    pile (99 rings): CHECK THE COUNT. A ring may have been overlooked near ring 70.
      If so, the last ring is 1: felled in 1 or the winter after.
      If not, the last ring is 1 BC: felled in 1 BC or the winter after.
      Its t-value leads that of 1703 by 5.34.
      Chance of unrelated wood matching this well in 350 tries: under 0.01%.
                 last ring  t-value  correlation  overlap  chronology
      best            1 BC     9.33        0.715       89  Valley fir
      runner-up       1703     3.99        0.382       99  Upland oak
      runner-up       1780     2.99        0.296       99  Upland oak
      runner-up       1744     2.65        0.265       99  Upland oak

    Clearly dated: 0 of 1 beam.

    """
}

test "only a beam that would be a clear match is checked" with scenarios {
  timbers = """
    beam tie beam
    outer bark
    339 319 236 202 176 232 164 288 233 237 176 203 328 301 281 411 306 258 221 306
    245 352 232 260 238 190 357 212 235 163 225 201 163 167 129 103 138 117 124 124
    150 150 124 122 113 172 132 97 133 162 147 139 132 128 95 135 143 174 129 106
    122 120 136 153 141 130 144 114 154 130 127 104 93 151 128 95 149 121 107 54
    67 60 85 107 116 76 105 117 91 113 135 117 73 70 87 134 102 131 107 124
    65 86 130 107 80 81 74 69 106 157 174 97 81 93 109 89 84 48 80
    beam brace
    outer missing 1
    649 505 361 402 361 165 357 197 150 120 177 177 127 182 138 49 158 132 111 124
    200 189 136 165 96 273 134 136 155 216 190 192 62 107 85 115 245 168 127 69
    134 69 67 211 172 183 106 69 133 63 89 50 69 107 172 143 159 72 63 55
    51 76 131 122 93 94 105 159 124
    """

  expect report_on(timbers) == """
    tie beam (119 rings): TOO CLOSE TO CALL. Another year fits nearly as well.
      Only if the last ring is 1779: felled in 1779 or the winter after.
      Its t-value leads that of 1780 by 0.76.
      Chance of unrelated wood matching this well in 220 tries: 0.63%.
                 last ring  t-value  correlation  overlap  chronology
      best            1779     5.60        0.466      119  Upland oak
      runner-up       1780     4.84        0.414      119  Upland oak
      runner-up       1849     3.17        0.368       70  Upland oak
      runner-up       1652     2.80        0.381       52  Upland oak

    brace (69 rings): NO CONVINCING MATCH. The best year could be luck.
      Only if the last ring is 1749: outer rings missing, so felled in 1750 at the earliest.
      Its t-value leads that of 1668 by 1.53.
      Chance of unrelated wood matching this well in 170 tries: 5.95%.
                 last ring  t-value  correlation  overlap  chronology
      best            1749     4.17        0.465       69  Upland oak
      runner-up       1668     2.65        0.318       68  Upland oak
      runner-up       1800     2.60        0.311       69  Upland oak
      runner-up       1707     2.28        0.276       69  Upland oak

    Clearly dated: 0 of 2 beams.

    """
}
