// These tests run the real main on a simulated machine.
import server/scenarios { CommandResult, run_command, start_command }

// The beam is the chronology's years 1704 to 1717, in other units.
const vale = """
  chronology Vale
  first-year 1701
  10 14 9 17 12 8 15 21 11 13 7 16 18 9 14 10 19 12 8 13
  """

const barn = """
  # From the threshing floor.
  beam sill
  outer missing 9
  1.7 1.2 0.8 1.5 2.1 1.1 1.3 0.7 1.6 1.8 0.9 1.4 1.0 1.9
  """

fn with_tool(scene: fn()) {
  files: List<(Str, [u8])> = [("vale", vale), ("barn", barn), ("typo", "beam a\nouter bark\n1 2,5")]
  scenarios.run(main, autostart: false, files: files, scene)
}

fn failure(exit_code: u8, message: Str) -> CommandResult {
  CommandResult { exit_code, stderr: "beam-dater: {message}\n" }
}

test "a beam is dated from files in any order, or from standard input" with scenarios {
  with_tool(() => {
    dated = run_command("date barn vale --min-overlap 10")
    expect (dated.exit_code, dated.stderr) == (0, "")
    expect dated.stdout.lines()[..2] == [
      "sill (14 rings): CLEAR MATCH.",
      "  Last ring 1717: outer rings missing, so felled in 1726 at the earliest.",
    ]
    expect run_command("date vale - --min-overlap 10", input: barn) == dated
  })
}

test "a match takes 50 rings, unless another number is given" with scenarios {
  with_tool(() => {
    expect run_command("date barn vale") == CommandResult {
      stdout: "sill (14 rings): NOT DATED. A match takes at least 50 rings.\n\n"
        + "Clearly dated: 0 of 1 beam.\n",
    }
  })
}

test "the sample can be dated as it's printed" with scenarios {
  with_tool(() => {
    made = run_command("sample --beams 1 --chronologies 1 --years 250").stdout
    year = made.lines()[2].words().list()[4].trim_suffix(",")
    expect run_command("date -", input: made).stdout.lines()[1]
      == "  Last ring {year}: felled in {year} or the winter after."
  })
}

test "a mistake stops the run, with its exit code" with scenarios {
  with_tool(() => {
    expect run_command("date barn vale typo")
      == failure(1, "typo:3: '2,5' isn't a ring width, which is a number that isn't negative")
    expect run_command("date vale") == failure(1, "the files hold no beam to date")
    expect run_command("date barn") == failure(1, "the files hold no chronology")
    expect run_command("date barn x") == failure(2, "\"x\": no such file or folder")
    expect run_command("date").exit_code == 2
    expect run_command("date barn vale --min-overlap 6").exit_code == 2
    expect run_command("sample --years 249").exit_code == 2
    expect run_command("--help").stdout.contains("usage")
  })
}

test "a reader that goes away ends the tool with 141" with scenarios {
  with_tool(() => {
    process = start_command("date barn vale")
    process.close_output()
    expect process.wait_for_exit(1m) == 141
  })
}

// The beams are out of order by size, many share a size, and some can't be scored.
fn mixed_beams(region: [Str]) -> List<Text> {
  List.filled_by(21, at => {
    widths = match at % 7 {
      2 => "7 ".repeat(60)
      5 => region[at..][..20].join(" ")
      else => region[7 * at..][..[70, 60, 55][at % 3]].join(" ")
    }

    "beam number {at}\nouter missing {at + 1}\n{widths}\n"
  })
}

test "beams that are dated together get the reports that they get alone, in order" with scenarios {
  with_tool(() => {
    region = run_command("sample --beams 0 --chronologies 1 --years 250").stdout
    beams = mixed_beams(region.words().list().last_items(250))
    alone = beams.map(
      beam => "{run_command("date -", input: region + beam).stdout.cut_text("Clearly dated").0}"
    )
    expect run_command("date -", input: region + beams.join("")).stdout
      == alone.join("") + "Clearly dated: 15 of 21 beams.\n"
  })
}

const upland_oak = """
  chronology Upland oak
  first-year 1601
  121 125 131 112 70 115 111 118 91 88 92 90 87 81 92 140 168 101 87 102
  99 82 85 107 90 100 106 83 92 80 114 76 126 81 117 116 89 93 123 107
  73 77 90 105 112 78 91 75 104 108 123 112 87 79 96 101 81 75 89 99
  135 117 89 79 61 84 63 94 88 105 87 97 139 118 104 139 101 94 79 118
  111 152 106 127 97 80 175 109 97 79 108 97 81 84 73 62 84 74 71 63
  92 88 84 87 79 116 92 87 91 115 111 95 98 109 72 96 114 124 92 88
  116 87 101 107 121 103 115 112 84 113 97 90 76 73 137 104 73 121 102 88
  61 67 75 90 97 90 69 94 112 111 116 137 118 82 75 91 123 97 92 95
  124 68 99 124 102 93 91 73 83 121 181 156 94 88 109 105 98 75 57 96
  113 109 93 106 88 88 95 124 130 87 92 133 107 116 133 90 102 96 110 96
  """

fn report_on(timbers: Str) -> Text {
  var report = ""
  scenarios.run(main, autostart: false, () => {
    dated = run_command("date -", input: "{upland_oak}\n{timbers}")
    expect (dated.exit_code, dated.stderr) == (0, "")
    report = dated.stdout
  })

  report
}

test "an overlooked ring sends a beam for a recount" with scenarios {
  timbers = """
    beam sill
    outer bark
    266 224 269 170 220 220 236 174 223 335 306 231 317 230 178 175 271 330 393 243
    321 225 194 368 226 221 179 225 168 152 156 145 119 174 138 129 119 143 133 124
    168 136 204 164 138 116 176 158 149 125 139 111 167 150 141 112 122 158 120 120
    141 177 132 122 116 103 111 104 89 80 153 139 95 171 126 97 69 53 69 91
    86 92 66 70 95 92 100 125 131
    """

  expect report_on(timbers) == """
    sill (89 rings): CHECK THE COUNT. A ring may have been overlooked near ring 69.
      If so, the last ring is 1753: felled in 1753 or the winter after.
      If not, the last ring is 1752: felled in 1752 or the winter after.
      Its t-value leads that of 1766 by 4.10.
      Chance of unrelated wood matching this well in 190 tries: under 0.01%.
                 last ring  t-value  correlation  overlap  chronology
      best            1752     7.05        0.612       89  Upland oak
      runner-up       1766     2.94        0.307       89  Upland oak
      runner-up       1715     2.83        0.296       89  Upland oak
      runner-up       1822     2.71        0.328       67  Upland oak

    Clearly dated: 0 of 1 beam.

    """
}

test "a ring that was counted twice sends a beam for a recount, with only earliest years"
    with scenarios {
  timbers = """
    beam post
    outer missing 9
    474 340 264 230 297 244 193 168 185 202 283 253 179 179 130 125 132 191 168 218
    185 205 258 233 170 293 174 165 144 221 198 287 125 176 144 119 326 166 149 96
    151 117 90 143 126 98 128 91 82 84 96 108 87 103 86 170 143 115 93 117
    123 98 113 144 89 110 144 144 117 102 160 104 102 114 60 60 94 112 124 70
    105 93 87 83 66 141 102 73 117 95 79
    """

  expect report_on(timbers) == """
    post (91 rings): CHECK THE COUNT. A ring may have been counted twice near ring 78.
      If so, the last ring is 1740: outer rings missing, so felled in 1749 at the earliest.
      If not, the last ring is 1741: outer rings missing, so felled in 1750 at the earliest.
      Its t-value leads that of 1715 by 3.68.
      Chance of unrelated wood matching this well in 192 tries: under 0.01%.
                 last ring  t-value  correlation  overlap  chronology
      best            1741     6.56        0.580       91  Upland oak
      runner-up       1715     2.88        0.298       91  Upland oak
      runner-up       1748     2.61        0.273       91  Upland oak
      runner-up       1811     2.47        0.276       80  Upland oak

    Clearly dated: 0 of 1 beam.

    """
}

test "recounted beams, a copy, and a beam with an early miscount are clear matches" with scenarios {
  timbers = """
    beam sill, recounted
    outer bark
    266 224 269 170 220 220 236 174 223 335 306 231 317 230 178 175 271 330 393 243
    321 225 194 368 226 221 179 225 168 152 156 145 119 174 138 129 119 143 133 124
    168 136 204 164 138 116 176 158 149 125 139 111 167 150 141 112 122 158 120 120
    141 177 132 122 116 103 111 104 89 80 79 153 139 95 171 126 97 69 53 69
    91 86 92 66 70 95 92 100 125 131
    beam post, recounted
    outer missing 9
    474 340 264 230 297 244 193 168 185 202 283 253 179 179 130 125 132 191 168 218
    185 205 258 233 170 293 174 165 144 221 198 287 125 176 144 119 326 166 149 96
    151 117 90 143 126 98 128 91 82 84 96 108 87 103 86 170 143 115 93 117
    123 98 113 144 89 110 144 144 117 102 160 104 102 114 120 94 112 124 70 105
    93 87 83 66 141 102 73 117 95 79
    beam sill, without its tenth ring
    outer bark
    266 224 269 170 220 220 236 174 223 306 231 317 230 178 175 271 330 393 243 321
    225 194 368 226 221 179 225 168 152 156 145 119 174 138 129 119 143 133 124 168
    136 204 164 138 116 176 158 149 125 139 111 167 150 141 112 122 158 120 120 141
    177 132 122 116 103 111 104 89 80 79 153 139 95 171 126 97 69 53 69 91
    86 92 66 70 95 92 100 125 131
    beam copy
    outer bark
    92 88 84 87 79 116 92 87 91 115 111 95 98 109 72 96 114 124 92 88
    116 87 101 107 121 103 115 112 84 113 97 90 76 73 137 104 73 121 102 88
    61 67 75 90 97 90 69 94 112 111 116 137 118 82 75 91 123 97 92 95
    124 68 99 124 102 93 91 73 83 121
    """

  expect report_on(timbers) == """
    sill, recounted (90 rings): CLEAR MATCH.
      Last ring 1753: felled in 1753 or the winter after.
      Its t-value leads that of 1767 by 13.07.
      Chance of unrelated wood matching this well in 191 tries: under 0.01%.
                 last ring  t-value  correlation  overlap  chronology
      best            1753    16.32        0.872       90  Upland oak
      runner-up       1767     3.25        0.334       90  Upland oak
      runner-up       1739     3.02        0.313       90  Upland oak
      runner-up       1653     2.90        0.390       53  Upland oak

    post, recounted (90 rings): CLEAR MATCH.
      Last ring 1740: outer rings missing, so felled in 1749 at the earliest.
      Its t-value leads that of 1810 by 16.03.
      Chance of unrelated wood matching this well in 191 tries: under 0.01%.
                 last ring  t-value  correlation  overlap  chronology
      best            1740    18.86        0.899       90  Upland oak
      runner-up       1810     2.83        0.312       80  Upland oak
      runner-up       1754     2.44        0.258       90  Upland oak
      runner-up       1776     2.27        0.240       90  Upland oak

    sill, without its tenth ring (89 rings): CLEAR MATCH.
      Last ring 1753: felled in 1753 or the winter after.
      Its t-value leads that of 1739 by 8.12.
      Chance of unrelated wood matching this well in 190 tries: under 0.01%.
                 last ring  t-value  correlation  overlap  chronology
      best            1753    11.15        0.774       89  Upland oak
      runner-up       1739     3.03        0.316       89  Upland oak
      runner-up       1653     2.90        0.390       53  Upland oak
      runner-up       1807     2.48        0.274       82  Upland oak

    copy (70 rings): CLEAR MATCH.
      Last ring 1770: felled in 1770 or the winter after.
      Its t-value leads that of 1708 by 53.51.
      Chance of unrelated wood matching this well in 171 tries: under 0.01%.
                 last ring  t-value  correlation  overlap  chronology
      best            1770    56.57        1.000       70  Upland oak
      runner-up       1708     3.06        0.357       70  Upland oak
      runner-up       1719     2.99        0.350       70  Upland oak
      runner-up       1802     2.62        0.316       68  Upland oak

    Clearly dated: 4 of 4 beams.

    """
}

test "a move has to gain at least 1" with scenarios {
  timbers = """
    beam gains just over 1
    outer bark
    238 512 290 375 312 172 407 254 203 197 263 282 203 255 250 176 262 187 146 173
    172 247 261 169 148 219 214 197 204 195 253 186 220 254 169 188 237 178 139 197
    234 188 188 169 211 144 140 118 127 162 136 96 98 121 317 172 114 222 150 138
    94 113 96 114 123 111 63 106 132 91 105 117 116 77 111 149 122 89 129
    beam gains just under 1
    outer bark
    411 595 265 223 205 221 454 208 193 233 218 264 227 235 215 144 184 231 170 130
    144 144 178 229 205 294 229 201 230 240 267 194 135 131 99 134 137 150 133 146
    222 127 165 207 221 241 195 176 131 156 134 130 106 92 164 129 70 140 101 95
    57 75 82 99 98 101 109 91 131 136 128 120 160 105 109 107 120 124 125 109
    """

  expect report_on(timbers) == """
    gains just over 1 (79 rings): CHECK THE COUNT. A ring may have been overlooked near ring 72.
      If so, the last ring is 1760: felled in 1760 or the winter after.
      If not, the last ring is 1759: felled in 1759 or the winter after.
      Its t-value leads that of 1795 by 7.15.
      Chance of unrelated wood matching this well in 180 tries: 0.42%.
                 last ring  t-value  correlation  overlap  chronology
      best            1759    10.65        0.780       79  Upland oak
      runner-up       1795     3.51        0.380       79  Upland oak
      runner-up       1711     2.97        0.328       79  Upland oak
      runner-up       1659     2.81        0.361       59  Upland oak

    gains just under 1 (80 rings): CLEAR MATCH.
      Last ring 1760: felled in 1760 or the winter after.
      Its t-value leads that of 1712 by 4.72.
      Chance of unrelated wood matching this well in 181 tries: 0.79%.
                 last ring  t-value  correlation  overlap  chronology
      best            1760     8.50        0.703       80  Upland oak
      runner-up       1712     3.78        0.402       80  Upland oak
      runner-up       1774     3.29        0.357       80  Upland oak
      runner-up       1660     2.75        0.351       60  Upland oak

    Clearly dated: 1 of 2 beams.

    """
}

test "a stretch has at least five rings" with scenarios {
  timbers = """
    beam five rings move
    outer bark
    344 286 403 320 311 270 208 501 240 203 164 239 223 162 179 199 183 208 182 154
    130 153 155 142 172 165 195 143 165 165 218 193 173 155 210 131 145 200 209 150
    116 167 130 168 177 181 143 159 188 125 158 137 119 113 109 190 120 86 125 112
    81 61 68 89 111 95 84 111 139
    beam only four would
    outer bark
    327 252 195 394 225 218 180 256 283 239 240 217 144 171 150 142 128 162 187 178
    233 170 232 171 189 173 189 173 174 185 220 139 179 201 207 158 152 206 134 146
    166 189 131 150 154 113 167 149 144 122 95 176 134 91 167 124 135 91 87 97
    112 135 116 80 85 118 140 125 142 121
    """

  expect report_on(timbers) == """
    five rings move (69 rings): CHECK THE COUNT. A ring may have been overlooked near ring 63.
      If so, the last ring is 1749: felled in 1749 or the winter after.
      If not, the last ring is 1748: felled in 1748 or the winter after.
      Its t-value leads that of 1700 by 11.01.
      Chance of unrelated wood matching this well in 170 tries: under 0.01%.
                 last ring  t-value  correlation  overlap  chronology
      best            1748    14.58        0.878       69  Upland oak
      runner-up       1700     3.56        0.410       69  Upland oak
      runner-up       1686     2.77        0.329       69  Upland oak
      runner-up       1762     2.58        0.309       69  Upland oak

    only four would (70 rings): CLEAR MATCH.
      Last ring 1753: felled in 1753 or the winter after.
      Its t-value leads that of 1705 by 10.94.
      Chance of unrelated wood matching this well in 171 tries: 0.01%.
                 last ring  t-value  correlation  overlap  chronology
      best            1753    16.48        0.900       70  Upland oak
      runner-up       1705     5.53        0.569       70  Upland oak
      runner-up       1779     3.02        0.353       70  Upland oak
      runner-up       1691     2.84        0.334       70  Upland oak

    Clearly dated: 1 of 2 beams.

    """
}

test "a beam can overhang both its chronology and the year 1 BC" with scenarios {
  timbers = """
    beam pile
    outer bark
    265 302 321 367 342 302 423 211 320 278 211 198 244 182 136 280 400 230 232 207
    158 243 263 180 240 161 167 136 137 174 177 219 278 149 202 122 167 168 193 169
    144 119 152 138 123 155 154 157 154 164 142 235 141 188 162 187 237 153 134 98
    86 111 116 170 179 123 136 94 128 85 97 131 139 171 128 156 103 73 67 92
    87 143 186 138 130 73 73 74 99 122 107 59 131 110 140 97 173 92 87
    chronology Valley fir
    first-year 160 BC
    109 180 156 149 133 120 124 108 88 79 72 96 114 154 133 121 127 111 70 114
    97 107 99 196 168 135 88 120 89 128 79 93 123 91 102 107 130 101 120 176
    89 81 106 90 73 128 139 149 151 140 96 59 96 79 96 111 80 88 147 141
    80 91 100 117 129 111 101 126 81 124 120 98 89 104 74 54 90 138 111 107
    104 83 105 125 111 130 88 103 87 86 103 106 126 128 84 128 77 90 104 101
    113 106 82 113 103 82 95 98 107 90 100 96 142 104 135 109 133 187 114 108
    84 80 82 95 121 131 98 103 73 102 95 77 78 104 104 117 96 102 95 70
    85 92 83 112 168 165 120 82 90 84
    """

  expect report_on(timbers) == """
    pile (99 rings): CHECK THE COUNT. A ring may have been overlooked near ring 70.
      If so, the last ring is 1: felled in 1 or the winter after.
      If not, the last ring is 1 BC: felled in 1 BC or the winter after.
      Its t-value leads that of 1703 by 5.34.
      Chance of unrelated wood matching this well in 350 tries: under 0.01%.
                 last ring  t-value  correlation  overlap  chronology
      best            1 BC     9.33        0.715       89  Valley fir
      runner-up       1703     3.99        0.382       99  Upland oak
      runner-up       1780     2.99        0.296       99  Upland oak
      runner-up       1744     2.65        0.265       99  Upland oak

    Clearly dated: 0 of 1 beam.

    """
}

test "only a beam that would be a clear match is checked" with scenarios {
  timbers = """
    beam tie beam
    outer bark
    339 319 236 202 176 232 164 288 233 237 176 203 328 301 281 411 306 258 221 306
    245 352 232 260 238 190 357 212 235 163 225 201 163 167 129 103 138 117 124 124
    150 150 124 122 113 172 132 97 133 162 147 139 132 128 95 135 143 174 129 106
    122 120 136 153 141 130 144 114 154 130 127 104 93 151 128 95 149 121 107 54
    67 60 85 107 116 76 105 117 91 113 135 117 73 70 87 134 102 131 107 124
    65 86 130 107 80 81 74 69 106 157 174 97 81 93 109 89 84 48 80
    beam brace
    outer missing 1
    649 505 361 402 361 165 357 197 150 120 177 177 127 182 138 49 158 132 111 124
    200 189 136 165 96 273 134 136 155 216 190 192 62 107 85 115 245 168 127 69
    134 69 67 211 172 183 106 69 133 63 89 50 69 107 172 143 159 72 63 55
    51 76 131 122 93 94 105 159 124
    """

  expect report_on(timbers) == """
    tie beam (119 rings): TOO CLOSE TO CALL. Another year fits nearly as well.
      Only if the last ring is 1779: felled in 1779 or the winter after.
      Its t-value leads that of 1780 by 0.76.
      Chance of unrelated wood matching this well in 220 tries: 0.63%.
                 last ring  t-value  correlation  overlap  chronology
      best            1779     5.60        0.466      119  Upland oak
      runner-up       1780     4.84        0.414      119  Upland oak
      runner-up       1849     3.17        0.368       70  Upland oak
      runner-up       1652     2.80        0.381       52  Upland oak

    brace (69 rings): NO CONVINCING MATCH. The best year could be luck.
      Only if the last ring is 1749: outer rings missing, so felled in 1750 at the earliest.
      Its t-value leads that of 1668 by 1.53.
      Chance of unrelated wood matching this well in 170 tries: 5.95%.
                 last ring  t-value  correlation  overlap  chronology
      best            1749     4.17        0.465       69  Upland oak
      runner-up       1668     2.65        0.318       68  Upland oak
      runner-up       1800     2.60        0.311       69  Upland oak
      runner-up       1707     2.28        0.276       69  Upland oak

    Clearly dated: 0 of 2 beams.

    """
}

// Returns what `--together` prints after the usual report, which has to be unchanged.
fn groups_in(timbers: Str, options: Str = "") -> Text {
  var groups = ""
  scenarios.run(main, autostart: false, () => {
    usual = run_command("date - {options}", input: timbers).stdout + "\n"
    dated = run_command("date - --together {options}", input: timbers)
    expect (dated.exit_code, dated.stderr) == (0, "")
    expect dated.stdout.starts_with(usual)
    groups = dated.stdout[usual.size..]
  })

  groups
}

test "beams with no clear date of their own get one from their group" with scenarios {
  timbers = """
    beam sill
    outer bark
    280 251 525 231 179 263 254 519 307 199 382 246 264 213 151 197 258 306 383 167
    262 171 201 134 131 173 225 225 199 274 345 205 97 111 262 159 318 206 255 310
    287 200 107 106 209 172 192 106 146 175 147 160 126 134 128 111 124 143 176 79
    88 107 79 93 72 106 127 147 68 63 185 135 118 100 98 129 119 183 130 95
    94 110 84 94
    beam post
    outer missing 9
    238 196 311 239 268 362 271 291 242 247 378 218 325 304 253 358 386 185 135 162
    167 212 287 172 120 225 183 233 262 173 244 234 185 161 140 96 105 135 196 102
    117 158 149 150 96 134 172 222 171 87 150 93 90 83 135 134 141 112 90 142
    166 66 53 81 127 110 140 128 125 144 165 104 119 136 75 73 119 89 114 70
    52 78 50 62 106 53 68 84 61 82 81 64
    beam brace
    outer bark
    366 466 269 334 245 267 205 417 193 230 211 378 516 235 203 232 267 287 284 225
    188 171 161 232 205 226 154 122 163 216 389 303 158 195 202 134 130 133 166 202
    126 152 83 127 121 120 199 145 209 195 99 192 255 268 178 112 135 123 92 83
    145 104 119 84 71 134
    beam plate
    outer missing 1
    241 329 247 293 236 233 255 261 410 374 200 143 224 171 168 158 135 308 323 216
    163 208 208 164 148 334 155 354 215 235 400 284 210 140 202 296 205 195 176 127
    270 176 73 125 98 88 70 147 207 297 115 127 171 116 114 129 99 102 140 94
    171 153 120 129 162 148 188 155 119 125
    beam tie beam
    outer bark
    292 503 411 250 373 220 290 277 371 311 214 218 387 196 269 270 193 196 189 251
    313 337 164 234 335 241 141 125 216 182 277 197 229 314 305 196 183 129 279 232
    195 97 163 256 214 116 123 127 143 108 139 128 178 100 98 155 147 149 173 132
    93 115 131 113 178 110 121 127 152 129 96 122 114 83 109 159 142 167
    beam peg
    outer bark
    194 255 292 211 217 200 151 162 317 237 283 324 216 327 216 301 290 175 139 158
    182 172
    chronology Upland oak
    first-year 1581
    84 100 124 94 134 134 126 116 139 129 129 85 102 153 133 96 94 135 180 113
    134 87 99 135 84 108 88 97 104 98 89 113 116 103 63 67 59 60 69 102
    87 111 99 107 146 110 92 76 95 114 157 108 72 99 106 100 86 112 90 121
    104 113 122 91 100 90 88 122 134 117 116 129 99 144 96 98 80 81 99 145
    111 102 81 88 158 159 71 55 64 89 115 138 97 101 117 82 158 161 76 116
    99 104 82 87 100 78 78 108 72 93 105 82 96 101 88 87 109 86 103 99
    105 93 98 125 103 128 80 92 130 116 84 116 93 143 116 115 100 73 97 119
    94 105 82 86 68 73 96 116 91 75 87 80 94 105 96 115 104 83 96 88
    91 121 110 133 140 108 112 138 74 84 129 130 94 88 90 103 119 98 75 105
    100 74 69 104 84 91 103 91 109 128 98 100 98 58 63 75 88 107 85 127
    124 92 87 113 88 91 64 83 111 137 108 119 81 107 85 105 85 78 121 63
    """

  expect groups_in(timbers) == """
    Group 1 (4 beams, 104 rings): CLEAR MATCH.
      sill, rings 21 to 104. Last ring 1753: felled in 1753 or the winter after.
      post, rings 1 to 92. Last ring 1741: outer rings missing, so felled in 1750 at the earliest.
      plate, rings 30 to 99. Last ring 1748: outer rings missing, so felled in 1749 at the earliest.
      tie beam, rings 27 to 104. Last ring 1753: felled in 1753 or the winter after.
      Its t-value leads that of 1656 by 4.21.
      Chance of unrelated wood matching this well in 225 tries: under 0.01%.
                 last ring  t-value  correlation  overlap  chronology
      best            1753     8.07        0.632      104  Upland oak
      runner-up       1656     3.86        0.419       76  Upland oak
      runner-up       1747     3.62        0.344      104  Upland oak
      runner-up       1638     3.53        0.440       58  Upland oak

    Clearly dated, alone or in a group: 4 of 6 beams.

    """
}

test "beams that share too few rings make no group" with scenarios {
  timbers = """
    beam sill
    outer bark
    258 215 205 360 259 224 452 261 264 148 217 357 415 196 213 192 172 192 338 172
    126 153 197 245 206 184 235 171 159 123 253 187 179 156 165 305 284 236 178 278
    199 137 151 174 133 144 170 196 148 91 144 115 176 138 143 108 99 103 110 121
    156 156 161 106 108 121 129 72 147 135
    beam post
    outer bark
    369 294 340 280 270 441 381 366 311 551 376 216 301 275 146 214 352 299 206 150
    209 163 242 194 197 150 146 142 141 190 203 235 180 133 148 175 193 116 172 136
    258 145 117 124 129 122 171 105 146 125 184 127 96 145 159 144 139 107 76 92
    86 78 85 171 155 156 103 88 111 120 139 148 162 140 148 89 110 108 87 71
    chronology Upland oak
    first-year 1581
    123 79 79 100 80 91 101 83 70 92 121 93 90 139 99 89 163 85 112 67
    76 127 142 93 88 97 75 102 164 88 62 90 94 145 110 102 97 79 107 77
    118 106 114 93 80 137 124 141 117 188 135 89 113 115 63 83 116 126 101 77
    102 78 123 100 82 82 78 81 79 85 99 114 82 76 83 95 100 64 124 89
    143 84 76 86 90 81 109 69 111 87 125 99 73 99 163 117 108 94 81 79
    69 64 87 136 125 120 113 86 99 91 119 139 148 124 136 96 97 94 80 74
    74 81 61 132 115 106 117 102 112 116 124 66 109 106 117 117 112 142 104 113
    98 99 169 177 130 134 105 67 98 93 75 54 110 116 118 90 96 133 97 104
    81 97 78 82 86 115 115 91 94 96 98 81 110 109 107 176 109 119 76 137
    91 77 87 77 69 104 117 106 94 113 91 82 114 86 78 103 94 79 89 91
    82 99 115 132 83 96 100 63 70 89 65 93 130 82 129 240 128 102 91 51
    """

  expect groups_in(timbers) == """
    No group was found.

    Clearly dated, alone or in a group: 2 of 2 beams.

    """
}

test "--together takes 200 beams, and refuses any more" with scenarios {
  peg = "beam peg\nouter bark\n5 7 6\n"
  expect groups_in(peg + vale).ends_with("in a group: 0 of 1 beam.\n")
  expect groups_in(peg.repeat(200) + vale).ends_with("in a group: 0 of 200 beams.\n")
  with_tool(() => {
    refusal = failure(1, "--together takes at most 200 beams, and the files hold 201")
    expect run_command("date --together - vale", input: peg.repeat(201)) == refusal
    expect run_command("date --together - barn vale", input: peg.repeat(200)) == refusal
    expect run_command("date - vale", input: peg.repeat(201)).exit_code == 0
  })
}

test "groups are numbered as they were made, and each has its own verdict" with scenarios {
  timbers = """
    beam old joist
    outer missing 4
    283 293 184 377 337 340 259 193 263 371 310 250 180 259 195 226 204 208 225 161
    224 256 293 217 223 396 220 246 181 328 258 118 106 200 159 181 198 222 188 170
    115 196 133 179 161 212 134 154 123 100 144 178 142 174 155 81 125 92 134 163
    155 141 131 137 113 167 157 120 124 100 116 128 95 91 177
    beam sill
    outer bark
    337 197 189 215 170 166 244 343 188 280 271 261 176 204 272 385 294 313 213 150
    145 165 190 211 179 193 274 261 211 156 78 141 170 104 182 197 152 186 139 74
    159 149 268 218 330 154 144 95 85 91 243 281 232 189 134 142 127 129 115 111
    148 105 67 82 65 88 97 101 119 92 69 117 88 109 80 55 85 97 110 245
    170 121 98 136 115 72 97 79 86 64
    beam post
    outer bark
    221 192 181 298 328 222 203 375 223 238 182 145 203 295 177 276 205 167 154 177
    150 231 132 260 204 309 201 215 174 125 125 309 296 283 195 131 158 153 154 91
    81 128 135 124 211 145 149 156 157 137 171 126 189 176 176 170 136 108 86 107
    184 245 170 131 179 130 67 111 92 100 95 109
    beam old rafter
    outer bark
    290 296 614 401 370 250 312 241 291 223 216 235 148 208 219 233 250 256 432 184
    186 180 333 303 161 140 168 191 175 168 220 195 140 157 194 143 179 172 223 137
    202 125 115 137 224 159 172 157 111 158 105 126 171 187 179 104 113 90 206 207
    146 152 108 119 152 83 106 133 211 111 87 127 112 154 131 93 83 98 168 190
    chronology Upland oak
    first-year 1581
    71 65 62 93 125 97 96 69 91 92 140 217 131 93 97 86 82 112 106 115
    76 90 84 126 117 105 100 110 93 80 79 98 106 71 60 96 101 123 125 104
    105 106 84 66 110 112 89 108 105 126 148 169 131 142 92 76 70 92 110 98
    105 122 106 81 87 101 125 136 115 134 112 126 129 171 101 84 99 151 104 97
    124 176 110 127 157 151 116 140 107 78 81 105 96 84 62 59 111 89 86 88
    115 67 83 100 80 88 119 79 72 100 72 93 79 72 96 146 134 117 101 99
    85 84 90 104 82 114 156 132 144 110 70 78 76 70 68 91 90 104 107 74
    132 111 130 107 117 98 76 68 75 100 120 131 101 127 96 89 91 100 83 69
    84 109 88 80 107 73 72 95 76 79 70 92 77 117 94 99 87 83 80 119
    124 92 75 108 130 80 100 99 81 89 85 109 76 74 86 88 64 93 85 106
    85 120 102 114 118 107 99 93 89 112 122 73 101 103 101 114 62 91 74 109
    """

  expect groups_in(timbers) == """
    Group 1 (2 beams, 87 rings): NO CONVINCING MATCH. The top years are too close to call, and could be luck.
      old joist, rings 1 to 75. Only if the last ring is 1695: outer rings missing, so felled in 1699 at the earliest.
      old rafter, rings 8 to 87. Only if the last ring is 1707: felled in 1707 or the winter after.
      Its t-value leads that of 1673 by 0.01.
      Chance of unrelated wood matching this well in 208 tries: high.
                 last ring  t-value  correlation  overlap  chronology
      best            1707     3.14        0.329       87  Upland oak
      runner-up       1673     3.13        0.329       87  Upland oak
      runner-up       1669     3.00        0.316       87  Upland oak
      runner-up       1821     2.51        0.308       66  Upland oak

    Group 2 (2 beams, 91 rings): CLEAR MATCH.
      sill, rings 1 to 90. Last ring 1770: felled in 1770 or the winter after.
      post, rings 20 to 91. Last ring 1771: felled in 1771 or the winter after.
      Its t-value leads that of 1672 by 2.78.
      Chance of unrelated wood matching this well in 212 tries: 0.04%.
                 last ring  t-value  correlation  overlap  chronology
      best            1771     6.18        0.557       91  Upland oak
      runner-up       1672     3.40        0.346       91  Upland oak
      runner-up       1828     2.71        0.337       63  Upland oak
      runner-up       1665     2.66        0.286       85  Upland oak

    Clearly dated, alone or in a group: 2 of 4 beams.

    """
}

test "a beam whose count differs is left out, and one that's sent for a recount isn't tried"
    with scenarios {
  timbers = """
    beam sill
    outer bark
    330 326 331 240 208 293 282 257 218 176 204 203 251 256 171 122 138 137 115 209
    204 235 254 193 217 180 327 329 366 264 155 227 145 109 118 69 138 152 136 133
    126 163 98 88 79 96 134 124 162 162 118 121 151 112 213 207 129 73 139 128
    128 118 101 100 150 139 118 120 139 125 163 135 85 101 96 87 93 128 150 123
    90 136 113 105 92 54 65 57 82 111 93 73 86 155 134 81 89 97 71 76
    beam post
    outer bark
    227 295 266 225 237 231 247 321 309 295 268 204 204 225 220 312 268 304 166 198
    141 157 186 224 253 170 119 132 106 143 188 252 209 193 216 170 255 266 289 215
    115 226 163 163 113 73 106 102 99 88 154 193 85 89 107 141 148 121 116 86
    97 97 121 97 206 142 89 49 149 139 140 90 70 69 197 189 105 97 96 101
    132 106 73 118 106 94 83 80 89 102 75 77 65 64 66 94 100 127 107 97
    84 116 210 116 89 115 124 91 89
    beam plate
    outer missing 3
    312 310 272 230 287 298 263 197 169 219 256 260 175 189 171 208 165 268 221 263
    297 212 247 191 230 235 301 241 171 223 154 136 156 93 143 156 129 121 187 217
    92 91 87 107 121 94 167 100 93 93 135 106 177 129 80 59 109 117 137 124
    98 79 150 197 131 149 103 122 151 149 92 141 106 83 82 114 120 134 106 129
    72 78 78 58 88 81 85 77 90 110 119 149 91 63 96
    beam brace
    outer bark
    396 356 308 271 188 247 256 321 284 242 192 204 145 235 141 160 141 190 126 157
    164 200 312 248 254 168 254 221 364 262 132 209 173 235 119 69 151 161 137 172
    162 215 130 99 127 121 114 110 115 76 56 75 109 77 224 182 142 92 170 148
    147 118 71 88 127 155 107 93 81 112 159 106 80 87 105 75 59 94 112 150
    86 57 55 64 47 91 69 78 108 115 85 103 131 107 62 73 109 67 83
    chronology Upland oak
    first-year 1581
    81 84 82 87 112 71 82 84 77 89 96 170 129 109 125 86 83 106 91 78
    81 69 113 138 199 119 101 96 111 104 121 100 73 127 98 128 101 104 70 71
    97 113 99 103 67 88 82 74 97 90 79 84 86 89 98 90 118 150 144 105
    88 104 97 134 116 116 93 101 79 66 90 75 79 112 147 116 96 117 130 123
    89 86 119 84 95 129 137 97 93 93 76 92 81 106 81 81 81 94 57 101
    95 101 132 111 114 108 124 126 140 111 83 99 79 92 90 61 78 74 68 59
    91 111 81 74 75 72 100 80 113 62 57 97 90 61 134 127 116 60 100 98
    94 88 64 65 92 118 120 114 108 113 165 119 75 98 91 75 68 101 85 89
    78 116 95 88 68 66 108 81 115 116 112 108 102 128 111 76 85 132 85 93
    96 125 89 129 86 97 77 95 86 69 94 79 107 59 118 104 150 137 114 101
    92 115 103 75 88 110 108 112 119 64 92 139 129 105 82 84 146 106 118 108
    """

  expect groups_in(timbers) == """
    Group 1 (2 beams, 100 rings): CLEAR MATCH.
      sill, rings 1 to 100. Last ring 1760: felled in 1760 or the winter after.
      plate, rings 3 to 97. Last ring 1757: outer rings missing, so felled in 1760 at the earliest.
      Left out: post. Its count and the group's may differ near its ring 92.
      Its t-value leads that of 1650 by 8.52.
      Chance of unrelated wood matching this well in 221 tries: under 0.01%.
                 last ring  t-value  correlation  overlap  chronology
      best            1760    11.60        0.767      100  Upland oak
      runner-up       1650     3.08        0.359       70  Upland oak
      runner-up       1639     2.73        0.351       59  Upland oak
      runner-up       1689     2.55        0.254      100  Upland oak

    Clearly dated, alone or in a group: 2 of 4 beams.

    """
}

test "a group isn't clear if one of its beams has another clear date" with scenarios {
  timbers = """
    beam sill
    outer bark
    199 213 413 348 229 231 200 247 415 284 156 169 295 323 229 284 238 198 210 111
    235 171 196 196 160 200 194 266 194 292 215 175 196 222 111 167 198 231 156 119
    163 134 199 154 176 173 99 137 124 153 163 169 113 122 118 126 115 79 114 111
    189 81 111 119 121 110 153 95 153 95 150 107 65 126 171 119 144 109 87 139
    90 85 123 194 151 123 97 69 72 79 126 117 184 148 161 103 99 106 78 91
    93 94 65 142 91 108 139 86 135 109 90 54 82 70 82 75 71 129 105 87
    78 68 123 141 107 87 67 42 110 87
    beam post
    outer bark
    352 222 167 239 424 337 385 263 168 185 169 242 226 357 318 308 265 187 216 193
    211 296 275 241 316 185 199 169 143 130 161 219 168 246 208 214 230 179 207 197
    168 97 132 120 138 125 116 289 185 178 138 122 295 284 276 167 114 65 111 104
    94 113 114 96 91 73 109 134 123 217 232 190 154 139 111 91 88 123 113 136
    136 76 95 119 123 103 81 94 85 197 145 159 111 128 85 79 57 78 98 91
    120 71 85 116 114 108 70 78 74 80 62 71 66 80 65 97 100 158 151 111
    beam plate
    outer missing 2
    481 318 160 299 424 395 290 208 179 195 267 160 291 228 250 194 205 335 266 262
    220 334 249 159 213 222 189 312 329 290 245 147 179 113 213 209 108 144 130 154
    127 129 190 199 169 87 105 127 129 96 212 163 303 118 66 75 125 137 176 79
    129 94 131 84 60 92 173 129 99 101 79 98 98 100 126 159 145 120 84 65
    79 125 142 229 198 144 121 98 86 99 82 67 91 108 98 129 77 72 99 113
    126 91 96 61 106 96 101 85 82 115 80 98 108 102 155 170 120 90 93 53
    chronology Upland oak
    first-year 1581
    123 79 79 100 80 91 101 83 70 92 121 93 90 139 99 89 163 85 112 67
    76 127 142 93 88 97 75 102 164 88 62 90 94 145 110 102 97 79 107 77
    118 106 114 93 80 137 124 141 117 188 135 89 113 115 63 83 116 126 101 77
    102 78 123 100 82 82 78 81 79 85 99 114 82 76 83 95 100 64 124 89
    143 84 76 86 90 81 109 69 111 87 125 99 73 99 163 117 108 94 81 79
    69 64 87 136 125 120 113 86 99 91 119 139 148 124 136 96 97 94 80 74
    74 81 61 132 115 106 117 102 112 116
    chronology Vale oak
    first-year 1480
    74 90 89 83 82 72 85 139 95 175 167 167 141 114 79 84 85 112 98 107
    91 60 86 99 113 95 80 125 105 148 131 151 109 143 85 79 72 82 86 91
    97 68 82 112 100 96 100 81 94 97 92 73 66 86 71 104 94 116 117 121
    """

  expect groups_in(timbers) == """
    Group 1 (3 beams, 190 rings): BEAMS DISAGREE. On its own, post has another clear date.
      sill, rings 1 to 130. Only if the last ring is 1730: felled in 1730 or the winter after.
      post, rings 71 to 190. Only if the last ring is 1790: felled in 1790 or the winter after.
      plate, rings 9 to 128. Only if the last ring is 1728: outer rings missing, so felled in 1730 at the earliest.
      Its t-value leads that of 1539 by 10.23.
      Chance of unrelated wood matching this well in 372 tries: under 0.01%.
                 last ring  t-value  correlation  overlap  chronology
      best            1790    17.80        0.868      110  Upland oak
      runner-up       1539     7.57        0.717       60  Vale oak
      runner-up       1663     2.95        0.318       83  Upland oak
      runner-up       1686     2.49        0.242      106  Upland oak

    Clearly dated, alone or in a group: 2 of 3 beams.

    """
}

test "a group that's sent for a recount settles no year" with scenarios {
  timbers = """
    beam sill
    outer bark
    289 230 210 244 251 124 236 325 188 223 233 216 351 335 216 235 170 175 236 112
    136 141 170 214 138 225 143 230 212 240 203 168 148 183 218 252 179 191 202 198
    236 134 123 133 233 195 290 213 113 142 100 126 157 127 172 192 176 141 106 157
    116 93 104 121 127 155 98 103 87 63 87 90 79 127 201 187 165 76 121 86
    79 103 85 48 64 91 92 72 86 77 96 79 91 122 213 116 76 78 55 58
    52 68 66 61 102 96 88 69 88
    beam post
    outer missing 5
    320 263 220 453 241 162 202 190 239 248 122 273 149 210 221 223 257 241 171 270
    284 221 169 197 210 190 165 166 161 128 200 197 297 307 148 167 190 226 176 201
    187 174 112 127 101 139 115 102 115 152 147 188 113 129 86 64 111 90 92 121
    275 144 118 107 82 81 126 98 82 80 135 133 139 105 107 117 131 109 115 95
    160 161 104 64 60 92 69 136 105 72 102 72 103 80 72
    chronology Upland oak
    first-year 1581
    109 180 156 149 133 120 124 108 88 79 72 96 114 154 133 121 127 111 70 114
    97 107 99 196 168 135 88 120 89 128 79 93 123 91 102 107 130 101 120 176
    89 81 106 90 73 128 139 149 151 140 96 59 96 79 96 111 80 88 147 141
    80 91 100 117 129 111 101 126 81 124 120 98 89 104 74 54 90 138 111 107
    104 83 105 125 111 130 88 103 87 86 103 106 126 128 84 128 77 90 104 101
    113 106 82 113 103 82 95 98 107 90 100 96 142 104 135 109 133 187 114 108
    84 80 82 95 121 131 98 103 73 102 95 77 78 104 104 117 96 102 95 70
    85 92 83 112 168 165 120 82 90 84 97 129 108 75 122 109 140 92 170 92
    100 120 60 70 62 124 126 88 65 58 86 79 100 89 66 129 122 92 90 129
    131 83 130 95 112 79 79 110 79 94 107 88 133 128 106 128 148 151 113 125
    118 83 87 150 96 110 151 106 102 85 106 78 101 83 101 68 69 108 117 53
    """

  expect groups_in(timbers) == """
    Group 1 (2 beams, 109 rings): CHECK THE COUNT. A ring may have been overlooked near ring 89.
      sill, rings 1 to 109. Only if the last ring is 1759: felled in 1759 or the winter after.
      post, rings 15 to 109. Only if the last ring is 1759: outer rings missing, so felled in 1764 at the earliest.
      Its t-value leads that of 1780 by 2.43.
      Chance of unrelated wood matching this well in 230 tries: 0.03%.
                 last ring  t-value  correlation  overlap  chronology
      best            1759     5.91        0.504      109  Upland oak
      runner-up       1780     3.49        0.325      109  Upland oak
      runner-up       1749     2.70        0.257      109  Upland oak
      runner-up       1725     2.63        0.250      109  Upland oak

    Clearly dated, alone or in a group: 0 of 2 beams.

    """
}

test "a group that can't be dated still has its beams lined up" with scenarios {
  timbers = """
    beam lath
    outer bark
    241 164 256 275 443 193 195 220 265 196 298 230 298 182 322 223 155 186 236 210
    200 152 116 188 154 182 198 283 268 255 214 118 120 149 239 284 281 207 225 145
    157 170 111 138
    beam stud
    outer missing 2
    286 242 202 247 223 215 313 280 276 153 209 249 231 140 247 268 450 189 200 189
    251 186 245 163 224 192 289 207 143 180 234 205 185 140 108 192 148 167 158 218
    242 223 199 101 105 127 188 215
    chronology Upland oak
    first-year 1581
    123 79 79 100 80 91 101 83 70 92 121 93 90 139 99 89 163 85 112 67
    76 127 142 93 88
    """

  expect groups_in(timbers, "--min-overlap 30") == """
    Group 1 (2 beams, 56 rings): NOT DATED. No chronology has 30 years.
      lath, rings 13 to 56.
      stud, rings 1 to 48.

    Clearly dated, alone or in a group: 0 of 2 beams.

    """
}

test "a group's rings have commas from 1,000, and its names are safe to show" with scenarios {
  made = sample.make(1, 0, 1, 1200).chronologies[0].widths.map(width => "{width}")
  beams = [made[..1100].list(), made[1000..].list(), made[..1050] + made[1051..1070]]
  timbers = beams.map(widths => "beam a\u{1b}\nouter bark\n{widths.join(" ")}\n").join("")
  expect groups_in(timbers + vale).lines()[..4] == [
    "Group 1 (2 beams, 1,200 rings): NOT DATED. No chronology has 50 years.",
    "  a\u{fffd}, rings 1 to 1,100.",
    "  a\u{fffd}, rings 1,001 to 1,200.",
    "  Left out: a\u{fffd}. Its count and the group's may differ near its ring 1,051.",
  ]
}

// Runs `date --list`, with these files on the machine.
fn listed(arguments: Str, files: [(Str, [u8])], input: Str = "") -> CommandResult {
  var result = CommandResult {}
  scenarios.run(main, autostart: false, files: files, () => {
    result = run_command("date --list {arguments}", input: input)
  })

  result
}

const small_barn = """
  beam peg
  outer bark
  366 289 240 201 287 326 327 217 246 326 341 241 242 190 163 215 241 302
  beam sill
  outer bark
  250 277 264 424 356 394 298 259 316 147 199 243 172 205 202 123 186 157 140 175
  258 254 230 237 149 229 162 180 147 130 142 261 252 164 182 132 163 157 195 131
  158 142 136 154 147 181 211 201 114 144 101 127 221 148 138 137 132 149 118 158
  165 129 150 171 185 158 168 128 100 103 141 173 157 126 112 182 189 112 109 85
  84 110 111 133
  beam post
  outer bark
  242 244 330 380 223 189 270 285 281 276 210 288 359 249 167 156 228 164 190 173
  202 202 222 291 236 256 216 174 193 106 142 193 148 178 148 101 124 115 127 145
  203 181 159 168 115 190 125 173 107 104 121 217 193 133 132 103 124 94 136 91
  111 106 107 135 135 140 167 171 93 138 89 91 169 113 101 106 104 109 90 115
  131 111 130 129 130 117 130 98 74 83 117 132
  chronology Upland oak
  first-year 1601
  133 152 117 89 76 91 77 67 91 99 113 85 95 97 71 100 107 173 127 105
  134 116 128 101 105 128 127 112 82 103 103 118 111 132 109 108 119 84 86 85
  146 112 120 122 101 71 110 94 115 79 84 124 148 86 71 88 112 108 110 83
  107 131 100 73 76 107 70 86 76 88 91 97 138 123 144 110 93 106 55 80
  96 75 100 88 56 78 74 80 90 127 111 103 110 69 116 83 103 79 74 83
  142 132 96 93 76 90 85 111 77 85 78 78 107 105 116 137 144 84 106 69
  87 145 109 95 102 101 101 85 120 130 104 109 119 133 121 124 102 80 83 117
  131 114 92 104 146 154 100 99 72 70 92 98 123 142 136 149 102 79 103 182
  133 86 100 137 89 115 92 128 130 117 164 109 89 144 94 159 116 84 94 101
  """

test "--list gives each beam's felling year, oldest first" with scenarios {
  expect listed("barn.txt", [("barn.txt", small_barn)]) == CommandResult {
    stdout: """
      post: felled in 1741 or the winter after.
      sill: felled in 1753 or the winter after.
      peg: no date.
      Latest felling: 1753.

      """,
  }
}

test "a mistake stops the run with no list" with scenarios {
  shed = "beam stud\nouter bark\n212 187 2O4 198\n"
  expect listed("barn.txt shed.txt", [("barn.txt", small_barn), ("shed.txt", shed)])
    == failure(1, "shed.txt:3: '2O4' isn't a ring width, which is a number that isn't negative")
}

test "a list has at most 200 beams only with --together" with scenarios {
  pegs = List.filled_by(201, at => "beam peg {at + 1}\nouter bark\n5 7 6\n").join("")
  timbers = pegs + "chronology Upland oak\nfirst-year 1601\n100 90 110 95\n"
  expect listed("--together barn.txt", [("barn.txt", timbers)])
    == failure(1, "--together takes at most 200 beams, and the files hold 201")

  lines = List.filled_by(201, at => "peg {at + 1}: no date.\n").join("")
  expect listed("barn.txt", [("barn.txt", timbers)])
    == CommandResult { stdout: lines + "Latest felling: not known.\n" }
}

test "ties, and beams with no date, are listed as they were given, across files" with scenarios {
  barn_file = """
    beam wall plate
    outer bark
    241 292 352 410 254 245 224 191 222 177 250 179 193 161 222 131 258 237 235 289
    230 247 225 229 237 279 220 164 199 128 161 179 118 141 121 109 111 157 194 137
    127 114 97 142 119 141 83 81 138 126 76 167 154 157 83 141 120 108 109 80
    88 116 141 155 135 125 145 228 148 82
    beam shim
    outer bark
    7 7 7 7 7 7 7 7 7 7 7 7 7 7 7 7 7 7 7 7
    7 7 7 7 7 7 7 7 7 7 7 7 7 7 7 7 7 7 7 7
    7 7 7 7 7 7 7 7 7 7 7 7 7 7 7 7 7 7 7 7
    beam rafter
    outer bark
    260 175 247 244 310 211 195 196 236 152 283 281 277 363 233 228 231 251 257 295
    246 180 213 161 192 199 121 156 145 127 103 154 185 143 134 139 127 158 132 159
    98 102 152 135 80 184 177 168 90 145 153 148 127 94 84 108 134 166 143 127
    137 203 156 103
    """

  oak_file = """
    chronology Upland oak
    first-year 1601
    81 84 82 87 112 71 82 84 77 89 96 170 129 109 125 86 83 106 91 78
    81 69 113 138 199 119 101 96 111 104 121 100 73 127 98 128 101 104 70 71
    97 113 99 103 67 88 82 74 97 90 79 84 86 89 98 90 118 150 144 105
    88 104 97 134 116 116 93 101 79 66 90 75 79 112 147 116 96 117 130 123
    89 86 119 84 95 129 137 97 93 93 76 92 81 106 81 81 81 94 57 101
    95 101 132 111 114 108 124 126 140 111 83 99 79 92 90 61 78 74 68 59
    91 111 81 74 75 72 100 80 113 62 57 97 90 61 134 127 116 60 100 98
    94 88 64 65 92 118 120 114 108 113 165 119 75 98 91 75 68 101 85 89
    78 116 95 88 68 66 108 81 115 116 112 108 102 128 111 76 85 132 85 93
    """

  shed_file = """
    beam tie
    outer bark
    276 306 272 303 243 179 324 265 348 260 273 165 188 253 314 251 224 167 201 169
    133 161 168 159 163 189 182 202 164 202 244 256 187 155 185 168 233 162 184 155
    177 131 101 127 118 115 174 227 162 137 182 196 159 119 114 161 111 131 165 177
    134 127 124 100 127 112 143 90 85 86 104 60 99 99 102
    beam brace
    outer bark
    261 242 233 202 260 214 259 210 195 195 219 129 266 246 268 353 274 228 234 280
    245 264 237 178 219 152 186 175 121 134 128 101 90 143 178 129 115 124 116 146
    125 192 98 81 155 144 81 185 173 189 90 132 137 140 109 81 81 126 161 150
    146 136 126 177 145 96
    beam peg
    outer bark
    341 303 285 228 184 163 222 299 285 337 273 248
    beam rafter
    outer bark
    319 295 274 194 262 202 195 252 231 203 219 207 218 222 222 289 372 333 236 185
    202 198 235 242 243 163 191 164 142 174 142 126 193 271 212 169 201 228 192 123
    119 202 148 157 177 202 134 167 155 109 121 107 135 102 99 105 133 73 132 123
    111
    """

  files: List<(Str, [u8])> = [
    ("barn.txt", barn_file),
    ("oak.txt", oak_file),
    ("shed.txt", shed_file),
  ]
  expect listed("barn.txt oak.txt shed.txt", files) == CommandResult {
    stdout: """
      tie: felled in 1702 or the winter after.
      rafter: felled in 1702 or the winter after.
      wall plate: felled in 1753 or the winter after.
      rafter: felled in 1753 or the winter after.
      brace: felled in 1753 or the winter after.
      shim: no date.
      peg: no date.
      Latest felling: 1753.

      """,
  }
}

test "years BC are listed first" with scenarios {
  timbers = """
    beam lintel
    outer bark
    394 452 431 333 261 301 289 336 248 286 214 288 232 203 191 162 182 300 283 253
    237 249 187 130 144 184 351 149 121 133 144 133 154 118 164 125 119 114 142 202
    153 156 126 142 152 143 181 145 200 125 139 161 221 152 162 165 153 149 163 133
    186 166 144 104 101 83 133 164 93 111
    beam pile
    outer bark
    418 316 279 301 238 245 269 268 201 246 232 221 289 269 252 226 182 238 244 273
    269 214 266 275 317 197 243 248 164 184 188 189 264 159 219 217 179 160 166 157
    152 176 256 128 247 129 186 139 155 128 111 175 128 83 98 65 103 112 100 113
    207 257 221 220 163 123
    beam stake
    outer bark
    289 251 216 287 364 348 309 251 286 272 313 213 265 317 223 225 253 267 368 181
    225 240 192 173 213 197 168 172 286 144 271 160 235 164 179 146 148 229 169 106
    130 87 111 128 116 123 213 278 291 237 185 121 114 105 100 106 120 145 151 155
    beam plank
    outer bark
    253 162 188 211 355 299 284 279 236 278 278 222 224 260 212 215 215 206 235 260
    229 212 181 146 201 230 210 219 179 206 185 213 176 266 248 162 170 151 172 232
    125 186 201 150 137 187 142 134 139 243 139 209 121 172 137 152 114 115 167 123
    74 96 59 67 103 112 113 174 239 221 208 174
    beam trough
    outer bark
    425 386 285 222 278 301 204 279 312 297 250 280 343 241 343 289 274 346 300 265
    227 225 251 222 186 255 288 186 176 240 273 167 161 251 274 236 143 214 166 156
    185 147 130 71 144 139 140 134 131 140 135 120 77 77 113 158 152 170 174 120
    129 127 117 127 129 101 97 118 113 114 126 120 127 104 81 119 136 152 133 108
    chronology Upland oak
    first-year 140 BC
    132 91 102 63 83 128 158 91 86 89 53 116 123 121 134 103 106 123 127 98
    75 104 111 81 120 123 118 108 116 144 106 142 120 117 148 121 118 94 98 103
    90 83 115 134 91 84 113 135 89 89 124 167 149 89 128 108 97 108 84 79
    49 102 107 93 99 99 89 82 87 56 56 76 124 120 128 128 105 109 103 92
    97 108 93 83 99 101 105 132 116 106 89 76 103 117 119 121 95 109 108 119
    97 129 139 91 95 99 112 139 79 117 123 97 88 110 99 91 90 150 77 138
    80 120 97 101 88 89 129 92 60 76 53 68 85 82 83 141 187 179 175 134
    94 84 74 76 81 107 139 124 126 94 112 88 94 146 124 103 116 91 100 83
    114 104 103 108 110 111 106 98 112 116 134 149 160 120 99 110 107 134 111 129
    89 114 99 84 72 71 80 132 138 127 102 110 82 65 70 90 168 82 77 74
    72 69 78 72 89 67 74 73 80 104 84 93 85 97 109 97 121 88 140 88
    104 118 147 114 121 117 123 120 113 107 130 117 100 77 78 69 110 134 88 95
    124 102 87 67 77 92 104 120 116 129 154 136 116 77 103 112 149 88 90 62
    """

  expect listed("-", [], input: timbers) == CommandResult {
    stdout: """
      trough: felled in 44 BC or the winter after.
      plank: felled in 1 BC or the winter after.
      pile: felled in 1 or the winter after.
      stake: felled in 9 or the winter after.
      lintel: felled in 100 or the winter after.
      Latest felling: 100.

      """,
  }
}

test "--min-overlap applies to a list" with scenarios {
  timbers = """
    beam stud
    outer bark
    276 272 177 236 230 219 239 321 305 279 251 218 273 288 236 251 206 156 183 134
    193 163 151 230 212 208 191 153 195 230 180 170 179 170 189 219 149 208 153 171
    beam peg
    outer bark
    274 178 225 224 221 251 318 317 285 226 224 254 265 245 261 220 181 227 164 174
    139 147 213 202 212 174 160 227 260
    beam sill
    outer bark
    228 235 239 223 211 290 205 231 208 165 233 330 224 219 280 309 362 335 295 244
    265 263 158 227 205 293 215 121 176 187 261 264 281 183 185 245 165 173 218 157
    156 102 182 103 172 149 95 84 86 98 144 130 144 102 127 110 122 132 166 160
    153 125 113 140 142 123 126 107 89 112 83 97 89 89 147 133 143 126 100 129
    135 105 88 100
    chronology Upland oak
    first-year 1601
    84 90 132 117 110 122 83 113 133 109 205 125 109 112 131 157 79 69 120 101
    93 96 146 121 90 69 65 75 67 61 102 119 91 142 128 97 114 113 90 136
    82 113 96 127 123 144 73 87 122 99 159 146 144 104 61 88 95 116 94 72
    76 62 67 86 97 115 89 114 103 74 73 88 82 80 102 74 84 77 64 82
    121 99 86 129 126 124 142 120 106 127 117 78 116 111 156 119 69 89 92 146
    152 162 111 110 148 93 108 135 98 101 59 109 78 118 109 71 62 62 74 111
    94 101 69 90 85 89 97 127 122 117 105 92 107 111 99 99 89 74 92 66
    83 72 81 123 118 120 97 75 105 122 94 90 89 87 107 125 99 140 96 108
    122 73 91 87 94 108 102 79 141 150 122 111 126 94 117 84 111 125 109 99
    """

  expect listed("--min-overlap 30 barn.txt", [("barn.txt", timbers)]) == CommandResult {
    stdout: """
      sill: felled in 1753 or the winter after.
      stud: felled in 1760 or the winter after.
      peg: no date.
      Latest felling: 1760.

      """,
  }
}

test "the latest felling isn't known if no beam has a date" with scenarios {
  timbers = """
    beam peg
    outer bark
    209 258 275 240 376 236 243 393 297 304 345 322 275 227 363 283 233 264
    beam sill
    outer bark
    225 212 282 172 245 166 336 278 354 235 241 218 198 236 186 246 304 219 201 317
    231 212 212 150 166 164 250 187 178 206 280 198 192 294 139 141 202 276 183 88
    134 129 121 144 161 176 146 190 254 187 140 187 159 116 124 166 133 126 128 119
    111 88 155 156 116 146 148 134 159 188
    chronology Upland oak
    first-year 1601
    65 96 118 110 142 105 117 122 128 93 154 127 135 140 94 83 107 99 92 91
    109 100 66 84 101 94 133 82 80 130 112 118 117 124 121 86 151 112 110 130
    """

  expect listed("barn.txt", [("barn.txt", timbers)]) == CommandResult {
    stdout: """
      peg: no date.
      sill: no date.
      Latest felling: not known.

      """,
  }
}

test "with --together, a beam is listed by its group's year" with scenarios {
  timbers = """
    beam sill
    outer bark
    290 255 208 204 220 239 359 467 323 196 453 310 126 152 160 234 139 232 320 181
    172 196 205 262 335 248 138 120 121 163 199 273 224 274 176 168 158 256 125 197
    293 215 226 190 175 151 168 179 126 120 103 92 127 159 196 117 189 92 96 100
    99 112 83 130 142 99 121 117 210 135 84 176 90 95 139 137 150 126 131 94
    83 93 53 117
    beam peg
    outer bark
    280 206 296 357 218 628 263 219 369 260 314 275 219 268 255 185 115 176
    beam post
    outer bark
    405 268 330 273 158 234 356 296 216 344 303 262 419 279 263 418 333 236 215 181
    210 224 240 253 227 174 287 280 240 177 456 318 179 132 122 147 129 195 224 135
    90 79 138 137 195 170 140 142 130 179 206 214 174 204 128 136 150 129 83 113
    109 132 107 119 132 106 89 187 174 114 81 71 91 95 113 63 136 109 123 132
    103 121 97 178 165 115 140 124 231 136 81 121
    beam old tie
    outer bark
    246 225 278 316 318 443 287 379 224 155 205 279 411 258 274 198 232 251 192 227
    270 251 205 187 225 158 223 163 192 171 155 144 173 199 203 251 160 217 161 137
    117 177 239 178 145 120 151 168 170 180 192 156 139 120 106 79 101 99 91 103
    119 147 74 94 142 138 125 115 76 118
    beam brace
    outer bark
    188 141 291 484 328 158 137 217 155 218 208 230 145 105 165 161 223 230 361 205
    215 189 236 139 138 213 202 196 265 168 189 163 247 252 174 131 105 152 251 240
    117 177 116 125 119 164 162 142 246 228 108 129 90 140 136 112 187 156 119 158
    125 129 108 101 106 143 97 55
    chronology Upland oak
    first-year 1521
    85 115 85 107 78 109 101 137 135 112 98 110 103 84 107 60 83 149 129 81
    118 110 91 85 97 119 104 149 101 121 77 60 82 99 150 108 110 80 94 111
    96 124 147 131 109 100 115 85 117 94 105 81 76 77 103 103 104 127 90 118
    94 81 83 119 154 104 81 66 88 106 112 111 141 115 115 100 82 58 83 83
    84 83 95 101 62 78 101 108 98 103 71 96 93 99 115 108 80 60 75 90
    101 126 118 113 71 105 105 160 139 95 101 115 86 66 95 88 92 99 94 116
    112 111 125 107 78 92 73 94 76 90 127 126 91 71 81 116 119 76 110 110
    122 145 95 112 108 131 103 75 94 122 102 95 102 98 91 89 133 101 105 131
    140 79 78 70 86 58 61 82 101 78 97 132 90 128 108 64 89 99 138 96
    148 114 118 102 113 138 113 93 114 99 107 128 113 114 110 106 124 141 121 74
    65 103 141 151 105 108 92 107 101 81 107 104 163 154 84 115 87 84 91 73
    177 148 95 127 67 115 109 110 128 116 121 88 107 97 113 101 112 94 75 78
    115 101 104 96 122 92 55 71 79 122 91 88 110 124 101 135 103 106 85 59
    """

  expect listed("--together barn.txt", [("barn.txt", timbers)]) == CommandResult {
    stdout: """
      old tie: felled in 1612 or the winter after.
      post: felled in 1741 or the winter after.
      brace: felled in 1752 or the winter after.
      sill: felled in 1753 or the winter after.
      peg: no date.
      Latest felling: 1753.

      """,
  }
}

test "setbacks that line up don't date an unrelated beam" with scenarios {
  timbers = """
    beam sill
    outer bark
    201 179 187 224 206 82 77 94 87 224 203 214 193 265 207 223 150 192 159 246
    158 245 244 205 176 175 179 263 180 174 73 110 62 90 199 190 247 237 189 237
    175 178 214 192 194 324 203 161 241 226 63 66 81 73 192 159 180 241 166 174
    199 162 81 80 78 67 198 185 255 235 204 206 162 203 203 290 194 240 212 180
    204 209 216 202 142 216 203 265 228 90 84 116 95 204 244 187 236 153 211 208
    213 265 179
    beam stranger
    outer bark
    205 222 181 176 223 205 167 177 221 236 187 80 74 69 82 194 232 211 207 172
    235 215 188 251 170 182 215 200 213 205 180 223 95 79 73 78 158 162 190 181
    242 212 161 181 194 237 172 175 232 166 190 192 166 149 228 184 178 193 226 225
    198 191 83 78 83 78 227 189 197 134 202 186 156 194 187 185 204 194 195 68
    chronology Pollard oak
    first-year 1601
    222 197 226 269 185 231 175 180 104 68 74 65 210 169 185 207 194 263 197 189
    217 190 191 177 198 217 179 189 175 176 221 162 160 160 156 201 218 163 89 89
    76 80 181 223 203 200 180 188 252 194 222 165 206 242 211 83 75 85 92 206
    210 198 204 263 175 195 165 223 177 205 175 234 228 203 198 198 191 221 183 178
    72 80 62 90 208 207 204 207 213 217 195 148 230 203 203 259 241 199 230 205
    70 85 80 82 167 174 188 221 231 208 211 176 83 83 89 69 199 231 223 223
    221 204 175 203 190 237 200 247 216 174 218 195 208 199 186 194 215 213 199 80
    76 104 85 169 229 194 202 155 174 196 234 253 192 214 205 246 192 238 165 65
    90 61 81 207 216 203 212 207 193 177 199 230 206 223 194 205 101 73 72 91
    224 204 180 186 221 219 201 237 190 174 230 170 255 252 185 176 161 207 189 237
    """

  expect listed("barn.txt", [("barn.txt", timbers)]) == CommandResult {
    stdout: """
      stranger: NO CONVINCING MATCH. Only if the last ring is 1656: felled in 1656 or the winter after.
      sill: felled in 1753 or the winter after.
      Latest felling: 1753.

      """,
  }

  stranger = report_on(timbers).cut_text("stranger").1 else panic("it's reported")
  expect stranger.starts_with(" (80 rings): NO CONVINCING MATCH. The best year could be luck.\n")
  expect stranger.contains(" tries: high.\n")
}

test "setbacks that line up don't bring an unrelated beam into a group" with scenarios {
  timbers = """
    beam sill
    outer bark
    260 163 177 182 179 228 141 187 69 63 81 72 171 179 229 233 200 229 193 177
    210 189 189 154 207 212 193 211 150 205 209 169 212 95 87 89 86 187 165 300
    213 145 216 193 195 206 212 192 182 192 188 228 176 240 196 167 193 166 224 89
    85 66 71 188 212 192 200 215 220 217 270 207 241 208 188 187 190 201 168 162
    184 160 197 62 103 73 83 206 201 186 280 187 192 213 178 206 194 206 237 200
    beam post
    outer bark
    109 65 184 227 209 233 200 239 261 199 217 171 252 150 223 209 165 218 207 254
    186 165 215 77 84 88 74 212 180 256 246 122 256 220 228 164 184 166 184 226
    239 225 202 259 219 150 212 165 205 78 90 52 76 184 209 206 256 208 208 190
    283 211 262 180 179 217 154 171 196 151 189 207 206 61 86 91 101 234 225 175
    beam stranger
    outer bark
    213 172 231 188 171 228 211 198 170 165 265 204 77 71 97 93 166 226 165 180
    209 195 238 167 196 178 174 175 215 208 176 197 221 202 154 149 221 94 88 88
    81 231 166 193 203 266 233 191 227 208 179 224 207 229 199 213 203 202 203 208
    209 233 191 81 74 78 105 171 186 183 210 197 196 202 165 172 242 212 184 183
    212 181 177 235 170 182 206 87 82 95
    chronology Pollard oak
    first-year 1401
    211 166 205 207 186 199 214 184 191 79 85 86 71 197 189 253 216 204 196 170
    176 159 187 202 231 198 181 201 190 207 244 200 213 100 85 83 68 228 191 201
    227 174 243 195 222 220 240 196 224 197 228 198 195 214 236 203 184 190 175 80
    77 81 74 150 210 232 175 190 233 177 226 211 157 191 222 201 208 176 244 174
    228 196 245 232 82 77 104 73 189 204 197 200 189 204 180 173 157 219 187 263
    245 160 233 203 170 234 247 235 202 251 81 85 74 70 159 223 200 205 198 263
    212 193 183 207 183 171 200 237 199 233 187 190 203 182 81 76 94 83 234 194
    200 232 190 251 214 173 208 187 210 180 192 176 216 168 192 169 204 219 64 80
    91 92 218 212 152 215 204 200 227 238 200 238 192 227 201 213 185 172 194 190
    254 203 249 213 62 76 85 76 203 190 211 187 159 177 164 160 203 207 205 191
    245 167 179 195 178 213 148 193 72 67 95 73 165 197 191 231 182 223 229 176
    195 196 204 170 222 217 188 210 196 213 207 174 200 73 87 93 79 216 173 243
    224 154 207 207 220 180 197 178 182 213 206 195 183 229 190 142 207 156 179 83
    86 57 77 202 202 196 243 220 218 219 272 199 254 194 193 202 189 193 189 160
    188 182 210 63 80 74 82 200 210 171 194 195 192 207 184 206 182 179 248 199
    172 238 279 213 230 210 210 217 82 81 90 85 196 182 178 193 184 190 186 191
    179 181 187 256 196 218 231 175 184 223 184 202 84 88 78 76 171 196 162 221
    178 245 235 207 185 209 201 185 185 143 190 209 198 230 232 178 212 75 97 87
    79 198 191 213 201 250 154 189 209 162 215 222 181 137 233 194 239 232 210 213
    210 193 89 70 74 77 173 203 172 209 213 170 223 180 217 251 211 172 198 230
    """

  expect listed("--together barn.txt", [("barn.txt", timbers)]) == CommandResult {
    stdout: """
      stranger: NO CONVINCING MATCH, and too close to call. Only if the last ring is 1537: felled in 1537 or the winter after.
      post: felled in 1690 or the winter after.
      sill: felled in 1700 or the winter after.
      Latest felling: 1700.

      """,
  }

  groups = groups_in(timbers)
  expect groups.starts_with("Group 1 (2 beams, 100 rings): CLEAR MATCH.\n")
  expect not groups.contains("stranger")
}

test "a slip in a linking beam doesn't settle the year of one beyond the chronology"
    with scenarios {
  timbers = """
    beam old
    outer missing 1
    112 129 97 116 121 106 91 88 105 98 126 96 148 106 99 107 90 82 85 149
    100 114 118 91 72 138 98 110 91 75 130 142 85 77 95 123 101 111 62 117
    116 101 81 92 112 74 95 84 96 87 122 145 89 143 85 89 102 54 102 100
    68 110 93 73 92 73 87 104 118 95
    beam long
    outer bark
    110 120 95 98 113 111 101 78 114 107 122 110 114 88 113 114 81 82 89 139
    90 107 97 95 82 113 93 103 82 110 114 130 89 79 100 94 102 116 95 120
    118 86 63 77 130 70 86 94 82 108 97 140 116 134 110 91 104 53 86 96
    86 119 103 80 103 86 79 95 160 108 98 111 58 118 71 88 86 91 91 151
    104 93 102 93 116 94 114 70 88 92 122 103 133 135 126 75 112 64 90 152
    91 90 117 98 115 86 144 125 80 121 112 101 109 117 83 76 96 141 136 116
    100 83 130 134 67 107 82 74 100 91 121 128 118 118 93 77 122 176 93 69
    106 127 85 127 89 109 104 113 134 103 86 153 77 154 74 80 106 94 96 96
    125 58 96 80 161 58 86 91 79 96 109 122 79 98 117 109 84 147 78 158
    90 103 93 113 151 92 76 106 83 75 107 90 126 69 55 97 108 136 109 84
    111 90 92 73 98 87 98 122 114 97 163 81 117 103 103 111 163 115 91 68
    99 128 118 90 103 100 107 113 157
    chronology c
    first-year 1601
    115 89 94 79 99 89 116 76 94 85 87 115 103 112 127 126 76 111 70 99
    147 96 93 103 100 101 86 124 119 96 106 114 123 108 115 95 81 91 123 122
    103 89 106 139 131 87 99 75 80 104 100 121 129 118 130 90 80 111 171 107
    79 105 133 81 117 88 129 117 106 149 92 87 145 84 155 99 81 100 103 104
    96 124 63 90 95 144 67 93 80 88 114 109 133 89 106 126 120 94 125 83
    143 103 98 106 119 142 97 93 112 84 71 118 93 125 81 56 106 103 138 111
    106 112 93 102 76 111 85 91 115 120 82 149 89 118 121 105 104 143 119 109
    69 86 126 104 83 88 94 115 108 122 85 122 90 94 141 101 97 96 93 137
    132 115 104 123 98 109 108 102 139 142 130 68 144 115 91 100 126 126 119 103
    101 118 98 84 88 97 107 157 76 110 98 106 131 128 97 89 76 99 128 95
    """

  expect groups_in(timbers) == """
    Group 1 (2 beams, 229 rings): CLEAR MATCH.
      old, rings 1 to 70. BEYOND THE CHRONOLOGY. Only if the last ring is 1591: outer rings missing, so felled in 1592 at the earliest.
      long, rings 1 to 229. Last ring 1750: felled in 1750 or the winter after.
      Its t-value leads that of 1773 by 18.62.
      Chance of unrelated wood matching this well in 330 tries: under 0.01%.
                 last ring  t-value  correlation  overlap  chronology
      best            1750    22.31        0.881      150  c
      runner-up       1773     3.70        0.275      173  c
      runner-up       1724     2.78        0.248      124  c
      runner-up       1703     2.78        0.271      103  c

    Clearly dated, alone or in a group: 1 of 2 beams.

    """
}

test "a group settles a beam that shares just enough rings, or has its own date" with scenarios {
  timbers = """
    beam tie beam
    outer bark
    199 218 261 233 223 329 382 427 286 282 198 169 180 245 252 235 317 232 217 150
    200 175 254 187 251 251 253 223 210 256 240 181 169 203 210 165 190 170 194 101
    219 148 214 299 103 148 137 142 192 147 126 125 129 206 127 159 110 115 80 89
    108 132 165 136 141 110 173 138 111 97 116 179 87 176 119 171 110 111 117 109
    86 69 141 89 112 100 158 134 139 87 82 104 104 86 73 77 106 96 86 106
    82 71 71 96 90 119 95 118 148 132 89 134 142 93 81 78 66 63 45 61
    113 88 72 61 66 59 59 58 73 129 93 74 84 65 81 94 55 62 74 57
    102 64 76 59 57 103 71 82 74 87 65 73 98 86 66 82 86 76 54 101
    108 83 49 77 95 113 77 82 94 122 88 63 69 100 56 46 76 53 38 75
    75 67 81 54 78 98 97 89 77 79 84 82 76 80 58 84 82 60 78 89
    50 69 53 87 103 108 73 48 47 72 82 66 58 75 103 73 84 98 76 74
    beam shares 50
    outer bark
    397 308 349 575 169 234 252 214 368 254 270 282 251 378 230 240 178 204 149 132
    197 210 239 217 192 163 315 239 189 181 196 255 125 237 156 208 161 185 167 151
    152 111 204 127 155 125 250 206 186 129 111 128 139 105 96 106 128 113 134 177
    104 88 95 134 109 181 155 177 249 223 127 141 164 117 104 97 92 87 66 83
    161 105 85 85 80 86 69 73 91 123
    beam shares 49
    outer bark
    425 331 383 667 222 251 232 212 375 278 299 279 278 386 250 288 184 186 139 127
    164 209 241 242 190 162 292 218 169 162 201 199 119 213 173 235 142 168 148 139
    107 98 184 132 134 127 256 222 247 163 133 155 142 98 101 114 158 148 127 180
    109 114 112 168 126 201 153 170 185 184 130 156 194 129 109 93 94 85 64 79
    174 123 84 87 80 86 85 70 78
    beam rafter
    outer missing 5
    232 251 218 240 323 249 267 279 187 312 194 243 181 184 351 206 274 253 230 177
    248 275 242 168 236 209 182 123 217 233 201 126 183 185 213 166 180 210 257 180
    178 188 227 125 117 163 98 60 122 115 126 165 117 157 187 166 174 126 139 135
    135 156 133 96 118 112 107 138 151 96 116 83 138 145 161 95 71 71 88 123
    99 89 99 137 112 117 125 117 160 125 107 97 100 186 124 93 115 86 82 88
    111 127 140 110 67 92 81 91 139
    beam joist
    outer bark
    234 303 287 260 186 206 214 289 320 388 306 225 232 216 257 258 122 181 213 169
    136 132 151 142 130 173 256 294 223 252 137 134 154 230 196 165 199 148 137 107
    142 121 163 136 177 185 164 179 161 201 200 148 138 189 205 153 143 125 169 79
    185 127 132 230 86 111 103 96 150 129 119 114 106 185 120 142 93 127 86 86
    89 96 133 124 123 80 161 128 91 77
    chronology Upland oak
    first-year 1601
    58 80 131 73 77 84 122 141 114 107 99 89 86 86 92 99 87 109 102 113
    77 78 94 104 98 139 107 140 153 135 123 121 104 79 82 81 85 80 73 92
    133 91 65 76 69 70 66 84 105 167 92 71 85 92 138 149 99 63 97 89
    130 107 99 77 90 124 90 101 88 117 104 114 112 86 73 120 99 79 80 133
    113 133 67 144 116 141 105 101 121 162 123 93 122 171 90 80 107 93 60 84
    chronology Abbey oak
    first-year 1481
    115 95 95 104 112 64 78 106 114 99 82 128 112 95 113 126 126 98 89 155
    93 102 108 91 75 94 80 107 132 181 141 115 105 124 119 145 71 103 118 85
    62 74 101 77 60 115 130 161 127 125 89 74 98 123 118 123 126 101 104 65
    89 88 143 91 137 108 112 124 101 144
    """

  expect listed("--together barn.txt", [("barn.txt", timbers)]) == CommandResult {
    stdout: """
      joist: felled in 1590 or the winter after.
      shares 49: BEYOND THE CHRONOLOGY. Only if the last ring is 1649: felled in 1649 or the winter after.
      shares 50: felled in 1650 or the winter after.
      tie beam: felled in 1740 or the winter after.
      rafter: BEYOND THE CHRONOLOGY. Only if the last ring is 1760: outer rings missing, so felled in 1765 at the earliest.
      Latest felling: 1740.

      """,
  }

  expect listed("--together --min-overlap 49 barn.txt", [("barn.txt", timbers)]) == CommandResult {
    stdout: """
      joist: felled in 1590 or the winter after.
      shares 49: felled in 1649 or the winter after.
      shares 50: felled in 1650 or the winter after.
      tie beam: felled in 1740 or the winter after.
      rafter: outer rings missing, so felled in 1765 at the earliest.
      Latest felling: 1765 at the earliest.

      """,
  }

  groups = groups_in(timbers)
  expect groups.contains(
    "  joist, rings 1 to 90. Last ring 1590: felled in 1590 or the winter after.\n"
  )
  expect groups.ends_with("Clearly dated, alone or in a group: 3 of 5 beams.\n")
}

test "the latest felling is only an earliest year if an older beam has missing rings"
    with scenarios {
  timbers = """
    beam sill
    outer bark
    237 236 276 343 188 152 241 405 317 208 150 222 163 181 261 286 260 256 295 314
    309 314 318 170 234 283 253 139 170 215 104 133 163 133 230 201 171 195 204 207
    228 174 175 245 176 144 153 181 114 104 108 121 120 176 111 168 130 113 152 196
    179 137 124 140 125 109 134 153 131 157 151 177 120 96 105 103 119 95 95 147
    59 68 75 101 100 75 110 107 73 135
    beam plate
    outer missing 9
    313 246 259 221 220 232 385 207 183 194 331 349 177 117 237 168 163 312 296 266
    294 263 339 307 241 234 150 252 258 230 115 127 204 126 137 179 165 272 243 143
    171 195 206 235 155 147 155 163 129 160 231 184 102 112 125 124 170 103 192 127
    98 115 180 191 189 165 131 144 99 105 123 122 129 131 191 150 120 108 105 142
    111
    chronology Upland oak
    first-year 1601
    95 110 98 93 79 88 122 118 133 117 115 109 72 107 115 117 73 61 69 79
    99 99 112 90 103 110 89 140 127 142 99 85 87 93 112 110 94 79 82 122
    90 102 110 75 91 129 70 82 91 81 104 100 72 107 119 131 151 125 111 78
    105 89 87 72 72 79 122 69 64 90 132 125 71 51 85 81 72 111 132 114
    111 114 149 132 123 121 76 120 132 124 70 77 110 69 84 118 79 131 124 104
    109 119 109 133 95 90 121 108 85 116 145 103 75 88 92 91 132 88 126 82
    78 106 131 133 119 110 107 116 101 107 116 105 120 121 166 128 99 92 97 121
    99 109 154 66 68 92 106 108 93 113 111 92 166 129 97 97 94 97 54 73
    112 80 91 119 128 152 80 85 88 110 131 61 107 74 105 73 93 127 105 106
    122 110 102 141 142 106 187 97 121 101 103 118 111 119 76 65 99 80 74 65
    """

  expect listed("barn.txt", [("barn.txt", timbers)]) == CommandResult {
    stdout: """
      plate: outer rings missing, so felled in 1750 at the earliest.
      sill: felled in 1753 or the winter after.
      Latest felling: 1753 at the earliest.

      """,
  }
}

test "missing rings on a beam that isn't settled leave the latest felling exact" with scenarios {
  timbers = """
    beam sill
    outer bark
    237 236 276 343 188 152 241 405 317 208 150 222 163 181 261 286 260 256 295 314
    309 314 318 170 234 283 253 139 170 215 104 133 163 133 230 201 171 195 204 207
    228 174 175 245 176 144 153 181 114 104 108 121 120 176 111 168 130 113 152 196
    179 137 124 140 125 109 134 153 131 157 151 177 120 96 105 103 119 95 95 147
    59 68 75 101 100 75 110 107 73 135
    beam brace
    outer missing 4
    564 305 279 279 301 179 198 208 148 163 180 196 192 207 203 104 220 194 167 192
    217 259 208 235 161 240 166 212 176 204 198 214 92 154 198 188 290 169 175 107
    148 100 97 248 205 167 166 109 111 145 77 104 87 123 112 188 188 110 88 84
    116 85 104 140 117 97 138 122 147 112
    beam peg
    outer missing 1
    564 305 279 279 301 179 198 208 148 163 180 196 192 207 203 104 220 194 167 192
    chronology Upland oak
    first-year 1601
    95 110 98 93 79 88 122 118 133 117 115 109 72 107 115 117 73 61 69 79
    99 99 112 90 103 110 89 140 127 142 99 85 87 93 112 110 94 79 82 122
    90 102 110 75 91 129 70 82 91 81 104 100 72 107 119 131 151 125 111 78
    105 89 87 72 72 79 122 69 64 90 132 125 71 51 85 81 72 111 132 114
    111 114 149 132 123 121 76 120 132 124 70 77 110 69 84 118 79 131 124 104
    109 119 109 133 95 90 121 108 85 116 145 103 75 88 92 91 132 88 126 82
    78 106 131 133 119 110 107 116 101 107 116 105 120 121 166 128 99 92 97 121
    99 109 154 66 68 92 106 108 93 113 111 92 166 129 97 97 94 97 54 73
    112 80 91 119 128 152 80 85 88 110 131 61 107 74 105 73 93 127 105 106
    122 110 102 141 142 106 187 97 121 101 103 118 111 119 76 65 99 80 74 65
    """

  expect listed("barn.txt", [("barn.txt", timbers)]) == CommandResult {
    stdout: """
      brace: NO CONVINCING MATCH, and too close to call. Only if the last ring is 1737: outer rings missing, so felled in 1741 at the earliest.
      sill: felled in 1753 or the winter after.
      peg: no date.
      Latest felling: 1753.

      """,
  }
}

test "a copy from the pith is dated if its years differ enough, or its oldest rings are left off"
    with scenarios {
  timbers = """
    beam calm, without its oldest 10
    outer bark
    1476 1479 1362 1361 1280 1312 1253 1180 1116 1112 1100 1054 1057 1050 1006 979 984 945 951 912
    933 884 856 863 839 822 823 827 770 793 781 772 778 736 758 736 733 720 712 701
    708 725 703 694 683 663 672 686 635 658 655 640 641 644 650 633 633 612 613 601
    598 585 594 600 577 578 579 567 574 563
    beam ordinary, from the pith
    outer bark
    9510 4039 3105 2704 1990 1899 2065 2035 1551 1641 1457 1174 1371 1221 1433 1243 1226 1033 1179 932
    1129 1238 934 1123 1163 970 1086 961 892 753 813 768 1113 886 837 733 983 727 935 887
    791 726 763 664 800 878 801 806 669 733 635 666 743 878 682 673 550 671 597 563
    chronology Calm oak
    first-year 1601
    1048 987 1008 1003 1017 972 992 985 979 983 990 994 982 1008 989 938 1024 992 985 1005
    1005 1001 983 1004 970 1029 975 996 1000 1004 995 1010 930 995 994 989 1028 978 996 958
    1003 965 966 1046 1012 997 1001 969 976 1006 956 1003 963 1000 975 1033 1018 987 960 982
    996 977 1003 1018 996 989 1013 991 1015 991 1031 992 976 999 985 979 995 1013 955 997
    994 994 1014 971 1011 993 1000 993 991 987 1006 1041 1019 1015 1009 988 1010 1041 972 1015
    1019 1004 1014 1027 1044 1025 1032 1005 1015 1002 1005 989 1012 1028 996 1004 1012 999 1018 1004
    976 978 1014 1012 1022 1004 1003 968 1028 981 1021 976 986 1002 991 985 1018 1013 1007 993
    983 990 989 999 1015 996 984 987 1026 1003 1004 1005 1012 1002 1024 1016 944 997 1061 974
    1002 1022 1000 1027 975 975 996 985 979 1011 1005 1000 992 1005 998 985 1010 1007 1002 1014
    978 997 990 1027 1010 1043 1032 993 978 1010 994 997 979 1012 1004 1008 1006 982 956 995
    chronology Upland oak
    first-year 1601
    938 948 1101 990 1163 1018 1071 1052 1084 882 1115 1011 907 1063 1035 1137 1076 1037 849 1182
    1160 1081 1047 1129 917 1073 1002 905 1037 1036 1186 1099 852 822 992 979 911 864 981 891
    933 1090 1024 927 894 981 1189 951 1189 924 979 1072 926 1005 873 1068 1123 937 1019 960
    806 1316 1065 1086 1040 1017 1267 833 969 959 979 1072 930 876 893 1047 1100 1084 1173 949
    1104 1071 983 927 1092 934 971 907 1191 995 951 975 977 1009 843 890 1052 1114 904 1011
    944 796 969 897 1091 979 996 864 1014 823 1022 1148 886 1089 1151 980 1118 1008 952 818
    898 862 1269 1026 983 873 1188 890 1160 1115 1007 936 995 876 1067 1184 1093 1111 932 1031
    902 956 1076 1285 1007 1003 827 1018 913 869 861 1014 961 1070 977 1000 1158 1084 1080 1159
    1022 905 923 855 1036 960 1053 1087 922 1019 1136 1008 1098 980 909 977 828 1074 949 1145
    884 1013 1035 980 1039 927 898 868 945 921 1024 963 936 929 826 964 1043 874 974 1070
    """

  expect listed("barn.txt", [("barn.txt", timbers)]) == CommandResult {
    stdout: """
      calm, without its oldest 10: felled in 1720 or the winter after.
      ordinary, from the pith: felled in 1750 or the winter after.
      Latest felling: 1750.

      """,
  }
}
