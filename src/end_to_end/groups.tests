// The whole program with `--together`.
import server/scenarios
import ../main { beam_dater, failure, success }
import ../sample

// What `--together` prints after the usual report, which has to be unchanged.
pub fn groups_part(arguments: Str, input: [u8] = []) -> Text {
  usual = beam_dater("date {arguments}", input).stdout + "\n"
  dated = beam_dater("date --together {arguments}", input)
  expect (dated.exit_code, dated.stderr) == (0, "")
  expect dated.stdout.starts_with(usual)
  dated.stdout[usual.size..]
}

test "beams with no clear date of their own get one from their group" with scenarios {
  expect groups_part("weak_alone.txt") == """
    Group 1 (4 beams, 104 rings): CLEAR MATCH.
      sill, rings 21 to 104. Last ring 1753: felled in 1753 or the winter after.
      post, rings 1 to 92. Last ring 1741: outer rings missing, so felled in 1750 at the earliest.
      plate, rings 30 to 99. Last ring 1748: outer rings missing, so felled in 1749 at the earliest.
      tie beam, rings 27 to 104. Last ring 1753: felled in 1753 or the winter after.
      Its t-value leads that of 1656 by 4.21.
      Chance of unrelated wood matching this well in 225 tries: under 0.01%.
                 last ring  t-value  correlation  overlap  chronology
      best            1753     8.07        0.632      104  Upland oak
      runner-up       1656     3.86        0.419       76  Upland oak
      runner-up       1747     3.62        0.344      104  Upland oak
      runner-up       1638     3.53        0.440       58  Upland oak

    Clearly dated, alone or in a group: 4 of 6 beams.

    """
}

test "beams that share too few rings make no group" with scenarios {
  expect groups_part("no_group.txt") == """
    No group was found.

    Clearly dated, alone or in a group: 2 of 2 beams.

    """
}

test "groups are numbered as they were made, and each has its own verdict" with scenarios {
  expect groups_part("two_groups.txt") == """
    Group 1 (2 beams, 87 rings): NO CONVINCING MATCH. The top years are too close to call, and could be luck.
      old joist, rings 1 to 75. Only if the last ring is 1695: outer rings missing, so felled in 1699 at the earliest.
      old rafter, rings 8 to 87. Only if the last ring is 1707: felled in 1707 or the winter after.
      Its t-value leads that of 1673 by 0.01.
      Chance of unrelated wood matching this well in 208 tries: high.
                 last ring  t-value  correlation  overlap  chronology
      best            1707     3.14        0.329       87  Upland oak
      runner-up       1673     3.13        0.329       87  Upland oak
      runner-up       1669     3.00        0.316       87  Upland oak
      runner-up       1821     2.51        0.308       66  Upland oak

    Group 2 (2 beams, 91 rings): CLEAR MATCH.
      sill, rings 1 to 90. Last ring 1770: felled in 1770 or the winter after.
      post, rings 20 to 91. Last ring 1771: felled in 1771 or the winter after.
      Its t-value leads that of 1672 by 2.78.
      Chance of unrelated wood matching this well in 212 tries: 0.04%.
                 last ring  t-value  correlation  overlap  chronology
      best            1771     6.18        0.557       91  Upland oak
      runner-up       1672     3.40        0.346       91  Upland oak
      runner-up       1828     2.71        0.337       63  Upland oak
      runner-up       1665     2.66        0.286       85  Upland oak

    Clearly dated, alone or in a group: 2 of 4 beams.

    """
}

test "a beam whose count differs is left out, and one that's sent for a recount isn't tried"
    with scenarios {
  expect groups_part("left_out.txt") == """
    Group 1 (2 beams, 100 rings): CLEAR MATCH.
      sill, rings 1 to 100. Last ring 1760: felled in 1760 or the winter after.
      plate, rings 3 to 97. Last ring 1757: outer rings missing, so felled in 1760 at the earliest.
      Left out: post. Its count and the group's may differ near its ring 92.
      Its t-value leads that of 1650 by 8.52.
      Chance of unrelated wood matching this well in 221 tries: under 0.01%.
                 last ring  t-value  correlation  overlap  chronology
      best            1760    11.60        0.767      100  Upland oak
      runner-up       1650     3.08        0.359       70  Upland oak
      runner-up       1639     2.73        0.351       59  Upland oak
      runner-up       1689     2.55        0.254      100  Upland oak

    Clearly dated, alone or in a group: 2 of 4 beams.

    """
}

test "a group isn't clear if one of its beams has another clear date" with scenarios {
  expect groups_part("disagreement.txt") == """
    Group 1 (3 beams, 190 rings): BEAMS DISAGREE. On its own, post has another clear date.
      sill, rings 1 to 130. Only if the last ring is 1730: felled in 1730 or the winter after.
      post, rings 71 to 190. Only if the last ring is 1790: felled in 1790 or the winter after.
      plate, rings 9 to 128. Only if the last ring is 1728: outer rings missing, so felled in 1730 at the earliest.
      Its t-value leads that of 1539 by 10.23.
      Chance of unrelated wood matching this well in 372 tries: under 0.01%.
                 last ring  t-value  correlation  overlap  chronology
      best            1790    17.80        0.868      110  Upland oak
      runner-up       1539     7.57        0.717       60  Vale oak
      runner-up       1663     2.95        0.318       83  Upland oak
      runner-up       1686     2.49        0.242      106  Upland oak

    Clearly dated, alone or in a group: 2 of 3 beams.

    """
}

test "a group that's sent for a recount settles no year" with scenarios {
  expect groups_part("group_recount.txt") == """
    Group 1 (2 beams, 109 rings): CHECK THE COUNT. A ring may have been overlooked near ring 89.
      sill, rings 1 to 109. Only if the last ring is 1759: felled in 1759 or the winter after.
      post, rings 15 to 109. Only if the last ring is 1759: outer rings missing, so felled in 1764 at the earliest.
      Its t-value leads that of 1780 by 2.43.
      Chance of unrelated wood matching this well in 230 tries: 0.03%.
                 last ring  t-value  correlation  overlap  chronology
      best            1759     5.91        0.504      109  Upland oak
      runner-up       1780     3.49        0.325      109  Upland oak
      runner-up       1749     2.70        0.257      109  Upland oak
      runner-up       1725     2.63        0.250      109  Upland oak

    Clearly dated, alone or in a group: 0 of 2 beams.

    """
}

test "a group that can't be dated still has its beams lined up" with scenarios {
  expect groups_part("undated_group.txt --min-overlap 30") == """
    Group 1 (2 beams, 56 rings): NOT DATED. No chronology has 30 years.
      lath, rings 13 to 56.
      stud, rings 1 to 48.

    Clearly dated, alone or in a group: 0 of 2 beams.

    """
}

test "a slip in a linking beam doesn't settle the year of one beyond the chronology"
    with scenarios {
  expect groups_part("slip_in_link.txt") == """
    Group 1 (2 beams, 229 rings): CLEAR MATCH.
      old, rings 1 to 70. BEYOND THE CHRONOLOGY. Only if the last ring is 1591: outer rings missing, so felled in 1592 at the earliest.
      long, rings 1 to 229. Last ring 1750: felled in 1750 or the winter after.
      Its t-value leads that of 1773 by 18.62.
      Chance of unrelated wood matching this well in 330 tries: under 0.01%.
                 last ring  t-value  correlation  overlap  chronology
      best            1750    22.31        0.881      150  c
      runner-up       1773     3.70        0.275      173  c
      runner-up       1724     2.78        0.248      124  c
      runner-up       1703     2.78        0.271      103  c

    Clearly dated, alone or in a group: 1 of 2 beams.

    """
}

test "a group settles a beam that shares just enough rings, or has its own date" with scenarios {
  expect beam_dater("date --list --together beyond_chronology.txt") == success("""
    joist: felled in 1590 or the winter after.
    shares 49: BEYOND THE CHRONOLOGY. Only if the last ring is 1649: felled in 1649 or the winter after.
    shares 50: felled in 1650 or the winter after.
    tie beam: felled in 1740 or the winter after.
    rafter: BEYOND THE CHRONOLOGY. Only if the last ring is 1760: outer rings missing, so felled in 1765 at the earliest.
    Latest felling: 1740.

    """)

  expect beam_dater("date --list --together --min-overlap 49 beyond_chronology.txt") == success("""
    joist: felled in 1590 or the winter after.
    shares 49: felled in 1649 or the winter after.
    shares 50: felled in 1650 or the winter after.
    tie beam: felled in 1740 or the winter after.
    rafter: outer rings missing, so felled in 1765 at the earliest.
    Latest felling: 1765 at the earliest.

    """)

  groups = groups_part("beyond_chronology.txt")
  expect groups.contains(
    "  joist, rings 1 to 90. Last ring 1590: felled in 1590 or the winter after.\n"
  )
  expect groups.ends_with("Clearly dated, alone or in a group: 3 of 5 beams.\n")
}

test "a group's rings have commas from 1,000, and its names are safe to show" with scenarios {
  made = sample.make(1, 0, 1, 1200).chronologies[0].widths.map(width => "{width}")
  beams = [made[..1100].list(), made[1000..].list(), made[..1050] + made[1051..1070]]
  input = beams.map(widths => "beam a\u{1b}\nouter bark\n{widths.join(" ")}\n").join("")
  expect groups_part("- vale.txt", input).lines()[..4] == [
    "Group 1 (2 beams, 1,200 rings): NOT DATED. No chronology has 50 years.",
    "  a\u{fffd}, rings 1 to 1,100.",
    "  a\u{fffd}, rings 1,001 to 1,200.",
    "  Left out: a\u{fffd}. Its count and the group's may differ near its ring 1,051.",
  ]
}

test "--together takes 200 beams, and refuses any more" with scenarios {
  peg = "beam peg\nouter bark\n5 7 6\n"
  expect groups_part("- vale.txt", input: peg).ends_with("in a group: 0 of 1 beam.\n")
  expect groups_part("- vale.txt", input: peg.repeat(200))
    .ends_with("in a group: 0 of 200 beams.\n")
  refusal = failure(1, "--together takes at most 200 beams, and the files hold 201")
  expect beam_dater("date --together - vale.txt", input: peg.repeat(201)) == refusal
  expect beam_dater("date --together - sill.txt vale.txt", input: peg.repeat(200)) == refusal
  expect beam_dater("date - vale.txt", input: peg.repeat(201)).exit_code == 0
}

test "the report, its last line and the list agree about beams that disagree" with scenarios {
  expect beam_dater("date --together dissenting_post.txt") == success("""
    sill (180 rings): CLEAR MATCH.
      Last ring 1710: felled in 1710 or the winter after.
      Its t-value leads that of 1725 by 20.70.
      Chance of unrelated wood matching this well in 337 tries: under 0.01%.
                 last ring  t-value  correlation  overlap  chronology
      best            1710    23.84        0.919      110  Upland oak
      runner-up       1725     3.14        0.282      120  Upland oak
      runner-up       1830     3.02        0.353       70  Upland oak
      runner-up       1538     3.01        0.395       55  Vale oak

    post (115 rings): CLEAR MATCH.
      Last ring 1454: felled in 1454 or the winter after.
      Its t-value leads that of 1770 by 7.48.
      Chance of unrelated wood matching this well in 207 tries: under 0.01%.
                 last ring  t-value  correlation  overlap  chronology
      best            1454    19.91        0.943       55  Vale oak
      runner-up       1770    12.43        0.851       65  Upland oak
      runner-up       1664     2.83        0.349       64  Upland oak
      runner-up       1780     2.82        0.373       55  Upland oak

    old tie (70 rings): NO CONVINCING MATCH. The top years are too close to call, and could be luck.
      Only if the last ring is 1734: outer rings missing, so felled in 1738 at the earliest.
      Its t-value leads that of 1694 by 0.58.
      Chance of unrelated wood matching this well in 117 tries: high.
                 last ring  t-value  correlation  overlap  chronology
      best            1734     2.96        0.386       56  Upland oak
      runner-up       1694     2.38        0.285       70  Upland oak
      runner-up       1739     2.31        0.325       51  Upland oak
      runner-up       1683     2.26        0.272       70  Upland oak

    Clearly dated: 2 of 3 beams.

    Group 1 (3 beams, 240 rings): BEAMS DISAGREE. On its own, post has another clear date.
      sill, rings 1 to 180. Only if the last ring is 1710: felled in 1710 or the winter after.
      post, rings 126 to 240. Only if the last ring is 1770: felled in 1770 or the winter after.
      old tie, rings 1 to 70. Only if the last ring is 1600: outer rings missing, so felled in 1604 at the earliest.
      Its t-value leads that of 1454 by 5.08.
      Chance of unrelated wood matching this well in 457 tries: under 0.01%.
                 last ring  t-value  correlation  overlap  chronology
      best            1770    24.99        0.920      120  Upland oak
      runner-up       1454    19.91        0.943       55  Vale oak
      runner-up       1904     3.03        0.394       56  Upland oak
      runner-up       1598     2.97        0.390       55  Vale oak

    Clearly dated, alone or in a group: 1 of 3 beams.

    """)

  expect beam_dater("date --list --together dissenting_post.txt") == success("""
    post: BEAMS DISAGREE. Only if the last ring is 1454: felled in 1454 or the winter after.
    old tie: BEAMS DISAGREE. Only if the last ring is 1600: outer rings missing, so felled in 1604 at the earliest.
    sill: felled in 1710 or the winter after.
    Latest felling: 1710.

    """)
}
