// The whole program on wood with setbacks, or with a steep trend from the pith.
import server/scenarios
import ../main { beam_dater, success }
import ./groups { groups_part }

test "setbacks that line up don't date an unrelated beam" with scenarios {
  expect beam_dater("date --list pollarded.txt") == success("""
    stranger: NO CONVINCING MATCH. Only if the last ring is 1656: felled in 1656 or the winter after.
    sill: felled in 1753 or the winter after.
    Latest felling: 1753.

    """)

  dated = beam_dater(each("date pollarded.txt", "date upland_oak.txt pollarded.txt"))
  expect (dated.exit_code, dated.stderr) == (0, "")
  stranger = dated.stdout.cut_text("stranger").1 else panic("it's reported")
  expect stranger.starts_with(" (80 rings): NO CONVINCING MATCH. The best year could be luck.\n")
  expect stranger.contains(" tries: high.\n")
}

test "setbacks that line up don't bring an unrelated beam into a group" with scenarios {
  expect beam_dater("date --list --together pollarded_barn.txt") == success("""
    stranger: NO CONVINCING MATCH, and too close to call. Only if the last ring is 1537: felled in 1537 or the winter after.
    post: felled in 1690 or the winter after.
    sill: felled in 1700 or the winter after.
    Latest felling: 1700.

    """)

  groups = groups_part("pollarded_barn.txt")
  expect groups.starts_with("Group 1 (2 beams, 100 rings): CLEAR MATCH.\n")
  expect not groups.contains("stranger")
}

test "a copy from the pith is dated if its years differ enough, or its oldest rings are left off"
    with scenarios {
  expect beam_dater("date --list copies_from_pith.txt") == success("""
    calm, without its oldest 10: felled in 1720 or the winter after.
    ordinary, from the pith: felled in 1750 or the winter after.
    Latest felling: 1750.

    """)
}

test "a match that rests on setbacks keeps its scores, and its chance of luck is high"
    with scenarios {
  expect beam_dater("date pollarded_pair.txt") == success("""
    stranger (80 rings): NO CONVINCING MATCH. The best year could be luck.
      Only if the last ring is 1696: felled in 1696 or the winter after.
      Its t-value leads that of 1720 by 4.52.
      Chance of unrelated wood matching this well in 81 tries: high.
                 last ring  t-value  correlation  overlap  chronology
      best            1696     9.34        0.736       80  Pollard oak
      runner-up       1720     4.82        0.549       60  Pollard oak
      runner-up       1671     4.40        0.479       71  Pollard oak
      runner-up       1721     1.84        0.245       59  Pollard oak

    sill (70 rings): CLEAR MATCH.
      Last ring 1690: outer rings missing, so felled in 1693 at the earliest.
      Its t-value leads that of 1665 by 17.81.
      Chance of unrelated wood matching this well in 71 tries: under 0.01%.
                 last ring  t-value  correlation  overlap  chronology
      best            1690    20.64        0.932       70  Pollard oak
      runner-up       1665     2.83        0.346       65  Pollard oak
      runner-up       1714     2.48        0.332       56  Pollard oak
      runner-up       1715     2.02        0.277       55  Pollard oak

    Clearly dated: 1 of 2 beams.

    """)
}
