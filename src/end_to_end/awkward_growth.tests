// The whole program on wood with setbacks, or with a steep trend from the pith.
import server/scenarios
import ../main { beam_dater, success }
import ./groups { groups_part }

test "setbacks that line up don't date an unrelated beam" with scenarios {
  expect beam_dater("date --list pollarded.txt") == success("""
    stranger: NO CONVINCING MATCH. Only if the last ring is 1656: felled in 1656 or the winter after.
    sill: felled in 1753 or the winter after.
    Latest felling: 1753.

    """)

  dated = beam_dater(each("date pollarded.txt", "date upland_oak.txt pollarded.txt"))
  expect (dated.exit_code, dated.stderr) == (0, "")
  stranger = dated.stdout.cut_text("stranger").1 else panic("it's reported")
  expect stranger.starts_with(" (80 rings): NO CONVINCING MATCH. The best year could be luck.\n")
  expect stranger.contains(" tries: high.\n")
}

test "setbacks that line up don't bring an unrelated beam into a group" with scenarios {
  expect beam_dater("date --list --together pollarded_barn.txt") == success("""
    stranger: NO CONVINCING MATCH, and too close to call. Only if the last ring is 1537: felled in 1537 or the winter after.
    post: felled in 1690 or the winter after.
    sill: felled in 1700 or the winter after.
    Latest felling: 1700.

    """)

  groups = groups_part("pollarded_barn.txt")
  expect groups.starts_with("Group 1 (2 beams, 100 rings): CLEAR MATCH.\n")
  expect not groups.contains("stranger")
}

test "a copy from the pith is dated if its years differ enough, or its oldest rings are left off"
    with scenarios {
  expect beam_dater("date --list copies_from_pith.txt") == success("""
    calm, without its oldest 10: felled in 1720 or the winter after.
    ordinary, from the pith: felled in 1750 or the winter after.
    Latest felling: 1750.

    """)
}
