// The whole program with `--list`.
import server/scenarios
import ../main { beam_dater, failure, success, timbers }

test "--list gives each beam's felling year, oldest first" with scenarios {
  expect beam_dater("date --list small_barn.txt") == success("""
    post: felled in 1741 or the winter after.
    sill: felled in 1753 or the winter after.
    peg: no date.
    Latest felling: 1753.

    """)
}

test "ties, and beams with no date, are listed as they were given, across files" with scenarios {
  expect beam_dater("date --list ties_barn.txt ties_oak.txt ties_shed.txt") == success("""
    tie: felled in 1702 or the winter after.
    rafter: felled in 1702 or the winter after.
    wall plate: felled in 1753 or the winter after.
    rafter: felled in 1753 or the winter after.
    brace: felled in 1753 or the winter after.
    shim: no date.
    peg: no date.
    Latest felling: 1753.

    """)
}

test "years BC are listed first" with scenarios {
  expect beam_dater("date --list -", input: timbers("years_bc.txt")) == success("""
    trough: felled in 44 BC or the winter after.
    plank: felled in 1 BC or the winter after.
    pile: felled in 1 or the winter after.
    stake: felled in 9 or the winter after.
    lintel: felled in 100 or the winter after.
    Latest felling: 100.

    """)
}

test "--min-overlap applies to a list" with scenarios {
  expect beam_dater("date --list --min-overlap 30 short_beams.txt") == success("""
    sill: felled in 1753 or the winter after.
    stud: felled in 1760 or the winter after.
    peg: no date.
    Latest felling: 1760.

    """)
}

test "the latest felling isn't known if no beam has a date" with scenarios {
  expect beam_dater("date --list no_dates.txt") == success("""
    peg: no date.
    sill: no date.
    Latest felling: not known.

    """)
}

test "the latest felling is only an earliest year if an older beam has missing rings"
    with scenarios {
  expect beam_dater("date --list older_missing_rings.txt") == success("""
    plate: outer rings missing, so felled in 1750 at the earliest.
    sill: felled in 1753 or the winter after.
    Latest felling: 1753 at the earliest.

    """)
}

test "missing rings on a beam that isn't settled leave the latest felling exact" with scenarios {
  expect beam_dater("date --list unsettled_missing_rings.txt") == success("""
    brace: NO CONVINCING MATCH, and too close to call. Only if the last ring is 1737: outer rings missing, so felled in 1741 at the earliest.
    sill: felled in 1753 or the winter after.
    peg: no date.
    Latest felling: 1753.

    """)
}

test "with --together, a beam is listed by its group's year" with scenarios {
  expect beam_dater("date --list --together group_and_loner.txt") == success("""
    old tie: felled in 1612 or the winter after.
    post: felled in 1741 or the winter after.
    brace: felled in 1752 or the winter after.
    sill: felled in 1753 or the winter after.
    peg: no date.
    Latest felling: 1753.

    """)
}

test "a list has at most 200 beams only with --together" with scenarios {
  pegs = List.filled_by(201, at => "beam peg {at + 1}\nouter bark\n5 7 6\n").join("")
  input = pegs + "chronology Upland oak\nfirst-year 1601\n100 90 110 95\n"
  expect beam_dater("date --list --together -", input)
    == failure(1, "--together takes at most 200 beams, and the files hold 201")

  lines = List.filled_by(201, at => "peg {at + 1}: no date.\n").join("")
  expect beam_dater("date --list -", input) == success(lines + "Latest felling: not known.\n")
}

test "a mistake stops the run with no list" with scenarios {
  expect beam_dater("date --list small_barn.txt letter_for_zero.txt") == failure(
    1,
    "letter_for_zero.txt:3: '2O4' isn't a ring width, which is a number that isn't negative",
  )
}

test "with --together, a year that isn't settled has its own verdict or its group's"
    with scenarios {
  expect beam_dater("date --list --together close_group.txt") == success("""
    post: TOO CLOSE TO CALL. Only if the last ring is 1489: outer rings missing, so felled in 1491 at the earliest.
    brace: CHECK THE COUNT. Only if the last ring is 1699: felled in 1699 or the winter after.
    sill: felled in 1750 or the winter after.
    Latest felling: 1750.

    """)
}
