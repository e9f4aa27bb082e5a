// These tests run the real main on a simulated machine.
import server/scenarios { CommandResult, run_command, start_command }

// The beam is the chronology's years 1704 to 1717, in other units.
const vale = """
  chronology Vale
  first-year 1701
  10 14 9 17 12 8 15 21 11 13 7 16 18 9 14 10 19 12 8 13
  """

const barn = """
  # From the threshing floor.
  beam sill
  outer missing 9
  1.7 1.2 0.8 1.5 2.1 1.1 1.3 0.7 1.6 1.8 0.9 1.4 1.0 1.9
  """

fn with_tool(scene: fn()) {
  files: List<(Str, [u8])> = [("vale", vale), ("barn", barn), ("typo", "beam a\nouter bark\n1 2,5")]
  scenarios.run(main, autostart: false, files: files, scene)
}

fn failure(exit_code: u8, message: Str) -> CommandResult {
  CommandResult { exit_code, stderr: "beam-dater: {message}\n" }
}

test "a beam is dated from files in any order, or from standard input" with scenarios {
  with_tool(() => {
    dated = run_command("date barn vale --min-overlap 10")
    expect (dated.exit_code, dated.stderr) == (0, "")
    expect dated.stdout.lines()[..2] == [
      "sill (14 rings): CLEAR MATCH.",
      "  Last ring 1717: outer rings missing, so felled in 1726 at the earliest.",
    ]
    expect run_command("date vale - --min-overlap 10", input: barn) == dated
  })
}

test "a match takes 50 rings, unless another number is given" with scenarios {
  with_tool(() => {
    expect run_command("date barn vale") == CommandResult {
      stdout: "sill (14 rings): NOT DATED. A match takes at least 50 rings.\n\n"
        + "Clearly dated: 0 of 1 beam.\n",
    }
  })
}

test "the sample can be dated as it's printed" with scenarios {
  with_tool(() => {
    made = run_command("sample --beams 1 --chronologies 1 --years 250").stdout
    year = made.lines()[2].words().list()[4].trim_suffix(",")
    expect run_command("date -", input: made).stdout.lines()[1]
      == "  Last ring {year}: felled in {year} or the winter after."
  })
}

test "a mistake stops the run, with its exit code" with scenarios {
  with_tool(() => {
    expect run_command("date barn vale typo")
      == failure(1, "typo:3: '2,5' isn't a ring width, which is a number that isn't negative")
    expect run_command("date vale") == failure(1, "the files hold no beam to date")
    expect run_command("date barn") == failure(1, "the files hold no chronology")
    expect run_command("date barn x") == failure(2, "\"x\": no such file or folder")
    expect run_command("date").exit_code == 2
    expect run_command("date barn vale --min-overlap 6").exit_code == 2
    expect run_command("sample --years 249").exit_code == 2
    expect run_command("--help").stdout.contains("usage")
  })
}

test "a reader that goes away ends the tool with 141" with scenarios {
  with_tool(() => {
    process = start_command("date barn vale")
    process.close_output()
    expect process.wait_for_exit(1m) == 141
  })
}

// The beams are out of order by size, many share a size, and some can't be scored.
fn mixed_beams(region: [Str]) -> List<Text> {
  List.filled_by(21, at => {
    widths = match at % 7 {
      2 => "7 ".repeat(60)
      5 => region[at..][..20].join(" ")
      else => region[7 * at..][..[70, 60, 55][at % 3]].join(" ")
    }

    "beam number {at}\nouter missing {at + 1}\n{widths}\n"
  })
}

test "beams that are dated together get the reports that they get alone, in order" with scenarios {
  with_tool(() => {
    region = run_command("sample --beams 0 --chronologies 1 --years 250").stdout
    beams = mixed_beams(region.words().list().last_items(250))
    alone = beams.map(
      beam => "{run_command("date -", input: region + beam).stdout.cut_text("Clearly dated").0}"
    )
    expect run_command("date -", input: region + beams.join("")).stdout
      == alone.join("") + "Clearly dated: 15 of 21 beams.\n"
  })
}
