// These tests run the real main on a simulated machine. This file tries the command line, and those
// in end_to_end/ try a feature each, with the helpers that are here.
import server/scenarios { CommandResult, run_command, start_command }

const timber_files = embed "end_to_end/timbers/"

// Runs the program on a machine that has just those of the files that the arguments name.
pub fn beam_dater(arguments: Str, input: [u8] = []) -> CommandResult {
  var result = CommandResult {}
  files = timber_files.filter(((name, _)) => arguments.words().has(name))
  scenarios.run(main, autostart: false, files: files, () => {
    result = run_command(arguments, input: input)
  })

  result
}

pub fn timbers(file: Str) -> [u8] {
  (timber_files.first_where(((name, _)) => name == file) else panic("there's no {file}")).1
}

pub fn success(stdout: Str) -> CommandResult { CommandResult { stdout } }

pub fn failure(exit_code: u8, message: Str) -> CommandResult {
  CommandResult { exit_code, stderr: "beam-dater: {message}\n" }
}

test "a beam is dated from files in any order, or from standard input" with scenarios {
  dated = beam_dater("date sill.txt vale.txt --min-overlap 10")
  expect (dated.exit_code, dated.stderr) == (0, "")
  expect dated.stdout.lines()[..2] == [
    "sill (14 rings): CLEAR MATCH.",
    "  Last ring 1717: outer rings missing, so felled in 1726 at the earliest.",
  ]
  expect beam_dater("date vale.txt - --min-overlap 10", input: timbers("sill.txt")) == dated
}

test "a match takes 50 rings, unless another number is given" with scenarios {
  expect beam_dater("date sill.txt vale.txt") == success("""
    sill (14 rings): NOT DATED. A match takes at least 50 rings.

    Clearly dated: 0 of 1 beam.

    """)
}

test "the sample can be dated as it's printed" with scenarios {
  made = beam_dater("sample --beams 1 --chronologies 1 --years 250").stdout
  year = made.lines()[2].words().list()[4].trim_suffix(",")
  expect beam_dater("date -", input: made).stdout.lines()[1]
    == "  Last ring {year}: felled in {year} or the winter after."
}

test "a mistake stops the run, with its exit code" with scenarios {
  expect beam_dater("date sill.txt vale.txt typo.txt")
    == failure(1, "typo.txt:3: '2,5' isn't a ring width, which is a number that isn't negative")
  expect beam_dater("date vale.txt") == failure(1, "the files hold no beam to date")
  expect beam_dater("date sill.txt") == failure(1, "the files hold no chronology")
  expect beam_dater("date sill.txt x") == failure(2, "\"x\": no such file or folder")
  expect beam_dater("date").exit_code == 2
  expect beam_dater("date sill.txt vale.txt --min-overlap 6").exit_code == 2
  expect beam_dater("sample --years 249").exit_code == 2
  expect beam_dater("--help").stdout.contains("usage")
}

// This one has to act while the program is running.
test "a reader that goes away ends the tool with 141" with scenarios {
  files = [("sill.txt", timbers("sill.txt")), ("vale.txt", timbers("vale.txt"))]
  scenarios.run(main, autostart: false, files: files, () => {
    process = start_command("date sill.txt vale.txt")
    process.close_output()
    expect process.wait_for_exit(1m) == 141
  })
}

// The beams are out of order by size, many share a size, and some can't be scored.
fn mixed_beams(region: [Str]) -> List<Text> {
  List.filled_by(21, at => {
    widths = match at % 7 {
      2 => "7 ".repeat(60)
      5 => region[at..][..20].join(" ")
      else => region[7 * at..][..[70, 60, 55][at % 3]].join(" ")
    }

    "beam number {at}\nouter missing {at + 1}\n{widths}\n"
  })
}

test "beams that share a run get the reports that they get alone, in order" with scenarios {
  region = beam_dater("sample --beams 0 --chronologies 1 --years 250").stdout
  beams = mixed_beams(region.words().list().last_items(250))
  alone = beams.map(
    beam => "{beam_dater("date -", input: region + beam).stdout.cut_text("Clearly dated").0}"
  )
  expect beam_dater("date -", input: region + beams.join("")).stdout
    == alone.join("") + "Clearly dated: 15 of 21 beams.\n"
}

test "a file can have a byte-order mark, CR LF, decimals and an absent ring" with scenarios {
  expect beam_dater("date -", input: timbers("windows_file.txt")) == success("""
    north sill (50 rings): CLEAR MATCH.
      Last ring 1750: outer rings missing, so felled in 1751 at the earliest.
      No other year has enough overlap to compare.
      Chance of unrelated wood matching this well in 1 try: under 0.01%.
            last ring  t-value  correlation  overlap  chronology
      best       1750     9.08        0.807       50  Vale oak

    shim (50 rings): NOT DATED. Its widths have no pattern apart from their trend.

    peg (1 ring): NOT DATED. A match takes at least 50 rings.

    Clearly dated: 1 of 3 beams.

    """)
}

test "a seed always gives the same sample" with scenarios {
  expected = timbers("sample_of_seed_7.txt").utf8_lossy()
  expect beam_dater("sample --beams 2 --chronologies 1 --years 250 --seed 7") == success(expected)
}

test "a lone CR can't hide widths in a comment" with scenarios {
  expect beam_dater("date lone_cr.txt") == failure(
    1,
    "lone_cr.txt:4: a line here doesn't end with LF or CR LF, so save the file with one of those",
  )
}

test "an overlap of under 7 rings is refused by the option's name" with scenarios {
  refused = beam_dater("date --min-overlap 6 sill.txt vale.txt")
  expect (refused.exit_code, refused.stdout) == (2, "")
  expect refused.stderr.contains("--min-overlap")
}
