// The command line. Only this module reads files or prints.
import cli
import io
import system
import ./dating { MinOverlap }
import ./report
import ./sample { BeamCount, ChronologyCount, YearCount }
import ./timbers { Timbers }

// Dates old timbers by matching their ring widths against regional chronologies.
type Command =
  // date the files' beams against their chronologies
  | date(files: Files, DateOptions)
  | sample(SampleOptions)  // print made-up beams and chronologies, with their true dates

type Files = List<cli.FileOrDash> where it.size > 0

data DateOptions {
  min_overlap: MinOverlap = 50,  // the fewest rings that a beam has to share with a chronology
}

data SampleOptions {
  beams: BeamCount = 6,               // how many beams to make
  chronologies: ChronologyCount = 3,  // how many chronologies to make
  years: YearCount = 600,             // how long each chronology is
  seed: Int = 1,                      // another seed gives other timbers
}

Command is cli.Cli
DateOptions is cli.Cli
SampleOptions is cli.Cli

// The ways that a run can fail. Each one holds the message for the user.
type Failure = bad_input(Text) | read_failed(Text) | write_failed(Text)

fn read_timbers(file: cli.FileOrDash) -> Timbers {
  contents = io.reader_or_stdin(file.path()).read_all() catch e { fail Failure.read_failed("{e}") }
  timbers.parse(contents) catch mistake {
    fail Failure.bad_input("{file.text()}:{mistake.line_number}: {mistake.problem.message()}")
  }
}

fn date(files: Files, min_overlap: MinOverlap) -> Text {
  var all = Timbers {}
  for file in files {
    Timbers { beams, chronologies } = read_timbers(file)
    all.beams.append(beams)
    all.chronologies.append(chronologies)
  }

  if all.beams.is_empty() { fail Failure.bad_input("the files hold no beam to date") }
  if all.chronologies.is_empty() { fail Failure.bad_input("the files hold no chronology") }
  report.text(all, dating.date_all(all.beams, all.chronologies, min_overlap), min_overlap)
}

fn run(command: Command) {
  output = match command {
    :date(files, options) => date(files, options.min_overlap)
    :sample(size) => sample.make(size.seed, size.beams, size.chronologies, size.years).file_text()
  }

  io.with_stdout(print => print(output)) catch e {
    fail Failure.write_failed("the output is incomplete: {e.text()}")
  }
}

// Prints the message on standard error, with any control characters escaped, and returns the code.
fn report_error(exit_code: u8, message: Str) -> u8 {
  io.report(exit_code, "beam-dater: {system.unquoted_line(message)}")
}

fn main() -> u8 {
  command = cli.read<Command>("beam-dater") catch e { return cli.report(e) }
  run(command) catch failure {
    return match failure {
      :bad_input(message) => report_error(1, message)
      :read_failed(message) => report_error(2, message)
      :write_failed(message) => report_error(3, message)
    }
  }

  0
}
