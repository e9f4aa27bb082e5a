// The command line. Only this module reads files or prints.
import cli
import cores
import io
import system
import ./dating { Archive, Finding, MinOverlap }
import ./packing { PackedBeams }
import ./pieces { Cutter, Piece, Reading }
import ./report { Reporter }
import ./rough { team_size }
import ./sample { BeamCount, ChronologyCount, YearCount }
import ./screen { Survey }
import ./settling { Date }
import ./timbers { Timbers }
import ./together { max_beams }
import ./turns { Job, Kept, Turns }

// Dates old timbers by matching their ring widths against regional chronologies.
type Command =
  // date the files' beams against their chronologies
  | date(files: Files, DateOptions)
  | sample(SampleOptions)  // print made-up beams and chronologies, with their true dates

type Files = List<cli.FileOrDash> where it.size > 0

data DateOptions {
  min_overlap: MinOverlap = 50,  // the fewest rings that a beam has to share with a chronology
  together: Bool,  // also date groups of beams that fit one another, for up to 200 beams
  list: Bool,  // print each beam's felling year, oldest first, in place of the report
}

data SampleOptions {
  beams: BeamCount = 6,               // how many beams to make
  chronologies: ChronologyCount = 3,  // how many chronologies to make
  years: YearCount = 600,             // how long each chronology is
  seed: Int = 1,                      // another seed gives other timbers
}

Command is cli.Cli
DateOptions is cli.Cli
SampleOptions is cli.Cli

// The ways that a run can fail. A Text is the message for the user.
type Failure = bad_input(Text) | read_failed(Text) | write_failed(Text) | reader_left

type Input { reader: io.Reader, cutter: Cutter, has_ended: Bool = false }

fn Input.next_piece(edit self) -> Piece? {
  while not @has_ended {
    if @reader.next() is some(chunk) {
      if @cutter.add(chunk) is some(piece) { return piece }
    } else {
      @has_ended = true
    }
  }

  @cutter.finish()
}

fn read_pieces(file: cli.FileOrDash) -> Reading {
  input = Input { reader: io.reader_or_stdin(file.path()), cutter: Cutter() }
  (reading, _) = cores.fold_stream(
    input,
    Input.next_piece,
    :in_order,
    Reading(),
    piece => piece.read(),
    Reading.append,
  )
  reading
}

fn read_timbers(file: cli.FileOrDash) -> Timbers {
  reading = read_pieces(file) catch e { fail Failure.read_failed("{e}") }
  reading.finish() catch mistake {
    fail Failure.bad_input("{file.text()}:{mistake.line_number}: {mistake.problem.message()}")
  }
}

// Each of the two ways of dating prints its own report, unless the list replaces them.
fn date(files: Files, options: DateOptions) {
  all = read_all(files, options)
  reporter = Reporter(all.chronologies, options.min_overlap)
  Kept { findings, dates } = date_alone(all, reporter, options)
  final_dates = if options.together {
    date_together(all, findings, reporter, options)
  } else {
    dates
  }

  if options.list {
    print(report.list(all.beams.range(0, all.beams.count), final_dates))
  }
}

fn read_all(files: Files, options: DateOptions) -> Timbers {
  var all = Timbers {}
  for file in files { all.append(read_timbers(file)) }
  if all.beams.count == 0 { fail Failure.bad_input("the files hold no beam to date") }
  if all.chronologies.is_empty() { fail Failure.bad_input("the files hold no chronology") }
  if options.together and all.beams.count > max_beams {
    fail Failure.bad_input(
      "--together takes at most {max_beams} beams, and the files hold {all.beams.count.with_commas()}"
    )
  }

  all
}

locked port Jobs = Turns

// Dates each beam on its own, on all the cores.
fn date_alone(all: Timbers, reporter: Reporter, options: DateOptions) -> Kept {
  archive = Archive(all.chronologies, all.beams.ring_counts.keys(), options.min_overlap)
  with Jobs = Turns(all.beams.count) {
    workers = min(cores.count(), all.beams.count.ceil_div(team_size)).clamp(1, cores.most_threads)
    cores.each(workers, _ => work(all.beams, archive, reporter, options))
    if not options.list { print(report.last_line(Jobs.clear_count(), all.beams.count)) }
    Jobs.take_kept()
  }
}

// Does jobs and prints their reports, until none are left.
fn work(all: PackedBeams, archive: Archive, reporter: Reporter, options: DateOptions) {
  var survey = Survey()
  loop {
    var job = Jobs.deal() else return
    do_job(all, archive, reporter, options, edit survey, edit job)
    var due = Jobs.hand_in(job)
    while due.take() is some(next) {
      if not options.list { print(next.excerpt.bytes) }
      due = Jobs.printed(next)
    }
  }
}

const usual_report_bytes = 600

fn do_job(
  all: PackedBeams,
  archive: Archive,
  reporter: Reporter,
  options: DateOptions,
  edit survey: Survey,
  edit job: Job,
) {
  // Each of the job's beams is reported once, in order, with its own name, outer rings and finding.
  claim Reporter.add_beam.calls.size == if options.list { 0 } else { job.to - job.from }
  claim job.from == old job.from and job.to == old job.to
  claim before Reporter.add_beam(_, _, name, rings, outer, finding) {
    at = Reporter.add_beam.calls.size
    all.originals.get(old job.from + at) is some(beam)
      and name == beam.name
      and rings == beam.widths.size
      and outer == beam.outer
      and any Archive.date(_, dated, _) returned findings {
        at < dated.size == findings.size
          and identical(dated[at].original, beam)
          and identical(findings[at], finding)
      }
  }

  // The groups go by the very findings that were reported.
  claim if options.together {
    any Archive.date(_, _, _) returned findings { identical(job.kept.findings, findings) }
  }

  beams = all.range(job.from, job.to)
  found = archive.date(beams, edit survey)
  if options.list {
    job.kept.dates =
      List.filled_by(found.size, at => settling.date_alone(found[at], beams[at].outer))
  } else {
    job.excerpt.bytes.reserve(usual_report_bytes * beams.size)
    for at, finding in found {
      reporter.add_beam(edit job.excerpt, beams[at].name, beams[at].rings, beams[at].outer, finding)
    }
  }

  if options.together { job.kept.findings = found }
}

// Dates the beams in groups, and returns each one's final date. `own` has what each got alone.
fn date_together(
  all: Timbers,
  take own: List<Finding>,
  reporter: Reporter,
  options: DateOptions,
) -> List<Date?> {
  beams = all.beams.range(0, all.beams.count)
  barn = together.date(beams, own, all.chronologies, options.min_overlap)
  dates = settling.final_dates(barn, beams.map(beam => beam.outer))
  if not options.list { print(reporter.groups(barn, beams, dates)) }
  dates
}

fn print(output: [u8]) {
  io.write_stdout(output) catch e {
    if e.reason is :closed { fail Failure.reader_left }
    fail Failure.write_failed("the output is incomplete: {e.text()}")
  }
}

fn run(command: Command) {
  match command {
    :date(files, options) => date(files, options)
    :sample(size) =>
      print(sample.make(size.seed, size.beams, size.chronologies, size.years).file_text())
  }
}

// Prints the message on standard error, with any control characters escaped, and returns the code.
fn report_error(exit_code: u8, message: Str) -> u8 {
  io.report(exit_code, "beam-dater: {system.unquoted_line(message)}")
}

fn main() -> u8 {
  command = cli.read<Command>("beam-dater") catch e { return cli.report(e) }
  run(command) catch failure {
    return match failure {
      :bad_input(message) => report_error(1, message)
      :read_failed(message) => report_error(2, message)
      :write_failed(message) => report_error(3, message)
      :reader_left => 141  // Quietly, as other tools do after `| head`.
    }
  }

  0
}
