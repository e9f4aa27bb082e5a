// The command line. Only this module reads files or prints.
import cli
import cores
import io
import system
import ./dating { Archive, Finding, MinOverlap }
import ./listing
import ./packing { PackedBeams }
import ./pieces { Cutter, Piece, Reading }
import ./report { Part, Reporter }
import ./rough { team_size }
import ./sample { BeamCount, ChronologyCount, YearCount }
import ./screen { Survey }
import ./settling
import ./timbers { Timbers }
import ./together { max_beams }
import ./turns { Job, Turns }

// Dates old timbers by matching their ring widths against regional chronologies.
type Command =
  // date the files' beams against their chronologies
  | date(files: Files, DateOptions)
  | sample(SampleOptions)  // print made-up beams and chronologies, with their true dates

type Files = List<cli.FileOrDash> where it.size > 0

data DateOptions {
  min_overlap: MinOverlap = 50,  // the fewest rings that a beam has to share with a chronology
  together: Bool,  // also date groups of beams that fit one another, for up to 200 beams
  list: Bool,  // print each beam's felling year, oldest first, in place of the report
}

data SampleOptions {
  beams: BeamCount = 6,               // how many beams to make
  chronologies: ChronologyCount = 3,  // how many chronologies to make
  years: YearCount = 600,             // how long each chronology is
  seed: Int = 1,                      // another seed gives other timbers
}

Command is cli.Cli
DateOptions is cli.Cli
SampleOptions is cli.Cli

// The ways that a run can fail. A Text is the message for the user.
type Failure = bad_input(Text) | read_failed(Text) | write_failed(Text) | reader_left

type Input { reader: io.Reader, cutter: Cutter, has_ended: Bool = false }

fn Input.next_piece(edit self) -> Piece? {
  while not @has_ended {
    if @reader.next() is some(chunk) {
      if @cutter.add(chunk) is some(piece) { return piece }
    } else {
      @has_ended = true
    }
  }

  @cutter.finish()
}

fn read_pieces(file: cli.FileOrDash) -> Reading {
  input = Input { reader: io.reader_or_stdin(file.path()), cutter: Cutter() }
  (reading, _) = cores.fold_stream(
    input,
    Input.next_piece,
    :in_order,
    Reading(),
    piece => piece.read(),
    Reading.append,
  )
  reading
}

fn read_timbers(file: cli.FileOrDash) -> Timbers {
  reading = read_pieces(file) catch e { fail Failure.read_failed("{e}") }
  reading.finish() catch mistake {
    fail Failure.bad_input("{file.text()}:{mistake.line_number}: {mistake.problem.message()}")
  }
}

fn date(files: Files, options: DateOptions) {
  min_overlap = options.min_overlap
  var all = Timbers {}
  for file in files { all.append(read_timbers(file)) }
  if all.beams.count == 0 { fail Failure.bad_input("the files hold no beam to date") }
  if all.chronologies.is_empty() { fail Failure.bad_input("the files hold no chronology") }
  if options.together and all.beams.count > max_beams {
    fail Failure.bad_input(
      "--together takes at most {max_beams} beams, and the files hold {all.beams.count.with_commas()}"
    )
  }

  archive = Archive(all.chronologies, all.beams.ring_counts.keys(), min_overlap)
  if options.list { return print(list_fellings(all, archive, options)) }
  reporter = Reporter(all.chronologies, min_overlap)
  if options.together { return date_together(all, archive, reporter, min_overlap) }
  with Jobs = Turns(all.beams.count) {
    workers = min(cores.count(), all.beams.count.ceil_div(team_size)).clamp(1, cores.most_threads)
    cores.each(workers, _ => work(all.beams, archive, reporter))
    print(report.last_line(Jobs.clear_count(), all.beams.count))
  }
}

// The beams are one batch, so that the groups go by the very findings that were printed.
fn date_together(all: Timbers, archive: Archive, reporter: Reporter, min_overlap: MinOverlap) {
  count = all.beams.count
  var job = Job { from: 0, to: count, part: Part {} }, survey = Survey()
  own = write_reports(all.beams, archive, reporter, edit survey, edit job)
  print(concat([job.part.bytes, report.last_line(job.part.clear, count)]))

  beams = all.beams.range(0, count)
  print(reporter.groups(together.date(beams, own, all.chronologies, min_overlap), beams))
}

fn list_fellings(all: Timbers, archive: Archive, options: DateOptions) -> List<u8> {
  beams = all.beams.range(0, all.beams.count)
  if not options.together {
    return report.list(beams, listing.dates_alone(beams, archive))
  }

  var survey = Survey()
  own = archive.date(beams, edit survey)
  barn = together.date(beams, own, all.chronologies, options.min_overlap)
  report.list(beams, settling.final_dates(barn, beams.map(beam => beam.outer)))
}

locked port Jobs = Turns

const usual_report_bytes = 600

// Dates beams and prints their reports, until none are left.
fn work(all: PackedBeams, archive: Archive, reporter: Reporter) {
  var survey = Survey()
  loop {
    var job = Jobs.deal() else return
    _ = write_reports(all, archive, reporter, edit survey, edit job)
    var due = Jobs.hand_in(job)
    while due.take() is some(next) {
      print(next.part.bytes)
      due = Jobs.printed(next)
    }
  }
}

// Returns the findings that it reported.
fn write_reports(
  all: PackedBeams,
  archive: Archive,
  reporter: Reporter,
  edit survey: Survey,
  edit job: Job,
) -> List<Finding> {
  // Each of the job's beams is reported once, in order, with its own name, outer rings and finding.
  claim Reporter.add_beam.calls.size == job.to - job.from
    and job.from == old job.from
    and job.to == old job.to
  claim before Reporter.add_beam(_, _, name, rings, outer, finding) {
    at = Reporter.add_beam.calls.size
    all.originals.get(old job.from + at) is some(beam)
      and name == beam.name
      and rings == beam.widths.size
      and outer == beam.outer
      and any Archive.date(_, dated, _) returned findings {
        at < dated.size == findings.size
          and identical(dated[at].original, beam)
          and identical(findings[at], finding)
      }
  }

  beams = all.range(job.from, job.to)
  job.part.bytes.reserve(usual_report_bytes * beams.size)
  found = archive.date(beams, edit survey)
  for at, finding in found {
    reporter.add_beam(edit job.part, beams[at].name, beams[at].rings, beams[at].outer, finding)
  }

  found
}

fn print(output: [u8]) {
  io.write_stdout(output) catch e {
    if e.reason is :closed { fail Failure.reader_left }
    fail Failure.write_failed("the output is incomplete: {e.text()}")
  }
}

fn run(command: Command) {
  match command {
    :date(files, options) => date(files, options)
    :sample(size) =>
      print(sample.make(size.seed, size.beams, size.chronologies, size.years).file_text())
  }
}

// Prints the message on standard error, with any control characters escaped, and returns the code.
fn report_error(exit_code: u8, message: Str) -> u8 {
  io.report(exit_code, "beam-dater: {system.unquoted_line(message)}")
}

fn main() -> u8 {
  command = cli.read<Command>("beam-dater") catch e { return cli.report(e) }
  run(command) catch failure {
    return match failure {
      :bad_input(message) => report_error(1, message)
      :read_failed(message) => report_error(2, message)
      :write_failed(message) => report_error(3, message)
      :reader_left => 141  // Quietly, as other tools do after `| head`.
    }
  }

  0
}
