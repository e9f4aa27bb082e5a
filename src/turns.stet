// Deals out batches of beams to the cores, and puts what comes of them back in order. No
// core ever waits for another: a job that's early is left here for whichever prints the one before.
import ./dating { Finding }
import ./report { Excerpt }
import ./rough { team_size }
import ./settling { Date }

// This many beams have enough of each size to make good teams, and their report is still small.
const largest_batch = 256

// What later steps need to know about some beams, in their order. Each list is left empty unless an
// option needs it, so that a long report takes little memory.
pub data Kept {
  findings: List<Finding> = [],  // For `--together`.
  dates: List<Date?> = [],       // For `--list`.
}

// A range of beams, and the report on them, which is empty if a list replaces it.
pub data Job { from: Size, to: Size, excerpt: Excerpt, kept: Kept = Kept {} }

pub port type Turns {
  beams: Size,
  dealt: Size = 0,
  done: Size = 0,                 // How many beams have been printed.
  early: Map<Size, Job> = Map(),  // By their first beams.
  spare: List<List<u8>> = [],     // Printed buffers. Using them again keeps the heap small.
  clear: Int = 0,
  kept: Kept = Kept {},  // From the jobs that have been printed.
}
  claim @dealt <= @beams
  // No report is left waiting when its turn has come.
  claim every from, job in @early { job.from == from and from != @done }

pub fn Turns.new(beams: Size) -> Turns { Turns { beams } }

// Returns a job whose report is still empty. Large batches make better teams, and
// small ones at the end keep every core busy, so each takes an eighth of the beams that are left.
pub fn Turns.deal(edit self) -> Job? {
  // The jobs follow one another with no gap or overlap, until every beam has been dealt.
  claim if result is some(job) {
    old @dealt == job.from < job.to == @dealt
  } else {
    old @dealt == @dealt == @beams
  }

  claim @done == old @done and identical(@early, old @early)

  left = @beams - @dealt
  if left == 0 { return none }
  from = @dealt
  @dealt += min((left / 8).clamp(1, largest_batch).round_up(team_size), left)
  Job { from, to: @dealt, excerpt: Excerpt { bytes: @spare.pop() else [] } }
}

// If this returns a report, the caller has to print it, and then pass it to `printed`.
pub fn Turns.hand_in(edit self, take job: Job) -> Job? {
  // A report is returned only if it's the next to print, and otherwise it's kept with the others.
  claim if result is some(due) {
    identical(due, old job) and due.from == @done
  } else {
    @early.get(old job.from) is some(waiting) and identical(waiting, old job)
  }

  claim every from: Size {
    from == old job.from or identical(@early.get(from), (old @early).get(from))
  }

  claim @done == old @done and @dealt == old @dealt

  if job.from == @done { return job }
  @early[job.from] = job
  none
}

// If this returns another report, the caller has to do the same with that.
pub fn Turns.printed(edit self, take job: Job) -> Job? {
  require job.from == @done
  claim @done == old job.to and @dealt == old @dealt
  claim identical(@kept.findings, old @kept.findings + old job.kept.findings)
  claim @kept.dates == old @kept.dates + old job.kept.dates
  claim identical(result, (old @early).get(@done)) and if result is some(due) { due.from == @done }
  claim every from: Size {
    from == @done or identical(@early.get(from), (old @early).get(from))
  }

  Job { to, excerpt, kept, .. } = take job
  @kept.findings.append(take kept.findings)
  @kept.dates.append(take kept.dates)
  @clear += excerpt.clear
  var bytes = take excerpt.bytes
  bytes.clear()
  @spare.push(bytes)

  @done = to
  @early.swap_remove(to)
}

// How many beams were clearly dated. A report that lost one mustn't end as if it were whole.
pub fn Turns.clear_count(self) -> Int {
  require @done == @beams

  @clear
}

pub fn Turns.take_kept(edit self) -> Kept {
  require @done == @beams

  replace(edit @kept, Kept {})
}
