// Deals out batches of beams to the cores, and puts their reports back in order. No core ever waits
// for another: a report that's early is left here for whichever core prints the one before it.
import ./report { Part }
import ./rough { team_size }

const largest_batch = 256

// A range of beams, and the report on them.
pub data Job { from: Size, to: Size, part: Part }

pub port type Turns {
  beams: Size,
  dealt: Size = 0,
  done: Size = 0,                 // How many beams have been printed.
  early: Map<Size, Job> = Map(),  // By their first beams.
  spare: List<List<u8>> = [],     // Printed buffers. Using them again keeps the heap small.
  clear: Int = 0,
}
  claim @dealt <= @beams
  // No report is left waiting when its turn has come.
  claim every from, job in @early { job.from == from and from != @done }

pub fn Turns.new(beams: Size) -> Turns { Turns { beams } }

// Returns a job whose report is still empty. Large batches make better teams, and
// small ones at the end keep every core busy.
pub fn Turns.deal(edit self) -> Job? {
  // The jobs follow one another with no gap or overlap, until every beam has been dealt.
  claim if result is some(job) {
    old @dealt == job.from < job.to == @dealt
  } else {
    old @dealt == @dealt == @beams
  }

  claim @done == old @done and identical(@early, old @early)

  left = @beams - @dealt
  if left == 0 { return none }
  from = @dealt
  @dealt += min((left / 8).clamp(1, largest_batch).round_up(team_size), left)
  Job { from, to: @dealt, part: Part { bytes: @spare.pop() else [] } }
}

// If this returns a report, the caller has to print it, and then pass it to `printed`.
pub fn Turns.hand_in(edit self, take job: Job) -> Job? {
  // A report is returned only if it's the next to print, and otherwise it's kept with the others.
  claim if result is some(due) {
    due == old job and due.from == @done
  } else {
    @early.get(old job.from) == old job
  }

  claim every from: Size {
    from == old job.from or @early.get(from) == (old @early).get(from)
  }

  claim @done == old @done and @dealt == old @dealt

  if job.from == @done { return job }
  @early[job.from] = job
  none
}

// If this returns another report, the caller has to do the same with that.
pub fn Turns.printed(edit self, take job: Job) -> Job? {
  require job.from == @done
  claim @done == old job.to and @dealt == old @dealt
  claim result == (old @early).get(@done) and if result is some(due) { due.from == @done }
  claim every from: Size { from == @done or @early.get(from) == (old @early).get(from) }

  Job { to, part, .. } = take job
  @clear += part.clear
  var bytes = take part.bytes
  bytes.clear()
  @spare.push(bytes)

  @done = to
  @early.swap_remove(to)
}

// How many beams were clearly dated. A report that lost one mustn't end as if it were whole.
pub fn Turns.clear_count(self) -> Int {
  require @done == @beams

  @clear
}
