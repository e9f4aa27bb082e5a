// Deals out batches of beams to the cores, and puts their reports back in order. No core ever waits
// for another: a report that's early is left here for whichever core prints the one before it.
import ./report { Part }
import ./rough { team_size }

const largest_batch = 256

// A range of beams, and the report on them.
pub data Job { from: Size, to: Size, part: Part }

pub port type Turns {
  beams: Size,
  dealt: Size = 0,
  // Where the next batch to print begins. It's none while a core is printing.
  next: Size? = 0,
  early: Map<Size, Job> = Map(),  // By their first beams.
  spare: List<List<u8>> = [],     // Printed buffers. Using them again keeps the heap small.
  clear: Int = 0,
}

pub fn Turns.new(beams: Size) -> Turns { Turns { beams } }

// Returns a job whose report is still empty. Large batches make better teams, and
// small ones at the end keep every core busy.
pub fn Turns.deal(edit self) -> Job? {
  left = @beams - @dealt
  if left == 0 { return none }
  from = @dealt
  @dealt += min((left / 8).clamp(1, largest_batch).round_up(team_size), left)
  Job { from, to: @dealt, part: Part { bytes: @spare.pop() else [] } }
}

// If this returns a report, the caller has to print it, and then pass it to `printed`.
pub fn Turns.hand_in(edit self, take job: Job) -> Job? {
  if @next == job.from {
    @next = none
    return job
  }

  @early[job.from] = job
  none
}

// If this returns another report, the caller has to do the same with that.
pub fn Turns.printed(edit self, take job: Job) -> Job? {
  Job { to, part, .. } = take job
  @clear += part.clear
  var bytes = take part.bytes
  bytes.clear()
  @spare.push(bytes)

  following = @early.swap_remove(to)
  if following is none { @next = to }
  following
}

// How many of the printed beams were clearly dated.
pub fn Turns.clear_count(self) -> Int { @clear }
