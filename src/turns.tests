import ./findings { scored, settled }

type Worker = Int where 0 <= it < 4
type State = idle | dating(Job) | printing(Job)

fn kept_for(from: Int, to: Int) -> Kept {
  Kept {
    findings: List.filled_by(to - from, at => scored(:clear, from + at)),
    dates: List.filled_by(to - from, at => settled(from + at)),
  }
}

// Takes a worker's next step, as main does.
fn step(edit turns: Turns, take state: State, edit printed: List<Int>) -> State {
  due = match take state {
    :idle => {
      var job = turns.deal() else return :idle
      expect job.excerpt.bytes.is_empty()
      job.excerpt = Excerpt { bytes: [1], clear: job.to - job.from }
      job.kept = kept_for(job.from, job.to)
      return :dating(job)
    }
    :dating(job) => turns.hand_in(job)
    :printing(job) => {
      for beam in job.from..job.to { printed.push(beam) }
      turns.printed(job)
    }
  }

  if take due is some(job) { :printing(job) } else { :idle }
}

test "however the cores interleave, each beam is printed and kept once and in order" (
  size: u16,
  order: List<Worker>,
) {
  beams = size % 2500
  var turns = Turns(beams), states = List.filled_by(4, _ => State.idle), printed = List<Int>()
  for worker in order + List.filled_by(480, turn => Worker(turn % 4)) {
    states[worker] = step(edit turns, replace(edit states[worker], :idle), edit printed)
    expect states.count(state => state is :printing(_)) <= 1
  }

  expect states.all(state => state is :idle)
  expect printed == List.filled_by(beams, at => at)
  expect turns.clear_count() == beams
  expect turns.take_kept() == kept_for(0, beams)
}
