// The plain version of making groups, which follows README.md's steps and tries every fit afresh, a
// year at a time. It shares only the formulas for luck with the program.
import ./confidence { Rhythm }
import ./plain
import ./ranks

// Each member is a beam and its first ring, and each beam that's left out has the ring in doubt.
pub data Group { members: List<(Int, Int)>, mean: List<F64>, left_out: List<(Int, Int)> }

// A match that's clear unless `slip` names a ring.
data Match { shift: Int, t_value: F64, slip: Int? }

fn match_of(beam: [F64], target: [F64], min_overlap: Int, beam_count: Int) -> Match? {
  scores = plain.scores(beam, target, min_overlap - 4).sorted_by(score => -score.t_value)
  best = try scores.first()
  if scores.get(1) is some(next) and best.t_value - next.t_value < max(1.0, best.t_value / 5.0) {
    return none
  }

  by_rank = ranks.agreement(
    beam[max(-best.shift, 0)..][..best.pairs],
    target[max(best.shift, 0)..][..best.pairs].map(index => F32(index)),
  )
  worth = confidence.independent_pairs(best.pairs, Rhythm(beam), Rhythm(target))
  luck = confidence.luck(min(best.correlation, by_rank), worth, scores.size * beam_count)
  if luck > 0.01 { return none }

  var slip: Int? = none
  if plain.best_move(beam, target, best.shift) is some(move)
      and move.t_value >= best.t_value + 1.0 {
    slip = move.oldest + 3
  } else if plain.rests_on_jumps(beam, target, best.shift) {
    return none
  }

  Match { shift: best.shift, t_value: best.t_value, slip }
}

// Each beam is paired with where it starts, which may be before 0.
fn group_of(beams: [List<F64>], starts: [(Int, Int)]) -> Group {
  oldest = starts.map(((_, start)) => start).min() else 0
  var mean = List<F64>()
  loop {
    values = starts.filter_map(((beam, start)) => beams[beam].get(oldest + mean.size - start))
    if values.is_empty() { break }
    mean.push((values.sum() / F64(values.size)).round())
  }

  members = starts.map(((beam, start)) => (beam, start - oldest + 1)).sorted()
  Group { members, mean, left_out: [] }
}

pub fn groups(beams: [List<F64>], take free: List<Int>, min_overlap: Int) -> List<Group> {
  var made = List<Group>()
  loop {
    var starts = List<(Int, Int)>(), highest = 0.0
    for earlier in free {
      for later in free.filter(beam => beam > earlier) {
        found = match_of(beams[later], beams[earlier], min_overlap, beams.size) else continue
        if found.slip is none and found.t_value > highest {
          starts = [(earlier, 0), (later, found.shift)]
          highest = found.t_value
        }
      }
    }

    if starts.is_empty() { return made }
    made.push(grown(beams, starts, edit free, min_overlap))
  }
}

fn grown(
  beams: [List<F64>],
  starts: [(Int, Int)],
  edit free: List<Int>,
  min_overlap: Int,
) -> Group {
  var group = group_of(beams, starts), joiner: (Int, Int)? = none, highest = 0.0
  free.retain(beam => not starts.any(((member, _)) => member == beam))
  for beam in free {
    found = match_of(beams[beam], group.mean, min_overlap, beams.size) else continue
    if found.slip is some(ring) {
      group.left_out.push((beam, ring))
    } else if found.t_value > highest {
      joiner = (beam, found.shift + 1)
      highest = found.t_value
    }
  }

  if joiner is some(next) {
    grown(beams, group.members + [next], edit free, min_overlap)
  } else {
    group
  }
}
