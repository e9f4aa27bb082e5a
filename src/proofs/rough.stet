// What the 8-bit sums hold at each stage, in exact arithmetic.
part of rough

// The sum of one term's products over this many steps, for the group that begins at `shift`.
spec fn term_sum(team: Team, strip: Strip, term: Int, member: Int, shift: Int, steps: Int) -> Int {
  claim result.abs() <= max(steps, 0) * largest_step

  if steps <= 0 { return 0 }
  term_sum(team, strip, term, member, shift, steps - 1)
    + step_sum(team, strip, term, member, shift, steps - 1)
}

spec fn step_sum(team: Team, strip: Strip, term: Int, member: Int, shift: Int, step: Int) -> Int {
  opaque

  claim result.abs() <= largest_step

  members = team.steps.get(term * team.steps_each + step) else return 0
  at = term * strip.stride + shift + step_size * step
  if not (0 <= member < team_size and 0 <= at <= strip.bytes.size - 4) { return 0 }
  dot_of_four(strip.bytes, at, members[member])
}

spec fn dot_of_four(years: [u8], at: Int, rings: [i8; 4]) -> Int {
  require 0 <= at <= years.size - 4
  claim result.abs() <= largest_step

  Int(years[at]) * rings[0]
    + Int(years[at + 1]) * rings[1]
    + Int(years[at + 2]) * rings[2]
    + Int(years[at + 3]) * rings[3]
}

spec fn is_within<rows>(sums: Tile<rows>, limit: Int) -> Bool {
  every member in 0..team_size {
    every row in 0..rows {
      every lane in 0..lanes { Int(sums[member][row][lane]).abs() <= limit }
    }
  }
}

// Whether the step has been added to just the rows that come before this one of this member.
spec fn has_stepped<rows>(
  before: Tile<rows>,
  now: Tile<rows>,
  step: Step,
  years: Years<rows>,
  next_member: Int,
  next_row: Int,
) -> Bool {
  every member in 0..team_size {
    every row in 0..rows {
      every lane in 0..lanes {
        is_done = member < next_member or (member == next_member and row < next_row)
        added = if is_done { dot_of_four(years[row], 4 * lane, step[member]) } else { 0 }
        now[member][row][lane] == before[member][row][lane] + added
      }
    }
  }
}

spec fn has_added<rows>(
  before: Tile<rows>,
  now: Tile<rows>,
  team: Team,
  strip: Strip,
  first: Int,
  term: Int,
  steps: Int,
) -> Bool {
  every member in 0..team_size {
    every row in 0..rows {
      every lane in 0..lanes {
        shift = first + row_size * row + group_size * lane
        now[member][row][lane]
          == before[member][row][lane] + term_sum(team, strip, term, member, shift, steps)
      }
    }
  }
}

// Whether a tile holds the sums of two terms, for the rows of shifts from `first` on.
spec fn holds_terms(
  tile: Tile<tile_rows>,
  rows: Int,
  team: Team,
  strip: Strip,
  first: Int,
  one: Int,
  other: Int,
) -> Bool {
  rows <= tile_rows and every member in 0..team_size {
    every row in 0..rows {
      every lane in 0..lanes {
        shift = first + row_size * row + group_size * lane
        tile[member][row][lane]
          == term_sum(team, strip, one, member, shift, team.steps_each)
            + term_sum(team, strip, other, member, shift, team.steps_each)
      }
    }
  }
}

// The late sums have only the shared term so far.
spec fn is_begun(part: Part, number: Int, rows: Int, team: Team, strip: Strip, first: Int) -> Bool {
  holds_terms(part.early, rows, team, strip, first, 3 * number, 3 * number + 1)
    and every member in 0..team_size {
      every row in 0..rows {
        every lane in 0..lanes {
          shift = first + row_size * row + group_size * lane
          part.late[member][row][lane]
            == term_sum(team, strip, 3 * number, member, shift, team.steps_each)
        }
      }
    }
}

spec fn are_summed(parts: [Part], rows: Int, team: Team, strip: Strip, first: Int) -> Bool {
  every number, part in parts {
    holds_terms(part.early, rows, team, strip, first, 3 * number, 3 * number + 1)
      and holds_terms(part.late, rows, team, strip, first, 3 * number, 3 * number + 2)
  }
}

spec fn are_small(parts: [Part], member: Int, row: Int, lane: Int) -> Bool {
  0 <= member < team_size and 0 <= row < tile_rows and 0 <= lane < lanes and every part in parts {
    Int(part.early[member][row][lane]).abs() <= 2 * largest_term_sum
      and Int(part.late[member][row][lane]).abs() <= 2 * largest_term_sum
  }
}
