// What the 8-bit sums hold at each stage, in exact arithmetic.
part of rough

// The sum of one term's products over this many steps, for the quad that begins at `shift`.
spec fn term_sum(team: Team, strip: Strip, term: Int, member: Int, shift: Int, steps: Int) -> Int {
  claim result.abs() <= max(steps, 0) * largest_step

  if steps <= 0 { return 0 }
  term_sum(team, strip, term, member, shift, steps - 1)
    + step_sum(team, strip, term, member, shift, steps - 1)
}

spec fn step_sum(team: Team, strip: Strip, term: Int, member: Int, shift: Int, step: Int) -> Int {
  opaque

  claim result.abs() <= largest_step

  members = team.steps.get(term * team.steps_each + step) else return 0
  at = term * strip.stride + shift + step_size * step
  if not (0 <= member < team_size and 0 <= at <= strip.bytes.size - 4) { return 0 }
  dot_of_four(strip.bytes, at, members[member])
}

spec fn dot_of_four(years: [u8], at: Int, rings: [i8; 4]) -> Int {
  require 0 <= at <= years.size - 4
  claim result.abs() <= largest_step

  Int(years[at]) * rings[0]
    + Int(years[at + 1]) * rings[1]
    + Int(years[at + 2]) * rings[2]
    + Int(years[at + 3]) * rings[3]
}

spec fn is_within<rows>(sums: Tile<rows>, limit: Int) -> Bool {
  every member in 0..team_size {
    every row in 0..rows {
      every lane in 0..lanes { Int(sums[member][row][lane]).abs() <= limit }
    }
  }
}

// Whether the step has been added to just the rows that come before this one of this member.
spec fn has_stepped<rows>(
  before: Tile<rows>,
  now: Tile<rows>,
  step: Step,
  years: Years<rows>,
  next_member: Int,
  next_row: Int,
) -> Bool {
  every member in 0..team_size {
    every row in 0..rows {
      every lane in 0..lanes {
        is_done = member < next_member or (member == next_member and row < next_row)
        added = if is_done { dot_of_four(years[row], 4 * lane, step[member]) } else { 0 }
        now[member][row][lane] == before[member][row][lane] + added
      }
    }
  }
}

spec fn has_added<rows>(
  before: Tile<rows>,
  now: Tile<rows>,
  team: Team,
  strip: Strip,
  first: Int,
  term: Int,
  steps: Int,
) -> Bool {
  every member in 0..team_size {
    every row in 0..rows {
      every lane in 0..lanes {
        shift = first + row_size * row + quad_size * lane
        now[member][row][lane]
          == before[member][row][lane] + term_sum(team, strip, term, member, shift, steps)
      }
    }
  }
}

// Whether a tile holds the sums of two terms, for the rows of shifts from `first` on.
spec fn holds_terms(
  tile: Tile<tile_rows>,
  rows: Int,
  team: Team,
  strip: Strip,
  first: Int,
  one: Int,
  other: Int,
) -> Bool {
  rows <= tile_rows and every member in 0..team_size {
    every row in 0..rows {
      every lane in 0..lanes {
        shift = first + row_size * row + quad_size * lane
        tile[member][row][lane]
          == term_sum(team, strip, one, member, shift, team.steps_each)
            + term_sum(team, strip, other, member, shift, team.steps_each)
      }
    }
  }
}

// The late sums have only the shared term so far.
spec fn is_begun(part: Part, number: Int, rows: Int, team: Team, strip: Strip, first: Int) -> Bool {
  holds_terms(part.early, rows, team, strip, first, 3 * number, 3 * number + 1)
    and every member in 0..team_size {
      every row in 0..rows {
        every lane in 0..lanes {
          shift = first + row_size * row + quad_size * lane
          part.late[member][row][lane]
            == term_sum(team, strip, 3 * number, member, shift, team.steps_each)
        }
      }
    }
}

spec fn are_summed(parts: [Part], rows: Int, team: Team, strip: Strip, first: Int) -> Bool {
  every number, part in parts {
    holds_terms(part.early, rows, team, strip, first, 3 * number, 3 * number + 1)
      and holds_terms(part.late, rows, team, strip, first, 3 * number, 3 * number + 2)
  }
}

spec fn are_small(parts: [Part], member: Int, row: Int, lane: Int) -> Bool {
  0 <= member < team_size and 0 <= row < tile_rows and 0 <= lane < lanes and every part in parts {
    Int(part.early[member][row][lane]).abs() <= 2 * largest_term_sum
      and Int(part.late[member][row][lane]).abs() <= 2 * largest_term_sum
  }
}

// The sum at one shift of the quad that begins at `shift`, by Karatsuba's identity.
spec fn combined(team: Team, strip: Strip, member: Int, shift: Int, at: Int) -> Int {
  require 0 <= member < team_size, 0 <= at < quad_size

  team.offsets[member][at] + match at {
    0 => two_terms(team, strip, member, shift, 0, 1) + two_terms(team, strip, member, shift, 3, 4)
    1 => two_terms(team, strip, member, shift, 6, 7) - two_terms(team, strip, member, shift, 0, 1)
    2 => -two_terms(team, strip, member, shift, 0, 2) - two_terms(team, strip, member, shift, 3, 5)
    else =>
      two_terms(team, strip, member, shift, 0, 2) - two_terms(team, strip, member, shift, 6, 8)
  }
}

spec fn two_terms(team: Team, strip: Strip, member: Int, shift: Int, one: Int, other: Int) -> Int {
  term_sum(team, strip, one, member, shift, team.steps_each)
    + term_sum(team, strip, other, member, shift, team.steps_each)
}

// A beam's term for its four items from `4 * four` on.
spec fn beam_term(rings: [i32], term: Int, four: Int) -> Int {
  opaque

  (a, b) = (item_at(rings, 4 * four), item_at(rings, 4 * four + 1))
  (c, d) = (item_at(rings, 4 * four + 2), item_at(rings, 4 * four + 3))
  match term {
    0 => d - c - b + a
    1 => b - a
    2 => c - d
    3 => c - a
    4 => a
    5 => -c
    6 => d - b
    7 => b
    else => -d
  }
}

// A chronology's term for its seven items from `4 * quad` on.
spec fn year_term(years: [i32], term: Int, quad: Int) -> Int {
  opaque

  at = 4 * quad
  bias + item_at(years, at + 3) + match term {
    0 => 0
    1 => item_at(years, at + 1)
    2 => item_at(years, at + 5)
    3 => item_at(years, at + 2)
    4 => item_at(years, at) + item_at(years, at + 1) + item_at(years, at + 2)
    5 => item_at(years, at + 2) + item_at(years, at + 4) + item_at(years, at + 5)
    6 => item_at(years, at + 4)
    7 => item_at(years, at + 1) + item_at(years, at + 2) + item_at(years, at + 4)
    else => item_at(years, at + 4) + item_at(years, at + 5) + item_at(years, at + 6)
  }
}

// Whether a strip's four bytes for this term and quad hold the terms of the quads from it on.
spec fn has_year_terms(bytes: [u8], stride: Int, years: [i32], term: Int, quad: Int) -> Bool {
  every k in 0..4 {
    if 4 * (quad + k) < stride {
      bytes.get(term * stride + 4 * quad + k) is some(byte)
        and byte == year_term(years, term, quad + k)
    }
  }
}

// The same for a word that's about to be stored there.
spec fn is_word_for(word: u32, stride: Int, years: [i32], term: Int, quad: Int) -> Bool {
  every k in 0..4 {
    if 4 * (quad + k) < stride { word.le_bytes()[k] == year_term(years, term, quad + k) }
  }
}

// Whether a team's step for this term holds a member's multipliers.
spec fn has_beam_terms(
  steps: [Step],
  steps_each: Int,
  member: Int,
  rings: [i32],
  term: Int,
  step: Int,
) -> Bool {
  at = term * steps_each + step
  0 <= at < steps.size
    and 0 <= member < team_size
    and every k in 0..4 { steps[at][member][k] == beam_term(rings, term, 4 * step + k) }
}

// The total of every fourth item, from `first` on.
spec fn column_total(rings: [i32], first: Int, count: Int) -> Int {
  if count <= 0 { return 0 }
  column_total(rings, first, count - 1) + item_at(rings, first + 4 * (count - 1))
}

// The sum of one term's products, over this many fours of the beam's items.
spec fn term_products(rings: [i32], years: [i32], term: Int, quad: Int, fours: Int) -> Int {
  if fours <= 0 { return 0 }
  term_products(rings, years, term, quad, fours - 1)
    + term_product(rings, years, term, quad, fours - 1)
}

spec fn term_product(rings: [i32], years: [i32], term: Int, quad: Int, four: Int) -> Int {
  opaque

  beam_term(rings, term, four) * year_term(years, term, quad + four)
}

proof fn term_sum_is_products(
  team: Team,
  strip: Strip,
  term: Int,
  member: Int,
  quad: Int,
  steps: Int,
) {
  require 0 <= term < terms, 0 <= member < team.members.size, 0 <= steps <= team.steps_each
  require quad >= 0, 4 * quad + step_size * steps <= strip.stride

  spec rings = team.members[member].items
  claim term_sum(team, strip, term, member, 4 * quad, steps)
    == term_products(rings, strip.items, term, quad, 4 * steps)

  if steps > 0 {
    term_sum_is_products(team, strip, term, member, quad, steps - 1)
    step_sum_is_products(team, strip, term, member, quad, steps - 1)
  }
}

proof fn step_sum_is_products(
  team: Team,
  strip: Strip,
  term: Int,
  member: Int,
  quad: Int,
  step: Int,
) {
  require 0 <= term < terms, 0 <= member < team.members.size, 0 <= step < team.steps_each
  require quad >= 0, 4 * quad + step_size * (step + 1) <= strip.stride

  spec rings = team.members[member].items
  claim step_sum(team, strip, term, member, 4 * quad, step)
    == term_product(rings, strip.items, term, quad, 4 * step)
      + term_product(rings, strip.items, term, quad, 4 * step + 1)
      + term_product(rings, strip.items, term, quad, 4 * step + 2)
      + term_product(rings, strip.items, term, quad, 4 * step + 3)

  prove has_beam_terms(team.steps, team.steps_each, member, rings, term, step)
  prove has_year_terms(strip.bytes, strip.stride, strip.items, term, quad + 4 * step)
  unfold step_sum(team, strip, term, member, 4 * quad, step)
}

// How the nine terms' sums make up the sum at one of a quad's shifts.
spec fn karatsuba(at: Int, sum: fn(Int) -> Int) -> Int {
  match at {
    0 => sum(0) + sum(1) + sum(3) + sum(4)
    1 => sum(6) + sum(7) - sum(0) - sum(1)
    2 => -sum(0) - sum(2) - sum(3) - sum(5)
    else => sum(0) + sum(2) - sum(6) - sum(8)
  }
}

proof fn karatsuba_for_four(rings: [i32], years: [i32], quad: Int, four: Int, at: Int) {
  require 0 <= at < quad_size

  spec ring = 4 * four
  spec shift = 4 * quad + at
  claim karatsuba(at, term => term_product(rings, years, term, quad, four))
    == bias * item_at(rings, ring + 3 - at)
      + product(rings, years, shift, ring)
      + product(rings, years, shift, ring + 1)
      + product(rings, years, shift, ring + 2)
      + product(rings, years, shift, ring + 3)
}

proof fn karatsuba_for_all(rings: [i32], years: [i32], quad: Int, fours: Int, at: Int) {
  require 0 <= at < quad_size, fours >= 0
  claim karatsuba(at, term => term_products(rings, years, term, quad, fours))
    == bias * column_total(rings, 3 - at, fours) + products(rings, years, 4 * quad + at, 4 * fours)

  if fours > 0 {
    karatsuba_for_all(rings, years, quad, fours - 1, at)
    karatsuba_for_four(rings, years, quad, fours - 1, at)
  }
}

proof fn combined_is_plain(team: Team, strip: Strip, member: Int, quad: Int, at: Int) {
  require 0 <= member < team.members.size, 0 <= at < quad_size
  require quad >= 0, 4 * quad + step_size * team.steps_each <= strip.stride
  claim combined(team, strip, member, 4 * quad, at) == team.plain_sum(member, strip, 4 * quad + at)

  spec rings = team.members[member].items
  prove every term in 0..terms {
    term_sum(team, strip, term, member, 4 * quad, team.steps_each)
      == term_products(rings, strip.items, term, quad, 4 * team.steps_each)
  } by {
    term_sum_is_products(team, strip, term, member, quad, team.steps_each)
  }

  karatsuba_for_all(rings, strip.items, quad, 4 * team.steps_each, at)
}

// Whether just these steps of this member have changed, to hold `narrow`.
spec fn has_put(
  before: [Step],
  now: [Step],
  from: Int,
  count: Int,
  member: Int,
  narrow: [i8; lanes],
) -> Bool {
  now.size == before.size and count <= 4 and every at in 0..now.size {
    every each in 0..team_size {
      every k in 0..4 {
        is_new = each == member and from <= at < from + count
        now[at][each][k] == if is_new { narrow[4 * (at - from) + k] } else { before[at][each][k] }
      }
    }
  }
}

// Whether a member's steps before `first` are set, and four more for each term before `next_term`,
// and nothing else has changed.
spec fn has_set(
  before: [Step],
  now: [Step],
  steps_each: Int,
  member: Int,
  rings: [i32],
  first: Int,
  next_term: Int,
) -> Bool {
  before.size == now.size == terms * steps_each and every term in 0..terms {
    every step in 0..steps_each {
      is_set = step < first or (term < next_term and step < first + 4)
      has_set_step(before, now, steps_each, member, rings, term, step, is_set)
    }
  }
}

spec fn has_set_step(
  before: [Step],
  now: [Step],
  steps_each: Int,
  member: Int,
  rings: [i32],
  term: Int,
  step: Int,
  is_set: Bool,
) -> Bool {
  at = term * steps_each + step
  0 <= at < now.size == before.size and every each in 0..team_size {
    every k in 0..4 {
      now[at][each][k]
        == if each == member and is_set {
          beam_term(rings, term, 4 * step + k)
        } else {
          Int(before[at][each][k])
        }
    }
  }
}

proof fn one_more_term(
  start: [Step],
  before: [Step],
  now: [Step],
  steps_each: Int,
  member: Int,
  rings: [i32],
  first: Int,
  next: Int,
  narrow: [i8; lanes],
) {
  require 0 <= next < terms, 0 <= first <= steps_each
  require has_set(start, before, steps_each, member, rings, first, next)
  require has_put(
    before,
    now,
    next * steps_each + first,
    min(4, steps_each - first),
    member,
    narrow,
  )
  require every lane in 0..lanes { narrow[lane] == beam_term(rings, next, 4 * first + lane) }
  claim has_set(start, now, steps_each, member, rings, first, next + 1)
}

proof fn column_grows(rings: [i32], first: Int, count: Int, more: [i32]) {
  require count >= 0,
    every at in 0..more.size { more[at] == item_at(rings, first + 4 * (count + at)) }
  claim column_total(rings, first, count + more.size)
    == column_total(rings, first, count) + more.sum()

  if more.size > 0 { column_grows(rings, first, count, more[..more.size - 1]) }
}

proof fn zeros_add_nothing(rings: [i32], first: Int, fewer: Int, more: Int) {
  require 0 <= first, 0 <= fewer <= more, every at in 4 * fewer..rings.size { rings[at] == 0 }
  claim column_total(rings, first, more) == column_total(rings, first, fewer)

  if more > fewer { zeros_add_nothing(rings, first, fewer, more - 1) }
}

spec fn exact_highest(
  parts: [Part],
  offsets: [i32; quad_size],
  member: Int,
  row: Int,
  lane: Int,
) -> Int {
  require parts.size == 3, 0 <= member < team_size, 0 <= row < tile_rows, 0 <= lane < lanes

  max(
    max(
      offsets[0] + parts[0].early[member][row][lane] + parts[1].early[member][row][lane],
      offsets[1] - parts[0].early[member][row][lane] + parts[2].early[member][row][lane],
    ),
    max(
      offsets[2] - parts[0].late[member][row][lane] - parts[1].late[member][row][lane],
      offsets[3] + parts[0].late[member][row][lane] - parts[2].late[member][row][lane],
    ),
  )
}

// Whether the strip is long enough to slide this many rows from `first` on.
spec fn fits(team: Team, strip: Strip, first: Int, rows: Int) -> Bool {
  first >= 0
    and first % quad_size == 0
    and first + rows * row_size + team.length() <= strip.stride + quad_size
}

proof fn parts_are_plain(
  parts: [Part],
  rows: Int,
  team: Team,
  strip: Strip,
  first: Int,
  first_row: Int,
  member: Int,
  row: Int,
  lane: Int,
) {
  require parts.size == 3, are_summed(parts, rows, team, strip, first + first_row * row_size)
  require first_row >= 0, fits(team, strip, first, first_row + rows)
  require 0 <= member < team.members.size, 0 <= row < rows <= tile_rows, 0 <= lane < lanes
  claim are_small(parts, member, row, lane)
  claim exact_highest(parts, team.offsets[member], member, row, lane)
    == team.highest_sum(member, strip, first + quad_size * (lanes * (first_row + row) + lane))

  spec quad = first / 4 + lanes * (first_row + row) + lane
  combined_is_plain(team, strip, member, quad, 0)
  combined_is_plain(team, strip, member, quad, 1)
  combined_is_plain(team, strip, member, quad, 2)
  combined_is_plain(team, strip, member, quad, 3)
}

spec fn row_of(rows: [Row], rows_each: Int, member: Int, row: Int) -> Row {
  rows.get(member * rows_each + row) else [0.0; lanes]
}

// Whether a member has its scores for this many of the stretch's rows, and still has its earlier
// ones.
spec fn is_slid(
  before: [Row],
  now: [Row],
  rows_each: Int,
  team: Team,
  strip: Strip,
  stretch: Stretch,
  member: Int,
  weights: [F32],
  done: Int,
) -> Bool {
  (every row in 0..stretch.into {
    identical(row_of(now, rows_each, member, row), row_of(before, rows_each, member, row))
  })
    and every row in 0..done {
      team.gives(
        row_of(now, rows_each, member, stretch.into + row),
        member,
        strip,
        stretch.first,
        row,
        weights,
      )
    }
}

spec fn Scores.has_slid(
  self,
  start: Scores,
  team: Team,
  strip: Strip,
  stretch: Stretch,
  weights: [[F32]],
  done: Int,
) -> Bool {
  @rows_each == start.rows_each and every member in 0..weights.size {
    is_slid(start.rows, @rows, @rows_each, team, strip, stretch, member, weights[member], done)
  }
}

proof fn changes_one_member(
  before: [Row],
  now: [Row],
  rows_each: Int,
  member: Int,
  from: Int,
  count: Int,
) {
  spec start = member * rows_each + from

  require before.size == now.size, 0 <= from, from + count <= rows_each
  require every at in 0..now.size {
    start <= at < start + count or identical(now[at], before[at])
  }

  claim every each in 0..team_size {
    every row in 0..rows_each {
      (each == member and row >= from)
        or identical(row_of(now, rows_each, each, row), row_of(before, rows_each, each, row))
    }
  }
}
