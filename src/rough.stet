// Sums of products in 8 bits, for 64 neighboring years of several beams at once. Recent processors
// do 64 such multiplications in one instruction, and only 8 in F64s.
//
// The sums are exact for the rounded series. `screen` allows for the rounding.
//
// Four neighboring years would take 16 multiplications for each four rings. Karatsuba's identity,
// used twice, needs 9. For two rings a, b and three years x, y, z, it is:
//
//     a x + b y = a (x + y) + (b - a) y
//     a y + b z = b (y + z) - (b - a) y
//
// A `Strip` holds the nine sums of a chronology's years, and a `Team` the nine differences of each
// beam's rings, so neither is worked out while sliding.

// A lane covers a *group* of neighboring shifts, and the lanes of a *row* cover neighboring groups.
pub const group_size = 4
pub const lanes = 16
pub const row_size = group_size * lanes

// This many beams share each load of a chronology.
pub const team_size = 8

// One step of a sum takes this many of a beam's items.
pub const step_size = 16

// No sum can overflow, since it has at most this many products of two bytes.
pub const max_beam_size = 2048

const terms = 9

// The instruction takes one unsigned operand, so this is added to a chronology's terms.
const bias = 128

// Rounding four items moves a term by at most 2, which still leaves it within a byte.
const largest_term = 125.0

// A series after scaling and rounding. Item i is within 0.5 of `scale` times the original.
pub data Rounded { scale: F32, items: List<i32> }

inline fn rounded(series: [F32], largest: F32) -> Rounded {
  scale = if largest > 0.0 { largest_term / largest } else { 1.0 }
  var items = List.filled(series.size, i32(0))
  for at, item in series {
    items[at] = i32((item * scale).round_half_even().to_int_clamped(-127, 127))
  }

  Rounded { scale, items }
}

// The series has to begin and end with three zeros.
pub simd fn round_chronology(series: [F32]) -> Rounded {
  var largest = F32(0)
  for at in 0..series.size - 3 {
    (a, b, c, d) = (series[at], series[at + 1], series[at + 2], series[at + 3])
    largest =
      max(largest, max(max(a.abs(), (a + b).abs()), max((a + c).abs(), (a + b + c + d).abs())))
  }

  rounded(series, largest)
}

pub simd fn round_beam(series: [F32]) -> Rounded {
  require series.size % row_size == 0

  var largest = [F32(0); lanes]
  for start in 0..series.size by row_size {
    row = series[start..][..row_size]
    for lane in 0..lanes {
      (a, b, c, d) = (row[4 * lane], row[4 * lane + 1], row[4 * lane + 2], row[4 * lane + 3])
      singles = max(max(a.abs(), b.abs()), max(c.abs(), d.abs()))
      pairs = max(max((b - a).abs(), (d - c).abs()), max((c - a).abs(), (d - b).abs()))
      largest[lane] = max(max(largest[lane], (d - c - b + a).abs()), max(singles, pairs))
    }
  }

  var overall = F32(0)
  for lane in 0..lanes { overall = max(overall, largest[lane]) }
  rounded(series, overall)
}

// A chronology's terms, one kind after another. Within a kind, the four bytes at 4g are for the
// groups from g on, so that 64 bytes from there are one step's operand for a whole row.
pub type Strip { bytes: List<u8>, stride: Size }

// `items` come from `round_chronology`. A row can be slid if a beam's steps fit in them at each of
// its shifts, with `step_size` to spare.
pub fn Strip.new(items: [i32]) -> Strip {
  groups = max(items.size / group_size - 1, 0)
  stride = group_size * groups
  var bytes = List.filled(terms * stride, u8(0)), recent = [u32(0); terms]
  for group in reverse 0..groups {
    x = items[group_size * group..][..7]
    sums = [
      x[3],
      x[1] + x[3],
      x[3] + x[5],
      x[2] + x[3],
      x[0] + x[1] + x[2] + x[3],
      x[2] + x[3] + x[4] + x[5],
      x[3] + x[4],
      x[1] + x[2] + x[3] + x[4],
      x[3] + x[4] + x[5] + x[6],
    ]
    for term in 0..terms {
      recent[term] = (recent[term] <<% 8) | u32(u8(sums[term] + bias))
      bytes.store_le32(term * stride + group_size * group, recent[term])
    }
  }

  Strip { bytes, stride }
}

// For each kind of term and each member, one step's four multipliers.
type Step = [[[i8; 4]; team_size]; terms]

pub type Team {
  steps: List<Step>,
  // What to add to the sum at each shift of a group. It takes away what `bias` put in.
  offsets: [[i32; group_size]; team_size] = [[0; group_size]; team_size],
}

pub fn Team.new(longest: Size) -> Team {
  Team { steps: List.filled(longest.ceil_div(step_size), [[[0; 4]; team_size]; terms]) }
}

// `items` come from `round_beam`. `extra` is added to each of this member's sums.
pub simd fn Team.set(edit self, member: Size, items: [i32], extra: i32) {
  require member < team_size, items.size % row_size == 0

  var totals = [[i32(0); lanes]; group_size]
  for start in 0..items.size by row_size {
    row = items[start..][..row_size]
    var h = [[i32(0); lanes]; group_size], differences = [[i32(0); lanes]; terms]
    for ring in 0..group_size {
      for lane in 0..lanes { h[ring][lane] = row[group_size * lane + ring] }
      for lane in 0..lanes { totals[ring][lane] += h[ring][lane] }
    }

    for lane in 0..lanes {
      (a, b, c, d) = (h[0][lane], h[1][lane], h[2][lane], h[3][lane])
      differences[0][lane] = d - c - b + a
      differences[1][lane] = b - a
      differences[2][lane] = c - d
      differences[3][lane] = c - a
      differences[4][lane] = a
      differences[5][lane] = -c
      differences[6][lane] = d - b
      differences[7][lane] = b
      differences[8][lane] = -d
    }

    var narrow = [[i8(0); lanes]; terms]
    for term in 0..terms {
      for lane in 0..lanes { narrow[term][lane] = i8(differences[term][lane]) }
    }

    first = start / step_size
    for at in 0..min(row_size / step_size, @steps.size - first) {
      edit step = @steps[first + at]
      for term in 0..terms {
        for k in 0..4 { step[term][member][k] = narrow[term][4 * at + k] }
      }
    }
  }

  for shift in 0..group_size {
    @offsets[member][shift] = i32(extra - bias * totals[group_size - 1 - shift].sum())
  }
}

// For `count` rows of shifts from `first` on, passes `visit` a member, a row's number, and the
// highest sum of products in each of that row's groups. Call it from a `simd fn`.
pub inline fn slide(
  team: Team,
  strip: Strip,
  first: Size,
  count: Size,
  visit: fn(Int, Int, [i32; lanes]),
) {
  require first % group_size == 0

  for row in 0..count - 1 by 2 {
    slide_rows<2>(
      team,
      strip,
      first + row * row_size,
      (member, at, highest) => visit(member, row + at, highest),
    )
  }

  if count % 2 == 1 {
    slide_rows<1>(
      team,
      strip,
      first + (count - 1) * row_size,
      (member, _, highest) => visit(member, count - 1, highest),
    )
  }
}

inline fn slide_rows<rows>(
  team: Team,
  strip: Strip,
  first: Int,
  visit: fn(Int, Int, [i32; lanes]),
) {
  // The inner use of the identity. Both sums carry on from the product that they share. `later` is
  // for the shift that's two years on, and has the wrong sign.
  var earlier = [[[[i32(0); lanes]; rows]; team_size]; 3]
  var later = [[[[i32(0); lanes]; rows]; team_size]; 3]
  for part in 0..3 {
    var common = [[[i32(0); lanes]; rows]; team_size]
    add_products<rows>(edit common, team, strip, first, 3 * part)
    var sums = common
    add_products<rows>(edit sums, team, strip, first, 3 * part + 1)
    earlier[part] = sums
    add_products<rows>(edit common, team, strip, first, 3 * part + 2)
    later[part] = common
  }

  // The outer use of it.
  for member in 0..team_size {
    offsets = team.offsets[member]
    for row in 0..rows {
      var highest = [i32(0); lanes]
      for lane in 0..lanes {
        (early, late) = (earlier[0][member][row][lane], later[0][member][row][lane])
        at_0 = offsets[0] +% early +% earlier[1][member][row][lane]
        at_1 = offsets[1] -% early +% earlier[2][member][row][lane]
        at_2 = offsets[2] -% late -% later[1][member][row][lane]
        at_3 = offsets[3] +% late -% later[2][member][row][lane]
        highest[lane] = max(max(at_0, at_1), max(at_2, at_3))
      }

      visit(member, row, highest)
    }
  }
}

// The innermost loop is one dot-product instruction, which has no check for overflow. See
// `max_beam_size`.
inline fn add_products<rows>(
  edit sums: [[[i32; lanes]; rows]; team_size],
  team: Team,
  strip: Strip,
  first: Int,
  term: Int,
) {
  require 0 <= term < terms

  bytes = strip.bytes[term * strip.stride + first..][
    ..step_size * team.steps.size + rows * row_size - step_size
  ]
  for at, step in team.steps {
    var years = [[u8(0); row_size]; rows]
    for row in 0..rows {
      for k in 0..row_size { years[row][k] = bytes[step_size * at + row_size * row + k] }
    }

    for member in 0..team_size {
      var rings = [i8(0); row_size]
      for k in 0..row_size { rings[k] = step[term][member][k % 4] }
      for row in 0..rows {
        x = years[row]
        for lane in 0..lanes {
          k = 4 * lane
          sums[member][row][lane] = sums[member][row][lane] +% (
            i32(x[k]) * i32(rings[k]) + i32(x[k + 1]) * i32(rings[k + 1])
              + i32(x[k + 2]) * i32(rings[k + 2]) + i32(x[k + 3]) * i32(rings[k + 3])
          )
        }
      }
    }
  }
}

// Adds up a row by halves, which takes four vector additions.
pub inline fn total(row: [F32; lanes]) -> F32 {
  var eight = [F32(0); 8], four = [F32(0); 4]
  for lane in 0..8 { eight[lane] = row[lane] + row[lane + 8] }
  for lane in 0..4 { four[lane] = eight[lane] + eight[lane + 4] }
  (four[0] + four[2]) + (four[1] + four[3])
}
