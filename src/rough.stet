// Sums of products in 8 bits, for 64 neighboring years of several beams at once. Recent processors
// do 64 such multiplications in one instruction, and only 8 in F64s.
//
// The sums are exact for the rounded series. `screen` allows for the rounding.
//
// Four neighboring years would take 16 multiplications for each four rings. Karatsuba's identity,
// used twice, needs 9. For two rings a, b and three years x, y, z, it is:
//
//     a x + b y = a (x + y) + (b - a) y
//     a y + b z = b (y + z) - (b - a) y
//
// A `Strip` holds the nine sums of a chronology's years, and a `Team` the nine differences of each
// beam's rings, so neither is worked out while sliding.
part proofs/rough

// A lane covers a *quad* of four neighboring shifts, and a *row*'s lanes cover neighboring quads.
pub const quad_size = 4
pub const lanes = 16
pub const row_size = quad_size * lanes

// This many beams share each load of a chronology.
pub const team_size = 8

// One step of a sum takes this many of a beam's items.
pub const step_size = 16

// The wrapping additions here stand for vector instructions, which have no check. It's proved that
// they never wrap, for a beam of up to this size.
pub const max_beam_size = 2048

// The most that one step, and all of them, can add to a sum.
const largest_step = 4 * 255 * 128
const largest_term_sum = max_beam_size / step_size * largest_step

const terms = 9

// The instruction takes one unsigned operand, so this is added to a chronology's terms.
const bias = 128

// Rounding four items moves a term by at most 2, which still leaves it within a byte.
const largest_term = 125.0

// A series after scaling and rounding. Item i is within 0.5 of `scale` times the original.
pub data Rounded { scale: F32, items: List<i32> }

inline fn rounded(series: [F32], largest: F32) -> Rounded {
  claim result.items.size == series.size
  claim every at, each in series {
    if each == 0.0 { result.items[at] == 0 }
  }

  scale = if largest > 0.0 { largest_term / largest } else { 1.0 }
  var items = List.filled(series.size, i32(0))
  for at, item in series {
    items[at] =
      i32((item * scale).round_half_even().to_int(-127, 127) else panic("it was scaled to fit"))
  }

  Rounded { scale, items }
}

// The series has to begin and end with three zeros.
pub simd fn round_chronology(series: [F32]) -> Rounded {
  var largest = F32(0)
  for at in 0..series.size - 3 {
    (a, b, c, d) = (series[at], series[at + 1], series[at + 2], series[at + 3])
    largest =
      max(largest, max(max(a.abs(), (a + b).abs()), max((a + c).abs(), (a + b + c + d).abs())))
  }

  rounded(series, largest)
}

pub simd fn round_beam(series: [F32]) -> Rounded {
  require series.size % row_size == 0
  claim result.items.size == series.size
  claim every at, each in series {
    if each == 0.0 { result.items[at] == 0 }
  }

  var largest = [F32(0); lanes]
  for start in 0..series.size by row_size {
    row = series[start..][..row_size]
    for lane in 0..lanes {
      (a, b, c, d) = (row[4 * lane], row[4 * lane + 1], row[4 * lane + 2], row[4 * lane + 3])
      singles = max(max(a.abs(), b.abs()), max(c.abs(), d.abs()))
      pairs = max(max((b - a).abs(), (d - c).abs()), max((c - a).abs(), (d - b).abs()))
      largest[lane] = max(max(largest[lane], (d - c - b + a).abs()), max(singles, pairs))
    }
  }

  var overall = F32(0)
  for lane in 0..lanes { overall = max(overall, largest[lane]) }
  rounded(series, overall)
}

// A chronology's terms, one kind after another. Within a kind, the four bytes at 4g are for the
// quads from g on, so that 64 bytes from there are one step's operand for a whole row.
pub type Strip { bytes: List<u8>, stride: Size, items: ProofOnly<List<i32>> }
  claim every term in 0..terms {
    every quad in 0..@stride / 4 { has_year_terms(@bytes, @stride, @items, term, quad) }
  }

// `items` come from `round_chronology`. A row can be slid if a beam's steps fit in them at each of
// its shifts, with `step_size` to spare.
pub fn Strip.new(items: [i32]) -> Strip {
  claim result.items == items

  quads = max(items.size / quad_size - 1, 0)
  stride = quad_size * quads
  var bytes = List.filled(terms * stride, u8(0)), recent = [u32(0); terms]
  for quad in reverse 0..quads {
    // Going backward, each term's word already has the bytes of the quads that follow.
    invariant every term in 0..terms { is_word_for(recent[term], stride, items, term, quad) }

    x = items[quad_size * quad..][..7]
    sums = [
      x[3],
      x[1] + x[3],
      x[3] + x[5],
      x[2] + x[3],
      x[0] + x[1] + x[2] + x[3],
      x[2] + x[3] + x[4] + x[5],
      x[3] + x[4],
      x[1] + x[2] + x[3] + x[4],
      x[3] + x[4] + x[5] + x[6],
    ]
    prove every term in 0..terms { sums[term] + bias == year_term(items, term, quad) }

    for term in 0..terms {
      invariant every each in 0..terms {
        from = if each < term { quad } else { quad + 1 }
        is_word_for(recent[each], stride, items, each, from)
          and every done in from..quads { has_year_terms(bytes, stride, items, each, done) }
      }

      recent[term] = shift_in(u8(sums[term] + bias), recent[term])
      bytes.store_le32(term * stride + quad_size * quad, recent[term])
    }
  }

  Strip { bytes, stride, items: proof_only(items) }
}

inline fn shift_in(byte: u8, word: u32) -> u32 {
  claim result.le_bytes()[0] == byte
  claim every k in 1..4 { result.le_bytes()[k] == word.le_bytes()[k - 1] }

  (word <<% 8) | u32(byte)
}

// One step's four multipliers, for each member.
type Step = [[i8; 4]; team_size]

// What `Team.set` was given.
pub spec data Teammate { items: List<i32>, extra: Int }

pub type Team {
  pub readonly members: ProofOnly<List<Teammate>> = proof_only([]),
  steps_each: Size,
  steps: List<Step>,  // All of one term's, and then the next's.
  // What to add to the sum at each shift of a quad. It takes away what `bias` put in.
  offsets: [[i32; quad_size]; team_size] = [[0; quad_size]; team_size],
}
  claim @steps_each <= max_beam_size / step_size and @steps.size == terms * @steps_each
  claim every member in 0..team_size {
    every shift in 0..quad_size { Int(@offsets[member][shift]).abs() <= largest_offset }
  }
  claim @members.size <= team_size
  claim every member in 0..team_size {
    every term in 0..terms {
      every step in 0..@steps_each {
        has_beam_terms(@steps, @steps_each, member, items_of(@members, member), term, step)
      }
    }
  }
  claim every member, each in @members {
    every shift in 0..quad_size {
      @offsets[member][shift]
        == each.extra - bias * column_total(each.items, 3 - shift, 4 * @steps_each)
    }
  }

spec fn items_of(members: [Teammate], member: Int) -> [i32] {
  if 0 <= member < members.size { members[member].items } else { [] }
}

// How many of each member's items are multiplied.
pub spec fn Team.length(self) -> Int { step_size * @steps_each }

const largest_offset = 1 << 30

type SumOffset = Int where -largest_offset <= it <= largest_offset

pub fn Team.new(longest: Size) -> Team {
  require longest <= max_beam_size
  claim result.members.is_empty() and longest <= result.length() < longest + step_size

  steps_each = longest.ceil_div(step_size)
  Team { steps_each, steps: List.filled(terms * steps_each, [[0; 4]; team_size]) }
}

// `items` come from `round_beam`. `extra` is added to each of this member's sums.
pub simd fn Team.set(edit self, member: Size, items: [i32], extra: i32) {
  require member < team_size, items.size % row_size == 0
  proved require member == @members.size
  proved require every at in @length()..items.size { items[at] == 0 }
  claim @members == old @members + [Teammate { items, extra }] and @length() == (old self).length()

  var totals = [[i32(0); lanes]; quad_size]
  for number in 0..items.size / row_size {
    invariant every ring in 0..quad_size {
      totals[ring].sum() == column_total(items, ring, lanes * number)
    }

    rings = columns(items, number)
    for ring in 0..quad_size {
      proof column_grows(items, ring, lanes * number, rings[ring])
      add_lanes(edit totals[ring], rings[ring])
    }

    narrow = narrow_terms(rings, proof_only(items), proof_only(lanes * number))
    first = 4 * number
    count = min(row_size / step_size, @steps_each - first)
    for term in 0..terms {
      spec before = @steps
      put_steps(edit @steps, term * @steps_each + first, count, member, narrow[term])
      proof one_more_term(
        old @steps,
        before,
        @steps,
        @steps_each,
        member,
        items,
        first,
        term,
        narrow[term],
      )
    }
  }

  prove every shift in 0..quad_size {
    column_total(items, 3 - shift, items.size / 4)
      == column_total(items, 3 - shift, 4 * @steps_each)
  } by {
    zeros_add_nothing(
      items,
      3 - shift,
      min(items.size / 4, 4 * @steps_each),
      max(items.size / 4, 4 * @steps_each),
    )
  }

  var offsets = [i32(0); quad_size]
  for shift in 0..quad_size {
    offsets[shift] = i32(SumOffset(extra - bias * totals[quad_size - 1 - shift].sum()))
  }

  prove every term in 0..terms {
    every four in items.size / 4..4 * @steps_each {
      beam_term(items, term, four) == beam_term([], term, four)
    }
  }

  @offsets[member] = offsets
  @members = proof_only(@members + [Teammate { items, extra }])
}

// Splits a row of items into the first of each four, the second, and so on.
inline fn columns(items: [i32], number: Int) -> [Sums; quad_size] {
  claim every ring in 0..quad_size {
    every lane in 0..lanes {
      result[ring][lane] == item_at(items, row_size * number + quad_size * lane + ring)
    }
  }

  row = items[row_size * number..][..row_size]
  var rings = [[i32(0); lanes]; quad_size]
  for ring in 0..quad_size {
    for lane in 0..lanes { rings[ring][lane] = row[quad_size * lane + ring] }
  }

  rings
}

inline fn add_lanes(edit totals: Sums, more: Sums) {
  claim totals.sum() == (old totals).sum() + more.sum()

  for lane in 0..lanes { totals[lane] += more[lane] }
}

inline fn narrow_terms(
  rings: [Sums; quad_size],
  items: ProofOnly<List<i32>>,
  first: ProofOnly<Int>,
) -> [[i8; lanes]; terms] {
  proved require every ring in 0..quad_size {
    every lane in 0..lanes {
      rings[ring][lane] == item_at(items, 4 * (first + lane) + ring)
    }
  }

  claim every term in 0..terms {
    every lane in 0..lanes { result[term][lane] == beam_term(items, term, first + lane) }
  }

  var narrow = [[i8(0); lanes]; terms]
  for lane in 0..lanes {
    invariant every term in 0..terms {
      every done in 0..lane { narrow[term][done] == beam_term(items, term, first + done) }
    }

    all = beam_terms(rings[0][lane], rings[1][lane], rings[2][lane], rings[3][lane])

    for term in 0..terms { narrow[term][lane] = i8(all[term]) }
  }

  narrow
}

inline fn put_steps(edit steps: [Step], from: Int, count: Int, member: Size, narrow: [i8; lanes]) {
  proved require count <= 4, member < team_size
  claim count >= 0 and has_put(old steps, steps, from, count, member, narrow)

  edit part = steps[from..][..count]
  for at in 0..count {
    for k in 0..4 { part[at][member][k] = narrow[4 * at + k] }
  }
}

// Each three of these are for one *part* of the identity for neighbors. A part is itself worked out
// by the identity for items two apart, from a shared term, an early one and a late one.
inline fn beam_terms(a: i32, b: i32, c: i32, d: i32) -> [i32; terms] {
  [d - c - b + a, b - a, c - d, c - a, a, -c, d - b, b, -d]
}

// Rows that are slid together. A team's sums for them take 24 of AVX-512's 32 registers.
const tile_rows = 3

type Sums = [i32; lanes]
type Tile<rows> = [[Sums; rows]; team_size]

// A part's sums for a quad's first two shifts, and the negated ones for its last two.
type Part { early: Tile<tile_rows>, late: Tile<tile_rows> }

pub type Row = [F32; lanes]

// For each member, the highest weighted sum of products in each quad.
pub type Scores {
  pub readonly rows_each: Size,
  rows: List<Row>,
  pub readonly highest: [Row; team_size],  // Of all the member's rows.
  // Scratch space. If it were an array, the compiler would unroll the loops over it, and make extra
  // copies of the sums.
  parts: List<Part>,
}
  claim @parts.size == 3

pub fn Scores.new() -> Scores {
  zeros: Tile<tile_rows> = [[[0; lanes]; tile_rows]; team_size]
  parts = List.filled(3, Part { early: zeros, late: zeros })
  Scores { rows_each: 0, rows: [], highest: [[0.0; lanes]; team_size], parts }
}

// Makes room for another team. Rows keep their old scores until they're slid.
pub fn Scores.reset(edit self, members: Size, rows_each: Size) {
  @rows_each = rows_each
  @rows.reserve_exact(members * rows_each - @rows.size)
  @rows.grow_to(members * rows_each, [0.0; lanes])
  @highest = [[0.0; lanes]; team_size]
}

pub inline fn Scores.of(self, member: Size) -> [Row] {
  claim result.size == @rows_each and every at, row in result { identical(row, @row(member, at)) }

  @rows[member * @rows_each..][..@rows_each]
}

// `count` rows of shifts from `first` on, whose scores go in the rows from `into` on.
pub data Stretch { first: Size, count: Size, into: Size }

// A series is taken to have zeros beyond its ends.
spec fn item_at(series: [i32], at: Int) -> Int {
  if 0 <= at < series.size { series[at] } else { 0 }
}

spec fn product(rings: [i32], years: [i32], shift: Int, ring: Int) -> Int {
  opaque

  item_at(rings, ring) * item_at(years, shift + ring)
}

// The plain version, which multiplies the first `count` rings by their years one at a time.
spec fn products(rings: [i32], years: [i32], shift: Int, count: Int) -> Int {
  if count <= 0 { return 0 }
  products(rings, years, shift, count - 1) + product(rings, years, shift, count - 1)
}

spec fn Team.plain_sum(self, member: Int, strip: Strip, shift: Int) -> Int {
  each = @members.get(member) else return 0
  each.extra + products(each.items, strip.items, shift, @length())
}

spec fn Team.highest_sum(self, member: Int, strip: Strip, shift: Int) -> Int {
  opaque

  max(
    max(@plain_sum(member, strip, shift), @plain_sum(member, strip, shift + 1)),
    max(@plain_sum(member, strip, shift + 2), @plain_sum(member, strip, shift + 3)),
  )
}

// Whether these are the plain version's scores for this row of the shifts from `first` on.
pub spec fn Team.gives(
  self,
  scores: Row,
  member: Int,
  strip: Strip,
  first: Int,
  row: Int,
  weights: [F32],
) -> Bool {
  opaque

  every lane in 0..lanes {
    @scores_quad(scores[lane], member, strip, first, lanes * row + lane, weights)
  }
}

spec fn Team.scores_quad(
  self,
  score: F32,
  member: Int,
  strip: Strip,
  first: Int,
  quad: Int,
  weights: [F32],
) -> Bool {
  sum = @highest_sum(member, strip, first + quad_size * quad)
  sum.abs() < 1 << 31
    and weights.get(quad) is some(weight)
    and identical(score, F32(i32(sum)) * weight)
}

pub spec fn Scores.row(self, member: Int, row: Int) -> Row {
  row_of(@rows, @rows_each, member, row)
}

// `weights` has a list for each member, with a factor for each quad of the stretch.
pub simd fn Scores.slide(edit self, team: Team, strip: Strip, stretch: Stretch, weights: [[F32]]) {
  require stretch.first % quad_size == 0, weights.size <= team_size
  require stretch.into + stretch.count <= @rows_each
  require stretch.first + stretch.count * row_size + step_size * team.steps_each
    <= strip.stride + quad_size
  proved require weights.size <= team.members.size

  // Each quad gets the highest of its four plain sums, times its weight.
  claim every member in 0..weights.size {
    every row in 0..stretch.count {
      team.gives(
        @row(member, stretch.into + row),
        member,
        strip,
        stretch.first,
        row,
        weights[member],
      )
    }
  }

  // The rows of earlier stretches are left alone.
  claim @rows_each == old @rows_each
  claim every member in 0..weights.size {
    every row in 0..stretch.into { identical(@row(member, row), (old self).row(member, row)) }
  }

  var row: Size = 0
  while row + tile_rows <= stretch.count {
    @slide_tile<tile_rows>(team, strip, stretch, weights, row, proof_only(old self))
    row += tile_rows
  }

  if stretch.count - row == 2 {
    @slide_tile<2>(team, strip, stretch, weights, row, proof_only(old self))
  } else if stretch.count - row == 1 {
    @slide_tile<1>(team, strip, stretch, weights, row, proof_only(old self))
  }
}

// The early and the late sums both carry on from the shared one. They're in separate loops, so that
// the shared sums wait in memory and not in registers.
inline fn sum_parts<rows>(edit parts: [Part], team: Team, strip: Strip, first: Size) {
  claim are_summed(parts, rows, team, strip, first)

  for number, edit part in parts {
    invariant every done in 0..number { is_begun(parts[done], done, rows, team, strip, first) }

    begin_part<rows>(edit part, number, team, strip, first)
  }

  for number, edit part in parts {
    invariant are_summed(parts[..number], rows, team, strip, first)

    finish_part<rows>(edit part, number, team, strip, first)
  }
}

inline fn begin_part<rows>(edit part: Part, number: Int, team: Team, strip: Strip, first: Size) {
  claim is_begun(part, number, rows, team, strip, first)

  var sums = [[[i32(0); lanes]; rows]; team_size]
  add_term<rows>(edit sums, team, strip, first, 3 * number)
  save<rows>(edit part.late, sums)
  add_term<rows>(edit sums, team, strip, first, 3 * number + 1)
  save<rows>(edit part.early, sums)
}

inline fn finish_part<rows>(edit part: Part, number: Int, team: Team, strip: Strip, first: Size) {
  proved require is_begun(part, number, rows, team, strip, first)
  claim holds_terms(part.early, rows, team, strip, first, 3 * number, 3 * number + 1)
  claim holds_terms(part.late, rows, team, strip, first, 3 * number, 3 * number + 2)

  var sums = [[[i32(0); lanes]; rows]; team_size]
  for member in 0..team_size {
    for row in 0..rows { sums[member][row] = part.late[member][row] }
  }

  add_term<rows>(edit sums, team, strip, first, 3 * number + 2)
  save<rows>(edit part.late, sums)
}

inline fn save<rows>(edit into: Tile<tile_rows>, sums: Tile<rows>) {
  claim every member in 0..team_size {
    every row in 0..rows { into[member][row] == sums[member][row] }
  }

  for member in 0..team_size {
    for row in 0..rows { into[member][row] = sums[member][row] }
  }
}

// The highest of the sums at a quad's four shifts.
inline fn highest_in_quad(
  parts: [Part],
  offsets: [i32; quad_size],
  member: Int,
  row: Int,
  lane: Int,
) -> i32 {
  proved require parts.size == 3 and are_small(parts, member, row, lane)
  proved require every offset in offsets { Int(offset).abs() <= largest_offset }
  claim result == exact_highest(parts, offsets, member, row, lane)

  (early, late) = (parts[0].early[member][row][lane], parts[0].late[member][row][lane])
  at_0 = offsets[0] +% early +% parts[1].early[member][row][lane]
  at_1 = offsets[1] -% early +% parts[2].early[member][row][lane]
  at_2 = offsets[2] -% late -% parts[1].late[member][row][lane]
  at_3 = offsets[3] +% late -% parts[2].late[member][row][lane]
  max(max(at_0, at_1), max(at_2, at_3))
}

// Scores the stretch's rows from `first_row` on.
inline fn Scores.slide_tile<rows>(
  edit self,
  team: Team,
  strip: Strip,
  stretch: Stretch,
  weights: [[F32]],
  first_row: Size,
  start: ProofOnly<Scores>,
) {
  require weights.size <= team_size
  proved require weights.size <= team.members.size, stretch.into + stretch.count <= @rows_each
  proved require first_row + rows <= stretch.count, fits(team, strip, stretch.first, stretch.count)
  proved require @has_slid(start, team, strip, stretch, weights, first_row)
  claim @has_slid(start, team, strip, stretch, weights, first_row + rows)

  sum_parts<rows>(edit @parts, team, strip, stretch.first + first_row * row_size)
  parts = @parts[..3]
  for member, all_weights in weights {
    invariant every each in 0..weights.size {
      done = if each < member { first_row + rows } else { first_row }
      is_slid(start.rows, @rows, @rows_each, team, strip, stretch, each, weights[each], done)
    }

    offsets = team.offsets[member]
    factors = all_weights[lanes * first_row..][..lanes * rows]
    spec before = @rows
    edit saved = @rows[member * @rows_each + stretch.into + first_row..][..rows]
    var highest = @highest[member]
    for row in 0..rows {
      invariant every done in 0..row {
        team.gives(saved[done], member, strip, stretch.first, first_row + done, all_weights)
      }

      all_weights.prefetch(lanes * (first_row + tile_rows + row))
      var scores = [F32(0); lanes]
      for lane in 0..lanes {
        invariant every done in 0..lane {
          team.scores_quad(
            scores[done],
            member,
            strip,
            stretch.first,
            lanes * (first_row + row) + done,
            all_weights,
          )
        }

        proof parts_are_plain(parts, rows, team, strip, stretch.first, first_row, member, row, lane)
        scores[lane] =
          F32(highest_in_quad(parts, offsets, member, row, lane)) * factors[lanes * row + lane]
      }

      for lane in 0..lanes {
        highest[lane] = if scores[lane] > highest[lane] { scores[lane] } else { highest[lane] }
      }

      saved[row] = scores
    }

    proof changes_one_member(before, @rows, @rows_each, member, stretch.into + first_row, rows)

    @highest[member] = highest
  }
}

inline fn add_term<rows>(edit sums: Tile<rows>, team: Team, strip: Strip, first: Size, term: Int) {
  proved require is_within<rows>(sums, largest_term_sum)
  claim has_added<rows>(old sums, sums, team, strip, first, term, team.steps_each)

  steps = team.steps[term * team.steps_each..][..team.steps_each]
  bytes =
    strip.bytes[term * strip.stride + first..][..step_size * (steps.size - 1) + rows * row_size]
  for at, step in steps {
    invariant has_added<rows>(old sums, sums, team, strip, first, term, at)

    years = load_years<rows>(bytes, step_size * at)
    prove every member in 0..team_size {
      every row in 0..rows {
        every lane in 0..lanes {
          dot_of_four(years[row], 4 * lane, step[member])
            == step_sum(team, strip, term, member, first + row_size * row + quad_size * lane, at)
        }
      }
    }

    add_step<rows>(edit sums, step, years)
  }
}

type Years<rows> = [[u8; row_size]; rows]

inline fn load_years<rows>(bytes: [u8], from: Int) -> Years<rows> {
  claim every row in 0..rows {
    every k in 0..row_size { bytes.get(from + row_size * row + k) == result[row][k] }
  }

  var years = [[u8(0); row_size]; rows]
  for row in 0..rows {
    for k in 0..row_size { years[row][k] = bytes[from + row_size * row + k] }
  }

  years
}

inline fn add_step<rows>(edit sums: Tile<rows>, step: Step, years: Years<rows>) {
  proved require is_within<rows>(sums, 2 * largest_term_sum)
  claim has_stepped<rows>(old sums, sums, step, years, team_size, 0)

  for member in 0..team_size {
    var rings = [i8(0); row_size]
    for k in 0..row_size { rings[k] = step[member][k % 4] }
    for row in 0..rows {
      invariant has_stepped<rows>(old sums, sums, step, years, member, row)

      add_products(edit sums[member][row], years[row], rings, proof_only(step[member]))
    }
  }
}

// This becomes one dot-product instruction.
inline fn add_products(
  edit sums: Sums,
  years: [u8; row_size],
  rings: [i8; row_size],
  four: ProofOnly<[i8; 4]>,
) {
  proved require every k in 0..row_size { rings[k] == four[k % 4] }
  proved require every sum in sums { Int(sum).abs() <= 2 * largest_term_sum }
  claim every lane in 0..lanes {
    sums[lane] == (old sums)[lane] + dot_of_four(years, 4 * lane, four)
  }

  for lane in 0..lanes {
    sums[lane] = sums[lane] +% four_products(years, rings, 4 * lane)
  }
}

inline fn four_products(years: [u8; row_size], rings: [i8; row_size], at: Int) -> i32 {
  i32(years[at]) * i32(rings[at])
    + i32(years[at + 1]) * i32(rings[at + 1])
    + i32(years[at + 2]) * i32(rings[at + 2])
    + i32(years[at + 3]) * i32(rings[at + 3])
}

// Adds up a row by halves, which takes four vector additions.
pub inline fn total(row: [F32; lanes]) -> F32 {
  var eight = [F32(0); 8], four = [F32(0); 4]
  for lane in 0..8 { eight[lane] = row[lane] + row[lane + 8] }
  for lane in 0..4 { four[lane] = eight[lane] + eight[lane + 4] }
  (four[0] + four[2]) + (four[1] + four[3])
}
