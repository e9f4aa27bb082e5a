// Scores every position roughly, and picks out the few that could reach a given t-value.
//
// Each rough score is raised by all that rounding could have taken from it, so a position that's
// passed over really does score less.
part proofs/screen

import masks
import ./pattern { Means, Overlap, Pattern, margin }
import ./reference { Reference, SizeRange }
import ./rough { Row, Scores, Stretch, Team, quad_size, lanes, row_size, step_size, team_size }
import ./sliding { PairCount }

// Chronologies that are screened in one go.
pub type Screen {
  pub readonly references: List<Reference>,
  ranges: List<SizeRange>,
  pub readonly min_pairs: PairCount,
  // The most that any of the references has.
  rounding: List<F64>,
  means: Means,
}

// The references have to be made from the same `ranges` and `min_pairs`.
pub fn Screen.new(
  take references: List<Reference>,
  ranges: [SizeRange],
  min_pairs: PairCount,
) -> Screen {
  rounding =
    List.filled_by(ranges.size, at => references.map(each => each.rounding[at]).max() else 0.0)
  means = Means {
    anywhere: references.map(each => each.means.anywhere).max() else 0.0,
    at_ends: references.map(each => each.means.at_ends).max() else 0.0,
  }

  Screen { references, ranges, min_pairs, rounding, means }
}

// Where a row of a survey begins.
type Place { reference: Size, shift: Int }

// A row in which some member may hang over an end of its chronology, which has this many items.
type Edge { row: Size, years: Size }

// The quads from the start of a row on that are leads, as a bit for each.
type Mark { row: Size = 0, quads: u64 = 0 }

// Rows are searched this many at a time, which fills a mark.
const rows_per_mark = 4

// A team's rough scores. It can be used again, to save allocating its rows.
pub type Survey {
  // A score is the highest reach in a quad, apart from the beam's own rounding.
  scores: Scores = Scores(),
  places: List<Place> = [],
  edges: List<Edge> = [],
  ranges: [Size; team_size] = [0; team_size],  // For each member, its range of sizes.
  marks: List<Mark> = [],                      // Scratch space.
}

pub fn Survey.new() -> Survey { Survey {} }

// All that a survey says, without its scratch space.
pub spec fn Survey.contents(self) -> Survey { Survey { ..self, marks: [] } }

pub inline fn Survey.range(self, member: Size) -> Size { @ranges[member] }

pub fn Survey.quads(self) -> Int { lanes * @places.size }

pub fn Screen.survey(self, beams: [Pattern], edit survey: Survey) {
  require 1 <= beams.size <= team_size

  // Every position with enough overlap is in a row, which is an edge if the beam overhangs there.
  claim survey.scores.rows_each == survey.places.size
  claim every beam in beams {
    every at, reference in @references {
      every shift in @min_pairs - beam.size()..reference.size - @min_pairs + 1 {
        is_laid_out(survey.places, survey.edges, at, reference.size, shift, beam.size())
      }
    }
  }

  longest = beams.map(beam => beam.size()).max() else 0
  var team = Team(longest)
  for member, beam in beams {
    range = @ranges.find_where(each => each.least <= beam.size() <= each.most)
      else panic("the beam's size was given")
    survey.ranges[member] = range
    allowance = beam.norm * @rounding[range] + beam.allowance_for(@means)
    team.set(member, beam.rounded.items, i32(allowance.ceil().to_int() else panic("it's finite")))
  }

  // A multiple of a step, so that some of the loads are aligned.
  first_shift = -(longest - @min_pairs).round_up(step_size)
  stretches = @lay_out(longest, first_shift, edit survey.places, edit survey.edges)
  survey.scores.reset(beams.size, survey.places.size)
  survey.marks.grow_to(
    max(survey.places.size / rows_per_mark + rows_per_mark, survey.edges.size),
    Mark {},
  )
  var weights = List<[F32]>()
  for at, reference in @references {
    weights.clear()
    for range in survey.ranges[..beams.size] {
      weights.push(reference.inverse_norms_from(range, first_shift))
    }

    survey.scores.slide(team, reference.strip, stretches[at], weights)
  }
}

spec fn is_laid_out(
  places: [Place],
  edges: [Edge],
  reference: Int,
  years: Int,
  shift: Int,
  size: Int,
) -> Bool {
  any row, place in places {
    place.reference == reference
      and place.shift <= shift < place.shift + row_size
      and ((shift >= 0 and shift + size <= years)
        or any edge in edges { edge.row == row and edge.years == years })
  }
}

// Lists a survey's rows, and returns each reference's stretch of them.
fn Screen.lay_out(
  self,
  longest: Size,
  first_shift: Int,
  edit places: List<Place>,
  edit edges: List<Edge>,
) -> List<Stretch> {
  claim @has_laid_out(@references.size, places, edges, first_shift, longest)

  places.clear()
  edges.clear()
  var stretches = List<Stretch>()
  for at, reference in @references {
    into = places.size
    var shift = first_shift
    while shift <= reference.size - @min_pairs {
      invariant @has_laid_out(at, places, edges, first_shift, longest)

      if shift < 0 or shift + row_size - 1 + longest > reference.size {
        edges.push(Edge { row: places.size, years: reference.size })
      }

      places.push(Place { reference: at, shift })

      shift += row_size
    }

    stretches.push(Stretch { first: reference.lead + first_shift, count: places.size - into, into })
  }

  stretches
}

// A reach that this many lanes have. It's only a guess at how high the best years are.
pub inline fn Survey.guess(self, member: Size, beam: Pattern, count: Int) -> F64 {
  highest = @scores.highest[member]
  var ranks = [i32(0); lanes], reach = F32(0)
  for other in highest {
    for lane in 0..lanes {
      ranks[lane] += if other >= highest[lane] { 1 } else { 0 }
    }
  }

  for lane in 0..lanes {
    ranked = if ranks[lane] >= count { highest[lane] } else { F32(0) }
    reach = if ranked > reach { ranked } else { reach }
  }

  F64(reach) + beam.rounding
}

// A quad of shifts that's worth a closer look, and a limit on its reaches.
pub data Lead { reference: Size, shift: Int, reach: F64 }

// A lane of a survey's row, with a member's score there, and the lead that it would make.
pub data Quad { row: Size, lane: masks.Lane16, score: F32, lead: Lead }

pub spec fn Survey.has(self, member: Int, beam: Pattern, quad: Quad) -> Bool {
  place = @places.get(quad.row) else return false
  quad.row < @scores.rows_each
    and identical(quad.score, @scores.row(member, quad.row)[quad.lane])
    and quad.lead.reference == place.reference
    and quad.lead.shift == place.shift + quad_size * quad.lane
    and identical(
      quad.lead.reach,
      F64(if quad.score > 0.0 { quad.score } else { F32(0) }) + beam.rounding,
    )
}

// Finds the quad that a position is in, so that tests can try what the search's claim supposes.
pub fn Survey.quad_of(self, member: Size, beam: Pattern, reference: Size, shift: Int) -> Quad? {
  claim if result is some(quad) { @has(member, beam, quad) }

  row = try @places.find_where(
    place => place.reference == reference and 0 <= shift - place.shift < row_size
  )
  lane = masks.Lane16((shift - @places[row].shift) / quad_size)
  score = @scores.of(member)[row][lane]
  Quad { row, lane, score, lead: @places[row].lead(lane, score, beam) }
}

pub fn Survey.passes_at_ends(self, beam: Pattern, quad: Quad, least: F32) -> Bool {
  @edges.any(edge => {
    edge.row == quad.row and (quad.score >= least or beam.size() > edge.years)
  })
}

pub spec fn includes<T: Exact>(items: [T], item: T) -> Bool {
  any each in items { identical(each, item) }
}

// Returns quads that include every position with at least this t-value at which the beam lies
// within its chronology. Call it from a `simd fn`.
pub inline fn Survey.leads_within(
  edit self,
  member: Size,
  beam: Pattern,
  t_value: F64,
) -> List<Lead> {
  claim identical(@contents(), (old self).contents())
  claim every quad: Quad {
    if @contents().has(member, beam, quad) and quad.score >= least_within(beam, t_value) {
      includes(result, quad.lead)
    }
  }

  count = mark_rows(@scores.of(member), least_within(beam, t_value), edit @marks)
  @marked_leads(member, beam, count)
}

// Few rows have a lead, and nothing predicts which. So each is marked, and only those are counted.
inline fn mark_rows(rows: [Row], least: F32, edit marks: [Mark]) -> Size {
  claim result <= marks.size and are_marked(rows, least, marks[..result], rows.size)

  var count: Size = 0, row: Size = 0
  while row + rows_per_mark <= rows.size {
    // The marks so far cover all the rows before this one.
    invariant count <= marks.size
      and row <= rows.size
      and are_marked(rows, least, marks[..count], row)

    four = rows[row..][..rows_per_mark]
    quads = side_by_side(
      reaching(four[0], least),
      reaching(four[1], least),
      reaching(four[2], least),
      reaching(four[3], least),
    )
    marks[count] = Mark { row, quads }
    count += Int(quads != 0)
    row += rows_per_mark
  }

  for last in row..rows.size {
    marks[count] = Mark { row: last, quads: reaching(rows[last], least) }
    count += 1
  }

  count
}

inline fn side_by_side(a: u16, b: u16, c: u16, d: u16) -> u64 {
  claim every k in 0..16 { has_bit(result, k) == has_bit(a, k) }
  claim every k in 16..32 { has_bit(result, k) == has_bit(b, k - 16) }
  claim every k in 32..48 { has_bit(result, k) == has_bit(c, k - 32) }
  claim every k in 48..64 { has_bit(result, k) == has_bit(d, k - 48) }

  u64(a) | (u64(b) << 16) | (u64(c) << 32) | (u64(d) << 48)
}

// The same for the positions at which it hangs over an end.
pub inline fn Survey.leads_at_ends(
  edit self,
  member: Size,
  beam: Pattern,
  t_value: F64,
  min_pairs: PairCount,
) -> List<Lead> {
  claim identical(@contents(), (old self).contents())
  claim every quad: Quad {
    if @contents().has(member, beam, quad)
        and @contents().passes_at_ends(beam, quad, least_at_ends(beam, t_value, min_pairs)) {
      includes(result, quad.lead)
    }
  }

  least = least_at_ends(beam, t_value, min_pairs)
  rows = @scores.of(member)
  edit marks = @marks[..]
  var count: Size = 0
  for at, edge in @edges {
    invariant count <= marks.size and every done in 0..at {
      is_edge_marked(rows, least, marks[..count], @edges[done], beam.size())
    }

    // That limit doesn't hold for a beam that hangs over both ends.
    quads: u64 = if beam.size() <= edge.years { reaching(rows[edge.row], least) } else { 0xffff }
    marks[count] = Mark { row: edge.row, quads }
    count += Int(quads != 0)
  }

  @marked_leads(member, beam, count)
}

pub inline fn least_within(beam: Pattern, t_value: F64) -> F32 {
  least_score(beam, beam.whole().reach_for(t_value))
}

pub inline fn least_at_ends(beam: Pattern, t_value: F64, min_pairs: PairCount) -> F32 {
  least_score(beam, beam.overhanging_reach_for(t_value, min_pairs))
}

// A score says nothing about a reach that's below the beam's own rounding.
inline fn least_score(beam: Pattern, reach: F64) -> F32 {
  if reach > beam.rounding { F32((reach - beam.rounding) / margin) } else { -F32.infinity() }
}

inline fn reaching(row: Row, least: F32) -> u16 {
  claim every lane in 0..lanes { has_bit(result, lane) == (row[lane] >= least) }

  masks.bitmask_x16(lane => row[lane] >= least)
}

inline fn Survey.marked_leads(self, member: Size, beam: Pattern, count: Size) -> List<Lead> {
  claim every quad: Quad {
    if @has(member, beam, quad) and is_marked(@marks.first_items(count), quad.row, quad.lane) {
      includes(result, quad.lead)
    }
  }

  rows = @scores.of(member)
  var leads = List<Lead>()
  leads.reserve(2 * count)
  for at, mark in @marks[..count] {
    var quads = mark.quads
    while quads != 0 {
      invariant every each: Quad {
        bit = lanes * (each.row - mark.row) + each.lane
        is_done = is_marked(@marks[..at], each.row, each.lane)
          or (has_bit(mark.quads, bit) and not has_bit(quads, bit))
        if @has(member, beam, each) and is_done { includes(leads, each.lead) }
      }

      quad = masks.first_set_bit(quads)
      quads = masks.clear_first_set_bit(quads)
      (row, lane) = (mark.row + quad / lanes, quad % lanes)
      leads.push(@places[row].lead(lane, rows[row][lane], beam))
    }
  }

  leads
}

inline fn Place.lead(self, lane: Int, score: F32, beam: Pattern) -> Lead {
  Lead {
    reference: @reference,
    shift: @shift + quad_size * lane,
    reach: F64(if score > 0.0 { score } else { F32(0) }) + beam.rounding,
  }
}

// A lead with a closer limit on the reach at each of its shifts.
pub data Contender { reference: Size, shift: Int, overlap: Overlap, reaches: [F64; quad_size] }

pub inline fn Contender.reach(self) -> F64 {
  higher(higher(@reaches[0], @reaches[1]), higher(@reaches[2], @reaches[3]))
}

// Unlike `max`, this needn't look for NaN.
inline fn higher(a: F64, b: F64) -> F64 {
  if a > b { a } else { b }
}

// Call it from a `simd fn`.
pub inline fn Screen.look_closer(
  self,
  range: Size,
  beam: Pattern,
  lead: Lead,
  overlap: Overlap,
) -> Contender {
  claim result.reference == lead.reference and result.shift == lead.shift
  claim identical(result.overlap, overlap)

  reference = @references[lead.reference]
  products = reference.close_products(beam, lead.shift)
  inverse_norm = F64(reference.inverse_norms_from(range, lead.shift)[0])
  scale = F64(beam.rounded.scale) * F64(reference.scale)

  // An F32 sum is off by far less than this share of its terms' sizes, which scaling puts in bytes.
  float_error = (margin - 1.0) * F64(beam.size()) * 128.0 * 128.0
  allowance = float_error + beam.allowance_for(@means)
  var reaches = [0.0; quad_size]
  for at in 0..quad_size {
    reaches[at] = (F64(products[at]) * scale + allowance) * inverse_norm
  }

  Contender { reference: lead.reference, shift: lead.shift, overlap, reaches }
}
