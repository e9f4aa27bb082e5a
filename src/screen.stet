// Scores every position roughly, and picks out the few that could reach a given t-value.
//
// Each rough score is raised by all that rounding could have taken from it, so a position that's
// passed over really does score less.
import masks
import ./pattern { Means, Overlap, Pattern, margin }
import ./reference { Reference, SizeRange }
import ./rough { Row, Scores, Stretch, Team, group_size, lanes, row_size, step_size, team_size }
import ./sliding { PairCount }

// Chronologies that are screened in one go.
pub type Screen {
  pub readonly references: List<Reference>,
  ranges: List<SizeRange>,
  pub readonly min_pairs: PairCount,
  // The most that any of the references has.
  rounding: List<F64>,
  means: Means,
}

// The references have to be made from the same `ranges` and `min_pairs`.
pub fn Screen.new(
  take references: List<Reference>,
  ranges: [SizeRange],
  min_pairs: PairCount,
) -> Screen {
  rounding =
    List.filled_by(ranges.size, at => references.map(each => each.rounding[at]).max() else 0.0)
  means = Means {
    anywhere: references.map(each => each.means.anywhere).max() else 0.0,
    at_ends: references.map(each => each.means.at_ends).max() else 0.0,
  }

  Screen { references, ranges, min_pairs, rounding, means }
}

// Where a row of a survey begins.
type Place { reference: Size, shift: Int }

// A row in which some member may hang over an end of its chronology, which has this many items.
type Edge { row: Size, years: Size }

// The groups from the start of a row on that are leads, as a bit for each.
type Mark { row: Size = 0, groups: u64 = 0 }

// Rows are searched this many at a time, which fills a mark.
const rows_per_mark = 4

// A team's rough scores. It can be used again, to save allocating its rows.
pub type Survey {
  // A score is the highest reach in a group, apart from the beam's own rounding.
  scores: Scores = Scores(),
  places: List<Place> = [],
  edges: List<Edge> = [],
  ranges: [Size; team_size] = [0; team_size],  // For each member, its range of sizes.
  marks: List<Mark> = [],                      // Scratch space.
}

pub fn Survey.new() -> Survey { Survey {} }

pub fn Survey.groups(self) -> Int { lanes * @places.size }

pub fn Screen.survey(self, beams: [Pattern], edit survey: Survey) {
  require 1 <= beams.size <= team_size

  longest = beams.map(beam => beam.size()).max() else 0
  var team = Team(longest)
  for member, beam in beams {
    invariant team.members.size == member and team.length() >= longest

    range = @ranges.find_where(each => each.least <= beam.size() <= each.most)
      else panic("the beam's size was given")
    survey.ranges[member] = range
    allowance = beam.norm * @rounding[range] + beam.allowance_for(@means)
    team.set(member, beam.rounded.items, i32(allowance.ceil().to_int() else panic("it's finite")))
  }

  // A multiple of a step, so that some of the loads are aligned.
  first_shift = -(longest - @min_pairs).round_up(step_size)
  survey.places.clear()
  survey.edges.clear()
  var stretches = List<Stretch>()
  for at, reference in @references {
    into = survey.places.size
    for shift in first_shift..reference.size - @min_pairs + 1 by row_size {
      if shift < 0 or shift + row_size - 1 + longest > reference.size {
        survey.edges.push(Edge { row: survey.places.size, years: reference.size })
      }

      survey.places.push(Place { reference: at, shift })
    }

    stretches.push(Stretch {
      first: reference.lead + first_shift,
      count: survey.places.size - into,
      into,
    })
  }

  survey.scores.reset(beams.size, survey.places.size)
  survey.marks.grow_to(
    max(survey.places.size / rows_per_mark + rows_per_mark, survey.edges.size),
    Mark {},
  )
  var weights = List<[F32]>()
  for at, reference in @references {
    weights.clear()
    for range in survey.ranges[..beams.size] {
      weights.push(reference.inverse_norms_from(range, first_shift))
    }

    survey.scores.slide(team, reference.strip, stretches[at], weights)
  }
}

// A reach that this many lanes have. It's only a guess at how high the best years are.
pub inline fn Survey.guess(self, member: Size, beam: Pattern, count: Int) -> F64 {
  highest = @scores.highest[member]
  var ranks = [i32(0); lanes], reach = F32(0)
  for other in highest {
    for lane in 0..lanes {
      ranks[lane] += if other >= highest[lane] { 1 } else { 0 }
    }
  }

  for lane in 0..lanes {
    ranked = if ranks[lane] >= count { highest[lane] } else { F32(0) }
    reach = if ranked > reach { ranked } else { reach }
  }

  F64(reach) + beam.rounding
}

// A group of shifts that's worth a closer look, and a limit on its reaches.
pub data Lead { reference: Size, shift: Int, reach: F64 }

// Returns groups that include every position with at least this t-value at which the beam lies
// within its chronology. Call it from a `simd fn`.
pub inline fn Survey.leads_within(
  edit self,
  member: Size,
  beam: Pattern,
  t_value: F64,
) -> List<Lead> {
  least = least_score(beam, beam.whole().reach_for(t_value))
  rows = @scores.of(member)
  edit marks = @marks[..]

  // Few rows have a lead, and nothing predicts which. So each is marked, and only those are
  // counted.
  var count: Size = 0, row: Size = 0
  while row + rows_per_mark <= rows.size {
    four = rows[row..][..rows_per_mark]
    groups = reaching(four[0], least)
      | (reaching(four[1], least) << 16)
      | (reaching(four[2], least) << 32)
      | (reaching(four[3], least) << 48)
    marks[count] = Mark { row, groups }
    count += Int(groups != 0)
    row += rows_per_mark
  }

  for last in row..rows.size {
    marks[count] = Mark { row: last, groups: reaching(rows[last], least) }
    count += 1
  }

  @marked_leads(member, beam, count)
}

// The same for the positions at which it hangs over an end.
pub inline fn Survey.leads_at_ends(
  edit self,
  member: Size,
  beam: Pattern,
  t_value: F64,
  min_pairs: PairCount,
) -> List<Lead> {
  least = least_score(beam, beam.overhanging_reach_for(t_value, min_pairs))
  rows = @scores.of(member)
  edit marks = @marks[..]
  var count: Size = 0
  for edge in @edges {
    // That limit doesn't hold for a beam that hangs over both ends.
    groups = if beam.size() <= edge.years { reaching(rows[edge.row], least) } else { 0xffff }
    marks[count] = Mark { row: edge.row, groups }
    count += Int(groups != 0)
  }

  @marked_leads(member, beam, count)
}

// A score says nothing about a reach that's below the beam's own rounding.
inline fn least_score(beam: Pattern, reach: F64) -> F32 {
  if reach > beam.rounding { F32((reach - beam.rounding) / margin) } else { -F32.infinity() }
}

inline fn reaching(row: Row, least: F32) -> u64 { masks.bitmask_x16(lane => row[lane] >= least) }

inline fn Survey.marked_leads(self, member: Size, beam: Pattern, count: Size) -> List<Lead> {
  rows = @scores.of(member)
  var leads = List<Lead>()
  leads.reserve(2 * count)
  for mark in @marks[..count] {
    var groups = mark.groups
    while groups != 0 {
      group = masks.first_set_bit(groups)
      groups = masks.clear_first_set_bit(groups)
      (row, lane) = (mark.row + group / lanes, group % lanes)
      score = rows[row][lane]
      leads.push(Lead {
        reference: @places[row].reference,
        shift: @places[row].shift + group_size * lane,
        reach: F64(if score > 0.0 { score } else { F32(0) }) + beam.rounding,
      })
    }
  }

  leads
}

// A lead with a closer limit on the reach at each of its shifts.
pub data Contender { reference: Size, shift: Int, overlap: Overlap, reaches: [F64; group_size] }

pub inline fn Contender.reach(self) -> F64 {
  higher(higher(@reaches[0], @reaches[1]), higher(@reaches[2], @reaches[3]))
}

// Unlike `max`, this needn't look for NaN.
inline fn higher(a: F64, b: F64) -> F64 {
  if a > b { a } else { b }
}

// Call it from a `simd fn`.
pub inline fn Screen.look_closer(
  self,
  survey: Survey,
  member: Size,
  beam: Pattern,
  lead: Lead,
  overlap: Overlap,
) -> Contender {
  reference = @references[lead.reference]
  products = reference.close_products(beam, lead.shift)
  inverse_norm = F64(reference.inverse_norms_from(survey.ranges[member], lead.shift)[0])
  scale = F64(beam.rounded.scale) * F64(reference.scale)

  // An F32 sum is off by far less than this share of its terms' sizes, which scaling puts in bytes.
  float_error = (margin - 1.0) * F64(beam.size()) * 128.0 * 128.0
  allowance = float_error + beam.allowance_for(@means)
  var reaches = [0.0; group_size]
  for at in 0..group_size {
    reaches[at] = (F64(products[at]) * scale + allowance) * inverse_norm
  }

  Contender { reference: lead.reference, shift: lead.shift, overlap, reaches }
}
