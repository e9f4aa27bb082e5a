// Scores every position roughly, and picks out the few that could reach a given t-value.
//
// Each rough score is raised by all that rounding could have taken from it, so a position that's
// passed over really does score less.
import masks
import ./pattern { Means, Pattern, margin }
import ./reference { Reference, SizeRange }
import ./rough { Team, group_size, lanes, row_size, step_size, team_size }
import ./sliding { PairCount }

pub type Row = [F32; lanes]

// Chronologies that are screened in one go.
pub type Screen {
  pub readonly references: List<Reference>,
  ranges: List<SizeRange>,
  pub readonly min_pairs: PairCount,
  // The most that any of the references has.
  rounding: List<F64>,
  means: Means,
}

// The references have to be made from the same `ranges` and `min_pairs`.
pub fn Screen.new(
  take references: List<Reference>,
  ranges: [SizeRange],
  min_pairs: PairCount,
) -> Screen {
  rounding =
    List.filled_by(ranges.size, at => references.map(each => each.rounding[at]).max() else 0.0)
  means = Means {
    anywhere: references.map(each => each.means.anywhere).max() else 0.0,
    at_ends: references.map(each => each.means.at_ends).max() else 0.0,
  }

  Screen { references, ranges, min_pairs, rounding, means }
}

// The rows that cover one reference.
type Span { first_shift: Int, first_row: Size, rows: Size }

// A team's rough scores. It can be used again, to save allocating its rows.
pub type Survey {
  spans: List<Span> = [],
  // For each member, the highest reach in each group, apart from the beam's own rounding.
  reaches: List<Row> = [],
  rows_each: Size = 0,
  marks: List<Mark> = [],
  highest: [Row; team_size] = [[0.0; lanes]; team_size],  // For each member and lane.
  ranges: [Size; team_size] = [0; team_size],
}

pub fn Survey.new() -> Survey { Survey {} }

pub fn Screen.survey(self, beams: [Pattern], edit survey: Survey) {
  require 1 <= beams.size <= team_size

  longest = beams.map(beam => beam.size()).max() else 0
  var team = Team(longest)
  for member, beam in beams {
    range = @ranges.find_where(each => each.least <= beam.size() <= each.most)
      else panic("the beam's size was given")
    survey.ranges[member] = range
    allowance = beam.norm * @rounding[range] + beam.allowance_for(@means)
    team.set(member, beam.rounded.items, i32(allowance.ceil().to_int() else panic("it's finite")))
  }

  // A multiple of a step, so that some of the loads are aligned.
  first_shift = -(longest - @min_pairs).round_up(step_size)
  survey.spans.clear()
  survey.rows_each = 0
  for reference in @references {
    rows = (reference.size - @min_pairs - first_shift) / row_size + 1
    survey.spans.push(Span { first_shift, first_row: survey.rows_each, rows })
    survey.rows_each += rows
  }

  survey.reaches.grow_to(team_size * survey.rows_each, [0.0; lanes])
  survey.marks.grow_to(survey.rows_each, Mark {})
  survey.highest = [[0.0; lanes]; team_size]
  for at, reference in @references { survey.fill(team, reference, survey.spans[at]) }
}

simd fn Survey.fill(edit self, team: Team, reference: Reference, span: Span) {
  var highest = @highest
  ranges = @ranges
  rows_each = @rows_each
  edit reaches = @reaches[span.first_row..]
  rough.slide(
    team,
    reference.strip,
    reference.lead + span.first_shift,
    span.rows,
    (member, row, sums) => {
      inverse_norms =
        reference.inverse_norms_from(ranges[member], span.first_shift)[lanes * row..][..lanes]
      var reach = [F32(0); lanes]
      for lane in 0..lanes { reach[lane] = F32(sums[lane]) * inverse_norms[lane] }
      for lane in 0..lanes {
        highest[member][lane] = if reach[lane] > highest[member][lane] {
          reach[lane]
        } else {
          highest[member][lane]
        }
      }

      reaches[member * rows_each + row] = reach
    },
  )

  @highest = highest
}

// A reach that this many lanes have. It's only a guess at how high the best years are.
pub inline fn Survey.guess(self, member: Size, beam: Pattern, count: Int) -> F64 {
  highest = @highest[member]
  var ranks = [i32(0); lanes], reach = F32(0)
  for other in highest {
    for lane in 0..lanes {
      ranks[lane] = ranks[lane] +% if other >= highest[lane] { 1 } else { 0 }
    }
  }

  for lane in 0..lanes {
    ranked = if ranks[lane] >= count { highest[lane] } else { F32(0) }
    reach = if ranked > reach { ranked } else { reach }
  }

  F64(reach) + beam.rounding
}

// A group of shifts that's worth a closer look, and a limit on its reaches.
pub data Lead { reference: Size, shift: Int, reach: F64 }

// The rows in which the beam lies within the chronology at every shift, or else the others.
pub type Zone = within | overhanging

// Returns groups that include every position in the zone with at least this t-value. Call it from a
// `simd fn`.
pub inline fn Screen.leads(
  self,
  edit survey: Survey,
  member: Size,
  beam: Pattern,
  zone: Zone,
  t_value: F64,
) -> List<Lead> {
  require t_value > 0.0

  reach = if zone is :within {
    beam.whole().reach_for(t_value)
  } else {
    beam.overhanging_reach_for(t_value, @min_pairs)
  }

  // A survey says nothing about a reach that's below the beam's own rounding.
  least = if reach > beam.rounding {
    F32((reach - beam.rounding) / margin)
  } else {
    -F32.infinity()
  }

  rows = survey.reaches[member * survey.rows_each..][..survey.rows_each]
  var count = 0
  for at, span in survey.spans {
    years = @references[at].size
    from = span.first_row + min((-span.first_shift).ceil_div(row_size), span.rows)
    to = max(span.first_row + (years - beam.size() - span.first_shift + 1) / row_size, from)
    end = span.first_row + span.rows
    if zone is :within {
      mark(rows, from, to, least, at, edit survey.marks, edit count)
    } else if beam.size() <= years {
      mark(rows, span.first_row, from, least, at, edit survey.marks, edit count)
      mark(rows, to, end, least, at, edit survey.marks, edit count)
    } else {
      mark(rows, span.first_row, end, -F32.infinity(), at, edit survey.marks, edit count)
    }
  }

  var leads = List<Lead>()
  leads.reserve(2 * count)
  for marked in survey.marks[..count] {
    span = survey.spans[marked.reference]
    first = span.first_shift + row_size * (marked.row - span.first_row)
    var groups = u64(marked.groups)
    while groups != 0 {
      lane = masks.first_set_bit(groups)
      groups = masks.clear_first_set_bit(groups)
      highest = rows[marked.row][lane]
      leads.push(Lead {
        reference: marked.reference,
        shift: first + group_size * lane,
        reach: F64(if highest > 0.0 { highest } else { F32(0) }) + beam.rounding,
      })
    }
  }

  leads
}

// A row, with a bit for each of its groups that's a lead.
type Mark { row: Size = 0, reference: Size = 0, groups: u16 = 0 }

// Few rows have a lead, and nothing predicts which. So every row is written, and only those are
// counted.
inline fn mark(
  rows: [Row],
  from: Int,
  to: Int,
  least: F32,
  reference: Size,
  edit marks: [Mark],
  edit count: Int,
) {
  edit free = marks[count..][..to - from]
  var found = 0
  for at, row in rows[from..to] {
    groups = masks.bitmask_x16(lane => row[lane] >= least)
    free[found] = Mark { row: from + at, reference, groups }
    found += Int(groups != 0)
  }

  count += found
}

// Closer limits on the reaches at each of a lead's shifts. Call it from a `simd fn`.
pub inline fn Screen.close_reaches(
  self,
  survey: Survey,
  member: Size,
  beam: Pattern,
  lead: Lead,
) -> [F64; group_size] {
  reference = @references[lead.reference]
  products = reference.close_products(beam, lead.shift)
  inverse_norm = F64(reference.inverse_norms_from(survey.ranges[member], lead.shift)[0])
  scale = F64(beam.rounded.scale) * F64(reference.scale)

  // An F32 sum is off by far less than this share of its terms' sizes, which scaling puts in bytes.
  float_error = (margin - 1.0) * F64(beam.size()) * 128.0 * 128.0
  allowance = float_error + beam.allowance_for(reference.means)
  var reaches = [0.0; group_size]
  for at in 0..group_size {
    reaches[at] = (F64(products[at]) * scale + allowance) * inverse_norm
  }

  reaches
}
