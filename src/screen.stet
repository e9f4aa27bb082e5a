// Scores every position roughly, and picks out the few that could reach a given t-value.
//
// Each rough score is raised by all that rounding could have taken from it, so a position that's
// passed over really does score less.
import masks
import ./pattern { Overlap, Pattern, margin }
import ./reference { Reference, SizeRange }
import ./rough { Team, group_size, lanes, row_size, step_size, team_size }
import ./sliding { PairCount }

pub type Row = [F32; lanes]

// Chronologies that are screened in one go.
pub type Screen {
  pub readonly references: List<Reference>,
  ranges: List<SizeRange>,
  min_pairs: PairCount,
  // The most that any of the references has.
  rounding: List<F64>,
  largest_mean: F64,
}

// The references have to be made from the same `ranges` and `min_pairs`.
pub fn Screen.new(
  take references: List<Reference>,
  ranges: [SizeRange],
  min_pairs: PairCount,
) -> Screen {
  rounding =
    List.filled_by(ranges.size, at => references.map(each => each.rounding[at]).max() else 0.0)
  largest_mean = references.map(each => each.largest_mean).max() else 0.0
  Screen { references, ranges, min_pairs, rounding, largest_mean }
}

// The rows that cover one reference.
type Span { first_shift: Int, first_row: Size, rows: Size }

// A team's rough scores. It can be used again, to save allocating its rows.
pub type Survey {
  spans: List<Span> = [],
  // For each member, the highest reach in each group, apart from the beam's own rounding.
  reaches: List<Row> = [],
  rows_each: Size = 0,
  highest: [Row; team_size] = [[0.0; lanes]; team_size],  // For each member and lane.
  ranges: [Size; team_size] = [0; team_size],
}

pub fn Survey.new() -> Survey { Survey {} }

pub fn Screen.survey(self, beams: [Pattern], edit survey: Survey) {
  require 1 <= beams.size <= team_size

  longest = beams.map(beam => beam.size()).max() else 0
  var team = Team(longest)
  for member, beam in beams {
    range = @ranges.find_where(each => each.least <= beam.size() <= each.most)
      else panic("the beam's size was given")
    survey.ranges[member] = range
    allowance = beam.norm * @rounding[range] + beam.drift * @largest_mean
    team.set(member, beam.rounded.items, i32(allowance.ceil().to_int() else panic("it's finite")))
  }

  // A multiple of a step, so that some of the loads are aligned.
  first_shift = -(longest - @min_pairs).round_up(step_size)
  survey.spans.clear()
  survey.rows_each = 0
  for reference in @references {
    rows = (reference.size - @min_pairs - first_shift) / row_size + 1
    survey.spans.push(Span { first_shift, first_row: survey.rows_each, rows })
    survey.rows_each += rows
  }

  survey.reaches.grow_to(team_size * survey.rows_each, [0.0; lanes])
  survey.highest = [[0.0; lanes]; team_size]
  for at, reference in @references { survey.fill(team, reference, survey.spans[at]) }
}

simd fn Survey.fill(edit self, team: Team, reference: Reference, span: Span) {
  var highest = @highest
  ranges = @ranges
  rows_each = @rows_each
  edit reaches = @reaches[span.first_row..]
  rough.slide(
    team,
    reference.strip,
    reference.lead + span.first_shift,
    span.rows,
    (member, row, sums) => {
      inverse_norms =
        reference.inverse_norms_from(ranges[member], span.first_shift)[lanes * row..][..lanes]
      var reach = [F32(0); lanes]
      for lane in 0..lanes { reach[lane] = F32(sums[lane]) * inverse_norms[lane] }
      for lane in 0..lanes {
        highest[member][lane] = if reach[lane] > highest[member][lane] {
          reach[lane]
        } else {
          highest[member][lane]
        }
      }

      reaches[member * rows_each + row] = reach
    },
  )

  @highest = highest
}

// A t-value that this many lanes seem to reach. It's only a guess at how high the best years are.
pub simd fn Survey.guess(self, member: Size, beam: Pattern, count: Int) -> F64 {
  require member < team_size

  highest = @highest[member]
  var ranks = [i32(0); lanes], reach = F32(0)
  for other in 0..lanes {
    for lane in 0..lanes { ranks[lane] += i32(highest[other] >= highest[lane]) }
  }

  for lane in 0..lanes {
    ranked = if ranks[lane] >= count { highest[lane] } else { F32(0) }
    reach = if ranked > reach { ranked } else { reach }
  }

  beam.whole().t_limit(F64(reach) + beam.rounding)
}

// A group of shifts that's worth a closer look.
pub data Lead { reference: Size, shift: Int, overlap: Overlap, t_limit: F64 }

// Sets `leads` to groups that include every position with at least this t-value.
pub simd fn Screen.find_leads(
  self,
  survey: Survey,
  member: Size,
  beam: Pattern,
  t_value: F64,
  edit leads: List<Lead>,
) {
  require t_value > 0.0

  within = cutoff(beam, beam.whole().reach_for(t_value))
  overhanging = cutoff(beam, beam.overhanging_reach_for(t_value, @min_pairs))
  leads.clear()
  for at, span in survey.spans {
    years = @references[at].size
    rows = survey.reaches[member * survey.rows_each + span.first_row..][..span.rows]
    for number, row in rows {
      first = span.first_shift + row_size * number
      least = if first >= 0 and first + row_size - 1 + beam.size() <= years {
        within
      } else if beam.size() <= years {
        overhanging
      } else {
        -F32.infinity()
      }

      var found = u64(masks.bitmask_x16(lane => row[lane] >= least))
      while found != 0 {
        lane = masks.first_set_bit(found)
        found = masks.clear_first_set_bit(found)
        shift = first + group_size * lane
        overlap = beam.overlap(shift, years, @min_pairs) else continue
        t_limit = overlap.t_limit(F64(max(row[lane], 0.0)) + beam.rounding)
        if t_limit >= t_value { leads.push(Lead { reference: at, shift, overlap, t_limit }) }
      }
    }
  }
}

// What a survey has to show for a position to have this reach. It says nothing below 0.
inline fn cutoff(beam: Pattern, reach: F64) -> F32 {
  if reach > beam.rounding { F32((reach - beam.rounding) / margin) } else { -F32.infinity() }
}

// Closer limits on the t-values at each of a lead's shifts. Call it from a `simd fn`.
pub inline fn Screen.t_limits(
  self,
  survey: Survey,
  member: Size,
  beam: Pattern,
  lead: Lead,
) -> [F64; group_size] {
  reference = @references[lead.reference]
  products = reference.close_products(beam, lead.shift)
  inverse_norm = F64(reference.inverse_norms_from(survey.ranges[member], lead.shift)[0])
  scale = F64(beam.rounded.scale) * F64(reference.scale)

  // An F32 sum is off by far less than this share of its terms' sizes, which scaling puts in bytes.
  float_error = (margin - 1.0) * F64(beam.size()) * 128.0 * 128.0
  allowance = float_error + beam.drift * reference.largest_mean
  var limits = [0.0; group_size]
  for at in 0..group_size {
    limits[at] = lead.overlap.t_limit((F64(products[at]) * scale + allowance) * inverse_norm)
  }

  limits
}
