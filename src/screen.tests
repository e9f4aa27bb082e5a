import ./pattern { reach_of }
import ./plain
import ./shapes { Shape }
import ./sliding { Track }

// Asks for each position's own t-value, which is the closest that the screen can come to missing
// it.
fn expect_none_is_missed(indexes: [F64], chronology: [F64], min_pairs: PairCount) {
  track = Track(indexes)
  beam = Pattern(track)
  ranges = [SizeRange.around(beam.size())]
  screen = Screen([Reference(chronology, ranges, min_pairs)], ranges, min_pairs)
  var survey = Survey()
  screen.survey([Pattern(track)], edit survey)

  for score in plain.scores(indexes, chronology, min_pairs).filter(each => each.t_value > 0.01) {
    leads = if score.pairs == beam.size() {
      survey.leads_within(0, beam, score.t_value)
    } else {
      survey.leads_at_ends(0, beam, score.t_value, min_pairs)
    }

    lead = leads.first_where(each => 0 <= score.shift - each.shift < quad_size)
      else panic("shift {score.shift} was missed")
    closer = screen.look_closer(survey.range(0), beam, lead, beam.whole())
    expect reach_of(beam, score) <= lead.reach
    expect reach_of(beam, score) <= closer.reaches[score.shift - lead.shift]
  }
}

type SmallCount = Int where 3 <= it <= 50

test "no position is missed, and no reach is above its limits" (
  seed: u32,
  kinds: (Shape, Shape),
  sizes: (u8, u8),
  min_pairs: SmallCount,
) {
  beam = shapes.indexes(kinds.0, seed, min_pairs + sizes.0 / 4)
  expect_none_is_missed(
    beam,
    shapes.indexes(kinds.1, Int(seed) + 1, min_pairs + sizes.1),
    min_pairs,
  )
}

// Random errors mostly cancel, so only a series like this shows that they're allowed for in full.
test "a match is found even if rounding wipes it out of one series" {
  faint = shapes.indexes(:quiet, 1, 300).map(index => 60.0 * index)
  loud = faint.map(index => 200.0 * index)
  expect_none_is_missed(loud, faint + [16_384.0, -16_384.0], 280)
  expect_none_is_missed(faint + [16_384.0, -16_384.0], loud, 280)
}

test "a match is found even if the means of its overlap hide it" {
  wiggles = shapes.indexes(:noise, 1, 50).map(index => (index / 30.0).round())
  beam = wiggles.map(index => index - 9000.0) + wiggles.map(index => index + 9000.0)
  expect_none_is_missed(beam, wiggles.map(index => index - 20_000.0).repeat(3), 46)
}

// Works out from scratch what a position's rough scores have to be raised by. Real errors seldom
// come near that, so comparing with true scores wouldn't notice an allowance that was too small.
fn expect_allowances(
  screen: Screen,
  survey: Survey,
  member: Size,
  beam: Pattern,
  at: Size,
  shift: Int,
) {
  reference = screen.references[at]
  var products = 0.0, unrounded = 0.0, errors = 0.0, ring_total = 0.0, year_total = 0.0, pairs = 0
  for ring in 0..beam.size() {
    index = reference.narrow_indexes().get(shift + ring) else continue
    year = F64(index) * F64(reference.scale)
    rounded_year = F64((index * reference.scale).round_half_even())
    products += F64(beam.rounded.items[ring]) * rounded_year
    unrounded += F64(beam.centered[ring]) * F64(beam.rounded.scale) * year
    errors += (year - rounded_year).powi(2)
    ring_total += F64(beam.rounded.items[ring])
    year_total += year
    pairs += 1
  }

  range = survey.range(member)
  expect screen.ranges[range].least <= beam.size() <= screen.ranges[range].most
  expect errors.sqrt() <= screen.rounding[range]
  means = if pairs == beam.size() {
    Means { ..screen.means, at_ends: 0.0 }
  } else {
    Means { ..screen.means, anywhere: 0.0 }
  }

  expect (ring_total * year_total / F64(pairs)).abs() <= beam.allowance_for(means)

  for_means = beam.allowance_for(screen.means)
  weight = reference.inverse_norms_from(range, shift)[0]
  quad = survey.quad_of(member, beam, at, shift) else panic("it has no row")
  expect quad.score >= F32(products + beam.norm * screen.rounding[range] + for_means) * weight
  closer = screen.look_closer(range, beam, quad.lead, beam.whole())
  expect closer.reaches[shift - quad.lead.shift] >= (unrounded + for_means) * F64(weight)
}

test "each member's scores are raised by all that they could have lost, in each chronology" (
  seed: u32,
  beams: [(Shape, u8); 2],
  chronologies: [(Shape, u8); 2],
  min_pairs: SmallCount,
) {
  tracks = beams.map(
    ((shape, size)) => Track(shapes.indexes(shape, Int(seed) - size, min_pairs + size / 4))
  )
  ranges = tracks.map(track => SizeRange.around(track.size())).reversed()
  references = chronologies.map(
    ((shape, size)) => Reference(
      shapes.indexes(shape, Int(seed) + 1 + size, min_pairs + size / 2),
      ranges,
      min_pairs,
    )
  )
  screen = Screen(references, ranges, min_pairs)
  patterns = [Pattern(tracks[0]), Pattern(tracks[1])]
  var survey = Survey()
  screen.survey(patterns, edit survey)
  for member, beam in patterns {
    expect F64(beam.rounded.items.sum(item => Int(item) * item)).sqrt() <= beam.norm
    for at, reference in screen.references {
      for shift in min_pairs - beam.size()..=reference.size - min_pairs {
        expect_allowances(screen, survey, member, beam, at, shift)
      }
    }
  }
}

// A weight is only an upper limit, so it can make a negative score too low.
test "no score rules out a reach that the beam's rounding could make up" {
  track = Track(shapes.indexes(:noise, 1, 50))
  beam = Pattern(track)
  expect least_score(beam, each(0.5, 1.0) * beam.rounding) == -F32.infinity()
}
