import ./plain
import ./shapes { Shape }
import ./sliding { Track }

// The reach that a score really has.
fn reach_of(beam: Pattern, score: plain.Score) -> F64 {
  part = beam.track.indexes()[max(0, -score.shift)..][..score.pairs]
  mean = part.sum() / F64(part.size)
  score.correlation * part.sum(index => (index - mean).powi(2)).sqrt() * F64(beam.rounded.scale)
}

// Asks for each position's own t-value, which is the closest that the screen can come to missing
// it.
fn expect_none_is_missed(indexes: [F64], chronology: [F64], min_pairs: PairCount) {
  track = Track(indexes)
  beam = Pattern(track)
  ranges = [SizeRange.around(beam.size())]
  screen = Screen([Reference(chronology, ranges, min_pairs)], ranges, min_pairs)
  var survey = Survey()
  screen.survey([Pattern(track)], edit survey)

  for score in plain.scores(indexes, chronology, min_pairs).filter(each => each.t_value > 0.01) {
    leads = if score.pairs == beam.size() {
      survey.leads_within(0, beam, score.t_value)
    } else {
      survey.leads_at_ends(0, beam, score.t_value, min_pairs)
    }

    lead = leads.first_where(each => 0 <= score.shift - each.shift < group_size)
      else panic("shift {score.shift} was missed")
    closer = screen.look_closer(survey.range(0), beam, lead, beam.whole())
    expect reach_of(beam, score) <= lead.reach
    expect reach_of(beam, score) <= closer.reaches[score.shift - lead.shift]
  }
}

type SmallCount = Int where 3 <= it <= 50

test "no position is missed, and no reach is above its limits" (
  seed: u32,
  kinds: (Shape, Shape),
  sizes: (u8, u8),
  min_pairs: SmallCount,
) {
  beam = shapes.indexes(kinds.0, seed, min_pairs + sizes.0 / 4)
  expect_none_is_missed(
    beam,
    shapes.indexes(kinds.1, Int(seed) + 1, min_pairs + sizes.1),
    min_pairs,
  )
}

// Random errors mostly cancel, so only a series like this shows that they're allowed for in full.
test "a match is found even if rounding wipes it out of one series" {
  faint = shapes.indexes(:quiet, 1, 300).map(index => 60.0 * index)
  loud = faint.map(index => 200.0 * index)
  expect_none_is_missed(loud, faint + [16_384.0, -16_384.0], 280)
  expect_none_is_missed(faint + [16_384.0, -16_384.0], loud, 280)
}

test "a match is found even if the means of its overlap hide it" {
  wiggles = shapes.indexes(:noise, 1, 50).map(index => (index / 30.0).round())
  beam = wiggles.map(index => index - 9000.0) + wiggles.map(index => index + 9000.0)
  expect_none_is_missed(beam, wiggles.map(index => index - 20_000.0).repeat(3), 46)
}
