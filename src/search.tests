import ./plain
import ./shapes { Shape }
import ./sample

// The search as it was before there was a screen: every position gets a full score.
fn plain_best_years(
  beam: Track,
  masters: [Master],
  min_pairs: PairCount,
) -> (List<Candidate>, Int) {
  var all = List<Candidate>()
  for chronology, master in masters {
    sliding.slide(beam, Track(master.indexes), min_pairs, score => all.push(Candidate {
      last_ring: master.first_year + score.shift + beam.size() + 3,
      chronology,
      shared_rings: score.pairs + 4,
      correlation: score.correlation,
      t_value: TValue(score.t_value),
    }))
  }

  var best = List<Candidate>()
  for candidate in all.sorted_by(each => -each.t_value) {
    if best.size == 4 { break }
    if not best.any(listed => listed.last_ring == candidate.last_ring) { best.push(candidate) }
  }

  (best, all.size)
}

fn expect_agreement(
  beams: [List<F64>],
  masters: [Master],
  min_pairs: PairCount,
  shelf_years: Size = years_per_screen,
) {
  tracks = beams.sorted_by(beam => beam.size).map(beam => Track(beam))
  search = Search(masters, beams.map(beam => Size(beam.size)), min_pairs, shelf_years)
  var survey = Survey()
  for team in tracks.chunks(team_size) {
    found = search.best_years(team, edit survey)
    for member, beam in team {
      expect (found[member].candidates, search.tries(beam.size()))
        == plain_best_years(beam, masters, min_pairs)
      for candidate in found[member].candidates {
        laid = search.compared(beam.indexes(), candidate)
        correlation = plain.pearson(laid.beam, laid.chronology.map(index => F64(index)))
        master = masters[candidate.chronology]
        has_next_year = candidate.last_ring < master.first_year + master.indexes.size + 3
        expect laid.beam.size + 4 == candidate.shared_rings
        expect laid.following.map(index => F64(index))
          == master.indexes.get(candidate.last_ring - master.first_year - 3)
        expect (laid.following is not none) == has_next_year
        expect laid.beam == beam.indexes()[laid.skipped..][..laid.beam.size]
        expect (correlation - candidate.correlation).abs() <= 1e-12
      }
    }
  }
}

type SmallCount = Int where 3 <= it <= 50
type Few = List<(Shape, u8)> where it.size <= 4

test "series of any shape get the plain search's years" (
  seed: u32,
  beams: Few,
  chronologies: Few,
  min_pairs: SmallCount,
  shelf_years: u8,
) {
  masters = chronologies.map(((shape, size)) => Master {
    first_year: size % 5,
    indexes: shapes.indexes(shape, Int(seed) + size, size),
  })

  series =
    beams.map(((shape, size)) => shapes.indexes(shape, Int(seed) - 1 - size, min_pairs + size / 2))
  expect_agreement(series, masters, min_pairs, 4 * Int(shelf_years))
}

test "a full team of made-up beams gets the plain search's years" (seed: u16) {
  made = sample.make(seed, 9, 2, 300)
  masters = made.chronologies.map(each => Master {
    first_year: each.first_year,
    indexes: series.detrend(each.widths),
  })

  expect_agreement(made.beams.map(known => series.detrend(known.beam.widths)), masters, 46)
}

test "copies tie in the order that they were given" {
  indexes = shapes.indexes(each(Shape.noise, Shape.repeating), 1, 200)
  masters = [3, 1, 2, 1, 0].map(year => Master { first_year: i32(year), indexes })
  expect_agreement([indexes[20..80].list()], masters, 46, each(1, 1000))
}

test "beams on either side of the longest that's screened" {
  indexes = shapes.indexes(:noise, 1, 2060)
  beams = [indexes[5..][..2048].list(), indexes[3..][..2049].list()]
  expect_agreement(beams, [Master { first_year: 1, indexes }], 2000)
}

// Tries what the claim on `follow_leads` supposes, at every position of a team in every chronology.
// A position's own t-value is the closest that a limit can come to hiding it.
fn expect_limits_hold(beams: [List<F64>], chronologies: [List<F64>], min_pairs: PairCount) {
  masters = chronologies.map(indexes => Master { first_year: 1, indexes })
  search = Search(masters, beams.map(beam => Size(beam.size)), min_pairs)
  tracks = beams.filter(beam => beam.size <= search.longest_screened).map(beam => Track(beam))
  var patterns = List<Pattern>(), survey = Survey()
  for track in tracks { patterns.push(Pattern(track)) }
  shelf = search.shelves[0]
  shelf.screen.survey(patterns, edit survey)

  for member, beam in patterns {
    for reference, indexes in chronologies {
      for shift in min_pairs - beam.size()..=indexes.size - min_pairs {
        quad = survey.quad_of(member, beam, reference, shift) else panic("it has no row")
        position = shelf.position(survey, member, beam, quad, Offset(shift - quad.lead.shift))
          else panic("it wasn't scored")
        t_value = position.candidate.t_value
        if t_value < least_screened { continue }
        for bar in [least_screened, (least_screened + t_value) / 2.0, t_value] {
          expect shelf.passes_limits(survey, beam, position, bar)
        }
      }
    }
  }
}

test "no limit hides a position, for a team of any shapes and sizes" (
  seed: u32,
  beams: Few,
  chronologies: ((Shape, u8), (Shape, u8)),
  min_pairs: SmallCount,
) {
  all = [chronologies.0, chronologies.1].map(
    ((shape, size)) => shapes.indexes(shape, Int(seed) + size, min_pairs + size)
  )
  strangers =
    beams.map(((shape, size)) => shapes.indexes(shape, Int(seed) - 1 - size, min_pairs + size / 2))
  expect_limits_hold(strangers + [all[0].last_items(min_pairs + 20).list()], all, min_pairs)
}

test "no limit hides a position of the longest beam" {
  indexes = shapes.indexes(each(Shape.all), 1, 2060)
  expect_limits_hold([indexes[5..][..2048].list()], [indexes], 2000)
}

// Each beam and each chronology has its own allowances, so mixing them up would show here.
test "no limit hides a match that rounding wipes out, wherever it is in a team" {
  faint = shapes.indexes(:quiet, 1, 300).map(index => 60.0 * index)
  pair = [faint.map(index => 200.0 * index), faint + [16_384.0, -16_384.0]]
  others = [shapes.indexes(:noise, 2, 50), shapes.indexes(:repeating, 3, 400)]
  all = each(pair.list() + others.list(), others.list() + pair.list())
  expect_limits_hold(all, all, 46)
}

test "a runner-up that's too faint for 8 bits is still listed" {
  loud = shapes.indexes(:noise, 1, 200)
  faint = loud.map(index => (index / 1000.0).round()) + [32_768.0, -32_768.0]
  masters = [Master { first_year: 1, indexes: loud }, Master { first_year: 500, indexes: faint }]
  beam = loud[40..140].list()
  var survey = Survey()
  listed = Search(masters, [100], 46).best_years([Track(beam)], edit survey)[0].candidates
  expect listed[..2].map(each => each.last_ring) == [144, 643]
  expect_agreement([beam], masters, 46)
}
