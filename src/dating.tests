import random
import ./packing { PackedBeams }
import ./plain
import ./sample
import ./series { Width }

fn regions(seed: Int) -> List<Chronology> { sample.make(seed, 0, 3, 400).chronologies }

fn finding_for(
  widths: [Width],
  chronologies: [Chronology],
  min_overlap: MinOverlap = 50,
) -> Finding {
  var beams = PackedBeams(), survey = Survey()
  beams.add("beam", :bark, widths)
  Archive(chronologies, [widths.size], min_overlap).date(beams.range(0, 1), edit survey)[0]
}

fn dating_for(widths: [Width], chronologies: [Chronology]) -> Dating {
  :scored(dating) = finding_for(widths, chronologies) else panic("the beam wasn't scored")
  dating
}

type Region = Int where 0 <= it < 3
type LongCount = Int where 50 <= it <= 400

test "a long, clean copy gets its true date back, with or without a growth trend" (
  seed: u16,
  region: Region,
  rings: LongCount,
  place: u16,
  has_trend: Bool,
) {
  chronologies = regions(seed)
  start = Int(place) % (400 - rings + 1)
  widths = List.filled_by(rings, age => {
    trend = if has_trend { 0.5 + 3.0 * (-F64(age) / 25.0).exp() } else { 1.0 }
    Width(chronologies[region].widths[start + age] * trend)
  })

  dating = dating_for(widths, chronologies)
  expect (dating.best.last_ring, dating.best.chronology) == (1621 + start + rings - 1, region)
  expect dating.best.shared_rings == rings
  expect dating.best.correlation > if has_trend { 0.999 } else { 1.0 - 1e-12 }
  expect dating.verdict is :clear
}

test "a beam that overhangs a chronology is dated, if it shares just enough rings" {
  whole = regions(1)[0]
  middle = Chronology { name: "middle", first_year: 1721, widths: whole.widths[100..300] }
  (start, rings, shared) = each((50, 100, 50), (250, 100, 50), (0, 400, 200))
  best = dating_for(whole.widths[start..start + rings], [middle]).best
  expect (best.last_ring, best.shared_rings) == (1620 + start + rings, shared)
}

test "a position with too little overlap isn't tried" {
  whole = regions(1)[0]
  middle = Chronology { name: "middle", first_year: 1721, widths: whole.widths[100..300] }
  dating = dating_for(whole.widths[each(49, 251)..][..100], [middle])
  expect dating.tries == 201
  expect dating.verdict is :weak | :weak_and_close
}

test "chronologies that disagree by a year are too close to call" {
  first = regions(1)[0]
  dating = dating_for(first.widths[100..200], [first, Chronology { ..first, first_year: 1622 }])
  expect dating.verdict is :too_close
  expect (dating.best.last_ring, dating.runners_up[0].last_ring) == (1820, 1821)
}

test "a near copy elsewhere is too close to call against an exact one" {
  first = regions(1)[0]
  widths = first.widths[100..200]
  near = List.filled_by(100, at => Width(widths[at] + F64(at % 3)))
  dating = dating_for(widths, [first, Chronology { name: "near", first_year: 1000, widths: near }])
  expect dating.verdict is :too_close
  expect (dating.best.last_ring, dating.runners_up[0].last_ring) == (1820, 1099)
}

test "an absent ring that lines up with a drought doesn't date an unrelated beam" {
  calm = (regions(1)[0].widths + regions(2)[0].widths[..80]).map(width => Width(width + 400.0))
  var drought = copy calm[..400], stranger = copy calm[400..]
  drought[200] = 150.0
  stranger[40] = 0.0
  dating = dating_for(stranger, [Chronology { name: "calm", first_year: 1000, widths: drought }])
  expect dating.best.last_ring == 1239 and dating.best.correlation > 0.9
  expect dating.verdict is :weak
}

// Larch grows like this: a moth strips it every eight to ten years, and it takes three to recover.
fn larch(seed: Int, rings: Size) -> List<Width> {
  var rng = random.new(seed), widths = List<Width>()
  while widths.size < rings {
    for year in 0..8 + rng.below(3) {
      share = if year < 3 { [0.5, 0.35, 0.7][year] } else { 1.0 }
      widths.push(Width((100.0 * share * (0.12 * rng.normal()).exp()).round()))
    }
  }

  widths[..rings]
}

test "outbreaks that come in the same cycle don't date an unrelated beam" {
  alps = Chronology { name: "Alps", first_year: 1000, widths: larch(0, 600) }
  expect dating_for(larch(each(9, 15, 16, 20), 100), [alps]).verdict is :weak | :weak_and_close
}

test "chronologies that agree aren't rivals" {
  first = regions(1)[0]
  expect dating_for(first.widths[100..200], [first, first]).verdict is :clear
}

test "a beam that can't be scored says why" {
  chronologies = regions(1)
  widths = chronologies[0].widths
  expect finding_for(widths[..49], chronologies) is :too_few_rings
  expect finding_for(List.filled(60, Width(3.0)), chronologies) is :no_pattern
  expect finding_for(widths, [Chronology { ..chronologies[0], widths: widths[..49] }])
    is :chronologies_too_short
}

test "the listed years are those that the plain version scores highest" (seed: u16) {
  made = sample.make(seed, 1, 2, 250)
  widths = made.beams[0].beam.widths
  var best_by_year = Map<Int, F64>()
  for chronology in made.chronologies {
    for score in plain.scores(series.detrend(widths), series.detrend(chronology.widths), 46) {
      edit best = best_by_year.get_or_insert(1770 + score.shift + widths.size, score.t_value)
      best = max(best, score.t_value)
    }
  }

  expected = best_by_year.entry_list().sorted_by(entry => -entry.value)[..4]
  dating = dating_for(widths, made.chronologies)
  listed = [dating.best] + dating.runners_up
  expect listed.map(each => each.last_ring) == expected.map(entry => entry.key)
  for at, entry in expected { expect (listed[at].t_value - entry.value).abs() < 1e-9 }
}

test "any widths at all give a finding" (widths: List<Width>, reference: List<Width>, year: i32) {
  finding =
    finding_for(widths, [Chronology { name: "any", first_year: year, widths: reference }], 7)
  if finding is :scored(dating) {
    expect dating.best.correlation.abs() <= 1.0 + 1e-12
    expect 0.0 <= dating.luck <= 1.0
  }
}

fn plain_indexes(widths: [Width]) -> List<F64> { plain.indexes(widths.map(width => F64(width))) }

// Goes from widths to a chance of luck as README.md says, trying one year at a time.
fn expect_plain_dating(
  dating: Dating,
  widths: [Width],
  chronologies: [Chronology],
  min_overlap: Int,
) {
  beam = plain_indexes(widths)
  var all = List<(Int, Int, plain.Score)>()
  for number, each in chronologies {
    for score in plain.scores(beam, plain_indexes(each.widths), min_overlap - 4) {
      all.push((each.first_year + score.shift + widths.size - 1, number, score))
    }
  }

  expect dating.tries == all.size
  all.sort_by(each => -each.2.t_value)
  (_, home, best) = all[0]
  years = plain_indexes(chronologies[home].widths)
  by_rank = ranks.agreement(
    beam[max(-best.shift, 0)..][..best.pairs],
    years[max(best.shift, 0)..][..best.pairs].map(index => F32(index)),
  )
  worth = confidence.independent_pairs(best.pairs, Rhythm(beam), Rhythm(years))
  var luck = max(
    confidence.luck(best.correlation, worth, all.size),
    confidence.luck(by_rank, worth, all.size),
  )
  if luck <= 0.01
      and dating.verdict is not :too_close | :recount(_)
      and plain.rests_on_jumps(beam, years, best.shift) {
    luck = 1.0
  }

  expect (dating.luck - luck).abs() <= 1e-9 * luck

  expect dating.runners_up.size == 3
  for listed in [dating.best] + dating.runners_up {
    (year, number, score) = all[0]
    expect (listed.last_ring, Int(listed.chronology), listed.shared_rings)
      == (year, number, score.pairs + 4)
    expect (listed.correlation - score.correlation).abs() <= 1e-12
    expect (listed.t_value - score.t_value).abs() <= 1e-9
    all.retain(each => each.0 != year)
  }
}

type UsualOverlap = Int where 7 <= it <= 60

test "each beam of a batch gets the plain version's years, scores, tries and luck" (
  seed: u16,
  min_overlap: UsualOverlap,
) {
  made = sample.make(seed, 10, 2, 250)
  (first, second) = (made.chronologies[0], made.chronologies[1])
  chronologies = [
    Chronology { ..first, widths: first.widths[..6] },
    Chronology { ..first, first_year: -50, widths: first.widths[60..160] },
    second,
  ]
  var beams = PackedBeams(), survey = Survey()
  for known in made.beams {
    beams.add(known.beam.name, known.beam.outer, known.beam.widths)
  }

  archive = Archive(chronologies, beams.ring_counts.keys(), min_overlap)
  for at, finding in archive.date(beams.range(0, 10), edit survey) {
    :scored(dating) = finding else panic("the beam wasn't scored")
    expect_plain_dating(dating, made.beams[at].beam.widths, chronologies, min_overlap)
  }
}

test "a clean copy of 50 rings is clearly dated, despite droughts and absent rings" {
  usual = regions(1)
  widths = List.filled_by(
    200,
    at => Width(
      if at % 67 == 5 {
        0.0
      } else {
        (usual[0].widths[at] + 200.0) * if at % 29 == 3 { 0.3 } else { 1.0 }
      }
    ),
  )
  var beams = PackedBeams(), survey = Survey()
  for start in 0..=150 { beams.add("copy", :bark, widths[start..start + 50]) }
  archive = Archive([usual[1], Chronology { name: "harsh", first_year: -99, widths }], [50], 50)
  for start, finding in archive.date(beams.range(0, 151), edit survey) {
    expect finding is :scored(dating)
      and dating.verdict is :clear
      and dating.best.last_ring == start - 50
  }
}

type Counting = right | ring_skipped | ring_split

// Where a chronology ends, in years past the end of a beam.
type Margin = Int where -6 <= it <= 6

// A sound beam as it was counted, and a chronology whose ends are close to the beam's.
data Trial { seed: u16, counting: Counting, place: u8, before: Margin, after: Margin }

fn Trial.timbers(self) -> (List<Width>, Chronology) {
  var rng = random.new(@seed)
  weather = regions(@seed)[0].widths
  var widths = weather[100..180].map(width => Width(width * (0.12 * rng.normal()).exp()))
  at = widths.size - 1 - @place % 80
  match @counting {
    :right => {}
    :ring_skipped => _ = widths.remove(at)
    :ring_split => {
      widths[at] = Width(widths[at] / 2.0)
      widths.insert(at, widths[at])
    }
  }

  covered = weather[100 - @before..180 + @after]
  (
    widths.map(width => Width(width.round())),
    Chronology { name: "home", first_year: 1, widths: covered },
  )
}

test "no beam is a clear match if moving a stretch by a year gains 1" (trial: Trial) {
  (widths, home) = trial.timbers()
  dating = dating_for(widths, [home])
  shift = dating.best.last_ring - widths.size
  for move in plain.moves(plain_indexes(widths), plain_indexes(home.widths), shift) {
    expect dating.verdict is not :clear or move.t_value - dating.best.t_value < 1.0
  }
}

test "a beam that would be clear is sent for just the recount that the plain version finds" (
  trial: Trial,
) {
  (widths, home) = trial.timbers()
  dating = dating_for(widths, [home])
  shift = dating.best.last_ring - widths.size
  move = plain.best_move(plain_indexes(widths), plain_indexes(home.widths), shift)
    else panic("the overlap is long enough for a stretch")
  unchecked = confidence.verdict(dating.best.t_value, dating.runners_up[0].t_value, dating.luck)
  if unchecked is :clear and move.t_value - dating.best.t_value >= 1.0 {
    expect dating.verdict is :recount(found)
      and (Int(found.ring), found.slip.years) == (move.oldest + 3, move.years)
  } else {
    expect dating.verdict == unchecked
  }
}

// The longest of these are too much for a trial's beam, or for its chronology.
type AnyOverlap = Int where 7 <= it <= 90

test "detrended series are dated just as their beams are" (trial: Trial, overlap: AnyOverlap) {
  (widths, home) = trial.timbers()
  master = Master { first_year: home.first_year, indexes: series.detrend(home.widths) }
  archive = Archive.of_masters([master], [widths.size], overlap)
  expect archive.date_indexes(series.detrend(widths)) == finding_for(widths, [home], overlap)
  expect archive.date_indexes(List.filled(100, 5.0)) is :no_pattern
}
