import ./shapes

fn zeros(size: Size) -> List<F32> { List.filled(size, F32(0)) }

fn narrowed(indexes: [F64]) -> List<F32> { indexes.map(index => F32(index)) }

// Slides the beams as one team, and compares each quad with sums that are added up one by one.
fn expect_exact_sums(beams: [List<F64>], chronology: [F64], first: Size, count: Size) {
  longest = beams.map(beam => beam.size).max() else 0
  room = first + count * row_size + longest + 2 * step_size
  years = round_chronology(zeros(3) + narrowed(chronology) + zeros(room)).items
  rings = beams.map(
    beam => round_beam(narrowed(beam) + zeros(beam.size.round_up(row_size) - beam.size)).items
  )
  var team = Team(longest), scores = Scores()
  for member, items in rings { team.set(member, items, i32(member)) }
  weights = List.filled_by(count * lanes, quad => F32(1 << (quad % 3)))
  scores.reset(beams.size, count + 1)
  scores.slide(team, Strip(years), Stretch { first, count, into: 1 }, beams.map(_ => weights[..]))

  for member, beam in beams {
    var highest = [F32(0); lanes]
    for quad in 0..count * lanes {
      sums = List.filled_by(quad_size, at => {
        var sum = member
        for ring in 0..beam.size {
          sum += rings[member][ring] * years[first + quad * quad_size + at + ring]
        }

        F32(sum) * weights[quad]
      })

      score = scores.of(member)[1 + quad / lanes][quad % lanes]
      expect sums.max() == score
      highest[quad % lanes] = max(highest[quad % lanes], score)
    }

    expect scores.highest[member] == highest
  }
}

type RowCount = Int where 0 <= it <= 5

test "a team's sums are those of its rounded series" (
  seed: u32,
  sizes: List<u8>,
  first: u8,
  count: RowCount,
) {
  beams =
    sizes.first_items(team_size).map(size => shapes.indexes(:noise, Int(seed) + size, size / 2))
  expect_exact_sums(beams, shapes.indexes(:noise, seed, 300), first / 4 * 4, count)
}

test "a full team, of sizes on either side of a step's and a row's" {
  beams = [1, 3, 15, 16, 17, 63, 64, 65].map(size => shapes.indexes(:noise, size, size))
  expect_exact_sums(beams, shapes.indexes(:noise, 0, 300), 0, each(3, 4, 5))
}

test "the longest beam and the most extreme terms don't overflow" {
  rhythm = each([1, 1, 1, 1], [-1, -1, -1, -1], [1, -1, 1, -1], [1, -1, -1, 1], [0, 0, 0, 1])
  series = List.filled_by(max_beam_size, at => F64(32_768 * rhythm[at % 4]))
  expect_exact_sums([series], series, 0, 1)
}

test "rounding moves no item by more than half a step" (numbers: List<i16>) {
  series = zeros(3)
    + numbers.map(number => F32(number))
    + zeros((numbers.size + 6).round_up(64) - numbers.size - 3)
  for Rounded { scale, items } in [round_beam(series), round_chronology(series)] {
    for at, item in items { expect (series[at] * scale - F32(item)).abs() <= 0.5 }
  }
}
