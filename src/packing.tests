type Widths = whole(List<u16>) | narrow(List<u8>) | other(List<Width>)
data Given { name: Text, outer: Outer, widths: Widths }

fn Given.as_floats(self) -> List<Width> {
  match @widths {
    :whole(numbers) => numbers.map(number => Width(F64(number)))
    :narrow(numbers) => numbers.map(number => Width(F64(number)))
    :other(widths) => widths
  }
}

fn packed(beams: [Given]) -> PackedBeams {
  var all = PackedBeams()
  for beam in beams {
    var whole: List<u16> = match beam.widths {
      :whole(numbers) => numbers
      :narrow(numbers) => numbers.map(number => u16(number))
      :other(widths) => {
        all.add(beam.name, beam.outer, widths)
        continue
      }
    }

    all.add_whole(beam.name, beam.outer, edit whole)
  }

  all
}

fn expect_same(found: [PackedBeam], given: [Given]) {
  expect found.map(beam => (beam.name.utf8_lossy(), beam.outer, Int(beam.rings), beam.widths()))
    == given.map(beam => (beam.name, beam.outer, beam.as_floats().size, beam.as_floats()))
}

test "any range of beams unpacks as it was given" (pieces: List<List<Given>>, ends: (u8, u8)) {
  var all = PackedBeams()
  for piece in pieces { all.append(packed(piece)) }
  given = pieces.flatten()
  expect all.count == given.size
  expect all.ring_counts == Set.of(given.map(beam => Size(beam.as_floats().size)))

  to = ends.0 % (given.size + 1)
  from = ends.1 % (to + 1)
  expect_same(all.range(from, to), given[from..to])
  expect_same(all.range(0, given.size), given)
}

test "sizes on either side of a mask's, with each number of bits" {
  rings = each(1, 31, 32, 33, 64, 200)
  most = each(255, 256, 1023, 65_535)
  given = [
    Given {
      name: "a",
      outer: :bark,
      widths: :whole(List.filled_by(rings, at => u16(most - at * 97 % most))),
    },
  ]
  expect_same(packed(given).range(0, 1), given)
}
