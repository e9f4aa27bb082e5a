import random
import ./dating { MinOverlap }
import ./plain_groups
import ./shapes

const wood = shapes.indexes(:noise, 1, 300)

fn groups_of(beams: [List<F64>], min_overlap: MinOverlap = 50) -> List<Group> {
  free = List.filled_by(beams.size, at => Size(at))
  make_groups(beams, free, Rules { min_overlap, beam_count: beams.size })
}

fn Group.beams(self) -> List<Int> { @lineup.members.map(member => Int(member.beam)) }

fn pieces(spans: [(Int, Int)]) -> List<List<F64>> {
  spans.map(((from, to)) => wood[from..to].list())
}

test "a beam joins once the mean has grown to reach it" {
  [group] = groups_of(pieces([(150, 250), (0, 100), (100, 200), (20, 150)])) else panic("not one")
  expect group.lineup.members.map(member => member.first_ring) == [151, 1, 101, 21]
  expect group.lineup.mean == wood[..250]
}

test "the best pair starts the first group, and ties go to the earlier beam" {
  (longer, expected) = each((0, [[0, 3], [1, 2]]), (1, [[1, 2], [0, 3]]))
  beams = pieces([(0, 60), (100, 160 + longer), (100, 160 + longer), (0, 60)])
  expect groups_of(beams).map(group => group.beams()) == expected.map(pair => pair.list())
}

// The two fit the same 60 rings equally well, and then their counts differ.
fn rivals() -> List<List<F64>> { [wood[..90].list(), wood[..60] + wood[61..91]] }

test "of two that fit equally well, the one that was given first wins" {
  // With one piece the rivals tie for the pair, and with two they tie for joining its mean.
  core = pieces(each([(0, 60)].list(), [(0, 60), (0, 60)].list()))
  [group] = groups_of(core + each(rivals(), rivals().reversed())) else panic("not one")
  expect group.beams() == List.filled_by(core.size + 1, at => at)
  expect group.left_out.map(left => Int(left.beam)) == [core.size + 1]
}

test "beams that are left out stay free, and can make a group of their own" {
  slipped = wood[..70] + wood[71..90]
  groups = groups_of([slipped, wood[..120].list(), slipped, wood[..120].list()])
  expect groups.map(group => group.beams()) == [[1, 3], [0, 2]]
  expect groups[0].left_out == [LeftOut { beam: 0, ring: 73 }, LeftOut { beam: 2, ring: 73 }]
  expect groups[1].left_out.is_empty()
}

type Kind = sound | noisy | slipped | repeated | from_elsewhere | not_free
type Barn = List<(Kind, u8)> where it.size <= 7
type Overlap = Int where 20 <= it <= 40

fn made_up(seed: Int, barn: Barn) -> List<List<F64>> {
  var rng = random.new(seed), beams = List<List<F64>>()
  for (kind, place) in barn {
    start = Int(place % 32) + if kind is :from_elsewhere { 150 } else { 0 }
    noise = if kind is :noisy { 1.0 } else { 0.4 }
    var beam = wood[start..][..45 + rng.below(25)].map(
      index => ((index + noise * F64(rng.below(65_537) - 32_768)) / 2.0).round()
    )
    if kind is :slipped { _ = beam.remove(beam.size - 6 - rng.below(8)) }
    beams.push(if kind is :repeated and beams.first() is some(first) { first } else { beam })
  }

  beams
}

test "any barn gets the plain version's groups" (seed: u16, barn: Barn, min_overlap: Overlap) {
  beams = made_up(seed, barn)
  free = List.filled_by(barn.size, at => at).filter(at => barn[at].0 is not :not_free)
  rules = Rules { min_overlap, beam_count: beams.size }
  found = make_groups(beams, free.map(at => Size(at)), rules).map(group => plain_groups.Group {
    members: group.lineup.members.map(member => (Int(member.beam), member.first_ring)),
    mean: group.lineup.mean,
    left_out: group.left_out.map(left => (Int(left.beam), Int(left.ring))),
  })

  expect found == plain_groups.groups(beams, free, min_overlap)
}
