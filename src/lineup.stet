// Beams that are lined up with one another, and their mean.
import ./fitting { ring_count }
import ./series { edge_rings }

// Rings are the lineup's, whose oldest is 1.
pub data Member {
  beam: Size,  // Its position in the list of beams.
  first_ring: Int,
  last_ring: Int,
}

pub type Lineup { pub readonly members: List<Member>, pub readonly mean: List<F64> }
  // The beams are in the order that they were given, and none has two places.
  claim every later in 0..@members.size {
    every earlier in 0..later { @members[earlier].beam < @members[later].beam }
  }

pub spec fn Lineup.has(self, beam: Int) -> Bool {
  any member in @members { member.beam == beam }
}

// `beams` has every beam's indexes, here and below.
pub fn Lineup.new(beams: [List<F64>], beam: Size) -> Lineup {
  claim every other: Int { result.has(other) == (other == beam) }

  Lineup {
    members: [Member { beam, first_ring: 1, last_ring: ring_count(beams[beam]) }],
    mean: beams[beam],
  }
}

pub fn Lineup.rings(self) -> Size { ring_count(@mean) }

// The beam has to share some indexes with the mean. If it begins before it, the rings are numbered
// afresh.
pub fn Lineup.add(edit self, beams: [List<F64>], beam: Size, last_ring: Int) {
  proved require not @has(beam)
  claim every other: Int {
    if @has(other) { other == beam or (old self).has(other) }
  }

  first_ring = last_ring - ring_count(beams[beam]) + 1
  older = max(1 - first_ring, 0)
  place = @members.find_where(member => member.beam > beam) else @members.size
  @members.insert(place, Member { beam, first_ring, last_ring })
  @members = @members.map(member => member.later_by(older))
  @mean = mean_of(beams, @members)
}

fn Member.later_by(self, rings: Int) -> Member {
  Member { beam: @beam, first_ring: @first_ring + rings, last_ring: @last_ring + rings }
}

// It's rounded, since scores are only exact for indexes that are whole numbers.
fn mean_of(beams: [List<F64>], members: [Member]) -> List<F64> {
  rings = members.map(member => member.last_ring).max() else panic("a lineup has a beam")
  size = rings - 2 * edge_rings
  var sums = List.filled(size, 0.0), counts = List.filled(size, 0)
  for member in members {
    for at, index in beams[member.beam] {
      sums[member.first_ring - 1 + at] += index
      counts[member.first_ring - 1 + at] += 1
    }
  }

  List.filled_by(size, at => (sums[at] / F64(counts[at])).round())
}
