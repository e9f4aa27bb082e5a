// Dates a barn's beams in groups. The spec functions here say which years that may settle, and
// `settling` works them out.
import parallel
import ./calendar { Span }
import ./dating { Archive, Finding, MinOverlap }
import ./fitting { Rules }
import ./grouping { Group }
import ./lineup { Lineup, Member }
import ./packing { PackedBeam }
import ./timbers { Chronology }

// Every pair of beams is tried, so the work grows with the square of their number.
pub const max_beams = 200

pub data DatedGroup {
  group: Group,
  finding: Finding,
  beyond: List<Size>,  // The beams that share too few rings with the best row's chronology.
}

pub data Barn {
  own: List<Finding>,  // What each beam got alone.
  groups: List<DatedGroup>,
}

// Whether a beam's own finding, or any group, settles this as the year of its last ring.
pub spec fn Barn.settles(self, beam: Int, year: Int) -> Bool {
  is_clear_in(@own, beam, year) or any dated in @groups {
    any member in dated.group.lineup.members {
      member.beam == beam and dated.settles(member, @own, year)
    }
  }
}

spec fn is_clear_in(own: [Finding], beam: Int, year: Int) -> Bool {
  own.get(beam) is some(:scored(dating))
    and dating.verdict is :clear
    and dating.best.last_ring == year
}

// Whether the best row puts a member's last ring in this year.
pub spec fn DatedGroup.puts(self, member: Member, year: Int) -> Bool {
  @finding is :scored(dating)
    and dating.best.last_ring - year == @group.lineup.mean.size + 4 - member.last_ring
}

// Whether the mean is a clear match, and none of its beams has another clear date.
pub spec fn DatedGroup.is_clear(self, own: [Finding]) -> Bool {
  @finding is :scored(dating)
    and dating.verdict is :clear
    and every member in @group.lineup.members { not @is_disputed_by(member, own) }
}

spec fn DatedGroup.is_disputed_by(self, member: Member, own: [Finding]) -> Bool {
  own.get(member.beam) is some(:scored(dating))
    and dating.verdict is :clear
    and not @puts(member, dating.best.last_ring)
}

spec fn DatedGroup.settles(self, member: Member, own: [Finding], year: Int) -> Bool {
  @is_clear(own) and @puts(member, year) and not @beyond.has(member.beam)
}

// Whether a member's year rests only on the other beams of a clear group.
pub spec fn DatedGroup.only_links(self, member: Member, own: [Finding]) -> Bool {
  @is_clear(own) and @beyond.has(member.beam) and not is_clear_alone(own, member.beam)
}

spec fn is_clear_alone(own: [Finding], beam: Int) -> Bool {
  own.get(beam) is some(:scored(dating)) and dating.verdict is :clear
}

// How many of a member's own rings are in the best row's chronology, if its last grew in this year.
spec fn DatedGroup.shared(self, member: Member, year: Int, chronologies: [Chronology]) -> Int {
  :scored(dating) = @finding else return 0
  home = chronologies.get(dating.best.chronology) else return 0
  span = Span { first_year: home.first_year, last_year: home.first_year + home.widths.size - 1 }
  span.shared(member.last_ring - member.first_ring + 1, year)
}

pub fn date(
  beams: [PackedBeam],
  take own: List<Finding>,
  chronologies: [Chronology],
  min_overlap: MinOverlap,
) -> Barn {
  require own.size == beams.size
  claim identical(result.own, old own)

  // No beam is given two different settled dates, and none that was sent for a recount gets one.
  claim every beam: Size, year: Int, other: Int {
    if result.settles(beam, year) and result.settles(beam, other) { year == other }
  }

  claim every beam, finding in result.own {
    if finding is :scored(dating) and dating.verdict is :recount(_) {
      every year: Int { not result.settles(beam, year) }
    }
  }

  // A group never settles the year of a beam that shares too few rings with its chronology. If it's
  // clear, it settles every other's.
  claim every dated in result.groups {
    every member in dated.group.lineup.members {
      every year: Int {
        dated.settles(member, result.own, year)
          == (dated.is_clear(result.own)
            and dated.puts(member, year)
            and dated.shared(member, year, chronologies) >= min_overlap)
      }
    }
  }

  free = List.filled_by(beams.size, at => Size(at)).filter(beam => is_free(own[beam]))
  rules = Rules { min_overlap, beam_count: beams.size }
  made = grouping.make_groups(beams.map(beam => dating.indexes_of(beam)), free, rules)
  archive = Archive(chronologies, made.map(group => group.lineup.rings()), min_overlap)
  groups = parallel.map(made, group => {
    finding = archive.date_indexes(group.lineup.mean)
    DatedGroup {
      group,
      finding,
      beyond: beams_beyond(group.lineup, finding, chronologies, min_overlap),
    }
  })

  Barn { own, groups }
}

fn is_free(own: Finding) -> Bool {
  match own {
    :scored(dating) => dating.verdict is not :recount(_)
    :chronologies_too_short => true
    :too_few_rings | :no_pattern => false
  }
}

// A slip in a beam that links one of these to the chronology would move its year, and not show.
fn beams_beyond(
  lineup: Lineup,
  finding: Finding,
  chronologies: [Chronology],
  min_overlap: MinOverlap,
) -> List<Size> {
  :scored(dating) = finding else return []
  home = chronologies[dating.best.chronology]

  // These are the lineup's rings for the chronology's first and last years.
  first = lineup.rings() - (dating.best.last_ring - home.first_year)
  last = first + home.widths.size - 1
  lineup.members
    .filter(member => min(member.last_ring, last) - max(member.first_ring, first) + 1 < min_overlap)
    .map(member => member.beam)
}
