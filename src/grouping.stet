// Sorts beams into groups that fit one another. The chronologies play no part in it.
import parallel
import ./fitting { Placement, Rules, Target, ring_count }
import ./lineup { Lineup }

// A beam that only the check of the count kept out of a group, and its own ring that's in doubt.
pub data LeftOut { beam: Size, ring: Size }

pub data Group { lineup: Lineup, left_out: List<LeftOut> }

// Whether no beam is in two of the groups.
pub spec fn are_apart(groups: [Group]) -> Bool {
  every later in 0..groups.size {
    every earlier in 0..later {
      every member in groups[later].lineup.members { not groups[earlier].lineup.has(member.beam) }
    }
  }
}

pub spec fn Group.is_from(self, beams: [Size]) -> Bool {
  every member in @lineup.members { beams.has(member.beam) }
}

spec fn Group.has_none_of(self, beams: [Size]) -> Bool {
  every beam in beams { not @lineup.has(beam) }
}

// `beams` has every beam's indexes, and `free` lists those that may be grouped, in order.
pub fn make_groups(beams: [List<F64>], take free: List<Size>, rules: Rules) -> List<Group> {
  claim are_apart(result)
  claim every group in result { group.is_from(old free) }

  var groups = List<Group>()

  // Other beams don't affect whether a pair fits, so each is only tried once.
  for pair in fitting_pairs(beams, free, rules) {
    invariant are_apart(groups) and every beam in free { (old free).has(beam) }
    invariant every group in groups { group.is_from(old free) and group.has_none_of(free) }

    if free.has(pair.earlier) and free.has(pair.later.beam) {
      groups.push(grow(beams, pair, edit free, rules))
    }
  }

  groups
}

data Joiner { beam: Size, placement: Placement }
data Pair { earlier: Size, later: Joiner } where earlier < later.beam

// The best come first. The sort is stable, so ties go by the earlier beam and then the later.
fn fitting_pairs(beams: [List<F64>], free: [Size], rules: Rules) -> List<Pair> {
  by_earlier = parallel.filled_by(free.size, at => {
    joiners = try_beams(beams[free[at]], beams, free[at + 1..], rules).joiners
    joiners.map(later => Pair { earlier: free[at], later })
  })

  by_earlier.flat_map(pairs => pairs).sorted_by(pair => -pair.later.placement.t_value)
}

// Takes the pair out of `free`, and then each beam that joins them.
fn grow(beams: [List<F64>], pair: Pair, edit free: List<Size>, rules: Rules) -> Group {
  proved require free.has(pair.earlier) and free.has(pair.later.beam)
  claim result.is_from(old free) and result.has_none_of(free)
  claim every beam in free { (old free).has(beam) }

  var lineup = Lineup(beams, pair.earlier), next = pair.later
  free.retain(beam => beam != pair.earlier)
  loop {
    invariant free.has(next.beam)
    invariant every beam in free { (old free).has(beam) and not lineup.has(beam) }
    invariant every member in lineup.members { (old free).has(member.beam) }

    lineup.add(beams, next.beam, next.placement.last_ring)
    free.retain(beam => beam != next.beam)
    Trials { joiners, left_out } = try_beams(lineup.mean, beams, free, rules)

    // Among equal t-values, this is the first.
    next = joiners.max_by(joiner => joiner.placement.t_value) else return Group { lineup, left_out }
  }
}

data Trials { joiners: List<Joiner> = [], left_out: List<LeftOut> = [] }

// Tries some of the beams against a beam or a mean, and keeps their order.
fn try_beams(indexes: [F64], beams: [List<F64>], tried: [Size], rules: Rules) -> Trials {
  claim every joiner in result.joiners { tried.has(joiner.beam) }

  target = Target(indexes, tried.map(beam => ring_count(beams[beam])), rules)
  fits = parallel.map(tried, beam => target.fit(beams[beam]))
  var trials = Trials {}
  for at, beam in tried {
    match fits[at] {
      :fits(placement) => trials.joiners.push(Joiner { beam, placement })
      :count_differs(ring) => trials.left_out.push(LeftOut { beam, ring })
      :no_fit => {}
    }
  }

  trials
}
