// Keeps the best few years, out of all the positions that were tried in all the chronologies.

// The best year and its runners-up.
pub const max_years = 4

pub type TValue = F64 where it.is_finite()

pub data Candidate {
  last_ring: Int,    // The year of the beam's last measured ring.
  chronology: Size,  // Its position in the list of chronologies.
  shared_rings: Int,
  correlation: F64,
  t_value: TValue,
}

// Chronologies that point to the same year agree, so each year is listed once, with its best score.
// Otherwise a year could seem to be too close to call against itself.
pub type Shortlist { pub readonly candidates: List<Candidate> }
  claim @candidates.size <= max_years
  claim every later in 0..@candidates.size {
    every earlier in 0..later {
      @candidates[earlier].t_value >= @candidates[later].t_value
        and @candidates[earlier].last_ring != @candidates[later].last_ring
    }
  }

pub fn Shortlist.new() -> Shortlist { Shortlist { candidates: [] } }

// A candidate that scores less than this can't get a place.
pub inline fn Shortlist.bar(self) -> F64 {
  claim not result.is_nan()
  claim every other: Candidate {
    if other.t_value <= result { @covers(other) }
  }

  if @candidates.size == max_years { @candidates[max_years - 1].t_value } else { -F64.infinity() }
}

// The same for a candidate with this year, which may be listed already.
pub inline fn Shortlist.bar_for(self, last_ring: Int) -> F64 {
  claim not result.is_nan()
  claim every other: Candidate {
    if other.last_ring == last_ring and other.t_value <= result { @covers(other) }
  }

  @candidates.first_where(listed => listed.last_ring == last_ring)?.t_value else @bar()
}

// Among equal scores, the chronology that was given first is ahead, and then the earlier year. So
// the order of the offers doesn't matter.
fn Candidate.is_ahead_of(self, other: Candidate) -> Bool {
  @t_value > other.t_value
    or (@t_value == other.t_value
      and (@chronology, @last_ring) < (other.chronology, other.last_ring))
}

// Whether a candidate needs no place, since its year is listed with at least its score, or since it
// isn't good enough.
pub spec fn Shortlist.covers(self, candidate: Candidate) -> Bool {
  (@candidates.size == max_years and @candidates[max_years - 1].t_value >= candidate.t_value)
    or any listed in @candidates {
      listed.last_ring == candidate.last_ring and listed.t_value >= candidate.t_value
    }
}

pub fn Shortlist.offer(edit self, candidate: Candidate) {
  // No year that deserves a place is ever left out or pushed out, and none is made up.
  claim @covers(candidate)
  claim every earlier: Candidate {
    if (old self).covers(earlier) { @covers(earlier) }
  }

  claim every listed in @candidates {
    identical(listed, candidate) or any had in old @candidates { identical(listed, had) }
  }

  if @candidates.size == max_years and not candidate.is_ahead_of(@candidates[max_years - 1]) {
    return
  }

  if @candidates.find_where(listed => listed.last_ring == candidate.last_ring) is some(at) {
    if not candidate.is_ahead_of(@candidates[at]) { return }
    _ = @candidates.remove(at)
  } else if @candidates.size == max_years {
    @candidates.truncate(max_years - 1)
  }

  place = @candidates.find_where(listed => candidate.is_ahead_of(listed)) else @candidates.size
  @candidates.insert(place, candidate)
}
