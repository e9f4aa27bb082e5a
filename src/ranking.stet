// Keeps the best few years, out of all the positions that were tried in all the chronologies.

// The best year and its runners-up.
pub const max_years = 4

pub type TValue = F64 where it.is_finite()

pub data Candidate {
  last_ring: Int,    // The year of the beam's last measured ring.
  chronology: Size,  // Its position in the list of chronologies.
  shared_rings: Int,
  correlation: F64,
  t_value: TValue,
}

// Chronologies that point to the same year agree, so each year is listed once, with its best score.
// Otherwise a year could seem to be too close to call against itself.
pub type Shortlist { pub readonly candidates: List<Candidate> }
  claim @candidates.size <= max_years
  claim every later in 0..@candidates.size {
    every earlier in 0..later {
      @candidates[earlier].t_value >= @candidates[later].t_value
        and @candidates[earlier].last_ring != @candidates[later].last_ring
    }
  }

pub fn Shortlist.new() -> Shortlist { Shortlist { candidates: [] } }

// Whether the list is full of candidates that score at least this much.
pub fn Shortlist.shuts_out(self, t_value: F64) -> Bool {
  @candidates.size == max_years and @candidates[max_years - 1].t_value >= t_value
}

// Whether a candidate needs no place, since its year is listed with at least its score, or since it
// isn't good enough.
spec fn Shortlist.covers(self, candidate: Candidate) -> Bool {
  (@candidates.size == max_years and @candidates[max_years - 1].t_value >= candidate.t_value)
    or any listed in @candidates {
      listed.last_ring == candidate.last_ring and listed.t_value >= candidate.t_value
    }
}

// Among equal scores, the one that was offered first stays ahead.
pub fn Shortlist.offer(edit self, candidate: Candidate) {
  // No year that deserves a place is ever left out or pushed out, and none is made up.
  claim @covers(candidate)
  claim every earlier: Candidate {
    if (old self).covers(earlier) { @covers(earlier) }
  }

  claim every listed in @candidates {
    identical(listed, candidate) or any had in old @candidates { identical(listed, had) }
  }

  if @shuts_out(candidate.t_value) { return }
  if @candidates.find_where(listed => listed.last_ring == candidate.last_ring) is some(at) {
    if @candidates[at].t_value >= candidate.t_value { return }
    _ = @candidates.remove(at)
  } else if @candidates.size == max_years {
    @candidates.truncate(max_years - 1)
  }

  place = @candidates.find_where(listed => listed.t_value < candidate.t_value) else @candidates.size
  @candidates.insert(place, candidate)
}
