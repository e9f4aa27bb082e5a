// Lemmas for the search, and terms that only its inner claims use.
part of search

proof fn count_all_positions(spans: [Span], size: Int, min_pairs: Int) {
  require 0 <= min_pairs <= size, every span in spans { index_count(span) >= 0 }
  claim calendar.all_positions(spans, size + 2 * edge_rings, min_pairs + 2 * edge_rings)
    == spans.sum(span => usable_years(span, min_pairs))
      + spans.count(span => index_count(span) >= min_pairs) * (size - 2 * min_pairs + 1)

  if spans.last() is some(last) {
    calendar.count_positions(last, size + 2 * edge_rings, min_pairs + 2 * edge_rings)
    count_all_positions(spans[..spans.size - 1], size, min_pairs)
  }
}

// Whether the list has lost nothing that deserves a place, and gained only positions on this shelf.
spec fn Shelf.has_improved(self, size: Int, before: Shortlist, now: Shortlist) -> Bool {
  (every earlier: Candidate {
    if before.covers(earlier) { now.covers(earlier) }
  })
    and every listed in now.candidates {
      @has_position(size, listed) or includes(before.candidates, listed)
    }
}

spec fn Shelf.has_position(self, size: Int, candidate: Candidate) -> Bool {
  candidate.shared_rings >= @screen.min_pairs + 2 * edge_rings and any at, source in @sources {
    at < @screen.references.size
      and source.chronology == candidate.chronology
      and candidate.shared_rings == span_of(source.first_year, @screen.references[at].size)
        .shared(size + 2 * edge_rings, candidate.last_ring)
  }
}

spec fn Shelf.is_scored(self, beam: Pattern, position: Position) -> Bool {
  Position { at, contender, candidate, .. } = position
  shift = contender.shift + at
  contender.reference < min(@sources.size, @screen.references.size)
    and shift.abs() <= 1 << 60
    and @candidate_at(beam, contender.reference, shift) is some(full)
    and identical(candidate, full)
}

spec fn Shelf.is_looked_at(
  self,
  survey: Survey,
  member: Size,
  beam: Pattern,
  position: Position,
) -> Bool {
  Position { quad, is_within, contender, .. } = position
  survey.has(member, beam, quad)
    and identical(
      contender,
      @contender(survey.range(member), beam, quad.lead, is_within, beam.whole()),
    )
    and identical(
      contender.overlap,
      if is_within { beam.whole() } else { @overlap(beam, quad.lead) },
    )
}

// Whether a position reaches the bar, and still has to be offered.
spec fn Shelf.is_owed(
  self,
  survey: Survey,
  member: Size,
  beam: Pattern,
  position: Position,
  bar: F64,
  shortlist: Shortlist,
) -> Bool {
  @limits_hold(survey, member, beam, position)
    and position.candidate.t_value >= bar
    and not shortlist.covers(position.candidate)
}

// Whether a position reaches the bar, and a closer look can't rule it out.
spec fn Shelf.contends(self, beam: Pattern, position: Position, bar: F64) -> Bool {
  @is_scored(beam, position) and bar <= position.candidate.t_value and every higher: F64 {
    if bar <= higher <= position.candidate.t_value {
      passes_closer_look(position.contender, position.at, higher)
    }
  }
}

proof fn what_limits_give(
  shelf: Shelf,
  survey: Survey,
  member: Size,
  beam: Pattern,
  position: Position,
  bar: F64,
) {
  require shelf.limits_hold(survey, member, beam, position)
  claim shelf.is_looked_at(survey, member, beam, position)
  claim if least_screened <= bar <= position.candidate.t_value {
    shelf.passes_limits(survey, beam, position, bar) and shelf.contends(beam, position, bar)
  }

  unfold shelf.limits_hold(survey, member, beam, position)
}
