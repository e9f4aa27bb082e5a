// What it means to lay a beam beside a chronology, in calendar years and whole rings. The search
// works in shifts and indexes, and its claims are checked against this.
import ./ranking { Candidate }

// The years that a chronology covers.
pub spec data Span { first_year: Int, last_year: Int }

// How many of a beam's rings are in the span, if its last ring grew in this year.
pub spec fn Span.shared(self, rings: Int, last_ring: Int) -> Int {
  first_ring = last_ring - (rings - 1)
  min(last_ring, @last_year) - max(first_ring, @first_year) + 1
}

// Counts the years for a beam's last ring that give enough overlap, one at a time.
pub spec fn Span.positions(self, rings: Int, min_overlap: Int) -> Int {
  opaque
  range_list(@first_year, @last_year + rings).count(year => @shared(rings, year) >= min_overlap)
}

pub spec fn all_positions(spans: [Span], rings: Int, min_overlap: Int) -> Int {
  spans.sum(span => span.positions(rings, min_overlap))
}

// Whether a beam that ends in the candidate's year shares just the rings that it says, and enough.
pub spec fn is_position(spans: [Span], rings: Int, min_overlap: Int, candidate: Candidate) -> Bool {
  candidate.chronology < spans.size
    and candidate.shared_rings == spans[candidate.chronology].shared(rings, candidate.last_ring)
    and candidate.shared_rings >= min_overlap
}

pub proof fn count_positions(span: Span, rings: Int, min_overlap: Int) {
  require 1 <= min_overlap <= rings, span.first_year <= span.last_year

  spec years = span.last_year - span.first_year + 1
  claim span.positions(rings, min_overlap)
    == if years >= min_overlap { years + rings - 2 * min_overlap + 1 } else { 0 }

  count_up_to(span, rings, min_overlap, span.last_year + rings)
}

proof fn count_up_to(span: Span, rings: Int, min_overlap: Int, end: Int) {
  require 1 <= min_overlap <= rings, span.first_year <= end
  decreases end - span.first_year

  spec earliest = span.first_year + min_overlap - 1
  spec latest = span.last_year + rings - min_overlap
  claim range_list(span.first_year, end).count(year => span.shared(rings, year) >= min_overlap)
    == if earliest <= span.last_year { max(min(end, latest + 1) - earliest, 0) } else { 0 }

  if end > span.first_year { count_up_to(span, rings, min_overlap, end - 1) }
}
