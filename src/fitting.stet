// Whether a beam fits another beam, or a group's mean.
import ./confidence
import ./dating { Archive, Finding, MinOverlap }
import ./ranking { TValue }
import ./search { Master }
import ./series { edge_rings }

pub data Rules {
  min_overlap: MinOverlap,
  beam_count: Size,  // All those in the files, whether or not they're free.
}

// Where a beam fits. Rings are those of its target, whose oldest is 1.
pub data Placement { last_ring: Int, t_value: TValue }

pub type Fit =
  | fits(Placement)
  | count_differs(ring: Size)  // It would fit, but for a slip near this ring of the beam.
  | no_fit

// A beam or a mean, as the only chronology.
pub type Target { archive: Archive, beam_count: Size }

// `ring_counts` has to include that of every beam that will be tried.
pub fn Target.new(indexes: [F64], ring_counts: [Size], rules: Rules) -> Target {
  master = Master { first_year: 1, indexes }
  Target {
    archive: Archive.of_masters([master], ring_counts, rules.min_overlap),
    beam_count: rules.beam_count,
  }
}

pub fn Target.fit(self, beam: [F64]) -> Fit { fit_for(@archive.date_indexes(beam), @beam_count) }

// A beam gets a chance with each of the others, so luck has that many times the tries.
fn fit_for(finding: Finding, beam_count: Size) -> Fit {
  claim (result is :fits(_))
    == (beats_luck(finding, beam_count) and finding.clear_year() is not none)
  claim if result is :fits(placement) { finding.clear_year() == placement.last_ring }

  :scored(dating) = finding else return :no_fit
  if not confidence.beats_luck(F64(beam_count) * dating.luck) { return :no_fit }
  match dating.verdict {
    :clear => :fits(Placement { last_ring: dating.best.last_ring, t_value: dating.best.t_value })
    :recount(found) => :count_differs(found.ring)
    :too_close | :weak | :weak_and_close => :no_fit
  }
}

spec fn beats_luck(finding: Finding, beam_count: Size) -> Bool {
  finding is :scored(dating) and F64(beam_count) * dating.luck <= 0.01
}

// How many rings a series with these indexes has.
pub fn ring_count(indexes: [F64]) -> Size { indexes.size + 2 * edge_rings }
