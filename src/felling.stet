// When a tree was cut, given the year of the last ring that was measured.

pub type LostRings = u32 where it >= 1

// What lies beyond a beam's last measured ring.
pub type Outer =
  | bark                // Nothing: it's the last ring that the tree grew.
  | missing(LostRings)  // At least this many more rings.

pub type Felling =
  | after_growing(Int)  // In this year, or before the next year's ring began.
  | no_earlier_than(Int)

pub fn Felling.year(self) -> Int {
  match self {
    :after_growing(year) | :no_earlier_than(year) => year
  }
}

pub fn felling(last_ring: Int, outer: Outer) -> Felling {
  claim if outer is :bark { result is :after_growing(year) and year == last_ring }
  claim if outer is :missing(lost) {
    result is :no_earlier_than(year) and year == last_ring + lost
  }

  match outer {
    :bark => :after_growing(last_ring)
    :missing(lost) => :no_earlier_than(last_ring + lost)
  }
}

// However many rings were really lost, the year that's given doesn't rule out the true one.
pub proof fn never_rules_out_the_truth(cut_in: i32, really_lost: u32, known_lost: LostRings) {
  require known_lost <= really_lost
  claim felling(cut_in - really_lost, :missing(known_lost)) is :no_earlier_than(year)
    and cut_in - really_lost < year <= cut_in
}

test felling {
  1787, :bark       => :after_growing(1787)
  1787, :missing(1) => :no_earlier_than(1788)
  1787, :missing(9) => :no_earlier_than(1796)
}
