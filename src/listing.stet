// Puts the list of felling years in order.
import ./felling { Felling }
import ./settling { Date }

spec fn felling_year(date: Date) -> Int {
  if date.outer is :missing(lost) { date.last_ring + lost } else { date.last_ring }
}

// The oldest felling is first, and beams with no date are last. Ties stay as they were given.
spec fn goes_before(dates: [Date?], first: Int, second: Int) -> Bool {
  match (dates.get(first), dates.get(second)) {
    (some(some(one)), some(some(other))) => felling_year(one) < felling_year(other)
      or (felling_year(one) == felling_year(other) and first < second)
    (some(some(_)), some(none)) => true
    (some(none), some(none)) => first < second
    else => false
  }
}

// Returns the beams' positions, in the order of their lines.
pub fn order(dates: [Date?]) -> List<Size> {
  claim result.size == dates.size
  claim every beam in 0..dates.size { result.count(each => each == beam) == 1 }
  claim every later in 0..result.size {
    every earlier in 0..later { goes_before(dates, result[earlier], result[later]) }
  }

  List.filled_by(dates.size, at => Size(at)).sorted_by(beam => sort_key(dates[beam]))
}

fn sort_key(date: Date?) -> (Bool, Int) {
  if date is some(known) { (false, known.felled().year()) } else { (true, 0) }
}

// The latest felling year that's settled.
pub fn latest(dates: [Date?]) -> Felling? {
  claim if result is some(felled) {
    any date in dates {
      date is some(known) and known.doubt is none and felling_year(known) == felled.year()
    }
  }

  claim every date in dates {
    if date is some(known) and known.doubt is none {
      result is some(felled) and felling_year(known) <= felled.year()
    }
  }

  // It's never given as exact while a settled beam has missing rings, since that may be the later.
  claim every date in dates {
    if date is some(known) and known.doubt is none and result is some(:after_growing(_)) {
      known.outer is :bark
    }
  }

  claim if result is some(:no_earlier_than(_)) {
    any date in dates {
      date is some(known) and known.doubt is none and known.outer is :missing(_)
    }
  }

  fellings = dates.filter_map(date => if date is some(known) and known.doubt is none {
    known.felled()
  } else {
    none
  })

  year = (try fellings.max_by(felled => felled.year())).year()
  if fellings.any(felled => felled is :no_earlier_than(_)) {
    :no_earlier_than(year)
  } else {
    :after_growing(year)
  }
}
