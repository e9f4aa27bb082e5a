// The check as README.md defines it, with each stretch added up afresh.
part of miscount

// Whether the rings from `oldest` on are five or more of those compared, but not all of them.
spec fn is_stretch(compared: Int, oldest: Int) -> Bool { oldest >= 1 and compared - oldest >= 5 }

spec fn years_later(slip: Slip) -> Int {
  if slip is :overlooked { 1 } else { -1 }
}

spec data MovedSums { rings: Int, ring_squares: Int, years: Int, year_squares: Int, products: Int }

// Adds up the first `count` pairs, with the rings from `oldest` on moved.
spec fn moved_sums(rings: [i32], years: [i32], oldest: Int, slip: Slip, count: Int) -> MovedSums {
  if count <= 0 {
    return MovedSums { rings: 0, ring_squares: 0, years: 0, year_squares: 0, products: 0 }
  }

  at = count - 1
  ring = Int(rings.get(at) else 0)
  year = Int(years.get(if at >= oldest { at + years_later(slip) } else { at }) else 0)
  older = moved_sums(rings, years, oldest, slip, at)
  MovedSums {
    rings: older.rings + ring,
    ring_squares: older.ring_squares + ring * ring,
    years: older.years + year,
    year_squares: older.year_squares + year * year,
    products: older.products + ring * year,
  }
}

// A spec's sums have no limit. The code would panic before one got too large for an Int.
spec fn float(sum: Int) -> F64 {
  if Int.min_value() <= sum <= Int.max_value() { F64(sum) } else { 0.0 }
}

spec fn moved_t_value(rings: [i32], years: [i32], oldest: Int, slip: Slip) -> F64 {
  is_last_left_out = rings.size - 1 + years_later(slip) >= years.size
  count = if is_last_left_out { rings.size - 1 } else { rings.size }
  sums = moved_sums(rings, years, oldest, slip, count)
  spreads = spread_of(float(count), float(sums.rings), float(sums.ring_squares))
    * spread_of(float(count), float(sums.years), float(sums.year_squares))
  sliding.measures(
    float(count),
    float(sums.products),
    float(sums.rings) * float(sums.years),
    spreads,
  ).1
}

spec fn Move.is_real(self, rings: [i32], years: [i32]) -> Bool {
  is_stretch(rings.size, @oldest) and @t_value == moved_t_value(rings, years, @oldest, @slip)
}

// Whether this move is the one that's given, or wins against it.
spec fn Move.beats(self, rings: [i32], years: [i32], oldest: Int, slip: Slip) -> Bool {
  other = moved_t_value(rings, years, oldest, slip)
  other < @t_value
    or (other == @t_value
      and (oldest < @oldest or (oldest == @oldest and years_later(slip) <= years_later(@slip))))
}

spec fn Move.is_best(self, rings: [i32], years: [i32]) -> Bool {
  @is_real(rings, years) and every oldest: Int, slip: Slip {
    if is_stretch(rings.size, oldest) { @beats(rings, years, oldest, slip) }
  }
}

// This holds even though the subtractions round.
proof fn lower_gains_less(unmoved: TValue, higher: TValue, lower: F64) {
  require lower <= higher
  claim lower - unmoved <= higher - unmoved
}

spec fn are_equal(kept: PairSums, afresh: MovedSums) -> Bool {
  kept.rings == afresh.rings
    and kept.ring_squares == afresh.ring_squares
    and kept.years == afresh.years
    and kept.year_squares == afresh.year_squares
    and kept.products == afresh.products
}

// Whether these are the sums of the first `count` pairs, which no later stretch affects.
spec fn are_unmoved(kept: PairSums, rings: [i32], years: [i32], count: Int) -> Bool {
  kept.pairs == count and every oldest: Int, slip: Slip {
    if oldest >= count {
      are_equal(kept, moved_sums(rings, years, oldest, slip, count))
    }
  }
}

// Adding a ring to the stretch changes only that ring's year.
proof fn move_one_more(rings: [i32], years: [i32], oldest: Int, slip: Slip, count: Int) {
  require 1 <= oldest < rings.size <= years.size, oldest + years_later(slip) < years.size
  decreases count

  spec before = moved_sums(rings, years, oldest + 1, slip, count)
  spec ring = Int(rings[oldest])
  spec from = Int(years[oldest])
  spec to = Int(years[oldest + years_later(slip)])
  claim moved_sums(rings, years, oldest, slip, count)
    == if count <= oldest {
      before
    } else {
      MovedSums {
        ..before,
        years: before.years + to - from,
        year_squares: before.year_squares + to * to - from * from,
        products: before.products + ring * to - ring * from,
      }
    }

  if count > 0 { move_one_more(rings, years, oldest, slip, count - 1) }
}
