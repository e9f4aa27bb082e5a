// The correlation of two series of indexes, built up a pair at a time.
import ./sliding { spread_of }

pub inline fn whole(index: F64) -> i32 {
  i32(index.to_int(-32_768, 32_768) else panic("indexes are small whole numbers"))
}

// Each pair is a ring's index and a year's. The sums are exact, so that equal scores really do tie.
pub data PairSums {
  pairs: Int = 0,
  rings: Int = 0,
  ring_squares: Int = 0,
  years: Int = 0,
  year_squares: Int = 0,
  products: Int = 0,
}

pub inline fn PairSums.add(edit self, ring: Int, year: Int) {
  @pairs += 1
  @rings += ring
  @ring_squares += ring * ring
  @change_year(ring, 0, year)
}

// Pairs a ring that was added already with another year.
pub inline fn PairSums.change_year(edit self, ring: Int, from: Int, to: Int) {
  change = to - from
  @years += change
  @year_squares += change * (to + from)
  @products += change * ring
}

// It's 0 if the years are flat.
pub inline fn PairSums.year_spread(self) -> F64 {
  spread_of(F64(@pairs), F64(@years), F64(@year_squares))
}

// Returns the correlation and the t-value.
pub inline fn PairSums.measures(self) -> (F64, F64) {
  (pairs, rings) = (F64(@pairs), F64(@rings))
  spreads = spread_of(pairs, rings, F64(@ring_squares)) * @year_spread()
  sliding.measures(pairs, F64(@products), rings * F64(@years), spreads)
}
