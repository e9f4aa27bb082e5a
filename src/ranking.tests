// With so few values, years repeat and scores tie.
type Few = Int where 0 <= it <= 6

fn shortlist_of(offers: [(Few, Few)], is_backward: Bool = false) -> List<Candidate> {
  var shortlist = Shortlist()
  for turn in 0..offers.size {
    at = if is_backward { offers.size - 1 - turn } else { turn }
    (year, score) = offers[at]
    shortlist.offer(Candidate {
      last_ring: year,
      chronology: at,
      shared_rings: 50,
      correlation: 0.5,
      t_value: TValue(F64(score - 3)),
    })
  }

  shortlist.candidates
}

test "a year that two chronologies give is listed once, with its better score" {
  listed = shortlist_of([(1, 4), (2, 5), (1, 6)])
  expect listed.map(each => (each.last_ring, each.chronology)) == [(1, 2), (2, 1)]
}

test "the shortlist is the top of a sorted list of all the offers" (offers: List<(Few, Few)>) {
  var years = List<Int>(), expected = List<Int>()
  for at in List.filled_by(offers.size, at => at).sorted_by(at => -offers[at].1) {
    if years.has(offers[at].0) { continue }
    years.push(offers[at].0)
    expected.push(at)
  }

  expect shortlist_of(offers).map(each => Int(each.chronology)) == expected.first_items(4)
}

test "the order of the offers doesn't matter" (offers: List<(Few, Few)>) {
  expect shortlist_of(offers, is_backward: true) == shortlist_of(offers)
}
