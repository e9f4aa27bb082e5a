import ./findings { recount, scored }

fn settled(last_ring: Int, outer: Outer = :bark) -> Date? { Date { last_ring, outer, doubt: none } }
fn doubted(last_ring: Int, doubt: Doubt) -> Date? { Date { last_ring, outer: :bark, doubt } }

test "only a clear match has a settled date, and any other has its best year with the reason" {
  expect date_alone(scored(:clear, 1753), :missing(9)) == settled(1753, :missing(9))
  (verdict, doubt) = each(
    (recount, Doubt.recount),
    (Verdict.too_close, Doubt.too_close),
    (Verdict.weak, Doubt.weak),
    (Verdict.weak_and_close, Doubt.weak_and_close),
  )
  expect date_alone(scored(verdict, 1753), :bark) == doubted(1753, doubt)
}

test "a beam that wasn't scored has no date" {
  finding = each(Finding.too_few_rings, Finding.no_pattern, Finding.chronologies_too_short)
  expect date_alone(finding, :bark) is none
}

test "the order goes by the felling, and not by the last ring" {
  expect order([settled(1741, :missing(20)), settled(1753), settled(1741)]) == [2, 1, 0]
}

test "ties and beams with no date stay as they were given" {
  dates = [none, settled(9), doubted(9, :weak), none, settled(8, :missing(1)), settled(-43)]
  expect order(dates) == [5, 1, 2, 4, 0, 3]
}

test "the latest felling passes over years that aren't settled" {
  doubt = each(Doubt.all)
  expect latest([settled(-43), doubted(1790, doubt), settled(-50), none]) == :after_growing(-43)
  expect latest([doubted(1790, doubt), none]) is none
}

test "the latest felling is only an earliest year if a beam with missing rings has it" {
  bark = settled(1753)
  expect latest([bark, settled(1741, :missing(11))]) == :after_growing(1753)
  expect latest([bark, settled(1741, :missing(12)), bark]) == :no_earlier_than(1753)
  expect latest([settled(1741, :missing(13)), bark]) == :no_earlier_than(1754)
}
