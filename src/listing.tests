import ./findings { barn_of, recount, scored }

fn settled(last_ring: Int, outer: Outer = :bark) -> Date? { Date { last_ring, outer, doubt: none } }
fn doubted(last_ring: Int, doubt: Doubt) -> Date? { Date { last_ring, outer: :bark, doubt } }

test "only a clear match has a settled date, and any other has its best year with the reason" {
  expect date_alone(scored(:clear, 1753), :missing(9)) == settled(1753, :missing(9))
  (verdict, doubt) = each(
    (recount, Doubt.recount),
    (Verdict.too_close, Doubt.too_close),
    (Verdict.weak, Doubt.weak),
    (Verdict.weak_and_close, Doubt.weak_and_close),
  )
  expect date_alone(scored(verdict, 1753), :bark) == doubted(1753, doubt)
}

test "a beam that wasn't scored has no date" {
  finding = each(Finding.too_few_rings, Finding.no_pattern, Finding.chronologies_too_short)
  expect date_alone(finding, :bark) is none
}

fn dates_of(group: Finding, own: [Finding]) -> List<Date?> {
  dates_together(barn_of(group, own), List.filled(own.size, Outer.bark))
}

test "a clear group settles each of its beams' years, with that beam's own outer rings" {
  own = [scored(:clear, 1747), scored(:weak, 900), scored(:too_close, 901), scored(:weak, 5)]
  outers = [Outer.missing(2), :bark, :missing(7), :bark]
  expect dates_together(barn_of(scored(:clear, 1750), own), outers)
    == [settled(1747, :missing(2)), settled(1750), settled(1749, :missing(7)), doubted(5, :weak)]
}

test "a group that isn't clear gives its own reason, and replaces no clear date" {
  (verdict, doubt) = each((recount, Doubt.recount), (Verdict.too_close, Doubt.too_close))
  own = [scored(:clear, 1600), scored(:weak, 1), scored(:clear, 1749)]
  expect dates_of(scored(verdict, 1750), own)
    == [settled(1600), doubted(1750, doubt), settled(1749)]
}

test "where beams disagree, only one whose own clear date is the group's is settled" {
  own = [scored(:clear, 1747), scored(:clear, 1539), scored(:weak, 1)]
  expect dates_of(scored(:clear, 1750), own)
    == [settled(1747), doubted(1539, :disagreement), doubted(1749, :disagreement)]
}

test "a beam beyond the chronology is listed by its group's year, unsettled unless it's its own" {
  own = [scored(:clear, 1747), scored(:too_close, 900), scored(:weak, 1)]
  barn = barn_of(scored(:clear, 1750), own, beyond: [0, 1])
  expect dates_together(barn, List.filled(3, Outer.bark))
    == [settled(1747), doubted(1750, :beyond), settled(1749)]
}

test "a group that isn't dated leaves its beams as they were" {
  own = [scored(:clear, 1747), scored(:weak, 1), Finding.chronologies_too_short]
  expect dates_of(:no_pattern, own) == [settled(1747), doubted(1, :weak), none]
}

// If the group ends in 1750, each of its beams agrees with one of these clear years.
fn any_finding() -> Finding {
  each(
    scored(:clear, 1750),
    scored(:clear, 1747),
    scored(:clear, 1749),
    scored(:too_close, 1750),
    Finding.chronologies_too_short,
  )
}

test "as many years are settled as the report counts" {
  own = [any_finding(), any_finding(), any_finding(), scored(:clear, 5)]
  barn = barn_of(any_finding(), own, beyond: if each(false, true) { [0, 1] } else { [] })
  dates = dates_together(barn, List.filled(4, Outer.bark))
  expect dates.count(date => date is some(known) and known.doubt is none) == barn.clear_count()
}

test "the order goes by the felling, and not by the last ring" {
  expect order([settled(1741, :missing(20)), settled(1753), settled(1741)]) == [2, 1, 0]
}

test "ties and beams with no date stay as they were given" {
  dates = [none, settled(9), doubted(9, :weak), none, settled(8, :missing(1)), settled(-43)]
  expect order(dates) == [5, 1, 2, 4, 0, 3]
}

test "the latest felling passes over years that aren't settled" {
  doubt = each(Doubt.all)
  expect latest([settled(-43), doubted(1790, doubt), settled(-50), none]) == :after_growing(-43)
  expect latest([doubted(1790, doubt), none]) is none
}

test "the latest felling is only an earliest year if any settled beam has missing rings" {
  bark = settled(1753)
  expect latest([bark, settled(1741)]) == :after_growing(1753)
  expect latest([bark, settled(1741, :missing(11))]) == :no_earlier_than(1753)
  expect latest([bark, settled(1741, :missing(12)), bark]) == :no_earlier_than(1753)
  expect latest([settled(1741, :missing(13)), bark]) == :no_earlier_than(1754)
}
