import ./findings { barn_of, clear_count, dates_from_groups, doubted, recount, scored, settled }

fn any_unclear_verdict() -> (Verdict, Doubt) {
  each(
    (recount, Doubt.recount),
    (Verdict.too_close, Doubt.too_close),
    (Verdict.weak, Doubt.weak),
    (Verdict.weak_and_close, Doubt.weak_and_close),
  )
}

test "only a clear match has a settled date, and any other has its best year with the reason" {
  expect date_alone(scored(:clear, 1753), :missing(9)) == settled(1753, :missing(9))
  (verdict, doubt) = any_unclear_verdict()
  expect date_alone(scored(verdict, 1753), :bark) == doubted(1753, doubt)
}

test "a beam that wasn't scored has no date" {
  finding = each(Finding.too_few_rings, Finding.no_pattern, Finding.chronologies_too_short)
  expect date_alone(finding, :bark) is none
}

// What a group that ends in 1750 says of its beams, if it settles none.
fn all_doubted(doubt: Doubt) -> List<Date?> { [1747, 1750, 1749].map(year => doubted(year, doubt)) }

test "a clear group settles each beam's own last ring, and each is counted once" {
  own = [scored(:clear, 1747), scored(:weak, 900), scored(:too_close, 901), scored(:clear, 5)]
  barn = barn_of(scored(:clear, 1750), own)
  expect dates_from_groups(barn) == [settled(1747), settled(1750), settled(1749)]
  expect clear_count(barn) == 4
}

test "a group that isn't clear settles nothing, and takes no beam's own date away" {
  (verdict, doubt) = any_unclear_verdict()
  barn = barn_of(scored(verdict, 1750), [scored(:clear, 1600), scored(:weak, 1), scored(:weak, 1)])
  expect dates_from_groups(barn) == all_doubted(doubt)
  expect dissenters(barn.groups[0], barn.own).is_empty()
  expect clear_count(barn) == 1
}

test "a beam with another clear date unsettles its group, and isn't counted" {
  (first, count) = each((scored(:clear, 1747), 1), (scored(:weak, 1747), 0))
  barn = barn_of(scored(:clear, 1750), [first, scored(:clear, 1751), scored(:clear, 1748)])
  expect dates_from_groups(barn) == all_doubted(:disagreement)
  expect dissenters(barn.groups[0], barn.own) == [1, 2]
  expect clear_count(barn) == count
}

test "a beam beyond the chronology is settled only by its own clear date" {
  own = [scored(:clear, 1747), scored(:weak, 900), scored(:weak, 901)]
  barn = barn_of(scored(:clear, 1750), own, beyond: [0, 1])
  expect dates_from_groups(barn) == [settled(1747), doubted(1750, :beyond), settled(1749)]
  expect clear_count(barn) == 2
}

test "a group that isn't clear treats a beam beyond the chronology as it does any other" {
  (verdict, first, doubt) =
    each((Verdict.too_close, 1747, Doubt.too_close), (Verdict.clear, 1600, Doubt.disagreement))
  own = [scored(:clear, first), scored(:weak, 900), scored(:weak, 901)]
  barn = barn_of(scored(verdict, 1750), own, beyond: [0, 1])
  expect dates_from_groups(barn) == all_doubted(doubt)
}

fn dates_of(group: Finding, own: [Finding]) -> List<Date?> {
  final_dates(barn_of(group, own), List.filled(own.size, Outer.bark))
}

test "a clear group settles each of its beams' years, with that beam's own outer rings" {
  own = [scored(:clear, 1747), scored(:weak, 900), scored(:too_close, 901), scored(:weak, 5)]
  outers = [Outer.missing(2), :bark, :missing(7), :bark]
  expect final_dates(barn_of(scored(:clear, 1750), own), outers)
    == [settled(1747, :missing(2)), settled(1750), settled(1749, :missing(7)), doubted(5, :weak)]
}

test "a group that isn't clear gives its own reason, and replaces no clear date" {
  (verdict, doubt) = each((recount, Doubt.recount), (Verdict.too_close, Doubt.too_close))
  own = [scored(:clear, 1600), scored(:weak, 1), scored(:clear, 1749)]
  expect dates_of(scored(verdict, 1750), own)
    == [settled(1600), doubted(1750, doubt), settled(1749)]
}

test "where beams disagree, only one whose own clear date is the group's is settled" {
  own = [scored(:clear, 1747), scored(:clear, 1539), scored(:weak, 1)]
  expect dates_of(scored(:clear, 1750), own)
    == [settled(1747), doubted(1539, :disagreement), doubted(1749, :disagreement)]
}

test "a beam beyond the chronology is listed by its group's year, unsettled unless it's its own" {
  own = [scored(:clear, 1747), scored(:too_close, 900), scored(:weak, 1)]
  barn = barn_of(scored(:clear, 1750), own, beyond: [0, 1])
  expect final_dates(barn, List.filled(3, Outer.bark))
    == [settled(1747), doubted(1750, :beyond), settled(1749)]
}

test "a group that isn't dated leaves its beams as they were" {
  own = [scored(:clear, 1747), scored(:weak, 1), Finding.chronologies_too_short]
  expect dates_of(:no_pattern, own) == [settled(1747), doubted(1, :weak), none]
}

// If the group ends in 1750, each of its beams agrees with one of these clear years.
fn any_finding() -> Finding {
  each(
    scored(:clear, 1750),
    scored(:clear, 1747),
    scored(:clear, 1749),
    scored(:too_close, 1750),
    Finding.chronologies_too_short,
  )
}

// Counts as a reader of the report would: each beam with a settled year in its own report or on its
// group's line, but none that makes its group disagree.
fn plain_count(barn: Barn) -> Int {
  var is_clear = barn.own.map(finding => finding.clear_year() is not none)
  for beam, date in dates_from_groups(barn) {
    if date is some(known) and known.doubt is none { is_clear[beam] = true }
  }

  for beam in dissenters(barn.groups[0], barn.own) { is_clear[beam] = false }
  is_clear.count(each => each)
}

test "as many years are settled as the report's lines show" {
  own = [any_finding(), any_finding(), any_finding(), scored(:clear, 5)]
  barn = barn_of(any_finding(), own, beyond: if each(false, true) { [0, 1] } else { [] })
  expect clear_count(barn) == plain_count(barn)
}
