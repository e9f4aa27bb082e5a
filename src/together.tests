import ./confidence { Verdict }
import ./findings { barn_of, recount, scored }
import ./packing { PackedBeams }
import ./sample
import ./screen { Survey }
import ./series { Width }

fn Barn.dates(self) -> List<MemberDate> {
  @groups.flat_map(dated => dated.group.lineup.members.map(member => dated.date_of(member, @own)))
}

test "a clear group settles each beam's own last ring, and each is counted once" {
  own = [scored(:clear, 1747), scored(:weak, 900), scored(:too_close, 901), scored(:clear, 5)]
  barn = barn_of(scored(:clear, 1750), own)
  expect barn.dates() == [:settled(1747), :settled(1750), :settled(1749)]
  expect barn.clear_count() == 4
}

test "a group that isn't clear settles nothing, and takes no beam's own date away" {
  verdict = each(Verdict.too_close, Verdict.weak, Verdict.weak_and_close, recount)
  barn = barn_of(scored(verdict, 1750), [scored(:clear, 1600), scored(:weak, 1), scored(:weak, 1)])
  expect barn.dates() == [:only_if(1747), :only_if(1750), :only_if(1749)]
  expect barn.groups[0].dissenters(barn.own).is_empty()
  expect barn.clear_count() == 1
}

test "a beam with another clear date unsettles its group, and isn't counted" {
  (first, count) = each((scored(:clear, 1747), 1), (scored(:weak, 1747), 0))
  barn = barn_of(scored(:clear, 1750), [first, scored(:clear, 1751), scored(:clear, 1748)])
  expect barn.dates() == [:only_if(1747), :only_if(1750), :only_if(1749)]
  expect barn.groups[0].dissenters(barn.own) == [1, 2]
  expect barn.clear_count() == count
}

test "a beam beyond the chronology is settled only by its own clear date" {
  own = [scored(:clear, 1747), scored(:weak, 900), scored(:weak, 901)]
  barn = barn_of(scored(:clear, 1750), own, beyond: [0, 1])
  expect barn.dates() == [:settled(1747), :beyond(1750), :settled(1749)]
  expect barn.clear_count() == 2
}

test "a group that isn't clear treats a beam beyond the chronology as it does any other" {
  (verdict, first) = each((Verdict.too_close, 1747), (Verdict.clear, 1600))
  own = [scored(:clear, first), scored(:weak, 900), scored(:weak, 901)]
  barn = barn_of(scored(verdict, 1750), own, beyond: [0, 1])
  expect barn.dates() == [:only_if(1747), :only_if(1750), :only_if(1749)]
}

test "only beams that are too short, have no pattern or were sent for a recount aren't free" {
  expect [Finding.too_few_rings, :no_pattern, scored(recount, 1)].all(own => not is_free(own))
  expect is_free(:chronologies_too_short)
  expect is_free(scored(each(Verdict.clear, :too_close, :weak, :weak_and_close), 1))
}

type Start = Int where 0 <= it <= 40
type Starts = List<Start> where 2 <= it.size <= 5

test "pieces of a chronology get their true dates from their group" (
  seed: u16,
  starts: Starts,
  first_year: i32,
) {
  home = Chronology { ..sample.make(seed, 0, 1, 250).chronologies[0], first_year }
  var packed = PackedBeams(), survey = Survey()
  for start in starts { packed.add("piece", :bark, home.widths[start..][..100]) }
  packed.add("flat", :bark, List.filled(100, Width(3.0)))
  beams = packed.range(0, packed.count)
  barn = date(beams, Archive([home], [100], 50).date(beams, edit survey), [home], 50)
  expect barn.groups.size == 1
  expect barn.dates() == starts.map(start => MemberDate.settled(Int(first_year) + start + 99))
  expect barn.clear_count() == starts.size
}

type Place = Int where 0 <= it <= 180
type Places = List<Place> where 1 <= it.size <= 4
type Overlap = Int where 40 <= it <= 60

test "a group settles just the pieces that have enough years in the chronology" (
  seed: u16,
  places: Places,
  min_overlap: Overlap,
) {
  wood = sample.make(seed, 0, 1, 250).chronologies[0].widths
  home = Chronology { name: "middle", first_year: 80, widths: wood[80..170] }
  var packed = PackedBeams()
  for start in places { packed.add("piece", :bark, wood[start..][..70]) }
  packed.add("link", :bark, wood)
  beams = packed.range(0, packed.count)

  // None has a date of its own, so that each depends on the group.
  barn = date(beams, List.filled(beams.size, scored(:weak, 0)), [home], min_overlap)
  expected = places.map(start => {
    shared = List.filled_by(70, age => start + age).count(year => 80 <= year < 170)
    if shared >= min_overlap { MemberDate.settled(start + 69) } else { :beyond(start + 69) }
  })

  expect barn.dates() == expected + [:settled(249)]
}
