import ./confidence { Verdict }
import ./findings { clear_count, dates_from_groups, doubted, recount, scored, settled }
import ./packing { PackedBeams }
import ./sample
import ./screen { Survey }
import ./series { Width }

test "only beams that are too short, have no pattern or were sent for a recount aren't free" {
  expect [Finding.too_few_rings, :no_pattern, scored(recount, 1)].all(own => not is_free(own))
  expect is_free(:chronologies_too_short)
  expect is_free(scored(each(Verdict.clear, :too_close, :weak, :weak_and_close), 1))
}

type Start = Int where 0 <= it <= 40
type Starts = List<Start> where 2 <= it.size <= 5

test "pieces of a chronology get their true dates from their group" (
  seed: u16,
  starts: Starts,
  first_year: i32,
) {
  home = Chronology { ..sample.make(seed, 0, 1, 250).chronologies[0], first_year }
  var packed = PackedBeams(), survey = Survey()
  for start in starts { packed.add("piece", :bark, home.widths[start..][..100]) }
  packed.add("flat", :bark, List.filled(100, Width(3.0)))
  beams = packed.range(0, packed.count)
  barn = date(beams, Archive([home], [100], 50).date(beams, edit survey), [home], 50)
  expect barn.groups.size == 1
  expect dates_from_groups(barn) == starts.map(start => settled(Int(first_year) + start + 99))
  expect clear_count(barn) == starts.size
}

type Place = Int where 0 <= it <= 180
type Places = List<Place> where 1 <= it.size <= 4
type Overlap = Int where 40 <= it <= 60

test "a group settles just the pieces that have enough years in the chronology" (
  seed: u16,
  places: Places,
  min_overlap: Overlap,
) {
  wood = sample.make(seed, 0, 1, 250).chronologies[0].widths
  home = Chronology { name: "middle", first_year: 80, widths: wood[80..170] }
  var packed = PackedBeams()
  for start in places { packed.add("piece", :bark, wood[start..][..70]) }
  packed.add("link", :bark, wood)
  beams = packed.range(0, packed.count)

  // None has a date of its own, so that each depends on the group.
  barn = date(beams, List.filled(beams.size, scored(:weak, 0)), [home], min_overlap)
  expected = places.map(start => {
    shared = List.filled_by(70, age => start + age).count(year => 80 <= year < 170)
    if shared >= min_overlap { settled(start + 69) } else { doubted(start + 69, :beyond) }
  })

  expect dates_from_groups(barn) == expected + [settled(249)]
}
