import ./findings { doubted, settled }
import ./settling { Doubt }

test "the order goes by the felling, and not by the last ring" {
  expect order([settled(1741, :missing(20)), settled(1753), settled(1741)]) == [2, 1, 0]
}

test "ties and beams with no date stay as they were given" {
  dates = [none, settled(9), doubted(9, :weak), none, settled(8, :missing(1)), settled(-43)]
  expect order(dates) == [5, 1, 2, 4, 0, 3]
}

test "the latest felling passes over years that aren't settled" {
  doubt = each(Doubt.all)
  expect latest([settled(-43), doubted(1790, doubt), settled(-50), none]) == :after_growing(-43)
  expect latest([doubted(1790, doubt), none]) is none
}

test "the latest felling is only an earliest year if any settled beam has missing rings" {
  bark = settled(1753)
  expect latest([bark, settled(1741)]) == :after_growing(1753)
  expect latest([bark, settled(1741, :missing(11))]) == :no_earlier_than(1753)
  expect latest([bark, settled(1741, :missing(12)), bark]) == :no_earlier_than(1753)
  expect latest([settled(1741, :missing(13)), bark]) == :no_earlier_than(1754)
}
