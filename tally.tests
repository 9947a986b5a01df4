test "an item whose count returns to zero is forgotten" {
  var tally = Tally<Text>.new()
  tally.set("egg", 2)
  tally.set("flour", 300)
  tally.set("egg", 0)
  expect tally.count("egg") == 0 and tally.counts.keys() == ["flour"]
  expect tally.pairs() == [("flour", 300)]
  expect tally.to_bag() == Bag<Text>.of([("flour", 300)])
}
