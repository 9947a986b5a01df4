import ./tests/sample { Kitchen, bag, bare_kitchen, most, omelet, pancakes }

// With nothing planned, the extras are just the entries that are possible.
fn unplanned_report(gained: List<Bag<Text>>, lost: List<Bag<Text>>) -> Report<Text> {
  Report { now_possible: gained, now_impossible: lost, now_extra: gained, no_longer_extra: lost }
}

test "an entry is found whatever the order of its key" {
  var recipes = bare_kitchen()
  reordered = bag([("egg", 3), ("butter", 10)])
  expect recipes.get(reordered) == "omelet"
  expect recipes.put(reordered, "scramble") == "omelet"
  expect recipes.size() == 2 and recipes.at(omelet()) == "scramble"
  expect recipes.remove(reordered) == "scramble"
  expect recipes.remove(reordered) is none and recipes.keys() == [pancakes()]
}

test "a value can be edited in place" {
  var recipes = bare_kitchen()
  if edit recipes.get(omelet()) is some(name) { name.add(" for") }
  recipes.at(omelet()).add(" two")
  expect recipes.get(omelet()) == "omelet for two"
}

test "an entry is possible from exactly the amount that it needs" {
  var recipes = bare_kitchen()
  expect recipes.adjust("butter", 10) == Report {}
  expect recipes.adjust("egg", 2) == Report {}
  expect recipes.adjust("egg", 1) == unplanned_report([omelet()], [])
  expect recipes.possible() == [omelet()]
  expect recipes.adjust("egg", 1) == Report {}
  expect recipes.adjust("egg", -1) == Report {}
  expect recipes.adjust("egg", -1) == unplanned_report([], [omelet()])
  expect recipes.possible().is_empty()
}

test "a new entry is judged by the stock that's already there" {
  var recipes = Kitchen.new()
  _ = recipes.adjust("egg", 3)
  _ = recipes.adjust("butter", 10)
  expect not recipes.is_possible(omelet())
  recipes.put(omelet(), "omelet")
  expect recipes.is_possible(omelet())
}

test "an entry that needs nothing is always possible" {
  var recipes = bare_kitchen()
  recipes.put(Bag.empty(), "fasting")
  expect recipes.possible() == [Bag.empty()]
}

test "an entry still follows the stock once another is removed" {
  (removed, kept) = each((pancakes(), omelet()), (omelet(), pancakes()))
  var recipes = bare_kitchen()
  recipes.remove(removed)
  expect recipes.add_stock(removed) == Report {}
  expect recipes.add_stock(recipes.shortfall(kept)) == unplanned_report([kept], [])
}

test "the stock can't go below zero or overflow" {
  var recipes = bare_kitchen()
  _ = recipes.adjust("egg", 2)
  expect recipes.adjust("egg", -3) fails :negative("egg")
  expect recipes.adjust("egg", Int.min_value()) fails :negative("egg")
  expect recipes.adjust("egg", most) fails :too_large("egg")
  expect recipes.in_stock("egg") == 2
}

test "a batch that undoes itself reports nothing" {
  var recipes = bare_kitchen()
  _ = recipes.add_stock(omelet())
  expect recipes.apply([("egg", -3), ("flour", 250), ("egg", 3), ("flour", -250)]) == Report {}
  expect recipes.apply([]) == Report {}
  expect recipes.possible() == [omelet()]
}

test "an entry that's only possible partway through a batch isn't reported" {
  var recipes = bare_kitchen()
  _ = recipes.adjust("egg", 3)
  expect recipes.apply([("butter", 10), ("egg", -1)]) == Report {}
  expect recipes.apply([("egg", 1), ("butter", -10)]) == Report {}
}

test "an entry that loses two items at once is reported once" {
  var recipes = bare_kitchen()
  _ = recipes.add_stock(omelet())
  expect recipes.apply([("butter", -1), ("egg", -1), ("flour", 250)])
    == unplanned_report([pancakes()], [omelet()])
}

test "only a batch's totals have to be in range" {
  var recipes = bare_kitchen()
  _ = recipes.apply([("egg", -5), ("egg", most), ("egg", most), ("egg", -most), ("egg", 5)])
  expect recipes.in_stock("egg") == most
}

test "a batch that's refused changes nothing" {
  var recipes = bare_kitchen()
  _ = recipes.add_stock(omelet())
  expect recipes.take_stock(pancakes()) fails :negative("flour")
  expect recipes.apply([("butter", -1), ("egg", most)]) fails :too_large("egg")
  expect recipes.stock() == omelet() and recipes.possible() == [omelet()]
}

test "a refused batch names its first bad item in the items' order, whatever is wrong with it" {
  var recipes = bare_kitchen()
  _ = recipes.apply([("butter", 1), ("egg", 1), ("flour", 1)])
  expect recipes.apply([("flour", -2), ("egg", most), ("butter", 1)]) fails :too_large("egg")
  expect recipes.apply([("flour", most), ("egg", -2), ("butter", 1)]) fails :negative("egg")
  expect recipes.apply([("flour", most), ("egg", most)]) fails :too_large("egg")
  expect recipes.take_stock(pancakes()) fails :negative("egg")
}

test "a near miss says what it lacks, and adding that makes it possible" {
  var recipes = bare_kitchen()
  expect recipes.near_misses().is_empty()
  _ = recipes.apply([("egg", 2), ("flour", 120)])
  lacks = bag([("flour", 130)])
  expect recipes.near_misses() == [NearMiss { needs: pancakes(), lacks }]
  expect recipes.add_stock(lacks) == unplanned_report([pancakes()], [])
  expect recipes.near_misses().is_empty() and recipes.shortfall(pancakes()).is_empty()
}

test "the limit says how many different items a near miss may be short of" {
  near_limit = each(0..=3)
  var recipes = Kitchen.new(near_limit)
  recipes.put(omelet(), "omelet")
  expect recipes.near_misses().size == Int(near_limit >= 2)
}

test "the largest shortfall can still be added" {
  beach = bag([("sand", most)])
  var recipes = Kitchen.new()
  recipes.put(beach, "beach")
  _ = recipes.adjust("sand", 7)
  expect recipes.add_stock(recipes.shortfall(beach)) == unplanned_report([beach], [])
}

test "the scarcest item limits how many times an entry can be made" {
  var recipes = bare_kitchen()
  _ = recipes.apply([("egg", 7), ("flour", 749)])
  expect recipes.times(pancakes()) == :up_to(2)
  expect recipes.times(omelet()) == :up_to(0)
  expect recipes.times(Bag.empty()) == :unlimited
  _ = recipes.adjust("flour", 5000)
  expect recipes.times(pancakes()) == :up_to(3)
}
