// A small kitchen for tests to start from, with three recipes and enough in stock for each.

import ingredients { Bag, IngredientMap, Report }

pub type Kitchen = IngredientMap<Text, Text>

pub const most = Int.max_value()

pub fn bag(pairs: [(Text, Int)]) -> Bag<Text> {
  Bag.of(pairs) catch _ { never }
}

pub fn pancakes() -> Bag<Text> { bag([("egg", 2), ("flour", 250)]) }

pub fn omelet() -> Bag<Text> { bag([("butter", 10), ("egg", 3)]) }

pub fn toast() -> Bag<Text> { bag([("bread", 2), ("butter", 10)]) }

// These aren't entries until a test puts them.
pub fn jam() -> Bag<Text> { bag([("jam", 1)]) }

pub fn cake() -> Bag<Text> { bag([("egg", 8), ("jam", 1)]) }

pub fn menu() -> List<(Bag<Text>, Int)> { [(omelet(), 1), (pancakes(), 2)] }

// Has just the two recipes that share the eggs, and nothing in stock.
pub fn bare_kitchen(near_limit: Size = 1) -> Kitchen {
  var map = Kitchen.new(near_limit)
  map.put(pancakes(), "pancakes")
  map.put(omelet(), "omelet")
  map
}

pub fn kitchen(near_limit: Size = 1) -> Kitchen {
  var map = bare_kitchen(near_limit)
  map.put(toast(), "toast")
  _ = map.apply([("bread", 4), ("butter", 30), ("egg", 6), ("flour", 1000)])
  map
}

pub fn kitchen_with_menu() -> Kitchen {
  var map = kitchen()
  _ = map.change_plan(menu())
  map
}

pub fn sorted(report: Report<Text>) -> Report<Text> {
  Report {
    now_possible: report.now_possible.sorted(),
    now_impossible: report.now_impossible.sorted(),
    now_extra: report.now_extra.sorted(),
    no_longer_extra: report.no_longer_extra.sorted(),
  }
}
