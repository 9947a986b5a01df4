// Generated runs are small, so these fill the map far enough to span many blocks of its indexes.

import ingredients { Bag, IngredientMap }
import random { Rng }

const item_kinds = 8

fn random_needs(edit rng: Rng) -> Bag<Int> {
  Bag.of(List.filled_by(1 + rng.below(4), _ => (rng.below(item_kinds), 1 + rng.below(40))))
}

fn short_of(map: IngredientMap<Int, Int>, stock: [Int], items: Int) -> Set<Bag<Int>> {
  Set.of(
    map.keys().filter(
      needs => needs.portions().count(portion => stock[portion.item] < portion.count) == items
    )
  )
}

fn expect_once_each(listed: [Bag<Int>], expected: Set<Bag<Int>>) {
  expect listed.size == expected.size and Set.of(listed) == expected
}

test "thousands of entries that come and go agree with a full scan" {
  var rng = random.new(1), map = IngredientMap<Int, Int>.new(), stock = [0; item_kinds]
  for round in 0..30 {
    for _ in 0..800 { map.put(random_needs(edit rng), round) }
    for needs in map.keys() {
      if rng.below(10) == 0 { map.remove(needs) }
    }

    before = short_of(map, stock, 0)
    var changes = List<(Int, Int)>()
    for _ in 0..6 {
      (item, level) = (rng.below(item_kinds), rng.below(60))
      changes.push((item, level - stock[item]))
      stock[item] = level
    }

    report = map.apply(changes)
    after = short_of(map, stock, 0)
    expect_once_each(report.now_possible, after.difference(before))
    expect_once_each(report.now_impossible, before.difference(after))
    expect_once_each(map.possible(), after)
    expect_once_each(map.near_misses().map(miss => miss.needs), short_of(map, stock, 1))
  }
}

// If each change looked at every entry that needs flour, this would take ten billion steps, and run
// out of time.
test "a change costs nothing for the entries whose threshold it doesn't cross" {
  var map = IngredientMap<Text, Int>.new()
  for grams in 1..=100_000 { map.put(Bag<Text>.of([("flour", grams)]), grams) }
  for grams in 1..=100_000 {
    expect map.adjust("flour", 1).now_possible.map(needs => map.at(needs)) == [grams]
  }
}
