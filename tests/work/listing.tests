// The work of listing entries and items.

import ingredients { Bag }
import ./twins {
  Twins, Workshop, batch_search_steps, bolt, crowd_size, nut, small_map, span, steps_of,
}

// Returns a small map with a crowd that's on neither live list, since each of those entries is
// short of two items. They were all on both lists once, and their items have been in stock.
fn map_after_a_rush() -> Workshop {
  var map = small_map(0)
  for n in 0..crowd_size { map.put(Bag.of([(-1, 1), (2 + n, 1)]), n) }
  rush = Bag.of(List.filled_by(crowd_size, n => (2 + n, 1)) + [(-1, 1)])
  expect map.add_stock(rush).now_possible.size == crowd_size
  _ = map.adjust(-1, -1)
  expect map.near_misses().size == crowd_size
  _ = map.adjust(-1, 1)
  _ = map.take_stock(rush)
  map
}

test "listing does no work for what isn't listed, even if it once was" {
  var twins = Twins { small: small_map(0), crowded: map_after_a_rush() }
  twins.expect_same_work((edit map) => _ = map.apply([(bolt, 2), (nut, 2)]), batch_search_steps)
  twins.expect_same_work((edit map) => { expect map.possible().size == 4 })
  twins.expect_same_work((edit map) => { expect map.near_misses().size == 4 })
  twins.expect_same_work((edit map) => { expect map.stock().portions().size == 2 })
  twins.expect_same_work((edit map) => { expect map.extras().size == 4 })
}

test "listing the possible entries does no work for the near misses or the stock" {
  var twins = Twins { small: small_map(0), crowded: small_map(0) }
  for n in 0..crowd_size {
    twins.crowded.put(Bag.of([(2 + n, 2)]), n)
    _ = twins.crowded.adjust(2 + n, 1)
  }

  twins.expect_same_work((edit map) => _ = map.apply([(bolt, 1), (nut, span)]))
  twins.expect_same_work((edit map) => { expect map.possible().size == span })
}

test "listing the near misses does no work for the possible entries or the stock" {
  var twins = Twins { small: small_map(0), crowded: small_map(0) }
  for n in 0..crowd_size {
    twins.crowded.put(Bag.of([(2 + n, 1)]), n)
    _ = twins.crowded.adjust(2 + n, 1)
  }

  twins.expect_same_work((edit map) => _ = map.adjust(bolt, 1))
  twins.expect_same_work((edit map) => { expect map.near_misses().size == span })
}

// Returns the steps that each list takes for each thing in it, when they all have at least `count`.
fn steps_for_each_listed(count: Int) -> [Int; 7] {
  var map = Workshop.new()
  for n in 0..count {
    map.put(Bag.of([(n, 1)]), n)
    map.put(Bag.of([(n, 2)]), n)
    _ = map.adjust(n, 1)
  }

  extras = steps_of(() => { expect map.extras().size == count }) / count
  _ = map.change_plan(List.filled_by(count, n => (Bag.of([(n, 2)]), 1)))
  [
    steps_of(() => { expect map.possible().size == count }) / count,
    steps_of(() => { expect map.near_misses().size == count }) / count,
    steps_of(() => { expect map.keys().size == 2 * count }) / (2 * count),
    steps_of(() => { expect map.stock().portions().size == count }) / count,
    extras,
    steps_of(() => { expect map.plan().size == count }) / count,
    steps_of(() => { expect map.shopping_list().portions().size == count }) / count,
  ]
}

test "the work for each thing that's listed doesn't grow with the length of the list" {
  (short, long) = (steps_for_each_listed(128), steps_for_each_listed(8192))
  for i in 0..7 { expect long[i] <= short[i] * 3 / 2 }
}
