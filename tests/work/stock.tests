// The work of stock changes that are accepted.

import ingredients { Bag }
import ./twins {
  Twins, Workshop, batch_search_steps, bolt, crowd_size, floors, nut, own_item, span, steps_of,
}

test "a rise or a fall of one item does no work for the rest of the map" {
  var twins = Twins.with_crowd(each(floors))
  for item in [bolt, nut] {
    for amount in [0, 1, 2, -1, -2, span, -span, span] {
      twins.expect_same_work((edit map) => _ = map.adjust(item, amount))
    }
  }
}

test "a batch does no work for the rest of the map, whichever way each item moves" {
  var twins = Twins.with_crowd(each(floors))
  levels = [0, 1, span].flat_map(bolts => [0, 1, span].map(nuts => (bolts, nuts)))
  var now = (0, 0)
  for from in levels {
    for to in levels {
      for next in [from, to] {
        changes = [(nut, next.1 - now.1), (bolt, next.0 - now.0)]
        twins.expect_same_work((edit map) => _ = map.apply(changes), batch_search_steps)
        now = next
      }
    }
  }
}

test "adding or taking a bag does no work for the rest of the map" {
  var twins = Twins.with_crowd(each(floors))
  parts = Bag.of([(bolt, span), (nut, 1)])
  twins.expect_same_work((edit map) => _ = map.add_stock(parts), batch_search_steps)
  twins.expect_same_work((edit map) => _ = map.take_stock(parts), batch_search_steps)
}

test "thresholds that a batch only passes on the way aren't crossed" {
  floor = each(floors)
  var twins = Twins.with_crowd(floor)
  far = 4 * crowd_size
  twins.expect_same_work(
    (edit map) => _ = map.apply([(bolt, far), (nut, 1), (bolt, 1 - far)]),
    batch_search_steps,
  )
  twins.expect_same_work((edit map) => _ = map.apply([(nut, -floor), (bolt, -1), (nut, floor)]))
}

// Returns the most steps for each entry that it takes to make `count` entries possible in one
// batch, or impossible again. Each needs its own amount of bolts, and an item of its own.
fn steps_for_each_crossed(count: Int) -> Int {
  var map = Workshop.new()
  for n in 0..count { map.put(Bag.of([(bolt, 1 + n), (own_item(n), 1)]), n) }
  rises = List.filled_by(count, n => (own_item(n), 1)).reversed() + [(bolt, count)]
  falls = rises.map(((item, amount)) => (item, -amount))
  up = steps_of(() => { expect map.apply(rises).now_possible.size == count })
  down = steps_of(() => { expect map.apply(falls).now_impossible.size == count })
  max(up, down) / count
}

test "the work for each crossed threshold doesn't grow with how many are crossed" {
  expect steps_for_each_crossed(8192) <= steps_for_each_crossed(128) * 3 / 2
}
