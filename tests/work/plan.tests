// The work of planning and making, and of keeping the spare stock up to date.

import ingredients { Bag }
import ./twins { Twins, Workshop, bolt, crowd_size, floors, nut, own_item, span, steps_of }

// Returns twins with a crowd around `floor`, with `stock` bolts and these entries too.
fn twins_with(floor: Int, stock: Int, keys: [Bag<Int>]) -> Twins {
  var twins = Twins.with_crowd(floor)
  twins.set_up((edit map) => {
    _ = map.adjust(bolt, stock - floor)
    for needs in keys { map.put(needs, 0) }
  })

  twins
}

test "planning, making and removing an entry do no work for the rest of the map" {
  floor = each(floors)
  pin = Bag.of([(bolt, 1)])
  var twins = twins_with(floor, floor + span, [pin])
  for amount in [0, 1, 2, -span, span] {
    twins.expect_same_work((edit map) => _ = map.change_plan([(pin, amount)]))
  }

  twins.expect_same_work((edit map) => _ = map.make(pin, 1))
  twins.expect_same_work((edit map) => { expect map.remove(pin) == 0 })
}

test "thresholds that the spare stock would only pass on the way aren't crossed" {
  (floor, far) = (2 * crowd_size, 4 * crowd_size)
  (crate, pallet) = (Bag.of([(bolt, far)]), Bag.of([(bolt, far + 1)]))

  // The spare stock stays in the span, with the crowd on both sides, and the stock is above it all.
  var twins = twins_with(floor, floor + span + 2 * far, [crate, pallet])
  twins.set_up((edit map) => _ = map.change_plan([(crate, 2)]))
  twins.expect_same_work((edit map) => _ = map.change_plan([(crate, -2), (pallet, 2)]))
  twins.expect_same_work((edit map) => _ = map.change_plan([(crate, 2), (pallet, -2)]))
  twins.expect_same_work((edit map) => _ = map.change_plan([(pallet, 1), (pallet, -1)]))
  twins.expect_same_work((edit map) => _ = map.adjust(bolt, -1))
  twins.expect_same_work((edit map) => _ = map.make(crate, 1))
}

test "no threshold is crossed by a spare stock that stays at zero" {
  (floor, far) = (2 * crowd_size, 4 * crowd_size)
  crate = Bag.of([(bolt, far)])
  var twins = twins_with(floor, 2 * far, [crate])
  twins.set_up((edit map) => _ = map.change_plan([(crate, 4)]))
  twins.expect_same_work((edit map) => _ = map.adjust(bolt, far))
  twins.expect_same_work((edit map) => _ = map.change_plan([(crate, -1)]))
  twins.expect_same_work((edit map) => _ = map.adjust(bolt, -far))
}

// The heavy twin has a crowd of planned entries. Each of those is possible, but isn't an extra, and
// its item was once on the shopping list.
fn twins_with_a_planned_crowd() -> Twins {
  var twins = Twins.with_span()
  twins.add_crowd((edit map, n) => {
    needs = Bag.of([(own_item(n), 1)])
    map.put(needs, n)
    _ = map.change_plan([(needs, 1)])
  })

  expect twins.heavy.add_stock(twins.heavy.shopping_list()).now_possible.size == crowd_size
  twins
}

test "a change does no work for the rest of the plan, and nor do the shopping list or the extras" {
  var twins = twins_with_a_planned_crowd()
  kit = Bag.of([(bolt, 1), (nut, 1)])
  twins.expect_same_work((edit map) => _ = map.change_plan([(kit, 2)]))
  twins.expect_same_work((edit map) => { expect map.shopping_list().count(bolt) == 2 })
  twins.expect_same_work((edit map) => _ = map.apply([(bolt, span), (nut, span)]))
  twins.expect_same_work((edit map) => { expect map.extras() == [kit] })
  twins.expect_same_work((edit map) => _ = map.make(kit, 1))
  twins.expect_same_work((edit map) => _ = map.remove(kit))
}

test "listing the plan does no work for entries that aren't planned, even if they once were" {
  var twins = twins_with_a_planned_crowd()
  for (needs, count) in twins.heavy.plan() { _ = twins.heavy.make(needs, count) }
  twins.set_up((edit map) => _ = map.change_plan([(Bag.of([(bolt, 1), (nut, 1)]), 1)]))
  twins.expect_same_work((edit map) => { expect map.plan().size == 1 })
}

// Returns the steps for each entry that it takes to plan `count` of them in one batch.
fn steps_for_each_planned(count: Int) -> Int {
  var map = Workshop.new()
  changes = List.filled_by(count, n => (Bag.of([(bolt, 1), (own_item(n), 1)]), 1))
  for (needs, _) in changes { map.put(needs, 0) }
  _ = map.apply([(bolt, 1)] + List.filled_by(count, n => (own_item(n), 1)))
  steps_of(() => {
    expect map.change_plan(changes).no_longer_extra.size == count
  }) / count
}

test "the work for each entry of a batch doesn't grow with how many are planned" {
  expect steps_for_each_planned(8192) <= steps_for_each_planned(128) * 3 / 2
}
