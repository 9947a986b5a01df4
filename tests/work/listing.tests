// The work of listing entries and items.

import ingredients { Bag }
import ./twins {
  Twins, Workshop, batch_search_steps, bolt, crowd_size, nut, own_item, span, steps_of,
}

// The heavy twin has a crowd that's on neither live list, since each of those entries is short of
// two items. They were all on both lists once, and their items have been in stock.
fn twins_after_a_rush() -> Twins {
  washer = -1
  var twins = Twins.with_span()
  twins.add_crowd((edit map, n) => _ = map.put(Bag.of([(washer, 1), (own_item(n), 1)]), n))

  rush = Bag.of(List.filled_by(crowd_size, n => (own_item(n), 1)) + [(washer, 1)])
  edit map = twins.heavy
  expect map.add_stock(rush).now_possible.size == crowd_size
  _ = map.adjust(washer, -1)
  expect map.near_misses().size == crowd_size
  _ = map.adjust(washer, 1)
  _ = map.take_stock(rush)
  twins
}

// The heavy twin has a crowd of entries that each need `count` of an item, and one of each item.
fn twins_with_a_crowd_that_needs(count: Int) -> Twins {
  var twins = Twins.with_span()
  twins.add_crowd((edit map, n) => {
    map.put(Bag.of([(own_item(n), count)]), n)
    _ = map.adjust(own_item(n), 1)
  })

  twins
}

test "listing does no work for what isn't listed, even if it once was" {
  var twins = twins_after_a_rush()
  twins.expect_same_work((edit map) => _ = map.apply([(bolt, 2), (nut, 2)]), batch_search_steps)
  twins.expect_same_work((edit map) => { expect map.possible().size == 4 })
  twins.expect_same_work((edit map) => { expect map.near_misses().size == 4 })
  twins.expect_same_work((edit map) => { expect map.stock().portions().size == 2 })
  twins.expect_same_work((edit map) => { expect map.extras().size == 4 })
}

test "listing the possible entries does no work for the near misses or the stock" {
  var twins = twins_with_a_crowd_that_needs(2)
  twins.expect_same_work((edit map) => _ = map.apply([(bolt, 1), (nut, span)]))
  twins.expect_same_work((edit map) => { expect map.possible().size == span })
}

test "listing the near misses does no work for the possible entries or the stock" {
  var twins = twins_with_a_crowd_that_needs(1)
  twins.expect_same_work((edit map) => _ = map.adjust(bolt, 1))
  twins.expect_same_work((edit map) => { expect map.near_misses().size == span })
}

test "listing does no work for the gaps that removed entries and items leave" {
  first_kept = crowd_size - 2
  var twins = Twins.empty()
  twins.set_up_with(light: first_kept, heavy: 0, change: (edit map, first) => {
    for n in first..crowd_size {
      map.put(Bag.of([(n, 1)]), n)
      _ = map.change_plan([(Bag.of([(n, 1)]), 2)])
      _ = map.adjust(n, 1)
    }

    for n in first..first_kept {
      map.remove(Bag.of([(n, 1)]))
      _ = map.adjust(n, -1)
    }
  })

  left = Bag.of([(9998, 1), (9999, 1)])
  twins.expect_same_work((edit map) => { expect map.keys().size == 2 })
  twins.expect_same_work((edit map) => { expect map.stock() == left })
  twins.expect_same_work((edit map) => { expect map.shopping_list() == left })
  twins.expect_same_work((edit map) => { expect map.plan().size == 2 })
}

type Listing = possible | near_misses | keys | stock | extras | plan | shopping_list

fn length_of(listing: Listing, map: Workshop) -> Int {
  match listing {
    :possible => map.possible().size
    :near_misses => map.near_misses().size
    :keys => map.keys().size
    :stock => map.stock().portions().size
    :extras => map.extras().size
    :plan => map.plan().size
    :shopping_list => map.shopping_list().portions().size
  }
}

// Returns the steps that a list takes for each thing in it, in a map of `count` items.
fn steps_for_each_listed(listing: Listing, count: Int) -> Int {
  var map = Workshop.new()
  for n in 0..count {
    map.put(Bag.of([(n, 1)]), n)
    map.put(Bag.of([(n, 2)]), n)
    _ = map.adjust(n, 1)
  }

  // This plan would leave no extras to list.
  if listing != :extras {
    _ = map.change_plan(List.filled_by(count, n => (Bag.of([(n, 2)]), 1)))
  }

  length = if listing == :keys { 2 * count } else { count }
  steps_of(() => { expect length_of(listing, map) == length }) / length
}

test "the work for each thing that's listed doesn't grow with the length of the list" {
  listing = each(Listing.all)
  expect steps_for_each_listed(listing, 8192) <= steps_for_each_listed(listing, 128) * 3 / 2
}
