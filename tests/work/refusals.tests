// The work of changes that are refused, and of the capacities that may refuse them.

import ingredients { Bag }
import ./twins {
  Twins, Workshop, batch_search_steps, bolt, crowd_size, floors, nut, small_map, span, steps_of,
}

test "a batch that's refused crosses no thresholds" {
  var twins = Twins.new(each(floors))
  far = 4 * crowd_size
  twins.expect_same_work((edit map) => {
    expect map.apply([(bolt, far), (nut, -far)]) fails :negative(nut)
  })
}

test "a change does no work for the capacities of items that it doesn't name" {
  var twins = Twins { small: small_map(0), crowded: small_map(0) }
  for n in 0..crowd_size {
    _ = twins.crowded.adjust(2 + n, 2)
    twins.crowded.set_capacity(2 + n, n % 4)
  }

  twins.expect_same_work((edit map) => map.set_capacity(bolt, span))
  twins.expect_same_work((edit map) => _ = map.apply([(bolt, span), (nut, span)]))
  twins.expect_same_work((edit map) => { expect map.adjust(bolt, 1) fails :too_large(bolt) })
  twins.expect_same_work((edit map) => _ = map.adjust(bolt, -1))
  twins.expect_same_work((edit map) => map.clear_capacity(bolt))
}

test "setting a capacity, or being refused by one, does no work for the rest of the map" {
  floor = each(floors)
  var twins = Twins.new(floor)
  twins.expect_same_work((edit map) => map.set_capacity(bolt, 0))
  far = 4 * crowd_size
  twins.expect_same_work((edit map) => { expect map.adjust(bolt, far) fails :too_large(bolt) })
  for amount in [1, span] {
    twins.expect_same_work((edit map) => {
      expect map.apply([(bolt, amount), (nut, -far)]) fails :negative(nut)
    })
  }

  shortfall = Bag.of([(bolt, span), (nut, 1)])
  twins.expect_same_work((edit map) => _ = map.add_stock(shortfall), batch_search_steps)
}

test "a change that passes a capacity does no work for the rest of the shopping list" {
  var twins = Twins { small: Workshop.new(), crowded: Workshop.new() }
  long_key = Bag.of(List.filled_by(crowd_size, item => (item, 1)))
  twins.crowded.put(long_key, 0)
  _ = twins.crowded.change_plan([(long_key, 2)])
  twins.small.put(Bag.of([(bolt, 1)]), 0)
  _ = twins.small.change_plan([(Bag.of([(bolt, 1)]), 2)])
  twins.expect_same_work((edit map) => map.set_capacity(bolt, 0))
  twins.expect_same_work((edit map) => { expect map.adjust(bolt, 3) fails :too_large(bolt) })
  twins.expect_same_work((edit map) => _ = map.adjust(bolt, 2))
}

test "a refusal does no work for the entries that need the very amount that was refused" {
  var twins = Twins { small: Workshop.new(), crowded: Workshop.new() }
  twins.small.put(Bag.of([(0, 1), (1, 1)]), 1)
  for n in 1..=crowd_size { twins.crowded.put(Bag.of([(0, 1), (n, 1)]), n) }
  for item in [0, 1] {
    twins.expect_same_work((edit map) => map.set_capacity(item, 0))
  }

  for changes in [[(0, 1), (1, 2)], [(0, 2), (1, 2)]] {
    twins.expect_same_work((edit map) => { expect map.apply(changes) fails :too_large(_) })
  }

  expect twins.crowded.apply([(0, 1), (1, 2)]) fails :too_large(1)
  expect twins.crowded.apply([(0, 2), (1, 2)]) fails :too_large(0)
}

type Level = Int where 0 <= it <= span

// A batch that aims at these amounts of bolts and nuts, or else a change to what may refuse one.
type Turn = move_to(Level, Level) | overdraw(Level) | limit(Level, Level) | unlimit | plan_pin

// How many entries tie for a threshold. A look at each costs more than `batch_search_steps`.
const tie_size = 1000

// Returns a map with `count` entries that need these amounts, and an item of their own that's never
// in stock, and with one that needs just a bolt.
fn tied_map(bolts: Level, nuts: Level, count: Int) -> Workshop {
  var map = Workshop.new()
  for n in 0..count { map.put(Bag.of([(bolt, bolts), (nut, nuts), (2 + n, 1)]), n) }
  map.put(Bag.of([(bolt, 1)]), 0)
  map
}

// Says which of these amounts the stock and the spare stock are enough for.
fn sides(map: Workshop, bolts: Level, nuts: Level) -> [Bool; 4] {
  [
    map.in_stock(bolt) >= bolts,
    map.in_stock(nut) >= nuts,
    map.spare(bolt) >= bolts,
    map.spare(nut) >= nuts,
  ]
}

fn steps_to_try(edit map: Workshop, changes: [(Int, Int)]) -> Int {
  steps_of(() => {
    _ = map.apply(changes) catch _ {}
  })
}

test "a stock change, accepted or refused, does no work for entries that it doesn't cross" (
  bolts: Level,
  nuts: Level,
  turns: List<Turn>,
) {
  var twins = Twins { small: tied_map(bolts, nuts, 1), crowded: tied_map(bolts, nuts, tie_size) }
  for turn in turns {
    (to_bolts, to_nuts) = match turn {
      :move_to(a, b) => (Int(a), Int(b))
      :overdraw(a) => (Int(a), -1)
      :limit(a, b) => {
        twins.expect_same_work((edit map) => map.set_capacity(bolt, a))
        twins.expect_same_work((edit map) => map.set_capacity(nut, b))
        continue
      }
      :unlimit => {
        twins.expect_same_work((edit map) => map.clear_capacity(bolt))
        continue
      }
      :plan_pin => {
        twins.change_plan([(Bag.of([(bolt, 1)]), 1)])
        continue
      }
    }

    before = sides(twins.small, bolts, nuts)
    changes = [
      (bolt, to_bolts - twins.small.in_stock(bolt)),
      (nut, to_nuts - twins.small.in_stock(nut)),
    ]
    alone = steps_to_try(edit twins.small, changes)
    in_crowd = steps_to_try(edit twins.crowded, changes)
    expect twins.crowded.stock() == twins.small.stock()
    if sides(twins.small, bolts, nuts) == before { expect in_crowd <= alone + batch_search_steps }
  }
}
