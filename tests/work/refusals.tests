// The work of changes that are refused, and of the capacities that may refuse them.

import ingredients { Bag }
import ./twins {
  Twins, Workshop, batch_search_steps, bolt, crowd_size, floors, nut, own_item, span,
}

test "a batch that's refused crosses no thresholds" {
  var twins = Twins.with_crowd(each(floors))
  far = 4 * crowd_size
  twins.expect_same_work((edit map) => {
    expect map.apply([(bolt, far), (nut, -far)]) fails :negative(nut)
  })
}

test "a plan change that's refused crosses no thresholds" {
  (floor, far) = (2 * crowd_size, 4 * crowd_size)
  (crate, pallet) = (Bag.of([(bolt, far)]), Bag.of([(bolt, far + 1)]))
  var twins = Twins.with_crowd(floor)

  // The spare stock is in the span, and another crate would take it past half of the crowd.
  twins.set_up((edit map) => {
    map.put(crate, 0)
    map.put(pallet, 0)
    _ = map.adjust(bolt, far + span - 1)
    _ = map.change_plan([(crate, 1)])
  })

  twins.expect_same_work((edit map) => {
    expect map.change_plan([(crate, 1), (pallet, -1)]) fails :count_negative(pallet)
  })
}

test "a change does no work for the capacities of items that it doesn't name" {
  var twins = Twins.with_span()
  twins.add_crowd((edit map, n) => {
    _ = map.adjust(own_item(n), 2)
    map.set_capacity(own_item(n), n % 4)
  })

  twins.expect_same_work((edit map) => map.set_capacity(bolt, span))
  twins.expect_same_work((edit map) => _ = map.apply([(bolt, span), (nut, span)]))
  twins.expect_same_work((edit map) => { expect map.adjust(bolt, 1) fails :too_large(bolt) })
  twins.expect_same_work((edit map) => _ = map.adjust(bolt, -1))
  twins.expect_same_work((edit map) => map.clear_capacity(bolt))
}

test "setting a capacity, or being refused by one, does no work for the rest of the map" {
  floor = each(floors)
  var twins = Twins.with_crowd(floor)
  twins.expect_same_work((edit map) => map.set_capacity(bolt, 0))
  far = 4 * crowd_size
  twins.expect_same_work((edit map) => { expect map.adjust(bolt, far) fails :too_large(bolt) })
  for amount in [1, span] {
    twins.expect_same_work((edit map) => {
      expect map.apply([(bolt, amount), (nut, -far)]) fails :negative(nut)
    })
  }

  shortfall = Bag.of([(bolt, span), (nut, 1)])
  twins.expect_same_work((edit map) => _ = map.add_stock(shortfall), batch_search_steps)
}

test "a change that passes a capacity does no work for the rest of the shopping list" {
  var twins = Twins.empty()
  twins.set_up_with(light: 0, heavy: crowd_size, change: (edit map, others) => {
    needs = Bag.of([(bolt, 1)] + List.filled_by(others, n => (own_item(n), 1)))
    map.put(needs, 0)
    _ = map.change_plan([(needs, 2)])
  })

  twins.expect_same_work((edit map) => map.set_capacity(bolt, 0))
  twins.expect_same_work((edit map) => { expect map.adjust(bolt, 3) fails :too_large(bolt) })
  twins.expect_same_work((edit map) => _ = map.adjust(bolt, 2))
}

test "a refusal does no work for the entries that need the very amount that was refused" {
  var twins = Twins.empty()
  twins.set_up((edit map) => _ = map.put(Bag.of([(bolt, 1), (nut, 1)]), 0))
  twins.add_crowd((edit map, n) => _ = map.put(Bag.of([(bolt, 1), (own_item(n), 1)]), n))
  for item in [bolt, nut] {
    twins.expect_same_work((edit map) => map.set_capacity(item, 0))
  }

  for (bolts, at_fault) in [(1, nut), (2, bolt)] {
    twins.expect_same_work((edit map) => {
      expect map.apply([(bolt, bolts), (nut, 2)]) fails :too_large(at_fault)
    })
  }
}

type Level = Int where 0 <= it <= span

// A batch that aims at these amounts of bolts and nuts, or else a change to what may refuse one.
type Turn = move_to(Level, Level) | overdraw(Level) | limit(Level, Level) | unlimit | plan_pin

// How many entries tie for a threshold. A look at each costs more than `batch_search_steps`.
const tie_size = 1000

// Both twins have an entry that needs just a bolt, and one that needs these amounts and an item of
// its own that's never in stock. The heavy one has many like that.
fn twins_tied_at(bolts: Level, nuts: Level) -> Twins {
  var twins = Twins.empty()
  twins.set_up_with(light: 1, heavy: tie_size, change: (edit map, count) => {
    for n in 0..count {
      map.put(Bag.of([(bolt, bolts), (nut, nuts), (own_item(n), 1)]), n)
    }

    map.put(Bag.of([(bolt, 1)]), 0)
  })

  twins
}

// Says which of these amounts the stock and the spare stock are enough for.
fn sides(map: Workshop, bolts: Level, nuts: Level) -> [Bool; 4] {
  [
    map.in_stock(bolt) >= bolts,
    map.in_stock(nut) >= nuts,
    map.spare(bolt) >= bolts,
    map.spare(nut) >= nuts,
  ]
}

test "a stock change, accepted or refused, does no work for entries that it doesn't cross" (
  bolts: Level,
  nuts: Level,
  turns: List<Turn>,
) {
  var twins = twins_tied_at(bolts, nuts)
  for turn in turns {
    (to_bolts, to_nuts) = match turn {
      :move_to(a, b) => (Int(a), Int(b))
      :overdraw(a) => (Int(a), -1)
      :limit(a, b) => {
        twins.expect_same_work((edit map) => map.set_capacity(bolt, a))
        twins.expect_same_work((edit map) => map.set_capacity(nut, b))
        continue
      }
      :unlimit => {
        twins.expect_same_work((edit map) => map.clear_capacity(bolt))
        continue
      }
      :plan_pin => {
        twins.set_up((edit map) => _ = map.change_plan([(Bag.of([(bolt, 1)]), 1)]))
        continue
      }
    }

    before = sides(twins.light, bolts, nuts)
    changes = [
      (bolt, to_bolts - twins.light.in_stock(bolt)),
      (nut, to_nuts - twins.light.in_stock(nut)),
    ]
    extra_steps = twins.extra_steps((edit map) => {
      _ = map.apply(changes) catch _ {}
    })

    expect twins.heavy.stock() == twins.light.stock()
    if sides(twins.light, bolts, nuts) == before { expect extra_steps <= batch_search_steps }
  }
}
