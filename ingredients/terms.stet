// The terms that the map's claims are written in. They're never compiled, and an importer's own
// claims can use the public ones.

part of ingredients

// Whether the stock has at least as much of every item as the bag does.
pub spec fn IngredientMap.covers(self, needs: Bag<Item>) -> Bool {
  every portion in needs.portions() { @in_stock(portion.item) >= portion.count }
}

// The same for the spare stock.
pub spec fn IngredientMap.spare_covers(self, needs: Bag<Item>) -> Bool {
  every portion in needs.portions() { @spare(portion.item) >= portion.count }
}

// Whether `lacks` has just as much of each item as the stock is short of.
pub spec fn IngredientMap.is_shortfall(self, lacks: Bag<Item>, needs: Bag<Item>) -> Bool {
  every item: Item {
    lacks.count(item) == max(needs.count(item) - @in_stock(item), 0)
  }
}

// The most of an item that an ordinary stock change may leave.
pub spec fn IngredientMap.ceiling(self, item: Item) -> Int {
  if @capacity(item) is some(capacity) { max(capacity, @in_stock(item)) } else { Int.max_value() }
}

// Whether this is the item's demand, or what some entry's key has of it.
pub spec fn IngredientMap.is_needed(self, item: Item, level: Int) -> Bool {
  level == @demand(item) or any needs: Bag<Item> { @has(needs) and needs.count(item) == level }
}

// Whether a stock change may leave this much of an item.
pub spec fn IngredientMap.allows(self, item: Item, level: Int) -> Bool {
  0 <= level <= Int.max_value() and (level <= @ceiling(item) or @is_needed(item, level))
}

// Whether a stock change with these totals is allowed. Each item is judged alone.
pub spec fn IngredientMap.accepts(self, total: fn(Item) -> Int) -> Bool {
  every item: Item { @allows(item, @in_stock(item) + total(item)) }
}

// Whether the error names the first item that these totals aren't allowed for, and says why.
spec fn IngredientMap.is_first_refusal(
  self,
  error: CountError<Item>,
  total: fn(Item) -> Int,
) -> Bool {
  is_first_fault(
    error,
    item => @in_stock(item) + total(item),
    item => @allows(item, @in_stock(item) + total(item)),
  )
}

// Whether the stock has moved by these totals, the report is right, and all else is as before.
spec fn IngredientMap.is_stock_change(
  self,
  before: IngredientMap<Item, V>,
  report: Report<Item>,
  total: fn(Item) -> Int,
) -> Bool {
  (every item: Item { @in_stock(item) == before.in_stock(item) + total(item) })
    and report.is_right(before, self)
    and @has_same_entries(before)
    and @has_same_plan(before)
    and @has_same_capacities(before)
}

// Whether these levels are enough for the bag that many times, and not once more.
spec fn is_times_over<Item: Key + Ordered + Copy + Owned>(
  answer: Times,
  needs: Bag<Item>,
  level_of: fn(Item) -> Int,
) -> Bool {
  match answer {
    :unlimited => needs.portions().is_empty()
    :up_to(times) => times >= 0
      and (every portion in needs.portions() { times * portion.count <= level_of(portion.item) })
      and any portion in needs.portions() { (times + 1) * portion.count > level_of(portion.item) }
  }
}

// Whether all four of the report's lists are right.
spec fn Report.is_right<Item: Key + Ordered + Copy + Owned, V: Owned>(
  self,
  before: IngredientMap<Item, V>,
  after: IngredientMap<Item, V>,
) -> Bool {
  @is_net_difference(before, after) and @is_net_difference_in_extras(before, after)
}

// Whether the report lists each entry that became or stopped being possible once, and no other.
pub spec fn Report.is_net_difference<Item: Key + Ordered + Copy + Owned, V: Owned>(
  self,
  before: IngredientMap<Item, V>,
  after: IngredientMap<Item, V>,
) -> Bool {
  are_net_difference(
    @now_possible,
    @now_impossible,
    before,
    after,
    (map, needs) => map.covers(needs),
  )
}

// The same for the extras.
pub spec fn Report.is_net_difference_in_extras<Item: Key + Ordered + Copy + Owned, V: Owned>(
  self,
  before: IngredientMap<Item, V>,
  after: IngredientMap<Item, V>,
) -> Bool {
  are_net_difference(
    @now_extra,
    @no_longer_extra,
    before,
    after,
    (map, needs) => map.spare_covers(needs),
  )
}

// Whether `gained` lists each entry that's covered only after the change, and `lost` each that's
// covered only before it. Each is there once, and nothing else is.
spec fn are_net_difference<Item: Key + Ordered + Copy + Owned, V: Owned>(
  gained: [Bag<Item>],
  lost: [Bag<Item>],
  before: IngredientMap<Item, V>,
  after: IngredientMap<Item, V>,
  covers: fn(IngredientMap<Item, V>, Bag<Item>) -> Bool,
) -> Bool {
  (every needs: Bag<Item> {
    gained.count_of(needs)
      == Int(after.has(needs) and covers(after, needs) and not covers(before, needs))
  })
    and every needs: Bag<Item> {
      lost.count_of(needs)
        == Int(before.has(needs) and covers(before, needs) and not covers(after, needs))
    }
}

// Whether the planned counts and the demands are as they were before.
spec fn IngredientMap.has_same_plan(self, before: IngredientMap<Item, V>) -> Bool {
  identical(@plan, before.plan)
}

spec fn IngredientMap.has_same_capacities(self, before: IngredientMap<Item, V>) -> Bool {
  identical(@capacities, before.capacities)
}

// Whether everything but one item's capacity is as it was before.
spec fn IngredientMap.keeps_all_but_capacity_of(
  self,
  item: Item,
  before: IngredientMap<Item, V>,
) -> Bool {
  @has_same_entries(before)
    and @has_same_plan(before)
    and identical(@on_hand, before.on_hand)
    and identical(@balance, before.balance)
    and every other: Item { other == item or @capacity(other) == before.capacity(other) }
}

// Whether the entries and the limit are as they were before.
spec fn IngredientMap.has_same_entries(self, before: IngredientMap<Item, V>) -> Bool {
  identical(@catalog, before.catalog) and @near_limit() == before.near_limit()
}

// Whether the stock, the limit and every entry but one are as they were before.
spec fn IngredientMap.keeps_all_but(
  self,
  needs: Bag<Item>,
  before: IngredientMap<Item, V>,
) -> Bool {
  identical(@on_hand.levels, before.on_hand.levels)
    and @near_limit() == before.near_limit()
    and every other: Bag<Item> { other == needs or identical(@get(other), before.get(other)) }
}
