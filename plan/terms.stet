// The terms that the plan's claims are written in. They're never compiled.

part of plan

// The total, over all that's planned, of each key's quantity of the item times its count.
pub spec fn total_demand<Item: Key + Ordered + Copy + Owned>(
  planned: Tally<Bag<Item>>,
  item: Item,
) -> Int {
  planned.counts.total((needs, count) => needs.count(item) * count)
}

// What the changes would add to the demand for the item.
pub spec fn demand_of<Item: Key + Ordered + Copy + Owned>(
  changes: [(Bag<Item>, Int)],
  item: Item,
) -> Int {
  changes.sum(change => change.0.count(item) * change.1)
}

// Whether each key is an entry whose count stays in range, and no demand gets too large.
pub spec fn Plan.accepts<Item: Key + Ordered + Copy + Owned, V: Owned>(
  self,
  changes: [(Bag<Item>, Int)],
  catalog: Catalog<Item, V>,
) -> Bool {
  (every change in changes { not @is_bad_key(change.0, changes, catalog) }) and every item: Item {
    @demands.count(item) + demand_of(changes, item) <= Int.max_value()
  }
}

// Whether the error names the first bad key and says what's wrong with it, or else there's no bad
// key and it names the first item whose demand would be too large.
pub spec fn Plan.is_first_refusal<Item: Key + Ordered + Copy + Owned, V: Owned>(
  self,
  error: PlanError<Item>,
  changes: [(Bag<Item>, Int)],
  catalog: Catalog<Item, V>,
) -> Bool {
  match error {
    :no_entry(needs) =>
      @is_first_bad_key(needs, changes, catalog) and not catalog.entries.has(needs)
    :count_negative(needs) => @is_first_bad_key(needs, changes, catalog)
      and catalog.entries.has(needs)
      and @planned.count(needs) + total_of(changes, needs) < 0
    :count_too_large(needs) => @is_first_bad_key(needs, changes, catalog)
      and catalog.entries.has(needs)
      and @planned.count(needs) + total_of(changes, needs) > Int.max_value()
    :demand_too_large(item) => @is_first_too_large(item, changes)
      and every change in changes { not @is_bad_key(change.0, changes, catalog) }
  }
}

// Whether the key is no entry, or the changes would take its planned count out of range.
spec fn Plan.is_bad_key<Item: Key + Ordered + Copy + Owned, V: Owned>(
  self,
  needs: Bag<Item>,
  changes: [(Bag<Item>, Int)],
  catalog: Catalog<Item, V>,
) -> Bool {
  not catalog.entries.has(needs)
    or not 0 <= @planned.count(needs) + total_of(changes, needs) <= Int.max_value()
}

// Whether the changes name this key, and no bad one that sorts before it.
spec fn Plan.is_first_bad_key<Item: Key + Ordered + Copy + Owned, V: Owned>(
  self,
  needs: Bag<Item>,
  changes: [(Bag<Item>, Int)],
  catalog: Catalog<Item, V>,
) -> Bool {
  (any change in changes { change.0 == needs }) and every change in changes {
    if change.0 < needs { not @is_bad_key(change.0, changes, catalog) }
  }
}

spec fn Plan.is_first_too_large(self, named: Item, changes: [(Bag<Item>, Int)]) -> Bool {
  @demands.count(named) + demand_of(changes, named) > Int.max_value() and every item: Item {
    if item < named {
      @demands.count(item) + demand_of(changes, item) <= Int.max_value()
    }
  }
}

// Whether each step has a different key, and leaves its planned count in range.
spec fn Plan.can_take(self, steps: [(Bag<Item>, Int)]) -> Bool {
  are_distinct(steps.map(step => step.0))
    and every step in steps { 0 <= @planned.count(step.0) + step.1 <= Int.max_value() }
}

// How much of the demand for the item is from the steps' keys, before the steps are taken.
spec fn demand_so_far<Item: Key + Ordered + Copy + Owned>(
  planned: Tally<Bag<Item>>,
  steps: [(Bag<Item>, Int)],
  item: Item,
) -> Int {
  steps.sum(step => step.0.count(item) * planned.count(step.0))
}

spec fn fits(number: Int) -> Bool { Int.min_value() <= number <= Int.max_value() }
