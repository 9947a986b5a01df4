// The calls that read and change the stock, and the capacities that limit it.

part of ingredients

pub fn IngredientMap.in_stock(self, item: read Item) -> Int { @on_hand.levels.count(item) }

// Returns all that's in stock.
pub fn IngredientMap.stock(self) -> Bag<Item> {
  claim every item: Item { result.count(item) == @in_stock(item) }

  @on_hand.levels.to_bag()
}

// Makes a batch of changes as one. Each adds an amount of an item to the stock, or takes it out if
// the amount is negative. Only an item's total matters, so the order of the changes doesn't.
//
// It fails, and changes nothing, if an item would end up below zero or with more than an Int holds,
// or would rise above its capacity. If several would, the error names the first in the items' own
// order. But an item may rise to exactly its demand, or to exactly what some entry's key has of it,
// even if that's more than there's room for.
pub fn IngredientMap.apply(edit self, changes: [(Item, Int)]) -> Report<Item>
    fails CountError<Item> {
  claim succeeds == (old self).accepts(item => total_of(changes, item))
  claim if fails error {
    (old self).is_first_refusal(error, item => total_of(changes, item))
  }

  claim if fails { identical(self, old self) }
  claim if succeeds {
    @is_stock_change(old self, result, item => total_of(changes, item))
  }

  levels = @on_hand.levels.after(changes, (item, level) => @may_rise_to(item, level))
  moves = @on_hand.move_to(levels, @catalog)
  extras = @balance.update(levels.map(level => level.0), @on_hand.levels, @plan.demands, @catalog)
  report = Report {
    now_possible: moves.gained,
    now_impossible: moves.lost,
    now_extra: extras.gained,
    no_longer_extra: extras.lost,
  }

  // Without this, the claim about the report takes minutes to prove, in an importer's release too.
  proof report.follows_from_levels(old self, self)
  report
}

// Adding a shortfall or the shopping list has to work, so what's needed outranks a capacity.
fn IngredientMap.may_rise_to(self, item: read Item, level: Int) -> Bool {
  claim if level > @in_stock(item) { result == @allows(item, level) }

  @capacities.has_room_for(item, level)
    or level == @demand(item)
    or @catalog.has_key_with(item, level)
}

// Like `apply`, for a single change.
pub fn IngredientMap.adjust(edit self, item: read Item, amount: Int) -> Report<Item>
    fails CountError<Item> {
  claim succeeds == (old self).accepts(other => if other == item { amount } else { 0 })
  claim if fails error {
    error == if amount < 0 { :negative(item) } else { :too_large(item) }
  }

  claim if fails { identical(self, old self) }
  claim if succeeds {
    @is_stock_change(old self, result, other => if other == item { amount } else { 0 })
  }

  @apply([(item, amount)])
}

// Adds all that's in a bag to the stock, as one batch.
pub fn IngredientMap.add_stock(edit self, items: Bag<Item>) -> Report<Item> fails CountError<Item> {
  claim succeeds == (old self).accepts(item => items.count(item))
  claim if fails error {
    (old self).is_first_refusal(error, item => items.count(item))
  }

  claim if fails { identical(self, old self) }
  claim if succeeds {
    @is_stock_change(old self, result, item => items.count(item))
  }

  @apply(items.as_changes(1))
}

// Takes all that's in a bag out of the stock, as one batch. To make an entry without touching
// the plan, pass its key.
pub fn IngredientMap.take_stock(edit self, items: Bag<Item>) -> Report<Item>
    fails CountError<Item> {
  claim succeeds == (old self).covers(items)
  claim if fails error {
    (old self).is_first_refusal(error, item => -items.count(item))
  }

  claim if fails { identical(self, old self) }
  claim if succeeds {
    @is_stock_change(old self, result, item => -items.count(item))
  }

  @apply(items.as_changes(-1))
}

// Capacities

// Returns how much of an item there's room for, or none if no capacity is set.
pub fn IngredientMap.capacity(self, item: read Item) -> Int? { @capacities.get(item) }

// Sets or changes the capacity of any item. It may be less than is in stock, and takes nothing
// away. It fails, and changes nothing, if the capacity is negative.
pub fn IngredientMap.set_capacity(edit self, item: read Item, capacity: Int)
    fails CapacityError<Item> {
  claim fails == (capacity < 0)
  claim if fails error { error == :negative(item) and identical(self, old self) }
  claim if succeeds {
    @capacity(item) == capacity and @keeps_all_but_capacity_of(item, old self)
  }

  @capacities.set(item, capacity)
}

// Leaves an item with no capacity, whether or not it had one.
pub fn IngredientMap.clear_capacity(edit self, item: read Item) {
  claim @capacity(item) is none and @keeps_all_but_capacity_of(item, old self)

  @capacities.clear(item)
}
