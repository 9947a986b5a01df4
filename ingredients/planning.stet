// The calls that read, change and make the plan.

part of ingredients

// Why a planned entry couldn't be made.
pub type MakeError<Item> = no_entry | negative_times | more_than_planned | short_of(Item)

// Returns each planned entry's key with its planned count, in no particular order.
pub fn IngredientMap.plan(self) -> List<(Bag<Item>, Int)> {
  claim every planned in result { 0 < planned.1 == @planned_count(planned.0) }
  claim every needs: Bag<Item> {
    @planned_count(needs) == 0 or any planned in result { planned.0 == needs }
  }

  claim are_distinct(result.map(planned => planned.0))

  @plan.planned.pairs()
}

// Returns how many times an entry is planned, which is zero if there's no such entry.
pub fn IngredientMap.planned_count(self, needs: Bag<Item>) -> Int {
  claim result >= 0 and (result == 0 or @has(needs))

  @plan.planned.count(needs)
}

// Returns how much of an item the whole plan needs.
pub fn IngredientMap.demand(self, item: read Item) -> Int {
  claim result == total_demand(@plan.planned, item)
  claim if every needs: Bag<Item> { @planned_count(needs) == 0 } { result == 0 }

  proof plan.nothing_is_planned(@plan.planned, item)
  @plan.demands.count(item)
}

// Makes a batch of changes to the plan as one. Each adds an amount to an entry's planned count, and
// only a key's total matters. The plan may need more than there is in stock.
//
// It fails, and changes nothing, if a key is no entry, or a planned count would end up below zero
// or more than an Int holds. The error names the first such key in the bags' own order. Otherwise
// it fails if a demand would be more than an Int holds, and names the first such item.
pub fn IngredientMap.change_plan(edit self, changes: [(Bag<Item>, Int)]) -> Report<Item>
    fails PlanError<Item> {
  claim fails == not (old @plan).accepts(changes, @catalog)
  claim if fails error { (old @plan).is_first_refusal(error, changes, @catalog) }
  claim if fails { identical(self, old self) }
  claim if succeeds {
    every needs: Bag<Item> {
      @planned_count(needs) == (old self).planned_count(needs) + total_of(changes, needs)
    }
  }

  claim if succeeds { result.is_right(old self, self) }
  claim @has_same_entries(old self) and identical(@on_hand, old @on_hand)
  claim @has_same_capacities(old self)

  items = @plan.change(changes, @catalog)
  extras = @balance.update(items, @on_hand.levels, @plan.demands, @catalog)
  Report { now_extra: extras.gained, no_longer_extra: extras.lost }
}

// Returns the least that the stock would have to gain to be enough for the whole plan.
pub fn IngredientMap.shopping_list(self) -> Bag<Item> {
  claim every item: Item {
    result.count(item) == max(@demand(item) - @in_stock(item), 0)
  }

  @balance.to_buy.to_bag()
}

// Makes a planned entry some number of times. It takes that many of its key from the stock and
// lowers its planned count, as one change. Other planned entries never block it.
//
// It fails, and changes nothing, for the first of these that applies: the key is no entry, `times`
// is negative or more than is planned, or the stock is short. That names the first such item.
pub fn IngredientMap.make(edit self, needs: Bag<Item>, times: Int) -> Report<Item>
    fails MakeError<Item> {
  spec is_planned = (old self).has(needs) and 0 <= times <= (old self).planned_count(needs)

  claim succeeds
    == (is_planned and every item: Item { times * needs.count(item) <= (old self).in_stock(item) })

  claim if fails error {
    match error {
      :no_entry => not @has(needs)
      :negative_times => @has(needs) and times < 0
      :more_than_planned => @has(needs) and times > @planned_count(needs)
      :short_of(named) => is_planned
        and times * needs.count(named) > @in_stock(named)
        and every item: Item {
          if item < named { times * needs.count(item) <= @in_stock(item) }
        }
    }
  }

  claim if fails { identical(self, old self) }
  claim if succeeds {
    every item: Item {
      @in_stock(item) == (old self).in_stock(item) - times * needs.count(item)
    }
  }

  claim if succeeds {
    every other: Bag<Item> {
      @planned_count(other)
        == (old self).planned_count(other) - if other == needs { times } else { 0 }
    }
  }

  claim if succeeds { result.is_right(old self, self) }
  claim @has_same_entries(old self) and identical(@balance, old @balance)
  claim @has_same_capacities(old self)

  if not @has(needs) { fail :no_entry }
  if times < 0 { fail :negative_times }
  if times > @planned_count(needs) { fail :more_than_planned }
  proof plan.is_part_of_demand(@plan, needs, times)
  prove every portion in needs.portions() {
    0 <= needs.count(portion.item) * times <= Int.max_value()
  }

  prove every portion in needs.portions() { 0 <= portion.count * times <= Int.max_value() }

  // Nothing rises, so the capacities have no say.
  levels = @on_hand.levels.after(needs.as_changes(-times), no_limit) catch error {
    :negative(item) = error else never
    fail :short_of(item)
  }

  // The stock and the demand fall by as much as each other, so the balance stays as it is.
  _ = @plan.change([(needs, -times)], @catalog) catch _ { never }
  moves = @on_hand.move_to(levels, @catalog)

  // An importer whose items are records that hold a () can't be released without these steps.
  prove every item: Item {
    @on_hand.levels.count(item) == (old @on_hand).levels.count(item) - times * needs.count(item)
  }

  prove every item: Item {
    @plan.demands.count(item) == (old @plan).demands.count(item) - times * needs.count(item)
  }

  Report { now_possible: moves.gained, now_impossible: moves.lost }
}

pub MakeError<Item: Shown> is Shown {
  fn text(self) -> Text {
    match self {
      :no_entry => "there's no such entry"
      :negative_times => "an entry can't be made a negative number of times"
      :more_than_planned => "that's more than is planned"
      :short_of(item) => "there isn't enough {item} in stock"
    }
  }
}
