// A map whose keys are counted bags, which keeps a live list of the entries that a changing stock
// can cover and those that fall just short.
//
// This file has the map and the calls about its entries. Its parts have the other calls.

pub module

part ingredients/stock, ingredients/possible, ingredients/planning, ingredients/extras
part ingredients/terms, ingredients/lemmas

import ./bag { total_of }
import ./balance { Balance }
import ./capacities { Capacities }
import ./catalog { Catalog }
import ./lists { are_distinct }
import ./plan { Plan, total_demand }
import ./supply { Moves, Supply, count_short }
import ./tally { Tally, is_first_fault, no_limit }

pub type Bag<Item: Key + Ordered + Copy + Owned> = bag.Bag<Item>
pub type Portion<Item> = bag.Portion<Item>
pub type Count = bag.Count
pub type CountError<Item> = bag.CountError<Item>
pub type CapacityError<Item> = capacities.CapacityError<Item>
pub type PlanError<Item: Key + Ordered + Copy + Owned> = plan.PlanError<Item>

// Values of type V, each stored under the bag of items that it needs, and a stock of those items.
// Entries can also be planned, to see what they need together.
pub type IngredientMap<Item: Key + Ordered + Copy + Owned, V: Owned> {
  catalog: Catalog<Item, V>,
  on_hand: Supply<Item>,
  capacities: Capacities<Item>,
  plan: Plan<Item>,
  balance: Balance<Item>,
}
  claim @on_hand.is_up_to_date(@catalog) and @balance.spare.is_up_to_date(@catalog)
  claim every item: Item { @balance.is_right_for(item, @on_hand.levels, @plan.demands) }
  // Only entries are planned.
  claim every needs: Bag<Item> {
    @plan.planned.count(needs) == 0 or @catalog.entries.has(needs)
  }

// The keys of the entries that a change moved to the other side, in no particular order.
pub data Report<Item: Key + Ordered + Copy + Owned> {
  now_possible: List<Bag<Item>> = [],
  now_impossible: List<Bag<Item>> = [],
  now_extra: List<Bag<Item>> = [],
  no_longer_extra: List<Bag<Item>> = [],
}

// Returns a map with no entries and no stock. An entry will be a near miss if it's short of at most
// `near_limit` different items, however many of each it lacks.
pub fn IngredientMap.new(near_limit: Size = 1) -> IngredientMap<Item, V> {
  claim result.size() == 0 and result.near_limit() == near_limit
  claim every item: Item { result.in_stock(item) == 0 and result.capacity(item) is none }
  claim every needs: Bag<Item> { result.planned_count(needs) == 0 }

  IngredientMap {
    catalog: Catalog.new(),
    on_hand: Supply.new(near_limit),
    capacities: Capacities.new(),
    plan: Plan.new(),
    balance: Balance.new(),
  }
}

pub fn IngredientMap.size(self) -> Size { @catalog.entries.size() }

pub fn IngredientMap.has(self, needs: Bag<Item>) -> Bool {
  claim result == (@get(needs) is not none)

  @catalog.entries.has(needs)
}

// Returns the value that's stored under a key, to read or edit in place.
pub fn IngredientMap.get(self, needs: Bag<Item>) -> edit V? { @catalog.get(needs) }

// Like `get`, for a key that's known to be in the map, such as one that was just reported.
pub fn IngredientMap.at(self, needs: Bag<Item>) -> edit V {
  require @has(needs)

  @catalog.at(needs)
}

// Returns every entry's key, in no particular order.
pub fn IngredientMap.keys(self) -> List<Bag<Item>> {
  claim every needs: Bag<Item> { result.has(needs) == @has(needs) }
  claim are_distinct(result) and result.size == @size()

  @catalog.entries.keys()
}

// Stores a value under what it needs. Returns the value that it replaces, if the key had one.
pub fn IngredientMap.put(edit self, needs: Bag<Item>, take value: V) -> ignorable V? {
  claim identical(result, (old self).get(needs)) and identical(@get(needs), some(old value))
  claim @keeps_all_but(needs, old self) and @has_same_plan(old self)
  claim @has_same_capacities(old self)

  match @catalog.put(needs, value) {
    :added(id) => {
      @on_hand.add_entry(id, needs)
      @balance.add_entry(id, needs)
      none
    }
    :replaced(replaced) => replaced
  }
}

// Removes an entry and returns its value, or returns none if there's no such entry. It's dropped
// from the plan too.
pub fn IngredientMap.remove(edit self, needs: Bag<Item>) -> ignorable V? {
  claim identical(result, (old self).get(needs)) and not @has(needs)
  claim @keeps_all_but(needs, old self) and @has_same_capacities(old self)
  claim every other: Bag<Item> {
    @planned_count(other) == if other == needs { 0 } else { (old self).planned_count(other) }
  }

  planned = @planned_count(needs)
  if planned > 0 {
    proof plan.is_part_of_demand(@plan, needs, planned)
    _ = @change_plan([(needs, -planned)]) catch _ { never }
  }

  (id, value) = try @catalog.remove(needs)
  @on_hand.remove_entry(id)
  @balance.remove_entry(id)
  value
}
