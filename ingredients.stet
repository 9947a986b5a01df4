// A map whose keys are counted bags, which keeps a live list of the entries that a changing stock
// can cover and those that fall just short.

pub module

import ./bag { total_of }
import ./balance { Balance }
import ./capacities { Capacities }
import ./catalog { Catalog }
import ./lists { are_distinct }
import ./plan { Plan, total_demand }
import ./supply { Supply, count_short }
import ./tally { Tally, is_first_fault, no_limit }

pub type Bag<Item: Key + Ordered + Copy + Owned> = bag.Bag<Item>
pub type Portion<Item> = bag.Portion<Item>
pub type Count = bag.Count
pub type CountError<Item> = bag.CountError<Item>
pub type CapacityError<Item> = capacities.CapacityError<Item>
pub type PlanError<Item: Key + Ordered + Copy + Owned> = plan.PlanError<Item>

// Values of type V, each stored under the bag of items that it needs, and a stock of those items.
// Entries can also be planned, to see what they need together.
pub type IngredientMap<Item: Key + Ordered + Copy + Owned, V: Owned> {
  catalog: Catalog<Item, V>,
  on_hand: Supply<Item>,
  capacities: Capacities<Item>,
  plan: Plan<Item>,
  balance: Balance<Item>,
}
  claim @on_hand.is_up_to_date(@catalog) and @balance.spare.is_up_to_date(@catalog)
  claim every item: Item { @balance.is_right_for(item, @on_hand.levels, @plan.demands) }
  // Only entries are planned.
  claim every needs: Bag<Item> {
    @plan.planned.count(needs) == 0 or @catalog.entries.has(needs)
  }

// The keys of the entries that a change moved to the other side, in no particular order.
pub data Report<Item: Key + Ordered + Copy + Owned> {
  now_possible: List<Bag<Item>> = [],
  now_impossible: List<Bag<Item>> = [],
  now_extra: List<Bag<Item>> = [],
  no_longer_extra: List<Bag<Item>> = [],
}

// An entry that falls just short: its key, and what the stock would have to gain to cover it.
pub data NearMiss<Item: Key + Ordered + Copy + Owned> { needs: Bag<Item>, lacks: Bag<Item> }

// How many times the stock is enough for. Only an empty bag can be made without limit.
pub type Times = up_to(Int) | unlimited

// Why a planned entry couldn't be made.
pub type MakeError<Item> = no_entry | negative_times | more_than_planned | short_of(Item)

// Returns a map with no entries and no stock. An entry will be a near miss if it's short of at most
// `near_limit` different items, however many of each it lacks.
pub fn IngredientMap.new(near_limit: Size = 1) -> IngredientMap<Item, V> {
  claim result.size() == 0 and result.near_limit() == near_limit
  claim every item: Item { result.in_stock(item) == 0 and result.capacity(item) is none }
  claim every needs: Bag<Item> { result.planned_count(needs) == 0 }

  IngredientMap {
    catalog: Catalog.new(),
    on_hand: Supply.new(near_limit),
    capacities: Capacities.new(),
    plan: Plan.new(),
    balance: Balance.new(),
  }
}

// Entries

pub fn IngredientMap.size(self) -> Size { @catalog.entries.size() }

pub fn IngredientMap.has(self, needs: Bag<Item>) -> Bool {
  claim result == (@get(needs) is not none)

  @catalog.entries.has(needs)
}

// Returns the value that's stored under a key, to read or edit in place.
pub fn IngredientMap.get(self, needs: Bag<Item>) -> edit V? { @catalog.get(needs) }

// Like `get`, for a key that's known to be in the map, such as one that was just reported.
pub fn IngredientMap.at(self, needs: Bag<Item>) -> edit V {
  require @has(needs)

  @catalog.at(needs)
}

// Returns every entry's key, in no particular order.
pub fn IngredientMap.keys(self) -> List<Bag<Item>> {
  claim every needs: Bag<Item> { result.has(needs) == @has(needs) }
  claim are_distinct(result) and result.size == @size()

  @catalog.entries.keys()
}

// Stores a value under what it needs. Returns the value that it replaces, if the key had one.
pub fn IngredientMap.put(edit self, needs: Bag<Item>, take value: V) -> ignorable V? {
  claim identical(result, (old self).get(needs)) and identical(@get(needs), some(old value))
  claim @keeps_all_but(needs, old self) and @has_same_plan(old self)
  claim @has_same_capacities(old self)

  match @catalog.put(needs, value) {
    :added(id) => {
      @on_hand.add_entry(id, needs)
      @balance.add_entry(id, needs)
      none
    }
    :replaced(replaced) => replaced
  }
}

// Removes an entry and returns its value, or returns none if there's no such entry. It's dropped
// from the plan too.
pub fn IngredientMap.remove(edit self, needs: Bag<Item>) -> ignorable V? {
  claim identical(result, (old self).get(needs)) and not @has(needs)
  claim @keeps_all_but(needs, old self) and @has_same_capacities(old self)
  claim every other: Bag<Item> {
    @planned_count(other) == if other == needs { 0 } else { (old self).planned_count(other) }
  }

  planned = @planned_count(needs)
  if planned > 0 {
    proof plan.is_part_of_demand(@plan, needs, planned)
    _ = @change_plan([(needs, -planned)]) catch _ { never }
  }

  (id, value) = try @catalog.remove(needs)
  @on_hand.remove_entry(id)
  @balance.remove_entry(id)
  value
}

// Stock

pub fn IngredientMap.in_stock(self, item: read Item) -> Int { @on_hand.levels.count(item) }

// Returns all that's in stock.
pub fn IngredientMap.stock(self) -> Bag<Item> {
  claim every item: Item { result.count(item) == @in_stock(item) }

  @on_hand.levels.to_bag()
}

// Makes a batch of changes as one. Each adds an amount of an item to the stock, or takes it out if
// the amount is negative. Only an item's total matters, so the order of the changes doesn't.
//
// It fails, and changes nothing, if an item would end up below zero or with more than an Int holds,
// or would rise above its capacity. If several would, the error names the first in the items' own
// order. But an item may rise to exactly its demand, or to exactly what some entry's key has of it,
// even if that's more than there's room for.
pub fn IngredientMap.apply(edit self, changes: [(Item, Int)]) -> Report<Item>
    fails CountError<Item> {
  claim succeeds == (old self).accepts(item => total_of(changes, item))
  claim if fails error {
    (old self).is_first_refusal(error, item => total_of(changes, item))
  }

  claim if fails { identical(self, old self) }
  claim if succeeds {
    @is_stock_change(old self, result, item => total_of(changes, item))
  }

  levels = @on_hand.levels.after(changes, (item, level) => @may_rise_to(item, level))
  moves = @on_hand.move_to(levels, @catalog)
  extras = @balance.update(levels.map(level => level.0), @on_hand.levels, @plan.demands, @catalog)
  Report {
    now_possible: moves.gained,
    now_impossible: moves.lost,
    now_extra: extras.gained,
    no_longer_extra: extras.lost,
  }
}

// Adding a shortfall or the shopping list has to work, so what's needed outranks a capacity.
fn IngredientMap.may_rise_to(self, item: read Item, level: Int) -> Bool {
  claim if level > @in_stock(item) { result == @allows(item, level) }

  @capacities.has_room_for(item, level)
    or level == @demand(item)
    or @catalog.has_key_with(item, level)
}

// Like `apply`, for a single change.
pub fn IngredientMap.adjust(edit self, item: read Item, amount: Int) -> Report<Item>
    fails CountError<Item> {
  claim succeeds == (old self).accepts(other => if other == item { amount } else { 0 })
  claim if fails error {
    error == if amount < 0 { :negative(item) } else { :too_large(item) }
  }

  claim if fails { identical(self, old self) }
  claim if succeeds {
    @is_stock_change(old self, result, other => if other == item { amount } else { 0 })
  }

  @apply([(item, amount)])
}

// Adds all that's in a bag to the stock, as one batch.
pub fn IngredientMap.add_stock(edit self, items: Bag<Item>) -> Report<Item> fails CountError<Item> {
  claim succeeds == (old self).accepts(item => items.count(item))
  claim if fails error {
    (old self).is_first_refusal(error, item => items.count(item))
  }

  claim if fails { identical(self, old self) }
  claim if succeeds {
    @is_stock_change(old self, result, item => items.count(item))
  }

  @apply(items.as_changes(1))
}

// Takes all that's in a bag out of the stock, as one batch. To make an entry without touching
// the plan, pass its key.
pub fn IngredientMap.take_stock(edit self, items: Bag<Item>) -> Report<Item>
    fails CountError<Item> {
  claim succeeds == (old self).covers(items)
  claim if fails error {
    (old self).is_first_refusal(error, item => -items.count(item))
  }

  claim if fails { identical(self, old self) }
  claim if succeeds {
    @is_stock_change(old self, result, item => -items.count(item))
  }

  @apply(items.as_changes(-1))
}

// Capacities

// Returns how much of an item there's room for, or none if no capacity is set.
pub fn IngredientMap.capacity(self, item: read Item) -> Int? { @capacities.get(item) }

// Sets or changes the capacity of any item. It may be less than is in stock, and takes nothing
// away. It fails, and changes nothing, if the capacity is negative.
pub fn IngredientMap.set_capacity(edit self, item: read Item, capacity: Int)
    fails CapacityError<Item> {
  claim fails == (capacity < 0)
  claim if fails error { error == :negative(item) and identical(self, old self) }
  claim if succeeds {
    @capacity(item) == capacity and @keeps_all_but_capacity_of(item, old self)
  }

  @capacities.set(item, capacity)
}

// Leaves an item with no capacity, whether or not it had one.
pub fn IngredientMap.clear_capacity(edit self, item: read Item) {
  claim @capacity(item) is none and @keeps_all_but_capacity_of(item, old self)

  @capacities.clear(item)
}

// What can be made

// Returns the keys of the entries that the stock covers, in no particular order. Each is judged
// alone, so the stock may not be enough for two of them together.
pub fn IngredientMap.possible(self) -> List<Bag<Item>> {
  claim every needs: Bag<Item> { result.has(needs) == (@has(needs) and @covers(needs)) }
  claim are_distinct(result)

  @catalog.keys_of(@on_hand.standings.possible)
}

// Returns true if there's an entry with this key, and the stock covers it.
pub fn IngredientMap.is_possible(self, needs: Bag<Item>) -> Bool {
  claim result == (@has(needs) and @covers(needs))

  @on_hand.covers_entry(needs, @catalog)
}

// Returns how many times over the stock covers `needs`, which doesn't have to be a key of the map.
pub fn IngredientMap.times(self, needs: Bag<Item>) -> Times {
  claim is_times_over(result, needs, item => @in_stock(item))

  times_over(@on_hand.levels, needs)
}

fn times_over<Item: Key + Ordered + Copy + Owned>(levels: Tally<Item>, needs: Bag<Item>) -> Times {
  fewest = needs.portions().map(portion => levels.count(portion.item) / portion.count).min()
  if fewest is some(times) { :up_to(times) } else { :unlimited }
}

// Returns the least that the stock would have to gain to cover `needs`, which is nothing if it
// already does. `needs` doesn't have to be a key of the map.
pub fn IngredientMap.shortfall(self, needs: Bag<Item>) -> Bag<Item> {
  claim every item: Item {
    result.count(item) == max(needs.count(item) - @in_stock(item), 0)
  }

  needs.minus(item => @in_stock(item))
}

// Returns how many different items a near miss may be short of.
pub fn IngredientMap.near_limit(self) -> Size { @on_hand.standings.near_limit }

// Returns the entries that fall just short, with what each lacks, in no particular order.
pub fn IngredientMap.near_misses(self) -> List<NearMiss<Item>> {
  claim every needs: Bag<Item> {
    result.any(miss => miss.needs == needs)
      == (@has(needs) and 1 <= count_short(needs, @on_hand.levels) <= @near_limit())
  }

  claim are_distinct(result.map(miss => miss.needs))
  claim every miss in result { @is_shortfall(miss.lacks, miss.needs) }

  keys = @catalog.keys_of(@on_hand.standings.near)
  var misses = List<NearMiss<Item>>()
  for at, needs in keys {
    invariant misses.size == at and every i in 0..at { misses[i].needs == keys[i] }

    misses.push(NearMiss { needs, lacks: @shortfall(needs) })
  }

  misses
}

// The plan

// Returns each planned entry's key with its planned count, in no particular order.
pub fn IngredientMap.plan(self) -> List<(Bag<Item>, Int)> {
  claim every planned in result { 0 < planned.1 == @planned_count(planned.0) }
  claim every needs: Bag<Item> {
    @planned_count(needs) == 0 or any planned in result { planned.0 == needs }
  }

  claim are_distinct(result.map(planned => planned.0))

  @plan.planned.pairs()
}

// Returns how many times an entry is planned, which is zero if there's no such entry.
pub fn IngredientMap.planned_count(self, needs: Bag<Item>) -> Int {
  claim result >= 0 and (result == 0 or @has(needs))

  @plan.planned.count(needs)
}

// Returns how much of an item the whole plan needs.
pub fn IngredientMap.demand(self, item: read Item) -> Int {
  claim result == total_demand(@plan.planned, item)
  claim if every needs: Bag<Item> { @planned_count(needs) == 0 } { result == 0 }

  proof plan.nothing_is_planned(@plan.planned, item)
  @plan.demands.count(item)
}

// Makes a batch of changes to the plan as one. Each adds an amount to an entry's planned count, and
// only a key's total matters. The plan may need more than there is in stock.
//
// It fails, and changes nothing, if a key is no entry, or a planned count would end up below zero
// or more than an Int holds. The error names the first such key in the bags' own order. Otherwise
// it fails if a demand would be more than an Int holds, and names the first such item.
pub fn IngredientMap.change_plan(edit self, changes: [(Bag<Item>, Int)]) -> Report<Item>
    fails PlanError<Item> {
  claim fails == not (old @plan).accepts(changes, @catalog)
  claim if fails error { (old @plan).is_first_refusal(error, changes, @catalog) }
  claim if fails { identical(self, old self) }
  claim if succeeds {
    every needs: Bag<Item> {
      @planned_count(needs) == (old self).planned_count(needs) + total_of(changes, needs)
    }
  }

  claim if succeeds { result.is_right(old self, self) }
  claim @has_same_entries(old self) and identical(@on_hand, old @on_hand)
  claim @has_same_capacities(old self)

  items = @plan.change(changes, @catalog)
  extras = @balance.update(items, @on_hand.levels, @plan.demands, @catalog)
  Report { now_extra: extras.gained, no_longer_extra: extras.lost }
}

// Returns the least that the stock would have to gain to be enough for the whole plan.
pub fn IngredientMap.shopping_list(self) -> Bag<Item> {
  claim every item: Item {
    result.count(item) == max(@demand(item) - @in_stock(item), 0)
  }

  @balance.to_buy.to_bag()
}

// Makes a planned entry some number of times. It takes that many of its key from the stock and
// lowers its planned count, as one change. Other planned entries never block it.
//
// It fails, and changes nothing, for the first of these that applies: the key is no entry, `times`
// is negative or more than is planned, or the stock is short. That names the first such item.
pub fn IngredientMap.make(edit self, needs: Bag<Item>, times: Int) -> Report<Item>
    fails MakeError<Item> {
  spec is_planned = (old self).has(needs) and 0 <= times <= (old self).planned_count(needs)

  claim succeeds
    == (is_planned and every item: Item { times * needs.count(item) <= (old self).in_stock(item) })

  claim if fails error {
    match error {
      :no_entry => not @has(needs)
      :negative_times => @has(needs) and times < 0
      :more_than_planned => @has(needs) and times > @planned_count(needs)
      :short_of(named) => is_planned
        and times * needs.count(named) > @in_stock(named)
        and every item: Item {
          if item < named { times * needs.count(item) <= @in_stock(item) }
        }
    }
  }

  claim if fails { identical(self, old self) }
  claim if succeeds {
    every item: Item {
      @in_stock(item) == (old self).in_stock(item) - times * needs.count(item)
    }
  }

  claim if succeeds {
    every other: Bag<Item> {
      @planned_count(other)
        == (old self).planned_count(other) - if other == needs { times } else { 0 }
    }
  }

  claim if succeeds { result.is_right(old self, self) }
  claim @has_same_entries(old self) and identical(@balance, old @balance)
  claim @has_same_capacities(old self)

  if not @has(needs) { fail :no_entry }
  if times < 0 { fail :negative_times }
  if times > @planned_count(needs) { fail :more_than_planned }
  proof plan.is_part_of_demand(@plan, needs, times)
  prove every portion in needs.portions() {
    0 <= needs.count(portion.item) * times <= Int.max_value()
  }

  prove every portion in needs.portions() { 0 <= portion.count * times <= Int.max_value() }

  // Nothing rises, so the capacities have no say.
  levels = @on_hand.levels.after(needs.as_changes(-times), no_limit) catch error {
    :negative(item) = error else never
    fail :short_of(item)
  }

  // The stock and the demand fall by as much as each other, so the balance stays as it is.
  _ = @plan.change([(needs, -times)], @catalog) catch _ { never }
  moves = @on_hand.move_to(levels, @catalog)

  // An importer whose items are records that hold a () can't be released without these steps.
  prove every item: Item {
    @on_hand.levels.count(item) == (old @on_hand).levels.count(item) - times * needs.count(item)
  }

  prove every item: Item {
    @plan.demands.count(item) == (old @plan).demands.count(item) - times * needs.count(item)
  }

  Report { now_possible: moves.gained, now_impossible: moves.lost }
}

// Extras

// Returns how much of an item is in stock beyond what the plan needs.
pub fn IngredientMap.spare(self, item: read Item) -> Int {
  claim result == max(@in_stock(item) - @demand(item), 0)

  @balance.spare.levels.count(item)
}

// Returns the keys of the entries that the spare stock covers, planned or not, in no particular
// order. Each is judged alone.
pub fn IngredientMap.extras(self) -> List<Bag<Item>> {
  claim every needs: Bag<Item> { result.has(needs) == (@has(needs) and @spare_covers(needs)) }
  claim are_distinct(result)

  @catalog.keys_of(@balance.spare.standings.possible)
}

// Returns true if there's an entry with this key, and the spare stock covers it.
pub fn IngredientMap.is_extra(self, needs: Bag<Item>) -> Bool {
  claim result == (@has(needs) and @spare_covers(needs))

  @balance.spare.covers_entry(needs, @catalog)
}

// Like `times`, for the spare stock.
pub fn IngredientMap.spare_times(self, needs: Bag<Item>) -> Times {
  claim is_times_over(result, needs, item => @spare(item))

  times_over(@balance.spare.levels, needs)
}

pub MakeError<Item: Shown> is Shown {
  fn text(self) -> Text {
    match self {
      :no_entry => "there's no such entry"
      :negative_times => "an entry can't be made a negative number of times"
      :more_than_planned => "that's more than is planned"
      :short_of(item) => "there isn't enough {item} in stock"
    }
  }
}

// The claims above are written in these terms, which are never compiled.

// Whether the stock has at least as much of every item as the bag does.
pub spec fn IngredientMap.covers(self, needs: Bag<Item>) -> Bool {
  every portion in needs.portions() { @in_stock(portion.item) >= portion.count }
}

// The same for the spare stock.
pub spec fn IngredientMap.spare_covers(self, needs: Bag<Item>) -> Bool {
  every portion in needs.portions() { @spare(portion.item) >= portion.count }
}

// Whether `lacks` has just as much of each item as the stock is short of.
pub spec fn IngredientMap.is_shortfall(self, lacks: Bag<Item>, needs: Bag<Item>) -> Bool {
  every item: Item {
    lacks.count(item) == max(needs.count(item) - @in_stock(item), 0)
  }
}

// The most of an item that an ordinary stock change may leave.
pub spec fn IngredientMap.ceiling(self, item: Item) -> Int {
  if @capacity(item) is some(capacity) { max(capacity, @in_stock(item)) } else { Int.max_value() }
}

// Whether this is the item's demand, or what some entry's key has of it.
pub spec fn IngredientMap.is_needed(self, item: Item, level: Int) -> Bool {
  level == @demand(item) or any needs: Bag<Item> { @has(needs) and needs.count(item) == level }
}

// Whether a stock change may leave this much of an item.
pub spec fn IngredientMap.allows(self, item: Item, level: Int) -> Bool {
  0 <= level <= Int.max_value() and (level <= @ceiling(item) or @is_needed(item, level))
}

// Whether a stock change with these totals is allowed. Each item is judged alone.
pub spec fn IngredientMap.accepts(self, total: fn(Item) -> Int) -> Bool {
  every item: Item { @allows(item, @in_stock(item) + total(item)) }
}

// Whether the error names the first item that these totals aren't allowed for, and says why.
spec fn IngredientMap.is_first_refusal(
  self,
  error: CountError<Item>,
  total: fn(Item) -> Int,
) -> Bool {
  is_first_fault(
    error,
    item => @in_stock(item) + total(item),
    item => @allows(item, @in_stock(item) + total(item)),
  )
}

// Whether the stock has moved by these totals, the report is right, and all else is as before.
spec fn IngredientMap.is_stock_change(
  self,
  before: IngredientMap<Item, V>,
  report: Report<Item>,
  total: fn(Item) -> Int,
) -> Bool {
  (every item: Item { @in_stock(item) == before.in_stock(item) + total(item) })
    and report.is_right(before, self)
    and @has_same_entries(before)
    and @has_same_plan(before)
    and @has_same_capacities(before)
}

// Whether these levels are enough for the bag that many times, and not once more.
spec fn is_times_over<Item: Key + Ordered + Copy + Owned>(
  answer: Times,
  needs: Bag<Item>,
  level_of: fn(Item) -> Int,
) -> Bool {
  match answer {
    :unlimited => needs.portions().is_empty()
    :up_to(times) => times >= 0
      and (every portion in needs.portions() { times * portion.count <= level_of(portion.item) })
      and any portion in needs.portions() { (times + 1) * portion.count > level_of(portion.item) }
  }
}

// Whether all four of the report's lists are right.
spec fn Report.is_right<Item: Key + Ordered + Copy + Owned, V: Owned>(
  self,
  before: IngredientMap<Item, V>,
  after: IngredientMap<Item, V>,
) -> Bool {
  @is_net_difference(before, after) and @is_net_difference_in_extras(before, after)
}

// Whether the report lists each entry that became or stopped being possible once, and no other.
pub spec fn Report.is_net_difference<Item: Key + Ordered + Copy + Owned, V: Owned>(
  self,
  before: IngredientMap<Item, V>,
  after: IngredientMap<Item, V>,
) -> Bool {
  are_net_difference(
    @now_possible,
    @now_impossible,
    before,
    after,
    (map, needs) => map.covers(needs),
  )
}

// The same for the extras.
pub spec fn Report.is_net_difference_in_extras<Item: Key + Ordered + Copy + Owned, V: Owned>(
  self,
  before: IngredientMap<Item, V>,
  after: IngredientMap<Item, V>,
) -> Bool {
  are_net_difference(
    @now_extra,
    @no_longer_extra,
    before,
    after,
    (map, needs) => map.spare_covers(needs),
  )
}

// Whether `gained` lists each entry that's covered only after the change, and `lost` each that's
// covered only before it. Each is there once, and nothing else is.
spec fn are_net_difference<Item: Key + Ordered + Copy + Owned, V: Owned>(
  gained: [Bag<Item>],
  lost: [Bag<Item>],
  before: IngredientMap<Item, V>,
  after: IngredientMap<Item, V>,
  covers: fn(IngredientMap<Item, V>, Bag<Item>) -> Bool,
) -> Bool {
  (every needs: Bag<Item> {
    gained.count_of(needs)
      == Int(after.has(needs) and covers(after, needs) and not covers(before, needs))
  })
    and every needs: Bag<Item> {
      lost.count_of(needs)
        == Int(before.has(needs) and covers(before, needs) and not covers(after, needs))
    }
}

// Whether the planned counts and the demands are as they were before.
spec fn IngredientMap.has_same_plan(self, before: IngredientMap<Item, V>) -> Bool {
  identical(@plan, before.plan)
}

spec fn IngredientMap.has_same_capacities(self, before: IngredientMap<Item, V>) -> Bool {
  identical(@capacities, before.capacities)
}

// Whether everything but one item's capacity is as it was before.
spec fn IngredientMap.keeps_all_but_capacity_of(
  self,
  item: Item,
  before: IngredientMap<Item, V>,
) -> Bool {
  @has_same_entries(before)
    and @has_same_plan(before)
    and identical(@on_hand, before.on_hand)
    and identical(@balance, before.balance)
    and every other: Item { other == item or @capacity(other) == before.capacity(other) }
}

// Whether the entries and the limit are as they were before.
spec fn IngredientMap.has_same_entries(self, before: IngredientMap<Item, V>) -> Bool {
  identical(@catalog, before.catalog) and @near_limit() == before.near_limit()
}

// Whether the stock, the limit and every entry but one are as they were before.
spec fn IngredientMap.keeps_all_but(
  self,
  needs: Bag<Item>,
  before: IngredientMap<Item, V>,
) -> Bool {
  identical(@on_hand.levels, before.on_hand.levels)
    and @near_limit() == before.near_limit()
    and every other: Bag<Item> { other == needs or identical(@get(other), before.get(other)) }
}
