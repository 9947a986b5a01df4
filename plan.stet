// How many times each entry is planned, and how much of each item that takes.

import ./bag { Bag, total_of }
import ./catalog { Catalog, are_distinct }
import ./tally { Tally }

pub type Plan<Item: Key + Ordered + Copy + Owned> {
  pub readonly planned: Tally<Bag<Item>>,
  pub readonly demands: Tally<Item>,
}
  // An item's demand is each key's quantity times its planned count.
  claim every item: Item { @demands.count(item) == total_demand(@planned, item) }

// Why a batch of plan changes was refused.
pub type PlanError<Item: Key + Ordered + Copy + Owned> =
  | no_entry(Bag<Item>)
  | count_negative(Bag<Item>)
  | count_too_large(Bag<Item>)
  | demand_too_large(Item)

pub fn Plan.new() -> Plan<Item> { Plan { planned: Tally.new(), demands: Tally.new() } }

// Makes a batch of changes as one, and returns the items whose demand it may have changed.
pub fn Plan.change<Item: Key + Ordered + Copy + Owned, V: Owned>(
  edit self,
  changes: [(Bag<Item>, Int)],
  catalog: Catalog<Item, V>,
) -> List<Item> fails PlanError<Item> {
  steps = @net_changes(changes, catalog)
  demands = @demands_after(steps)
  for step in steps { @planned.set(step.0, @planned.count(step.0) + step.1) }
  for demand in demands { @demands.set(demand.0, demand.1) }
  demands.map(demand => demand.0)
}

// Returns each key that the changes name, once, with its total.
fn Plan.net_changes<Item: Key + Ordered + Copy + Owned, V: Owned>(
  self,
  changes: [(Bag<Item>, Int)],
  catalog: Catalog<Item, V>,
) -> List<(Bag<Item>, Int)> fails PlanError<Item> {
  var steps = List<(Bag<Item>, Int)>()
  for sum in bag.totals(changes) {
    (needs, total) = sum
    if not catalog.entries.has(needs) { fail :no_entry(needs) }
    count = total + @planned.count(needs)
    if count < 0 { fail :count_negative(needs) }
    if count > Int.max_value() { fail :count_too_large(needs) }
    steps.push((needs, Int(total)))
  }

  steps
}

// Returns the demand that there would be for each item of the steps' keys.
fn Plan.demands_after(self, steps: [(Bag<Item>, Int)]) -> List<(Item, Int)> fails PlanError<Item> {
  // A few products of two Ints can overflow even an i128, so one that's more than an Int holds is
  // set aside. It's too much whatever the other steps do, since none takes a count below zero.
  var changes = List<(Item, Int)>(), too_large = List<Item>()
  for step in steps { add_multiple(step.0, step.1, edit changes, edit too_large) }

  demands = @demands.after(changes) catch error {
    :too_large(item) = error else never
    too_large.push(item)
    []
  }

  if too_large.min() is some(item) { fail :demand_too_large(item) }
  demands
}

// Adds each quantity of the key, times `amount`, to the changes. If that doesn't fit in an Int, it
// lists the item instead.
fn add_multiple<Item: Key + Ordered + Copy + Owned>(
  needs: Bag<Item>,
  amount: Int,
  edit changes: List<(Item, Int)>,
  edit too_large: List<Item>,
) {
  for portion in needs.portions() {
    if amount.checked_mul(portion.count) is some(change) {
      changes.push((portion.item, change))
    } else {
      too_large.push(portion.item)
    }
  }
}

// The total, over all that's planned, of each key's quantity of the item times its count.
pub spec fn total_demand<Item: Key + Ordered + Copy + Owned>(
  planned: Tally<Bag<Item>>,
  item: Item,
) -> Int {
  planned.counts.entry_list().sum(entry => entry.key.count(item) * entry.value)
}

pub PlanError<Item: Key + Ordered + Copy + Owned + Shown> is Shown {
  fn text(self) -> Text {
    match self {
      :no_entry(needs) => "there's no entry for {needs}"
      :count_negative(needs) => "the planned count of the entry for {needs} would be below zero"
      :count_too_large(needs) => "the planned count of the entry for {needs} would be too large"
      :demand_too_large(item) => "the demand for {item} would be too large"
    }
  }
}
