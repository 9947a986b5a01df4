// How many times each entry is planned, and how much of each item that takes.

import ./bag { Bag, total_of }
import ./catalog { Catalog, are_distinct }
import ./tally { Tally }

pub type Plan<Item: Key + Ordered + Copy + Owned> {
  pub readonly planned: Tally<Bag<Item>>,
  pub readonly demands: Tally<Item>,
}
  // An item's demand is each key's quantity times its planned count.
  claim every item: Item { @demands.count(item) == total_demand(@planned, item) }

// Why a batch of plan changes was refused.
pub type PlanError<Item: Key + Ordered + Copy + Owned> =
  | no_entry(Bag<Item>)
  | count_negative(Bag<Item>)
  | count_too_large(Bag<Item>)
  | demand_too_large(Item)

pub fn Plan.new() -> Plan<Item> { Plan { planned: Tally.new(), demands: Tally.new() } }

// Makes a batch of changes as one, and returns the items whose demand it may have changed.
pub fn Plan.change<Item: Key + Ordered + Copy + Owned, V: Owned>(
  edit self,
  changes: [(Bag<Item>, Int)],
  catalog: Catalog<Item, V>,
) -> List<Item> fails PlanError<Item> {
  claim fails == not (old self).accepts(changes, catalog)
  claim if fails error { (old self).is_first_refusal(error, changes, catalog) }
  claim if fails { identical(self, old self) }
  claim if succeeds {
    every needs: Bag<Item> {
      @planned.count(needs) == (old @planned).count(needs) + total_of(changes, needs)
    }
  }

  claim if succeeds {
    every item: Item {
      @demands.count(item) == (old @demands).count(item) + demand_of(changes, item)
        and (result.has(item) or demand_of(changes, item) == 0)
    }
  }

  steps = @net_changes(changes, catalog)
  prove every item: Item { demand_of(steps, item) == demand_of(changes, item) } by {
    only_totals_matter(steps, changes, item)
  }

  demands = @demands_after(steps)
  for at, step in steps {
    invariant every needs: Bag<Item> {
      @planned.count(needs)
        == (old @planned).count(needs)
          + if steps[..at].any(done => done.0 == needs) { total_of(changes, needs) } else { 0 }
    }

    invariant every item: Item {
      total_demand(@planned, item) == (old @demands).count(item) + demand_of(steps[..at], item)
    }

    set_count(edit @planned, step.0, @planned.count(step.0) + step.1)
  }

  for at, demand in demands {
    invariant every item: Item {
      @demands.count(item)
        == (old @demands).count(item)
          + if demands[..at].any(done => done.0 == item) { demand_of(changes, item) } else { 0 }
    }

    @demands.set(demand.0, demand.1)
  }

  demands.map(demand => demand.0)
}

// Returns each key that the changes name, once, with its total.
fn Plan.net_changes<Item: Key + Ordered + Copy + Owned, V: Owned>(
  self,
  changes: [(Bag<Item>, Int)],
  catalog: Catalog<Item, V>,
) -> List<(Bag<Item>, Int)> fails PlanError<Item> {
  claim fails == any change in changes { @is_bad_key(change.0, changes, catalog) }
  claim if fails error {
    error is not :demand_too_large(_) and @is_first_refusal(error, changes, catalog)
  }

  claim if succeeds {
    @can_take(result)
      and (every step in result { step.1 == total_of(changes, step.0) })
      and every change in changes {
        any step in result { step.0 == change.0 }
      }
  }

  sums = bag.totals(changes)
  var steps = List<(Bag<Item>, Int)>()
  for at, sum in sums {
    invariant steps.size == at and every i in 0..at {
      steps[i].0 == sums[i].0
        and steps[i].1 == sums[i].1
        and not @is_bad_key(sums[i].0, changes, catalog)
    }

    (needs, total) = sum
    prove any change in changes { change.0 == needs }
    prove every change in changes {
      if change.0 < needs { not @is_bad_key(change.0, changes, catalog) }
    }

    if not catalog.entries.has(needs) { fail :no_entry(needs) }
    count = total + @planned.count(needs)
    if count < 0 { fail :count_negative(needs) }
    if count > Int.max_value() { fail :count_too_large(needs) }
    steps.push((needs, Int(total)))
  }

  steps
}

// Returns the demand that there would be for each item of the steps' keys.
fn Plan.demands_after(self, steps: [(Bag<Item>, Int)]) -> List<(Item, Int)> fails PlanError<Item> {
  proved require @can_take(steps)
  claim fails == any item: Item {
    @demands.count(item) + demand_of(steps, item) > Int.max_value()
  }

  claim if fails error {
    error is :demand_too_large(item) and @is_first_too_large(item, steps)
  }

  claim if succeeds {
    (every demand in result {
      0 <= demand.1 == @demands.count(demand.0) + demand_of(steps, demand.0)
    })
      and every item: Item {
        demand_of(steps, item) == 0 or result.any(demand => demand.0 == item)
      }
  }

  // A few products of two Ints can overflow even an i128, so one that's more than an Int holds is
  // set aside. It's too much whatever the other steps do, since none takes a count below zero.
  var changes = List<(Item, Int)>(), too_large = List<Item>()
  for at, step in steps {
    invariant every item: Item {
      0 <= demand_so_far(@planned, steps[..at], item) + total_of(changes, item)
        and total_of(changes, item) <= demand_of(steps[..at], item)
        and if too_large.has(item) {
          demand_so_far(@planned, steps[..at], item) + demand_of(steps[..at], item)
            > Int.max_value()
        } else {
          total_of(changes, item) == demand_of(steps[..at], item)
        }
    }

    proof is_part_of_demand(self, step.0, @planned.count(step.0))
    prove every item: Item {
      step.0.count(item) * step.1 + step.0.count(item) * @planned.count(step.0) >= 0
    }

    add_multiple(step.0, step.1, edit changes, edit too_large)
  }

  prove every item: Item { demand_so_far(@planned, steps, item) <= @demands.count(item) } by {
    parts_of_demand(@planned, steps, item)
  }

  demands = @demands.after(changes, (_, _) => true) catch error {
    :too_large(item) = error else never
    too_large.push(item)
    []
  }

  if too_large.min() is some(item) {
    // An importer whose items are u8s can't be released without this step.
    prove @demands.count(item) + demand_of(steps, item) > Int.max_value()
    proof bag.is_before_all(item, too_large)
    fail :demand_too_large(item)
  }

  demands
}

// Adds each quantity of the key, times `amount`, to the changes. If that doesn't fit in an Int, it
// lists the item instead.
fn add_multiple<Item: Key + Ordered + Copy + Owned>(
  needs: Bag<Item>,
  amount: Int,
  edit changes: List<(Item, Int)>,
  edit too_large: List<Item>,
) {
  claim every item: Item {
    total_of(changes, item)
      == total_of(old changes, item)
        + if fits(needs.count(item) * amount) { needs.count(item) * amount } else { 0 }
  }

  claim every item: Item {
    too_large.has(item) == ((old too_large).has(item) or not fits(needs.count(item) * amount))
  }

  for at, portion in needs.portions() {
    invariant every item: Item {
      total_of(changes, item)
        == total_of(old changes, item)
          + if needs.portions()[..at].any(done => done.item == item)
              and fits(needs.count(item) * amount) {
                needs.count(item) * amount
              } else {
                0
              }
    }

    invariant every item: Item {
      too_large.has(item)
        == ((old too_large).has(item)
          or (needs.portions()[..at].any(done => done.item == item)
            and not fits(needs.count(item) * amount)))
    }

    if amount.checked_mul(portion.count) is some(change) {
      changes.push((portion.item, change))
    } else {
      too_large.push(portion.item)
    }
  }
}

// The total, over all that's planned, of each key's quantity of the item times its count.
pub spec fn total_demand<Item: Key + Ordered + Copy + Owned>(
  planned: Tally<Bag<Item>>,
  item: Item,
) -> Int {
  planned.counts.total((needs, count) => needs.count(item) * count)
}

// What the changes would add to the demand for the item.
pub spec fn demand_of<Item: Key + Ordered + Copy + Owned>(
  changes: [(Bag<Item>, Int)],
  item: Item,
) -> Int {
  changes.sum(change => change.0.count(item) * change.1)
}

// Whether each key is an entry whose count stays in range, and no demand gets too large.
pub spec fn Plan.accepts<Item: Key + Ordered + Copy + Owned, V: Owned>(
  self,
  changes: [(Bag<Item>, Int)],
  catalog: Catalog<Item, V>,
) -> Bool {
  (every change in changes { not @is_bad_key(change.0, changes, catalog) }) and every item: Item {
    @demands.count(item) + demand_of(changes, item) <= Int.max_value()
  }
}

// Whether the error names the first bad key and says what's wrong with it, or else there's no bad
// key and it names the first item whose demand would be too large.
pub spec fn Plan.is_first_refusal<Item: Key + Ordered + Copy + Owned, V: Owned>(
  self,
  error: PlanError<Item>,
  changes: [(Bag<Item>, Int)],
  catalog: Catalog<Item, V>,
) -> Bool {
  match error {
    :no_entry(needs) =>
      @is_first_bad_key(needs, changes, catalog) and not catalog.entries.has(needs)
    :count_negative(needs) => @is_first_bad_key(needs, changes, catalog)
      and catalog.entries.has(needs)
      and @planned.count(needs) + total_of(changes, needs) < 0
    :count_too_large(needs) => @is_first_bad_key(needs, changes, catalog)
      and catalog.entries.has(needs)
      and @planned.count(needs) + total_of(changes, needs) > Int.max_value()
    :demand_too_large(item) => @is_first_too_large(item, changes)
      and every change in changes { not @is_bad_key(change.0, changes, catalog) }
  }
}

// Whether the key is no entry, or the changes would take its planned count out of range.
spec fn Plan.is_bad_key<Item: Key + Ordered + Copy + Owned, V: Owned>(
  self,
  needs: Bag<Item>,
  changes: [(Bag<Item>, Int)],
  catalog: Catalog<Item, V>,
) -> Bool {
  not catalog.entries.has(needs)
    or not 0 <= @planned.count(needs) + total_of(changes, needs) <= Int.max_value()
}

// Whether the changes name this key, and no bad one that sorts before it.
spec fn Plan.is_first_bad_key<Item: Key + Ordered + Copy + Owned, V: Owned>(
  self,
  needs: Bag<Item>,
  changes: [(Bag<Item>, Int)],
  catalog: Catalog<Item, V>,
) -> Bool {
  (any change in changes { change.0 == needs }) and every change in changes {
    if change.0 < needs { not @is_bad_key(change.0, changes, catalog) }
  }
}

spec fn Plan.is_first_too_large(self, named: Item, changes: [(Bag<Item>, Int)]) -> Bool {
  @demands.count(named) + demand_of(changes, named) > Int.max_value() and every item: Item {
    if item < named {
      @demands.count(item) + demand_of(changes, item) <= Int.max_value()
    }
  }
}

// Whether each step has a different key, and leaves its planned count in range.
spec fn Plan.can_take(self, steps: [(Bag<Item>, Int)]) -> Bool {
  have_distinct_keys(steps)
    and every step in steps { 0 <= @planned.count(step.0) + step.1 <= Int.max_value() }
}

spec fn has_key<Item: Key + Ordered + Copy + Owned>(
  steps: [(Bag<Item>, Int)],
  needs: Bag<Item>,
) -> Bool {
  any step in steps { step.0 == needs }
}

spec fn have_distinct_keys<Item: Key + Ordered + Copy + Owned>(steps: [(Bag<Item>, Int)]) -> Bool {
  every j in 0..steps.size {
    every i in 0..j { steps[i].0 != steps[j].0 }
  }
}

// How much of the demand for the item is from the steps' keys, before the steps are taken.
spec fn demand_so_far<Item: Key + Ordered + Copy + Owned>(
  planned: Tally<Bag<Item>>,
  steps: [(Bag<Item>, Int)],
  item: Item,
) -> Int {
  steps.sum(step => step.0.count(item) * planned.count(step.0))
}

spec fn fits(number: Int) -> Bool { Int.min_value() <= number <= Int.max_value() }

fn set_count<Item: Key + Ordered + Copy + Owned>(
  edit planned: Tally<Bag<Item>>,
  needs: Bag<Item>,
  count: Int,
) {
  require count >= 0
  claim every other: Bag<Item> {
    planned.count(other) == if other == needs { count } else { (old planned).count(other) }
  }

  claim every item: Item {
    total_demand(planned, item)
      == total_demand(old planned, item) + needs.count(item) * (count - (old planned).count(needs))
  } by {
    planned.counts.total_differs_at(
      needs,
      (old planned).counts,
      (key, times) => key.count(item) * times,
    )
  }

  planned.set(needs, count)
}

// An empty plan demands nothing.
pub proof fn nothing_is_planned<Item: Key + Ordered + Copy + Owned>(
  planned: Tally<Bag<Item>>,
  item: Item,
) {
  claim if every needs: Bag<Item> { planned.count(needs) == 0 } { total_demand(planned, item) == 0 }

  prove every needs in planned.counts.by_slot((needs, _) => some(needs), none) {
    if needs is some(key) { planned.count(key) > 0 }
  }
}

// What's planned of one entry is no more than the whole demand, so it fits in an Int.
pub proof fn is_part_of_demand<Item: Key + Ordered + Copy + Owned>(
  plan: Plan<Item>,
  needs: Bag<Item>,
  times: Int,
) {
  require 0 <= times <= plan.planned.count(needs)

  claim every item: Item { 0 <= needs.count(item) * times <= plan.demands.count(item) }
}

// Nor is what's planned of several different entries.
proof fn parts_of_demand<Item: Key + Ordered + Copy + Owned>(
  planned: Tally<Bag<Item>>,
  steps: [(Bag<Item>, Int)],
  item: Item,
) {
  require have_distinct_keys(steps)

  claim demand_so_far(planned, steps, item) <= total_demand(planned, item)

  pairs = planned.counts.by_slot((needs, count) => (needs, Int(count)), (Bag<Item>.empty(), 0))
  prove every needs: Bag<Item> { total_of(pairs, needs) == planned.count(needs) }
  key_by_key(steps, pairs, item)
}

// Adding up each key's amounts first doesn't change a batch's demand.
proof fn only_totals_matter<Item: Key + Ordered + Copy + Owned>(
  steps: [(Bag<Item>, Int)],
  changes: [(Bag<Item>, Int)],
  item: Item,
) {
  require have_distinct_keys(steps)
  require every step in steps { step.1 == total_of(changes, step.0) }
  require every change in changes {
    any step in steps { step.0 == change.0 }
  }

  claim demand_of(steps, item) == demand_of(changes, item)

  key_by_key(steps, changes, item)
}

// The demand of the pairs that have one of the steps' keys can be added up one key at a time.
proof fn key_by_key<Item: Key + Ordered + Copy + Owned>(
  steps: [(Bag<Item>, Int)],
  pairs: [(Bag<Item>, Int)],
  item: Item,
) {
  require have_distinct_keys(steps)

  claim steps.sum(step => step.0.count(item) * total_of(pairs, step.0))
    == pairs.sum(pair => if has_key(steps, pair.0) { pair.0.count(item) * pair.1 } else { 0 })

  if pairs.last() is some(last) {
    rest = pairs[..pairs.size - 1]
    key_by_key(steps, rest, item)

    if steps.find_where(step => step.0 == last.0) is some(at) {
      sum_differs_at(
        steps,
        at,
        step => step.0.count(item) * total_of(pairs, step.0),
        step => step.0.count(item) * total_of(rest, step.0),
      )
    }
  }
}

pub PlanError<Item: Key + Ordered + Copy + Owned + Shown> is Shown {
  fn text(self) -> Text {
    match self {
      :no_entry(needs) => "there's no entry for {needs}"
      :count_negative(needs) => "the planned count of the entry for {needs} would be below zero"
      :count_too_large(needs) => "the planned count of the entry for {needs} would be too large"
      :demand_too_large(item) => "the demand for {item} would be too large"
    }
  }
}
