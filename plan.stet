// How many times each entry is planned, and how much of each item that takes.

part plan/terms, plan/lemmas

import ./bag { Bag, total_of }
import ./catalog { Catalog }
import ./lists { are_distinct }
import ./tally { Tally, no_limit }

pub type Plan<Item: Key + Ordered + Copy + Owned> {
  pub readonly planned: Tally<Bag<Item>>,
  pub readonly demands: Tally<Item>,
}
  // An item's demand is each key's quantity times its planned count.
  claim every item: Item { @demands.count(item) == total_demand(@planned, item) }

// Why a batch of plan changes was refused.
pub type PlanError<Item: Key + Ordered + Copy + Owned> =
  | no_entry(Bag<Item>)
  | count_negative(Bag<Item>)
  | count_too_large(Bag<Item>)
  | demand_too_large(Item)

pub fn Plan.new() -> Plan<Item> { Plan { planned: Tally.new(), demands: Tally.new() } }

// Makes a batch of changes as one, and returns the items whose demand it may have changed.
pub fn Plan.change<Item: Key + Ordered + Copy + Owned, V: Owned>(
  edit self,
  changes: [(Bag<Item>, Int)],
  catalog: Catalog<Item, V>,
) -> List<Item> fails PlanError<Item> {
  claim fails == not (old self).accepts(changes, catalog)
  claim if fails error { (old self).is_first_refusal(error, changes, catalog) }
  claim if fails { identical(self, old self) }
  claim if succeeds {
    every needs: Bag<Item> {
      @planned.count(needs) == (old @planned).count(needs) + total_of(changes, needs)
    }
  }

  claim if succeeds {
    every item: Item {
      @demands.count(item) == (old @demands).count(item) + demand_of(changes, item)
        and (result.has(item) or demand_of(changes, item) == 0)
    }
  }

  steps = @net_changes(changes, catalog)
  prove every item: Item { demand_of(steps, item) == demand_of(changes, item) } by {
    only_totals_matter(steps, changes, item)
  }

  demands = @demands_after(steps)
  for at, step in steps {
    invariant every needs: Bag<Item> {
      @planned.count(needs)
        == (old @planned).count(needs)
          + if steps[..at].any(done => done.0 == needs) { total_of(changes, needs) } else { 0 }
    }

    invariant every item: Item {
      total_demand(@planned, item) == (old @demands).count(item) + demand_of(steps[..at], item)
    }

    set_count(edit @planned, step.0, @planned.count(step.0) + step.1)
  }

  for at, demand in demands {
    invariant every item: Item {
      @demands.count(item)
        == (old @demands).count(item)
          + if demands[..at].any(done => done.0 == item) { demand_of(changes, item) } else { 0 }
    }

    @demands.set(demand.0, demand.1)
  }

  demands.map(demand => demand.0)
}

// Sets one planned count. The caller has to bring the demands up to date.
fn set_count<Item: Key + Ordered + Copy + Owned>(
  edit planned: Tally<Bag<Item>>,
  needs: Bag<Item>,
  count: Int,
) {
  require count >= 0
  claim every other: Bag<Item> {
    planned.count(other) == if other == needs { count } else { (old planned).count(other) }
  }

  claim every item: Item {
    total_demand(planned, item)
      == total_demand(old planned, item) + needs.count(item) * (count - (old planned).count(needs))
  } by {
    planned.counts.total_differs_at(
      needs,
      (old planned).counts,
      (key, times) => key.count(item) * times,
    )
  }

  planned.set(needs, count)
}

// Returns each key that the changes name, once, with its total.
fn Plan.net_changes<Item: Key + Ordered + Copy + Owned, V: Owned>(
  self,
  changes: [(Bag<Item>, Int)],
  catalog: Catalog<Item, V>,
) -> List<(Bag<Item>, Int)> fails PlanError<Item> {
  claim fails == any change in changes { @is_bad_key(change.0, changes, catalog) }
  claim if fails error {
    error is not :demand_too_large(_) and @is_first_refusal(error, changes, catalog)
  }

  claim if succeeds {
    @can_take(result)
      and (every step in result { step.1 == total_of(changes, step.0) })
      and every change in changes {
        any step in result { step.0 == change.0 }
      }
  }

  sums = bag.totals(changes)
  var steps = List<(Bag<Item>, Int)>()
  for at, sum in sums {
    invariant steps.size == at and every i in 0..at {
      steps[i].0 == sums[i].0
        and steps[i].1 == sums[i].1
        and not @is_bad_key(sums[i].0, changes, catalog)
    }

    (needs, total) = sum
    prove any change in changes { change.0 == needs }
    prove every change in changes {
      if change.0 < needs { not @is_bad_key(change.0, changes, catalog) }
    }

    if not catalog.entries.has(needs) { fail :no_entry(needs) }
    count = total + @planned.count(needs)
    if count < 0 { fail :count_negative(needs) }
    if count > Int.max_value() { fail :count_too_large(needs) }
    steps.push((needs, Int(total)))
  }

  steps
}

// Returns the demand that there would be for each item of the steps' keys.
fn Plan.demands_after(self, steps: [(Bag<Item>, Int)]) -> List<(Item, Int)> fails PlanError<Item> {
  proved require @can_take(steps)
  claim fails == any item: Item {
    @demands.count(item) + demand_of(steps, item) > Int.max_value()
  }

  claim if fails error {
    error is :demand_too_large(item) and @is_first_too_large(item, steps)
  }

  claim if succeeds {
    (every demand in result {
      0 <= demand.1 == @demands.count(demand.0) + demand_of(steps, demand.0)
    })
      and every item: Item {
        demand_of(steps, item) == 0 or result.any(demand => demand.0 == item)
      }
  }

  // The error names the first item that's too large, whether for one step or only in total.
  var too_large = List<Item>()
  changes = @demand_changes(steps, edit too_large)
  {
    // Capacities are for the stock, and don't limit a demand.
    demands = @demands.after(changes, no_limit)
    if too_large.is_empty() { return demands }
  } catch error {
    :too_large(item) = error else never
    too_large.push(item)
  }

  first = too_large.min() else never

  // An importer whose items are u8s can't be released without this step.
  prove @demands.count(first) + demand_of(steps, first) > Int.max_value()
  proof bag.is_before_all(first, too_large)
  fail :demand_too_large(first)
}

// Returns what each step adds to the demand for each item of its key.
//
// A few products of two Ints can overflow even an i128, so if one doesn't fit in an Int, its item
// is listed instead. It's too large whatever the other steps do, since none takes a count below
// zero. Passing `Tally.after` a stand-in for the product would make that refusal slower.
fn Plan.demand_changes(
  self,
  steps: [(Bag<Item>, Int)],
  edit too_large: List<Item>,
) -> List<(Item, Int)> {
  proved require @can_take(steps) and too_large.is_empty()
  claim every item: Item {
    0 <= @demands.count(item) + total_of(result, item)
      and total_of(result, item) <= demand_of(steps, item)
      and if too_large.has(item) {
        @demands.count(item) + demand_of(steps, item) > Int.max_value()
      } else {
        total_of(result, item) == demand_of(steps, item)
      }
  }

  var changes = List<(Item, Int)>()
  for at, step in steps {
    invariant every item: Item {
      0 <= demand_so_far(@planned, steps[..at], item) + total_of(changes, item)
        and total_of(changes, item) <= demand_of(steps[..at], item)
        and if too_large.has(item) {
          demand_so_far(@planned, steps[..at], item) + demand_of(steps[..at], item)
            > Int.max_value()
        } else {
          total_of(changes, item) == demand_of(steps[..at], item)
        }
    }

    proof is_part_of_demand(self, step.0, @planned.count(step.0))
    prove every item: Item {
      step.0.count(item) * step.1 + step.0.count(item) * @planned.count(step.0) >= 0
    }

    add_multiple(step.0, step.1, edit changes, edit too_large)
  }

  prove every item: Item { demand_so_far(@planned, steps, item) <= @demands.count(item) } by {
    parts_of_demand(@planned, steps, item)
  }

  changes
}

// Adds each quantity of the key, times `amount`, to the changes. If that doesn't fit in an Int, it
// lists the item instead.
fn add_multiple<Item: Key + Ordered + Copy + Owned>(
  needs: Bag<Item>,
  amount: Int,
  edit changes: List<(Item, Int)>,
  edit too_large: List<Item>,
) {
  claim every item: Item {
    total_of(changes, item)
      == total_of(old changes, item)
        + if fits(needs.count(item) * amount) { needs.count(item) * amount } else { 0 }
  }

  claim every item: Item {
    too_large.has(item) == ((old too_large).has(item) or not fits(needs.count(item) * amount))
  }

  for at, portion in needs.portions() {
    invariant every item: Item {
      total_of(changes, item)
        == total_of(old changes, item)
          + if needs.portions()[..at].any(done => done.item == item)
              and fits(needs.count(item) * amount) {
                needs.count(item) * amount
              } else {
                0
              }
    }

    invariant every item: Item {
      too_large.has(item)
        == ((old too_large).has(item)
          or (needs.portions()[..at].any(done => done.item == item)
            and not fits(needs.count(item) * amount)))
    }

    if amount.checked_mul(portion.count) is some(change) {
      changes.push((portion.item, change))
    } else {
      too_large.push(portion.item)
    }
  }
}

pub PlanError<Item: Key + Ordered + Copy + Owned + Shown> is Shown {
  fn text(self) -> Text {
    match self {
      :no_entry(needs) => "there's no entry for {needs}"
      :count_negative(needs) => "the planned count of the entry for {needs} would be below zero"
      :count_too_large(needs) => "the planned count of the entry for {needs} would be too large"
      :demand_too_large(item) => "the demand for {item} would be too large"
    }
  }
}
