// Facts about demands, which the proofs of the plan's claims rely on.

part of plan

// An empty plan demands nothing.
pub proof fn nothing_is_planned<Item: Key + Ordered + Copy + Owned>(
  planned: Tally<Bag<Item>>,
  item: Item,
) {
  claim if every needs: Bag<Item> { planned.count(needs) == 0 } { total_demand(planned, item) == 0 }

  prove every needs in planned.counts.by_slot((needs, _) => some(needs), none) {
    if needs is some(key) { planned.count(key) > 0 }
  }
}

// What's planned of one entry is no more than the whole demand, so it fits in an Int.
pub proof fn is_part_of_demand<Item: Key + Ordered + Copy + Owned>(
  plan: Plan<Item>,
  needs: Bag<Item>,
  times: Int,
) {
  require 0 <= times <= plan.planned.count(needs)

  claim every item: Item { 0 <= needs.count(item) * times <= plan.demands.count(item) }
}

// Nor is what's planned of several different entries.
proof fn parts_of_demand<Item: Key + Ordered + Copy + Owned>(
  planned: Tally<Bag<Item>>,
  steps: [(Bag<Item>, Int)],
  item: Item,
) {
  require are_distinct(steps.map(step => step.0))

  claim demand_so_far(planned, steps, item) <= total_demand(planned, item)

  pairs = planned.counts.by_slot((needs, count) => (needs, Int(count)), (Bag<Item>.empty(), 0))
  prove every needs: Bag<Item> { total_of(pairs, needs) == planned.count(needs) }
  key_by_key(steps, pairs, item)
}

// Adding up each key's amounts first doesn't change a batch's demand.
proof fn only_totals_matter<Item: Key + Ordered + Copy + Owned>(
  steps: [(Bag<Item>, Int)],
  changes: [(Bag<Item>, Int)],
  item: Item,
) {
  require are_distinct(steps.map(step => step.0))
  require every step in steps { step.1 == total_of(changes, step.0) }
  require every change in changes {
    any step in steps { step.0 == change.0 }
  }

  claim demand_of(steps, item) == demand_of(changes, item)

  key_by_key(steps, changes, item)
}

// The demand of the pairs that have one of the steps' keys can be added up one key at a time.
proof fn key_by_key<Item: Key + Ordered + Copy + Owned>(
  steps: [(Bag<Item>, Int)],
  pairs: [(Bag<Item>, Int)],
  item: Item,
) {
  require are_distinct(steps.map(step => step.0))

  claim steps.sum(step => step.0.count(item) * total_of(pairs, step.0))
    == pairs.sum(pair => if has_key(steps, pair.0) { pair.0.count(item) * pair.1 } else { 0 })

  if pairs.last() is some(last) {
    rest = pairs[..pairs.size - 1]
    key_by_key(steps, rest, item)

    if steps.find_where(step => step.0 == last.0) is some(at) {
      sum_differs_at(
        steps,
        at,
        step => step.0.count(item) * total_of(pairs, step.0),
        step => step.0.count(item) * total_of(rest, step.0),
      )
    }
  }
}

spec fn has_key<Item: Key + Ordered + Copy + Owned>(
  steps: [(Bag<Item>, Int)],
  needs: Bag<Item>,
) -> Bool {
  any step in steps { step.0 == needs }
}
