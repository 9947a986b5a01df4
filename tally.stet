// A count for each item, which unlike a bag's can be changed.

import ./bag { Bag, Count, CountError, Portion, total_of }
import ./steady_map { SteadyMap }

// An item whose count is zero takes no room.
pub type Tally<Item: Key + Ordered + Copy + Owned> { pub readonly counts: SteadyMap<Item, Count> }

pub fn Tally.new() -> Tally<Item> { Tally { counts: SteadyMap.new() } }

pub fn Tally.count(self, item: read Item) -> Int { @counts.get(item) else 0 }

pub fn Tally.set(edit self, item: read Item, count: Int) {
  require count >= 0
  claim every other: Item {
    @count(other) == if other == item { count } else { (old self).count(other) }
  }

  claim @counts.keeps_all_but(item, old @counts)

  if count == 0 { @counts.remove(item) } else { @counts.put(item, count) }
}

// Returns each item that has a count, with that count, in no particular order.
pub fn Tally.pairs(self) -> List<(Item, Int)> {
  @counts.ids.in_use().map(id => (@counts.key_of(id), Int(@counts.value_of(id))))
}

pub fn Tally.to_bag(self) -> Bag<Item> {
  claim every item: Item { result.count(item) == @count(item) }

  // With `map` in place of this loop, a claim about the bag can't be proved for some items.
  ids = @counts.ids.in_use()
  var portions = List<Portion<Item>>()
  portions.reserve(ids.size)
  for at, id in ids {
    invariant portions.size == at and every i in 0..at {
      portions[i].item == @counts.key_of(ids[i]) and portions[i].count == @counts.value_of(ids[i])
    }

    portions.push(Portion { item: @counts.key_of(id), count: @counts.value_of(id) })
  }

  // An importer whose items are records can't be released without this step.
  proof @counts.keys_lead_back()
  Bag.of_distinct(portions)
}

// Returns how much there would be of each item that the changes name. An item can only rise to a
// level that `may_rise_to` allows, but it can always stay or fall.
pub fn Tally.after(
  self,
  changes: [(Item, Int)],
  may_rise_to: fn(Item, Int) -> Bool,
) -> List<(Item, Int)> fails CountError<Item> {
  claim fails == any item: Item { not @can_move_by(item, total_of(changes, item), may_rise_to) }
  claim if fails error {
    is_first_fault(
      error,
      item => @count(item) + total_of(changes, item),
      item => @can_move_by(item, total_of(changes, item), may_rise_to),
    )
  }

  claim if succeeds {
    (every level in result { 0 <= level.1 == @count(level.0) + total_of(changes, level.0) })
      and every item: Item {
        total_of(changes, item) == 0 or result.any(level => level.0 == item)
      }
  }

  sums = bag.totals(changes)
  var levels = List<(Item, Int)>()
  levels.reserve(sums.size)
  for at, sum in sums {
    invariant levels.size == at and every i in 0..at {
      levels[i].0 == sums[i].0
        and 0 <= levels[i].1 == @count(sums[i].0) + sums[i].1
        and @can_move_by(sums[i].0, sums[i].1, may_rise_to)
    }

    (item, total) = sum

    // The earlier items were all allowed, so this one is the first that can be at fault.
    prove every other: Item {
      if other < item { @can_move_by(other, total_of(changes, other), may_rise_to) }
    }

    level = total + @count(item)
    if level < 0 { fail :negative(item) }
    count = Int.of(level) else fail :too_large(item)
    if total > 0 and not may_rise_to(item, count) { fail :too_large(item) }
    levels.push((item, count))
  }

  levels
}

// Lets `after` raise any item as far as an Int holds.
pub fn no_limit<Item: Key + Ordered + Copy + Owned>(_item: read Item, _level: Int) -> Bool { true }

// Whether there's at least as much of every item as the bag has.
pub spec fn Tally.covers(self, needs: Bag<Item>) -> Bool {
  every portion in needs.portions() { @count(portion.item) >= portion.count }
}

// Whether the item's count would stay in range, and only rise if it may.
spec fn Tally.can_move_by(
  self,
  item: Item,
  total: Int,
  may_rise_to: fn(Item, Int) -> Bool,
) -> Bool {
  level = @count(item) + total
  0 <= level <= Int.max_value() and (total <= 0 or may_rise_to(item, level))
}

// Whether the items that are named have these levels, and the others are as they were before.
pub spec fn Tally.is_moved_to(self, levels: [(Item, Int)], before: Tally<Item>) -> Bool {
  (every level in levels { @count(level.0) == level.1 }) and every item: Item {
    @count(item) == before.count(item) or any level in levels { level.0 == item }
  }
}

// Whether a tally could have all of these levels at once.
pub spec fn are_levels<Item: Key + Ordered + Copy + Owned>(levels: [(Item, Int)]) -> Bool {
  every a in levels {
    a.1 >= 0 and every b in levels { a.0 != b.0 or a.1 == b.1 }
  }
}

// Whether the error names the first item whose level isn't allowed, and says which way it's off.
pub spec fn is_first_fault<Item: Key + Ordered + Copy + Owned>(
  error: CountError<Item>,
  level_of: fn(Item) -> Int,
  is_allowed: fn(Item) -> Bool,
) -> Bool {
  (named, is_right_way) = match error {
    :negative(item) => (item, level_of(item) < 0)
    :too_large(item) => (item, level_of(item) > 0)
  }

  is_right_way and not is_allowed(named) and every item: Item {
    if item < named { is_allowed(item) }
  }
}
