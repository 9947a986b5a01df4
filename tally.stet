// A count for each item, which unlike a bag's can be changed.

import ./bag { Bag, Count, CountError, Portion, total_of }
import ./capacities { Capacities }

// An item whose count is zero takes no room.
pub type Tally<Item: Key + Ordered + Copy + Owned> { pub readonly counts: Map<Item, Count> }

pub fn Tally.new() -> Tally<Item> { Tally { counts: Map() } }

pub fn Tally.count(self, item: read Item) -> Int { @counts.get(item) else 0 }

pub fn Tally.set(edit self, item: read Item, count: Int) {
  require count >= 0
  claim every other: Item {
    @count(other) == if other == item { count } else { (old self).count(other) }
  }

  if count == 0 { @counts.swap_remove(item) } else { @counts.set(item, count) }
}

pub fn Tally.to_bag(self) -> Bag<Item> {
  claim every item: Item { result.count(item) == @count(item) }

  Bag.of_distinct(@counts.map((item, count) => Portion { item, count }))
}

// Whether the bag has the same count of every item. The work is bounded by the size of the bag,
// since the search of the tally stops at the first item that the bag doesn't have.
pub fn Tally.matches(self, items: Bag<Item>) -> Bool {
  claim result == every item: Item { items.count(item) == @count(item) }

  items.portions().all(portion => @count(portion.item) == portion.count)
    and @counts.all((item, _) => items.count(item) > 0)
}

// Whether `added` is just what there's too little of to cover `needs`.
pub fn Tally.lacks_exactly(self, added: Bag<Item>, needs: Bag<Item>) -> Bool {
  claim result == @is_short_by(added, needs)

  added.portions().all(portion => needs.count(portion.item) - @count(portion.item) == portion.count)
    and needs.portions()
      .all(portion => portion.count - @count(portion.item) <= added.count(portion.item))
}

// Returns how much there would be of each item that the changes name. None may rise above its
// capacity, but one that's already above it may stay or fall.
pub fn Tally.after(
  self,
  changes: [(Item, Int)],
  capacities: Capacities<Item> = Capacities.new(),
) -> List<(Item, Int)> fails CountError<Item> {
  claim fails == any item: Item {
    not 0 <= @count(item) + total_of(changes, item) <= capacities.ceiling(item, @count(item))
  }

  claim if fails error {
    is_first_fault(
      error,
      item => @count(item) + total_of(changes, item),
      item => capacities.ceiling(item, @count(item)),
    )
  }

  claim if succeeds {
    (every level in result { 0 <= level.1 == @count(level.0) + total_of(changes, level.0) })
      and every item: Item {
        total_of(changes, item) == 0 or result.any(level => level.0 == item)
      }
  }

  sums = bag.totals(changes)
  var levels = List<(Item, Int)>()
  levels.reserve(sums.size)
  for at, sum in sums {
    invariant levels.size == at and every i in 0..at {
      levels[i].0 == sums[i].0
        and 0 <= levels[i].1 == @count(sums[i].0) + sums[i].1
        and levels[i].1 <= capacities.ceiling(sums[i].0, @count(sums[i].0))
    }

    (item, total) = sum

    // The earlier items were all in range, so this one is the first that can be at fault.
    prove every other: Item {
      if other < item {
        0 <= @count(other) + total_of(changes, other) <= capacities.ceiling(other, @count(other))
      }
    }

    level = total + @count(item)
    if level < 0 { fail :negative(item) }
    count = Int.of(level) else fail :too_large(item)
    if total > 0 and not capacities.has_room_for(item, count) { fail :too_large(item) }
    levels.push((item, count))
  }

  levels
}

// Whether there's at least as much of every item as the bag has.
pub spec fn Tally.covers(self, needs: Bag<Item>) -> Bool {
  every portion in needs.portions() { @count(portion.item) >= portion.count }
}

// Whether `lacks` has just as much of each item as it would take to cover `needs`.
pub spec fn Tally.is_short_by(self, lacks: Bag<Item>, needs: Bag<Item>) -> Bool {
  every item: Item {
    lacks.count(item) == max(needs.count(item) - @count(item), 0)
  }
}

// Whether the items that are named have these levels, and the others are as they were before.
pub spec fn Tally.is_moved_to(self, levels: [(Item, Int)], before: Tally<Item>) -> Bool {
  (every level in levels { @count(level.0) == level.1 }) and every item: Item {
    @count(item) == before.count(item) or any level in levels { level.0 == item }
  }
}

// Whether a tally could have all of these levels at once.
pub spec fn are_levels<Item: Key + Ordered + Copy + Owned>(levels: [(Item, Int)]) -> Bool {
  every a in levels {
    a.1 >= 0 and every b in levels { a.0 != b.0 or a.1 == b.1 }
  }
}

// Whether the error names the first item whose level is out of range, and says which way.
pub spec fn is_first_fault<Item: Key + Ordered + Copy + Owned>(
  error: CountError<Item>,
  level_of: fn(Item) -> Int,
  ceiling_of: fn(Item) -> Int,
) -> Bool {
  (named, is_out_of_range) = match error {
    :negative(item) => (item, level_of(item) < 0)
    :too_large(item) => (item, level_of(item) > ceiling_of(item))
  }

  is_out_of_range and every item: Item {
    if item < named { 0 <= level_of(item) <= ceiling_of(item) }
  }
}
