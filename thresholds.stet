// For each item, the entries that need it, in order of the amount that they need.

import sorted { SortedMap }
import ./bag { Bag }

// An entry's number, which is its position in the map.
pub type Id = Size

// Each key is an amount and an entry that needs it. An item that no entry needs has no ladder.
type Ladder = SortedMap<(Int, Int), ()>

pub type Thresholds<Item: Key + Ordered + Copy + Owned> { ladders: Map<Item, Ladder> }

pub fn Thresholds.new() -> Thresholds<Item> { Thresholds { ladders: Map() } }

// Records each quantity that an entry needs.
pub fn Thresholds.add(edit self, id: Id, needs: Bag<Item>) {
  for portion in needs.portions() {
    edit ladder = @ladders.get_or_insert(portion.item, SortedMap.new())
    _ = ladder.put((portion.count, id), ())
  }
}

// Undoes an `add` that had the same arguments.
pub fn Thresholds.remove(edit self, id: Id, needs: Bag<Item>) {
  for portion in needs.portions() {
    edit ladder = @ladders[portion.item]
    _ = ladder.remove((portion.count, id))
    if ladder.is_empty() { @ladders.swap_remove(portion.item) }
  }
}

// Returns the entries for which `high` of the item is enough and `low` isn't. It doesn't look at
// any others.
pub fn Thresholds.between(self, item: read Item, low: Int, high: Int) -> List<Id> {
  ladder = @ladders.get(item) else return []
  last_id = Int.max_value()
  ladder.iter().greater_than((low, last_id)).at_most((high, last_id)).map((rung, _) => Id(rung.1))
}
