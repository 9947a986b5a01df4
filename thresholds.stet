// For each item, the entries that need it, in order of the amount that they need.

import sorted { SortedMap }
import ./bag { Bag }
import ./ids { Id }
import ./steady_map { SteadyMap }

// One item's thresholds. Each key, or rung, is an amount and an entry that needs it. An item that
// no entry needs has no ladder.
type Ladder = SortedMap<(Int, Id), ()>

pub type Thresholds<Item: Key + Ordered + Copy + Owned> { ladders: SteadyMap<Item, Ladder> }
  claim every item: Item {
    if @ladders.get(item) is some(ladder) { ladder.is_valid() }
  }

// Whether the entry is recorded as needing this amount of the item.
pub spec fn Thresholds.has(self, item: Item, amount: Int, id: Id) -> Bool {
  @ladders.get(item) is some(ladder) and ladder.has((amount, id))
}

pub fn Thresholds.new() -> Thresholds<Item> {
  claim every item: Item, amount: Int, id: Id { not result.has(item, amount, id) }

  Thresholds { ladders: SteadyMap.new() }
}

// Records each quantity that an entry needs.
pub fn Thresholds.add(edit self, id: Id, needs: Bag<Item>) {
  claim every item: Item, amount: Int, other: Id {
    @has(item, amount, other)
      == ((old self).has(item, amount, other)
        or (other == id and amount > 0 and needs.count(item) == amount))
  }

  for at, portion in needs.portions() {
    invariant every item: Item, amount: Int, other: Id {
      @has(item, amount, other)
        == ((old self).has(item, amount, other)
          or (other == id and any i in 0..at {
            needs.portions()[i].item == item and needs.portions()[i].count == amount
          }))
    }

    @add_rung(portion.item, portion.count, id)
  }
}

fn Thresholds.add_rung(edit self, item: read Item, amount: Int, id: Id) {
  claim every i: Item, a: Int, other: Id {
    @has(i, a, other)
      == ((old self).has(i, a, other) or (i == item and a == amount and other == id))
  }

  if edit @ladders.get(item) is some(ladder) {
    _ = ladder.put((amount, id), ())
  } else {
    var ladder = Ladder.new()
    _ = ladder.put((amount, id), ())
    @ladders.put(item, ladder)
  }
}

// Undoes an `add` that had the same arguments.
pub fn Thresholds.remove(edit self, id: Id, needs: Bag<Item>) {
  proved require every portion in needs.portions() { @has(portion.item, portion.count, id) }
  claim every item: Item, amount: Int, other: Id {
    @has(item, amount, other)
      == ((old self).has(item, amount, other)
        and not (other == id and amount > 0 and needs.count(item) == amount))
  }

  for at, portion in needs.portions() {
    invariant every item: Item, amount: Int, other: Id {
      @has(item, amount, other)
        == ((old self).has(item, amount, other)
          and not (other == id and any i in 0..at {
            needs.portions()[i].item == item and needs.portions()[i].count == amount
          }))
    }

    @remove_rung(portion.item, portion.count, id)
  }
}

fn Thresholds.remove_rung(edit self, item: read Item, amount: Int, id: Id) {
  proved require @has(item, amount, id)
  claim every i: Item, a: Int, other: Id {
    @has(i, a, other)
      == ((old self).has(i, a, other) and not (i == item and a == amount and other == id))
  }

  edit ladder = @ladders.get(item) else never
  _ = ladder.remove((amount, id))
  if ladder.is_empty() { @ladders.remove(item) }
}

// Whether any entry needs exactly this amount of the item. That's one search, however many do.
pub fn Thresholds.has_amount(self, item: read Item, amount: Int) -> Bool {
  claim result == any id: Id { @has(item, amount, id) }

  ladder = @ladders.get(item) else return false
  rest = ladder.iter().at_least((amount, Int.min_value()))
  tied = rest.at_most((amount, Int.max_value()))
  prove every rung in tied.entries() { rung.key.0 == amount and @has(item, amount, rung.key.1) }

  tied.any((_, _) => true)
}

// Returns the entries for which `high` of the item is enough and `low` isn't. It doesn't look at
// any others.
pub fn Thresholds.between(self, item: read Item, low: Int, high: Int) -> List<Id> {
  claim every id in result {
    any amount: Int { low < amount <= high and @has(item, amount, id) }
  }

  claim every amount: Int, id: Id {
    if low < amount <= high and @has(item, amount, id) {
      any found in result { found == id }
    }
  }

  claim if every a: Int, b: Int, id: Id {
    if @has(item, a, id) and @has(item, b, id) { a == b }
  } {
    every j in 0..result.size {
      every i in 0..j { result[i] != result[j] }
    }
  }

  ladder = @ladders.get(item) else return []
  last_id = Int.max_value()  // So a bound comes after every rung that has its amount.
  crossed = ladder.iter().greater_than((low, last_id)).at_most((high, last_id))
  spec rungs = crossed.entries()
  prove every rung in rungs {
    low < rung.key.0 <= high and @has(item, rung.key.0, rung.key.1)
  }

  prove every amount: Int, id: Id {
    if low < amount <= high and @has(item, amount, id) {
      any rung in rungs { rung.key.0 == amount and rung.key.1 == id }
    }
  }

  proof crossed.is_ascending_when_valid()
  prove every j in 0..rungs.size {
    every i in 0..j { rungs[i].key != rungs[j].key }
  }

  ids = crossed.map((rung, _) => rung.1)
  prove every i in 0..ids.size { ids[i] == rungs[i].key.1 }
  ids
}
