// The entries of a map, and the indexes of them that don't depend on the stock.

import ./bag { Bag }
import ./ids { Id, Ids }
import ./thresholds { Thresholds }

pub type Catalog<Item: Key + Ordered + Copy + Owned, V: Owned> {
  pub readonly entries: Map<Bag<Item>, V>,
  pub readonly ids: Ids,  // Every index knows an entry by its id.
  pub readonly thresholds: Thresholds<Item>,
}
  claim @ids.size == @entries.size
  // There's a threshold for each quantity in each key, and no others.
  claim every item: Item, amount: Int, id: Id {
    @thresholds.has(item, amount, id)
      == (@ids.has(id) and amount > 0 and @entries.key_at(@ids.positions[id]).count(item) == amount)
  }

// What `put` did: it added an entry with this id, or replaced this value.
pub type Stored<V> = added(Id) | replaced(V)

pub fn Catalog.new() -> Catalog<Item, V> {
  Catalog { entries: Map(), ids: Ids.new(), thresholds: Thresholds.new() }
}

pub fn Catalog.get(self, needs: Bag<Item>) -> edit V? { @entries.get(needs) }

pub fn Catalog.at(self, needs: Bag<Item>) -> edit V {
  require @entries.has(needs)

  @entries[needs]
}

pub fn Catalog.id_of(self, needs: Bag<Item>) -> Id? {
  @ids.by_position[try @entries.position(needs)]
}

pub fn Catalog.key_of(self, id: Id) -> read Bag<Item> {
  proved require @ids.has(id)

  @entries.key_at(@ids.positions[id])
}

// Whether some entry's key has exactly this amount of the item. It reads none of the keys.
pub fn Catalog.has_key_with(self, item: read Item, amount: Int) -> Bool {
  claim if amount > 0 {
    result == any needs: Bag<Item> { @entries.has(needs) and needs.count(item) == amount }
  }

  prove every needs: Bag<Item> {
    if @id_of(needs) is some(id) and needs.count(item) == amount and amount > 0 {
      @thresholds.has(item, amount, id)
    }
  }

  @thresholds.has_amount(item, amount)
}

// Returns the key of each entry on one of the live lists.
pub fn Catalog.keys_of(self, listed: Set<Id>) -> List<Bag<Item>> {
  proved require every id in listed { @ids.has(id) }
  claim every needs: Bag<Item> {
    result.has(needs) == (@id_of(needs) is some(id) and listed.has(id))
  }

  claim are_distinct(result)

  // An importer's release can't prove what `key_of` requires from inside a closure.
  listed.map(id => @entries.key_at(@ids.positions[id]))
}

pub fn Catalog.put(edit self, needs: Bag<Item>, take value: V) -> Stored<V> {
  if @entries.put(needs, value) is some(replaced) { return :replaced(replaced) }
  id = @ids.push()
  @thresholds.add(id, needs)
  :added(id)
}

// Removes an entry, and returns its id and its value.
pub fn Catalog.remove(edit self, needs: Bag<Item>) -> (Id, V)? {
  // The last entry moves into the gap. It keeps its id, so the indexes aren't affected by that.
  id = @ids.swap_remove(try @entries.position(needs))
  @thresholds.remove(id, needs)
  (id, @entries.swap_remove(needs) else never)
}

pub spec fn are_distinct<T: Equal + Exact>(xs: [T]) -> Bool {
  every j in 0..xs.size {
    every i in 0..j { xs[i] != xs[j] }
  }
}
