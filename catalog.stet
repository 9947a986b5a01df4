// The entries of a map, and the indexes of them that don't depend on the stock.

import ./bag { Bag }
import ./ids { Id }
import ./lists { are_distinct }
import ./steady_map { SteadyMap, Stored }
import ./thresholds { Thresholds }

pub type Catalog<Item: Key + Ordered + Copy + Owned, V: Owned> {
  pub readonly entries: SteadyMap<Bag<Item>, V>,  // Every index knows an entry by its id here.
  pub readonly thresholds: Thresholds<Item>,
}
  // There's a threshold for each quantity in each key, and no others.
  claim every item: Item, amount: Int, id: Id {
    @thresholds.has(item, amount, id)
      == (@has_id(id) and amount > 0 and @entries.key_of(id).count(item) == amount)
  }

pub fn Catalog.new() -> Catalog<Item, V> {
  Catalog { entries: SteadyMap.new(), thresholds: Thresholds.new() }
}

pub fn Catalog.get(self, needs: Bag<Item>) -> edit V? { @entries.get(needs) }

pub fn Catalog.at(self, needs: Bag<Item>) -> edit V {
  require @entries.has(needs)

  @entries.get(needs) else never
}

// Whether an entry has this id.
pub spec fn Catalog.has_id(self, id: Id) -> Bool { @entries.ids.has(id) }

// A list that's indexed by id is this long.
pub spec fn Catalog.id_limit(self) -> Int { @entries.ids.limit() }

pub fn Catalog.id_of(self, needs: Bag<Item>) -> Id? { @entries.id_of(needs) }

pub fn Catalog.key_of(self, id: Id) -> read Bag<Item> {
  proved require @has_id(id)

  @entries.key_of(id)
}

// Whether some entry's key has exactly this amount of the item. It reads none of the keys.
pub fn Catalog.has_key_with(self, item: read Item, amount: Int) -> Bool {
  claim if amount > 0 {
    result == any needs: Bag<Item> { @entries.has(needs) and needs.count(item) == amount }
  }

  prove every needs: Bag<Item> {
    if @id_of(needs) is some(id) and needs.count(item) == amount and amount > 0 {
      @thresholds.has(item, amount, id)
    }
  }

  @thresholds.has_amount(item, amount)
}

// Returns the key of each entry on one of the live lists.
pub fn Catalog.keys_of(self, listed: Set<Id>) -> List<Bag<Item>> {
  proved require every id in listed { @has_id(id) }
  claim every needs: Bag<Item> {
    result.has(needs) == (@id_of(needs) is some(id) and listed.has(id))
  }

  claim are_distinct(result)

  // With `map` in place of this loop, or with `@key_of` and what that requires, an importer's own
  // claim about these lists can't be proved.
  ids = listed.keys()
  var keys = List<Bag<Item>>()
  keys.reserve(ids.size)
  for at, id in ids {
    invariant keys.size == at and every i in 0..at { keys[i] == @key_of(ids[i]) }

    keys.push(@entries.key_of(id))
  }

  keys
}

pub fn Catalog.put(edit self, needs: Bag<Item>, take value: V) -> Stored<V> {
  stored = @entries.put(needs, value)
  if stored is :added(id) { @thresholds.add(id, needs) }
  stored
}

// Removes an entry, and returns its id and its value.
pub fn Catalog.remove(edit self, needs: Bag<Item>) -> (Id, V)? {
  (id, value) = try @entries.remove(needs)
  @thresholds.remove(id, needs)
  (id, value)
}
