// So much of each item, and how each entry of a catalog stands against that.

import ./bag { Bag }
import ./catalog { Catalog }
import ./ids { Id }
import ./standings { Standings, vacant }
import ./tally { Tally }

pub type Supply<Item: Key + Ordered + Copy + Owned> {
  pub readonly levels: Tally<Item>,
  pub readonly standings: Standings,
}

// The keys of the entries that a change moved to the other side: now covered, or no longer.
pub data Moves<Item: Key + Ordered + Copy + Owned> {
  gained: List<Bag<Item>> = [],
  lost: List<Bag<Item>> = [],
}

pub fn Supply.new(near_limit: Size) -> Supply<Item> {
  Supply { levels: Tally.new(), standings: Standings.new(near_limit) }
}

// Judges an entry that has just been added to the catalog.
pub fn Supply.add_entry(edit self, id: Id, needs: Bag<Item>) {
  require 0 <= id <= @standings.items_short.size
  claim @keeps_all_but(id, old self) and @standings.items_short[id] == count_short(needs, @levels)

  @standings.add(id, needs.portions().count(portion => @levels.count(portion.item) < portion.count))
}

pub fn Supply.remove_entry(edit self, id: Id) {
  require 0 <= id < @standings.items_short.size
  claim @keeps_all_but(id, old self) and @standings.items_short[id] == vacant

  @standings.remove(id)
}

// Whether there's an entry with this key, and it's covered.
pub fn Supply.covers_entry<Item: Key + Ordered + Copy + Owned, V: Owned>(
  self,
  needs: Bag<Item>,
  catalog: Catalog<Item, V>,
) -> Bool {
  proved require @is_up_to_date(catalog)

  catalog.id_of(needs) is some(id) and @standings.items_short[id] == 0
}

// Sets the levels of some items, as one change.
pub fn Supply.move_to<Item: Key + Ordered + Copy + Owned, V: Owned>(
  edit self,
  levels: [(Item, Int)],
  catalog: Catalog<Item, V>,
) -> Moves<Item> {
  proved require @is_up_to_date(catalog) and tally.are_levels(levels)
  claim @is_up_to_date(catalog) and @standings.near_limit == old @standings.near_limit
  claim @levels.is_moved_to(levels, old @levels)
  claim result.is_net_difference(old @levels, @levels, catalog)

  // Each item moves once, and the falls come first. An entry that a fall rules out thus stays out,
  // and one that a rise allows stays allowed, so nothing that's reported has to be taken back.
  var moves = Moves<Item> {}
  for at, level in levels {
    invariant moves.is_net_difference(old @levels, @levels, catalog)
    invariant every i in 0..at { @levels.count(levels[i].0) <= levels[i].1 }
    invariant every item: Item {
      @levels.count(item) == (old @levels).count(item)
        or (@levels.count(item) < (old @levels).count(item)
          and any i in 0..at { levels[i].0 == item and levels[i].1 == @levels.count(item) })
    }

    spec previous = @levels
    if level.1 < @levels.count(level.0) { @set_level(level.0, level.1, catalog, edit moves) }
    prove every needs: Bag<Item> {
      if @levels.covers(needs) { previous.covers(needs) }
    }
  }

  spec lowest = @levels
  for at, level in levels {
    // What's been reported is right at each point, as it was during the falls.
    invariant moves.is_net_difference(old @levels, @levels, catalog)

    // The items so far have reached their levels.
    invariant every i in 0..at { @levels.count(levels[i].0) == levels[i].1 }
    invariant every item: Item {
      @levels.count(item) == lowest.count(item)
        or (@levels.count(item) > lowest.count(item)
          and any i in 0..at { levels[i].0 == item and levels[i].1 == @levels.count(item) })
    }

    spec previous = @levels
    if level.1 > @levels.count(level.0) { @set_level(level.0, level.1, catalog, edit moves) }

    // A rise rules no entry out.
    prove every needs: Bag<Item> {
      if previous.covers(needs) { @levels.covers(needs) }
    }

    prove every needs: Bag<Item> {
      if @levels.covers(needs) and (old @levels).covers(needs) { previous.covers(needs) }
    }
  }

  moves
}

// Sets the level of one item, and updates the entries whose threshold that crosses.
fn Supply.set_level<Item: Key + Ordered + Copy + Owned, V: Owned>(
  edit self,
  item: read Item,
  level: Int,
  catalog: Catalog<Item, V>,
  edit moves: Moves<Item>,
) {
  proved require @is_up_to_date(catalog) and level >= 0
  claim every other: Item {
    @levels.count(other) == if other == item { level } else { (old @levels).count(other) }
  }

  claim @is_up_to_date(catalog) and @standings.near_limit == old @standings.near_limit
  claim every needs: Bag<Item> {
    moves.gained.count_of(needs)
      == (old moves).gained.count_of(needs) + Int(is_gained(needs, old @levels, @levels, catalog))
  }

  claim every needs: Bag<Item> {
    moves.lost.count_of(needs)
      == (old moves).lost.count_of(needs) + Int(is_gained(needs, @levels, old @levels, catalog))
  }

  before = @levels.count(item)
  @levels.set(item, level)

  is_rise = level > before
  crossed = catalog.thresholds.between(item, min(before, level), max(before, level))

  // Those are the entries whose count changes, each listed once, and it changes by one.
  prove every j in 0..crossed.size {
    every i in 0..j { crossed[i] != crossed[j] }
  }

  prove every id in crossed {
    catalog.has_id(id) and min(before, level) < catalog.key_of(id).count(item) <= max(before, level)
  }

  prove every id: Id {
    if catalog.has_id(id)
        and min(before, level) < catalog.key_of(id).count(item) <= max(before, level) {
      crossed.has(id)
    }
  } by {
    prove not catalog.has_id(id)
      or catalog.key_of(id).count(item) == 0
      or catalog.thresholds.has(item, catalog.key_of(id).count(item), id)
  }

  prove every id: Id {
    if catalog.has_id(id) {
      count_short(catalog.key_of(id), @levels)
        == old @standings.items_short[id]
          + if not crossed.has(id) { 0 } else if is_rise { -1 } else { 1 }
    }
  } by {
    one_item_changes(catalog.key_of(id), old @levels, @levels, item)
  }

  // In a large map, each of these reads misses the cache. Made together, their waits overlap.
  were_short = crossed.map(id => @standings.items_short[id])
  for at, id in crossed {
    invariant @standings.items_short.size == catalog.id_limit()
      and @standings.near_limit == old @standings.near_limit
    invariant every other in 0..catalog.id_limit() {
      @standings.items_short[other]
        == if crossed[at..].has(other) or not catalog.has_id(other) {
          (old @standings.items_short)[other]
        } else {
          count_short(catalog.key_of(other), @levels)
        }
    }

    invariant every needs: Bag<Item> {
      moves.gained.count_of(needs)
        == (old moves).gained.count_of(needs) + Int(
          catalog.id_of(needs) is some(found)
            and crossed[..at].has(found)
            and count_short(needs, @levels) == 0
        )
    }

    invariant every needs: Bag<Item> {
      moves.lost.count_of(needs)
        == (old moves).lost.count_of(needs) + Int(
          catalog.id_of(needs) is some(found)
            and crossed[..at].has(found)
            and count_short(needs, old @levels) == 0
        )
    }

    was_short = were_short[at]
    short = if is_rise { was_short - 1 } else { was_short + 1 }
    @standings.set(id, short)
    if short == 0 { moves.gained.push(catalog.key_of(id)) }

    if was_short == 0 { moves.lost.push(catalog.key_of(id)) }
  }

  // The invariants speak of counts and ids, and the claims of what's covered.
  prove every needs: Bag<Item> { @levels.covers(needs) == (count_short(needs, @levels) == 0) }
  prove every needs: Bag<Item> {
    (old @levels).covers(needs) == (count_short(needs, old @levels) == 0)
  }

  prove every needs: Bag<Item> {
    if catalog.id_of(needs) is some(found) {
      crossed.has(found) == (count_short(needs, @levels) != count_short(needs, old @levels))
    }
  }
}

// Whether every entry's count of the items that it's short of is right.
pub spec fn Supply.is_up_to_date<Item: Key + Ordered + Copy + Owned, V: Owned>(
  self,
  catalog: Catalog<Item, V>,
) -> Bool {
  @standings.items_short.size == catalog.id_limit() and every id in 0..catalog.id_limit() {
    @standings.items_short[id]
      == if catalog.has_id(id) { count_short(catalog.key_of(id), @levels) } else { vacant }
  }
}

// Whether there's a count for this id, and all else is as it was before.
spec fn Supply.keeps_all_but(self, id: Id, before: Supply<Item>) -> Bool {
  (counts, counts_before) = (@standings.items_short, before.standings.items_short)
  identical(@levels, before.levels)
    and @standings.near_limit == before.standings.near_limit
    and counts.size == max(id + 1, counts_before.size)
    and every other in 0..counts_before.size {
      other == id or counts[other] == counts_before[other]
    }
}

// Whether each entry that changed sides is listed once, on its new side, and nothing else is.
pub spec fn Moves.is_net_difference<Item: Key + Ordered + Copy + Owned, V: Owned>(
  self,
  before: Tally<Item>,
  after: Tally<Item>,
  catalog: Catalog<Item, V>,
) -> Bool {
  (every needs: Bag<Item> {
    @gained.count_of(needs) == Int(is_gained(needs, before, after, catalog))
  })
    and every needs: Bag<Item> {
      @lost.count_of(needs) == Int(is_gained(needs, after, before, catalog))
    }
}

// Whether there's an entry with this key, which `to` covers and `from` doesn't.
spec fn is_gained<Item: Key + Ordered + Copy + Owned, V: Owned>(
  needs: Bag<Item>,
  from: Tally<Item>,
  to: Tally<Item>,
  catalog: Catalog<Item, V>,
) -> Bool {
  catalog.entries.has(needs) and to.covers(needs) and not from.covers(needs)
}

// How many different items of the bag a stock has too few of.
pub spec fn count_short<Item: Key + Ordered + Copy + Owned>(
  needs: Bag<Item>,
  stock: Tally<Item>,
) -> Int {
  needs.portions().count(portion => stock.count(portion.item) < portion.count)
}

// A change to one item only matters to a bag through the threshold for that item.
proof fn one_item_changes<Item: Key + Ordered + Copy + Owned>(
  needs: Bag<Item>,
  before: Tally<Item>,
  after: Tally<Item>,
  item: Item,
) {
  require every other: Item { other == item or before.count(other) == after.count(other) }

  claim count_short(needs, after) - Int(after.count(item) < needs.count(item))
    == count_short(needs, before) - Int(before.count(item) < needs.count(item))
}
