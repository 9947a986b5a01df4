// Rules about several calls, and the item types that every claim is proved for. This file is only
// here for its proofs, and can't be imported.

// This covers the modules that are imported below. It can't go in ingredients.stet, since an
// importer's release would then have to prove those guards again, and it rejects some of them.
must only panic explicitly

import ./bag { Bag, total_of }
import ./ingredients { IngredientMap }
import ./lists { are_distinct }

// Two bags are the same key exactly when they have the same count of every item.
pub proof fn only_counts_matter<Item: Key + Ordered + Copy + Owned>(a: Bag<Item>, b: Bag<Item>) {
  claim (a == b) == every item: Item { a.count(item) == b.count(item) }

  if every item: Item { a.count(item) == b.count(item) } {
    prove every portion in a.portions() {
      b.count(portion.item) == portion.count and b.portions().has(portion)
    }

    prove every portion in b.portions() {
      a.count(portion.item) == portion.count and a.portions().has(portion)
    }

    same_members_sorted(a.portions(), b.portions(), (x, y) => x.item < y.item)
  }
}

// The same pairs make the same key, in whatever order they're listed.
pub proof fn order_is_ignored<Item: Key + Ordered + Copy + Owned>(
  a: [(Item, Int)],
  b: [(Item, Int)],
) {
  require is_permutation(a, b)

  claim if Bag.of(a) returns first { Bag.of(b) == first }

  if Bag.of(a) returns first { only_counts_matter(first, Bag.of(b)) }
}

// Adding an entry's shortfall is never refused, and makes the entry possible. If it wasn't before,
// the report says so.
pub fn add_shortfall<Item: Key + Ordered + Copy + Owned>(
  edit map: IngredientMap<Item, Int>,
  needs: Bag<Item>,
) -> Bool {
  require map.has(needs)
  claim succeeds and result

  was_possible = map.is_possible(needs)
  report = map.add_stock(map.shortfall(needs))
  map.possible().has(needs) and report.now_possible.has(needs) != was_possible
}

// The same goes for what any near miss is said to lack.
pub fn add_what_is_lacking<Item: Key + Ordered + Copy + Owned>(
  edit map: IngredientMap<Item, Int>,
  pick: Size,
) -> Bool {
  claim succeeds and result

  misses = map.near_misses()
  miss = misses.get(pick) else return true
  prove map.has(miss.needs) and not map.covers(miss.needs)
  report = map.add_stock(miss.lacks)
  report.now_possible.has(miss.needs) and map.is_possible(miss.needs)
}

// Nobody is sent to get more than they need: an addition leaves an entry possible exactly when
// it has at least that entry's shortfall in it.
pub fn add_anything<Item: Key + Ordered + Copy + Owned>(
  edit map: IngredientMap<Item, Int>,
  needs: Bag<Item>,
  added: Bag<Item>,
) {
  claim if succeeds and map.has(needs) {
    map.is_possible(needs)
      == every item: Item { added.count(item) >= (old map).shortfall(needs).count(item) }
  }

  _ = map.add_stock(added)
}

// Nobody starts on something that they can't finish: a listed entry's key can be taken from the
// stock. Nor is anything kept from them: an entry whose key can be taken is listed.
pub fn take_listed<Item: Key + Ordered + Copy + Owned>(
  edit map: IngredientMap<Item, Int>,
  needs: Bag<Item>,
) {
  claim (old map).possible().has(needs) == (succeeds and map.has(needs))

  _ = map.take_stock(needs)
}

// Each time that a bag is taken from the stock, that's enough for it one time fewer. So it can be
// taken as many times as the map says, and the next try is refused.
pub fn take_once<Item: Key + Ordered + Copy + Owned>(
  edit map: IngredientMap<Item, Int>,
  needs: Bag<Item>,
) {
  claim match (old map).times(needs) {
    :unlimited => succeeds and map.times(needs) is :unlimited
    :up_to(0) => fails
    :up_to(times) => succeeds and map.times(needs) is :up_to(left) and left == times - 1
  }

  _ = map.take_stock(needs)
}

// Adding the shopping list is never refused, and leaves nothing to buy. Nothing less would: an
// addition empties the list exactly when it has at least that list in it.
pub fn shop<Item: Key + Ordered + Copy + Owned>(
  edit map: IngredientMap<Item, Int>,
  added: Bag<Item>,
) {
  claim if added == (old map).shopping_list() { succeeds }
  claim if succeeds {
    map.shopping_list().is_empty()
      == every item: Item { added.count(item) >= (old map).shopping_list().count(item) }
  }

  _ = map.add_stock(added)
}

// The shopping can be put away one item at a time, in any order, whatever the capacities.
pub fn unpack_shopping<Item: Key + Ordered + Copy + Owned>(
  edit map: IngredientMap<Item, Int>,
  order: [Item],
) {
  claim if are_distinct(order) {
    succeeds and every item in order { map.shopping_list().count(item) == 0 }
  }

  list = map.shopping_list()
  for at, item in order {
    invariant every other: Item { map.demand(other) == (old map).demand(other) }
    invariant if are_distinct(order) {
      every other: Item {
        map.in_stock(other)
          == (old map).in_stock(other) + if order[..at].has(other) { list.count(other) } else { 0 }
      }
    }

    _ = map.adjust(item, list.count(item))
  }
}

// So can an entry's shortfall.
pub fn unpack_shortfall<Item: Key + Ordered + Copy + Owned>(
  edit map: IngredientMap<Item, Int>,
  needs: Bag<Item>,
  order: [Item],
) {
  require map.has(needs)
  claim if are_distinct(order) {
    succeeds and every item in order { map.shortfall(needs).count(item) == 0 }
  }

  lacks = map.shortfall(needs)
  for at, item in order {
    invariant map.has(needs)
    invariant if are_distinct(order) {
      every other: Item {
        map.in_stock(other)
          == (old map).in_stock(other) + if order[..at].has(other) { lacks.count(other) } else { 0 }
      }
    }

    _ = map.adjust(item, lacks.count(item))
  }
}

// However the whole plan is split up and put in order, it can all be made exactly when there's
// nothing to buy.
pub fn make_whole_plan<Item: Key + Ordered + Copy + Owned>(
  edit map: IngredientMap<Item, Int>,
  turns: [(Bag<Item>, Int)],
) {
  spec is_whole_plan = (every turn in turns { (old map).has(turn.0) and turn.1 >= 0 })
    and every needs: Bag<Item> { total_of(turns, needs) == (old map).planned_count(needs) }

  claim if is_whole_plan { succeeds == (old map).shopping_list().is_empty() }
  claim if is_whole_plan and succeeds {
    every needs: Bag<Item> { map.planned_count(needs) == 0 }
  }

  for at, turn in turns {
    invariant every needs: Bag<Item> { map.has(needs) == (old map).has(needs) }
    invariant every needs: Bag<Item> {
      map.planned_count(needs) == (old map).planned_count(needs) - total_of(turns[..at], needs)
    }

    invariant every item: Item {
      map.in_stock(item) - map.demand(item) == (old map).in_stock(item) - (old map).demand(item)
    }

    prove if is_whole_plan { turn.1 <= map.planned_count(turn.0) }
    _ = map.make(turn.0, turn.1)
  }

  prove if is_whole_plan {
    every needs: Bag<Item> { map.planned_count(needs) == 0 }
  }

  prove if is_whole_plan {
    every item: Item { map.demand(item) == 0 }
  }

  prove if is_whole_plan {
    every item: Item { (old map).demand(item) <= (old map).in_stock(item) }
  }
}

// Making a planned entry changes neither the shopping list nor the spare stock.
pub fn make_planned<Item: Key + Ordered + Copy + Owned>(
  edit map: IngredientMap<Item, Int>,
  needs: Bag<Item>,
  times: Int,
) {
  claim every item: Item {
    map.shopping_list().count(item) == (old map).shopping_list().count(item)
      and map.spare(item) == (old map).spare(item)
  }

  _ = map.make(needs, times)
}

// Nobody who takes an extra leaves the plan short. Nor is one kept from them: an entry that can be
// taken without adding to the shopping list is listed.
pub fn take_extra<Item: Key + Ordered + Copy + Owned>(
  edit map: IngredientMap<Item, Int>,
  needs: Bag<Item>,
) {
  claim (old map).extras().has(needs)
    == (succeeds and map.has(needs) and every item: Item {
      map.shopping_list().count(item) == (old map).shopping_list().count(item)
    })

  _ = map.take_stock(needs)
  prove every item: Item {
    (map.shopping_list().count(item) == (old map).shopping_list().count(item))
      == (needs.count(item) <= (old map).spare(item))
  }
}

// No slip overfills a bin: an item only rises above its capacity to the very amount that the plan
// or an entry needs.
pub fn overfill<Item: Key + Ordered + Copy + Owned>(
  edit map: IngredientMap<Item, Int>,
  changes: [(Item, Int)],
  item: Item,
) {
  claim if map.capacity(item) is some(capacity)
      and map.in_stock(item) > max(capacity, (old map).in_stock(item)) {
    map.in_stock(item) == (old map).demand(item)
      or any needs: Bag<Item> { map.has(needs) and map.in_stock(item) == needs.count(item) }
  }

  _ = map.apply(changes)
}

// A capacity never gets in the way of a batch that raises no item that has one. That's refused
// only if an item would go out of an Int's range, so things can always be taken out.
pub fn raise_only_unlimited<Item: Key + Ordered + Copy + Owned>(
  edit map: IngredientMap<Item, Int>,
  changes: [(Item, Int)],
) {
  claim if every item: Item {
    total_of(changes, item) <= 0 or (old map).capacity(item) is none
  } {
    succeeds == every item: Item {
      0 <= (old map).in_stock(item) + total_of(changes, item) <= Int.max_value()
    }
  }

  _ = map.apply(changes)
}

// The same changes in another order are accepted just the same, and leave the same stock.
pub fn reorder<Item: Key + Ordered + Copy + Owned>(
  map: IngredientMap<Item, Int>,
  changes: [(Item, Int)],
  reordered: [(Item, Int)],
  item: Item,
) -> Bool {
  claim if is_permutation(changes, reordered) { result }

  var first = copy map, second = copy map
  is_first_accepted = {
    _ = first.apply(changes)
    true
  } catch _ {
    false
  }

  is_second_accepted = {
    _ = second.apply(reordered)
    true
  } catch _ {
    false
  }

  is_first_accepted == is_second_accepted and first.in_stock(item) == second.in_stock(item)
}

// `at` reads and edits the value that `get` returns, and nothing else.
pub fn edit_in_place<Item: Key + Ordered + Copy + Owned>(
  edit map: IngredientMap<Item, Int>,
  needs: Bag<Item>,
  value: Int,
) -> Int {
  require map.has(needs)
  claim (old map).get(needs) == result and map.get(needs) == value
  claim every other: Bag<Item> { other == needs or map.get(other) == (old map).get(other) }
  claim every item: Item { map.in_stock(item) == (old map).in_stock(item) }
  claim every other: Bag<Item> { map.planned_count(other) == (old map).planned_count(other) }
  claim every item: Item { map.capacity(item) == (old map).capacity(item) }

  replace(edit map.at(needs), value)
}

// An edit through `get` changes that entry's value if there is one, and nothing else.
pub fn edit_if_there<Item: Key + Ordered + Copy + Owned>(
  edit map: IngredientMap<Item, Int>,
  needs: Bag<Item>,
  value: Int,
) {
  claim map.get(needs) == if (old map).has(needs) { some(value) } else { none }
  claim every other: Bag<Item> { other == needs or map.get(other) == (old map).get(other) }
  claim every item: Item { map.in_stock(item) == (old map).in_stock(item) }
  claim every other: Bag<Item> { map.planned_count(other) == (old map).planned_count(other) }
  claim every item: Item { map.capacity(item) == (old map).capacity(item) }

  if edit map.get(needs) is some(stored) { stored = value }
}

// A generic claim is only proved for the types that code calls its function with, and a call inside
// a claim doesn't count. So the rest of this file makes every public call, and uses every rule
// above, with each kind of item that README.md offers. Add any new call or rule here, or
// test/every_call_is_proved.sh will fail.

fn use_bag<Item: Key + Ordered + Copy + Owned>(item: Item) -> Bag<Item> {
  needs = Bag.of([(item, 2)]) catch _ { return Bag.empty() }
  _ = (Bag.of_items([item]), needs.portions(), needs.count(item), needs.is_empty())

  // No proof here needs these two, but without them they'd only be proved for Int.
  proof only_counts_matter(needs, needs)
  proof order_is_ignored([(item, 2)], [(item, 2)])  // So keep this one too, when pruning.
  needs
}

fn use_map<Item: Key + Ordered + Copy + Owned>(item: Item) {
  needs = use_bag(item)
  var map = IngredientMap<Item, Int>.new()
  map.put(needs, 0)
  _ = (map.size(), map.has(needs), map.keys(), map.in_stock(item), map.stock(), map.near_limit())
  _ = (map.possible(), map.is_possible(needs), map.near_misses(), map.times(needs))
  _ = (map.get(needs), map.at(needs), map.shortfall(needs))
  _ = (map.plan(), map.planned_count(needs), map.demand(item), map.shopping_list())
  _ = (map.spare(item), map.extras(), map.is_extra(needs), map.spare_times(needs))
  _ = map.capacity(item)
  map.clear_capacity(item)
  _ = edit_in_place(edit map, needs, 1)
  edit_if_there(edit map, needs, 2)
  {
    _ = add_shortfall(edit map, needs)
    unpack_shortfall(edit map, needs, [item])
    _ = add_what_is_lacking(edit map, 0)
    add_anything(edit map, needs, needs)
    take_listed(edit map, needs)
    take_once(edit map, needs)
    _ = (map.apply([]), map.adjust(item, 1), map.add_stock(needs), map.take_stock(needs))
    _ = (map.change_plan([(needs, 1)]), map.make(needs, 1))
    shop(edit map, needs)
    unpack_shopping(edit map, [item])
    make_whole_plan(edit map, [])
    make_planned(edit map, needs, 0)
    take_extra(edit map, needs)
    map.set_capacity(item, 1)
    overfill(edit map, [], item)
    raise_only_unlimited(edit map, [])
    _ = reorder(map, [], [], item)
  } catch _ {}

  map.remove(needs)
}

pub data Part { name: Text, size: Int }
Part is Ordered

pub data TaggedPart { name: Text, tags: List<Text> }
TaggedPart is Ordered

pub fn use_every_item_type(
  number: Int,
  letter: Char,
  name: Text,
  pair: (Text, Int),
  part: Part,
  tagged: TaggedPart,
  kit: Bag<Text>,
  marked: (Int, ()),
) {
  use_map(number)
  use_map(letter)
  use_map(name)
  use_map(pair)
  use_map(part)
  use_map(tagged)
  use_map(kit)
  use_map(marked)
}
