// Counted bags, which serve as keys, stock and shortfalls.

// How many there are of something that's present.
pub type Count = Int where it >= 1

pub data Portion<Item> { item: Item, count: Count }
Portion is Ordered

// So many of each of several items, such as 2 eggs and 300 grams of flour.
//
// The portions are in ascending order of item, with one for each item. A bag thus has only one
// form, and `==` and hashing ignore the order that it was written in. Copies share the portions.
pub type Bag<Item: Key + Ordered + Copy + Owned> { sorted: Frozen<List<Portion<Item>>> }
  claim every j in 0..@sorted.value.size {
    every i in 0..j { @sorted.value[i].item < @sorted.value[j].item }
  }

Bag is Ordered

// The count of an item would have been below zero, or too large for an Int or for its capacity.
pub type CountError<Item> = negative(Item) | too_large(Item)

pub fn Bag.empty() -> Bag<Item> {
  claim every item: Item { result.count(item) == 0 }

  Bag { sorted: Frozen.of([]) }
}

// Makes a bag from pairs of an item and its count, in any order. An item that's named twice gets
// the sum, and a count of zero is the same as leaving the item out.
pub fn Bag.of(pairs: [(Item, Int)]) -> Bag<Item> fails CountError<Item> {
  claim fails
    == (pairs.any(pair => pair.1 < 0) or any item: Item { total_of(pairs, item) > Int.max_value() })
  claim if fails :negative(item) { pairs.any(pair => pair.0 == item and pair.1 < 0) }
  claim if fails :too_large(item) { total_of(pairs, item) > Int.max_value() }
  claim if succeeds {
    every item: Item { result.count(item) == total_of(pairs, item) }
  }

  if pairs.first_where(pair => pair.1 < 0) is some(pair) { fail :negative(pair.0) }

  var portions = List<Portion<Item>>()
  sums = totals(pairs)
  for at, sum in sums {
    invariant every j in 0..portions.size {
      every i in 0..j { portions[i].item < portions[j].item }
    }

    invariant every portion in portions {
      portion.count == total_of(pairs, portion.item) and at > 0 and portion.item <= sums[at - 1].0
    }

    invariant every i in 0..at {
      sums[i].1 == 0 or any portion in portions { portion.item == sums[i].0 }
    }

    (item, total) = sum

    // An importer whose items are nested can't be released without this step.
    prove total == total_of(pairs, item)

    // Nor without this one.
    prove every portion in portions { portion.item < item } by {
      order_is_strict(portion.item, sums[at - 1].0, item)
    }

    count = Int.of(total) else fail :too_large(item)
    if count > 0 { portions.push(Portion { item, count }) }
  }

  Bag { sorted: Frozen.of(portions) }
}

// Makes a bag by counting items, such as the letters of a word.
pub fn Bag.of_items(items: [Item]) -> Bag<Item> {
  claim every item: Item { result.count(item) == items.count(each => each == item) }

  // No list is long enough for a count to overflow.
  Bag.of(items.map(item => (item, 1))) catch _ { never }
}

// Makes a bag from portions that are all of different items.
internal fn Bag.of_distinct(take portions: List<Portion<Item>>) -> Bag<Item> {
  proved require every j in 0..portions.size {
    every i in 0..j { portions[i].item != portions[j].item }
  }

  claim is_permutation(result.portions(), old portions)

  proof can_be_sorted(portions, portion => portion.item)
  portions.sort_with((a, b) => a.item < b.item)
  prove every j in 0..portions.size {
    every i in 0..j { portions[i].item != portions[j].item }
  }

  prove every j in 0..portions.size {
    every i in 0..j { not (portions[j].item < portions[i].item) }
  }

  prove every j in 0..portions.size {
    every i in 0..j { portions[i].item < portions[j].item }
  }

  Bag { sorted: Frozen.of(portions) }
}

// Returns each item with its count, in ascending order of item.
pub fn Bag.portions(self) -> [Portion<Item>] { @sorted.value }

pub fn Bag.is_empty(self) -> Bool {
  claim result == every item: Item { @count(item) == 0 }

  prove every portion in @portions() { @count(portion.item) > 0 }
  @portions().is_empty()
}

// Returns how many of an item the bag has, which is 0 if it has none.
pub fn Bag.count(self, item: read Item) -> Int {
  claim every portion in @portions() {
    if portion.item == item { result == portion.count }
  }

  claim result == 0 or any portion in @portions() { portion.item == item }

  portions = @portions()
  at = portions.partition_point(portion => portion.item < item)
  if at < portions.size and portions[at].item == item { portions[at].count } else { 0 }
}

// Returns what's left of the bag once `taken(item)` of each item is gone. Items that run out are
// left out.
internal fn Bag.minus(self, taken: fn(Item) -> Int) -> Bag<Item> {
  claim every item: Item {
    result.count(item) == if @count(item) == 0 { 0 } else { max(@count(item) - taken(item), 0) }
  }

  var left = List<Portion<Item>>()
  for at, portion in @portions() {
    invariant every kept in left {
      any i in 0..at {
        @portions()[i].item == kept.item and kept.count == @portions()[i].count - taken(kept.item)
      }
    }

    invariant every i in 0..at {
      @portions()[i].count <= taken(@portions()[i].item)
        or any kept in left { kept.item == @portions()[i].item }
    }

    count = portion.count - taken(portion.item)
    if count > 0 { left.push(Portion { item: portion.item, count }) }
  }

  Bag { sorted: Frozen.of(left) }
}

// Returns each item with its count times `factor`.
internal fn Bag.as_changes(self, factor: Int) -> List<(Item, Int)> {
  proved require every portion in @portions() {
    Int.min_value() <= factor * portion.count <= Int.max_value()
  }

  claim every item: Item { total_of(result, item) == factor * @count(item) }

  var changes = List<(Item, Int)>()
  for at, portion in @portions() {
    invariant every item: Item {
      total_of(changes, item)
        == if @portions()[..at].any(done => done.item == item) { factor * @count(item) } else { 0 }
    }

    changes.push((portion.item, factor * portion.count))
  }

  changes
}

// Adds up each item's amounts, and returns the totals in ascending order of item. No list is long
// enough to overflow an i128.
pub fn totals<Item: Key + Ordered + Copy + Owned>(pairs: [(Item, Int)]) -> List<(Item, i128)> {
  claim every j in 0..result.size {
    every i in 0..j { result[i].0 < result[j].0 }
  }

  claim every sum in result { sum.1 == total_of(pairs, sum.0) }
  claim every item: Item {
    total_of(pairs, item) == 0 or any sum in result { sum.0 == item }
  }

  // The items are just those that are named, even if their total is zero.
  claim every item: Item {
    (any pair in pairs { pair.0 == item }) == any sum in result { sum.0 == item }
  }

  var sums = List<(Item, i128)>()
  proof can_be_sorted(pairs, pair => pair.0)
  var in_order = copy pairs
  in_order.sort_with((a, b) => a.0 < b.0)

  // So each item's pairs are next to each other.
  prove every j in 0..in_order.size {
    every i in 0..j { in_order[i].0 <= in_order[j].0 }
  }

  prove every item: Item { total_of(in_order, item) == total_of(pairs, item) }
  for at, pair in in_order {
    invariant every j in 0..sums.size {
      every i in 0..j { sums[i].0 < sums[j].0 }
    }

    invariant every sum in sums {
      every i in at..in_order.size { sum.0 <= in_order[i].0 }
    }

    invariant every sum in sums { sum.1 == total_of(in_order[..at], sum.0) }
    invariant every other: Item {
      total_of(in_order[..at], other) == 0 or any sum in sums { sum.0 == other }
    }

    invariant every i in 0..at {
      any sum in sums { sum.0 == in_order[i].0 }
    }

    (item, amount) = pair
    if sums.size > 0 and sums[sums.size - 1].0 == item {
      // Only the last total is this item's, since the order is strict.
      prove every i in 0..sums.size - 1 { sums[i].0 != item } by {
        // An importer whose items hold a list needs this reminder.
        order_is_strict(sums[i].0, item, item)
      }

      sums[sums.size - 1].1 += amount
    } else {
      prove every i in 0..sums.size { sums[i].0 < item and sums[i].0 != item } by {
        order_is_strict(sums[i].0, sums[sums.size - 1].0, item)
      }

      sums.push((item, amount))
    }
  }

  sums
}

// The sum of the amounts that are paired with an item.
pub spec fn total_of<Item: Equal + Exact>(pairs: [(Item, Int)], item: Item) -> Int {
  pairs.sum(pair => if pair.0 == item { pair.1 } else { 0 })
}

// An importer's release repeats this module's proofs for its own items. If those hold a list, the
// prover can show these laws of their order, but doesn't think of them in a longer proof.

// Any two of the items are equal or in one order, so they can be sorted.
proof fn can_be_sorted<T: Exact, Item: Key + Ordered + Copy + Owned>(
  xs: [T],
  item_of: fn(T) -> Item,
) {
  claim every a in xs {
    every b in xs {
      item_of(a) < item_of(b) or item_of(b) < item_of(a) or item_of(a) == item_of(b)
    }
  }

  claim is_strict_weak_order(xs, (a, b) => item_of(a) < item_of(b))
}

// The order is strict and transitive.
proof fn order_is_strict<Item: Key + Ordered + Copy + Owned>(a: Item, b: Item, c: Item) {
  claim if a < b { a != b }
  claim if b <= c and b != c { b < c }
  claim if a < b and b < c { a < c and a != c }
}

// Whatever comes before the least of some items comes before them all.
pub proof fn is_before_all<Item: Key + Ordered + Copy + Owned>(least: Item, items: [Item]) {
  require every other in items { not (other < least) }

  claim every item: Item {
    if item < least {
      every other in items { item < other and item != other }
    }
  }
}

pub Bag<Item: Key + Ordered + Copy + Owned + Shown> is Shown {
  fn text(self) -> Text {
    if @is_empty() { return "nothing" }
    @portions().map(portion => "{portion.count} {portion.item}").join(", ")
  }
}

pub CountError<Item: Shown> is Shown {
  fn text(self) -> Text {
    match self {
      :negative(item) => "the count of {item} would be below zero"
      :too_large(item) => "the count of {item} would be too large"
    }
  }
}
