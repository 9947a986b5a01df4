// Counted bags, which serve as keys, stock and shortfalls.

// How many there are of something that's present.
pub type Count = Int where it >= 1

pub data Portion<Item> { item: Item, count: Count }
Portion is Ordered

// So many of each of several items, such as 2 eggs and 300 grams of flour.
//
// The portions are in ascending order of item, with one for each item. A bag thus has only one
// form, and `==` and hashing ignore the order that it was written in. Copies share the portions.
pub type Bag<Item: Key + Ordered + Copy + Owned> { sorted: Frozen<List<Portion<Item>>> }
Bag is Ordered

// The count of an item would have been below zero, or more than an Int holds.
pub type CountError<Item> = negative(Item) | too_large(Item)

pub fn Bag.empty() -> Bag<Item> { Bag { sorted: Frozen.of([]) } }

// Makes a bag from pairs of an item and its count, in any order. An item that's named twice gets
// the sum, and a count of zero is the same as leaving the item out.
pub fn Bag.of(pairs: [(Item, Int)]) -> Bag<Item> fails CountError<Item> {
  if pairs.first_where(pair => pair.1 < 0) is some(pair) { fail :negative(pair.0) }
  var portions = List<Portion<Item>>()
  for (item, total) in totals(pairs) {
    count = Int.of(total) else fail :too_large(item)
    if count > 0 { portions.push(Portion { item, count }) }
  }

  Bag { sorted: Frozen.of(portions) }
}

// Makes a bag by counting items, such as the letters of a word.
pub fn Bag.of_items(items: [Item]) -> Bag<Item> {
  portions =
    totals(items.map(item => (item, 1))).map(((item, total)) => Portion { item, count: Int(total) })
  Bag { sorted: Frozen.of(portions) }
}

// Makes a bag from portions that are all of different items.
internal fn Bag.of_distinct(take portions: List<Portion<Item>>) -> Bag<Item> {
  portions.sort()
  Bag { sorted: Frozen.of(portions) }
}

// Returns each item with its count, in ascending order of item.
pub fn Bag.portions(self) -> [Portion<Item>] { @sorted.value }

pub fn Bag.is_empty(self) -> Bool { @portions().is_empty() }

// Returns how many of an item the bag has, which is 0 if it has none.
pub fn Bag.count(self, item: read Item) -> Int {
  portions = @portions()
  at = portions.partition_point(portion => portion.item < item)
  if at < portions.size and portions[at].item == item { portions[at].count } else { 0 }
}

// Returns what's left of the bag once `taken(item)` of each item is gone. Items that run out are
// left out.
internal fn Bag.minus(self, taken: fn(Item) -> Int) -> Bag<Item> {
  var left = List<Portion<Item>>()
  for portion in @portions() {
    count = portion.count - taken(portion.item)
    if count > 0 { left.push(Portion { item: portion.item, count }) }
  }

  Bag { sorted: Frozen.of(left) }
}

// Adds up each item's amounts, and returns the totals in ascending order of item. No list is long
// enough to overflow an i128.
pub fn totals<Item: Key + Ordered + Copy + Owned>(pairs: [(Item, Int)]) -> List<(Item, i128)> {
  var sums = List<(Item, i128)>()
  for (item, amount) in pairs.sorted() {
    if sums.size > 0 and sums[sums.size - 1].0 == item {
      sums[sums.size - 1].1 += amount
    } else {
      sums.push((item, amount))
    }
  }

  sums
}

pub Bag<Item: Key + Ordered + Copy + Owned + Shown> is Shown {
  fn text(self) -> Text {
    if @is_empty() { return "nothing" }
    @portions().map(portion => "{portion.count} {portion.item}").join(", ")
  }
}

pub CountError<Item: Shown> is Shown {
  fn text(self) -> Text {
    match self {
      :negative(item) => "the count of {item} would be below zero"
      :too_large(item) => "the count of {item} would be too large"
    }
  }
}
