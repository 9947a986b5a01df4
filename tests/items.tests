// Uses the other kinds of item that README.md offers, and sorts bags, as an importer would.

import ingredients { Bag, IngredientMap, NearMiss, Report }

data Part { name: Text, size: Int }
Part is Ordered

// Follows one kit from start to end. The items are in ascending order, and each has a field in
// common with the next.
fn expect_kit_works<Item: Key + Ordered + Copy + Owned>(first: Item, second: Item, third: Item) {
  kit = Bag.of([(third, 1), (first, 3), (second, 2), (first, 1)])
  expect kit.portions().map(portion => portion.item) == [first, second, third]
  expect [first, second, third].map(item => kit.count(item)) == [4, 2, 1]

  var kits = IngredientMap<Item, Text>.new()
  kits.put(Bag.of_items([third]), "spare")
  kits.put(kit, "shelf")
  expect kits.get(Bag.of([(second, 2), (third, 1), (first, 4)])) == "shelf"
  expect kits.remove(Bag.of_items([third])) == "spare"

  expect kits.apply([(first, 9), (third, 2)]) == Report {}
  lacks = Bag.of([(second, 2)])
  expect kits.near_misses() == [NearMiss { needs: kit, lacks }]
  expect kits.take_stock(kit) fails :negative(second)
  expect kits.add_stock(lacks) == Report { now_possible: [kit], now_extra: [kit] }
  expect kits.possible() == [kit] and kits.times(kit) == :up_to(1)
  expect kits.take_stock(kit) == Report { now_impossible: [kit], no_longer_extra: [kit] }
  expect kits.stock() == Bag.of([(first, 5), (third, 1)])
}

test "tuples can be items" {
  expect_kit_works<(Text, Int)>(("bolt", 6), ("bolt", 8), ("nut", 8))
}

test "records can be items" {
  expect_kit_works(
    Part { name: "bolt", size: 6 },
    Part { name: "bolt", size: 8 },
    Part { name: "nut", size: 8 },
  )
}

test "bags can be items, and match however they were written" {
  (pair, reordered) =
    (Bag<Text>.of([("bolt", 1), ("nut", 1)]), Bag<Text>.of([("nut", 1), ("bolt", 1)]))
  kit = Bag.of([(pair, 2)])
  var kits = IngredientMap<Bag<Text>, Text>.new()
  kits.put(kit, "hinge")
  expect kits.adjust(pair, 1) == Report {}
  expect kits.adjust(reordered, 1) == Report { now_possible: [kit], now_extra: [kit] }
  expect kits.stock().portions().size == 1 and kits.in_stock(pair) == 2
}

test "bags sort by their first item, then its count, and so on" {
  in_order = [
    Bag<Text>.empty(),
    Bag<Text>.of([("butter", 10)]),
    Bag<Text>.of([("egg", 2)]),
    Bag<Text>.of([("flour", 1), ("egg", 2)]),
    Bag<Text>.of([("egg", 10)]),
  ]

  expect in_order.reversed().sorted() == in_order
}

type Tile = Int where 0 <= it < 3

// The same order, worked out without a bag.
fn sort_key(tiles: [Int]) -> List<(Int, Int)> {
  [0, 1, 2].map(item => (item, tiles.count(tile => tile == item))).filter(pair => pair.1 > 0)
}

test "two bags are in one order or equal, however their items were listed" (
  left: List<Tile>,
  right: List<Tile>,
) {
  (a, b) = (left.map(tile => Int(tile)), right.map(tile => Int(tile)))
  expect (Bag.of_items(a) < Bag.of_items(b)) == (sort_key(a) < sort_key(b))
  expect (Bag.of_items(a) == Bag.of_items(b)) == (sort_key(a) == sort_key(b))
}
