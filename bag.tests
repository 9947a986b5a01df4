import random

test "the order of the items doesn't matter" {
  pancakes = Bag<Text>.of([("egg", 2), ("flour", 300)])
  expect pancakes == Bag<Text>.of([("flour", 300), ("egg", 2)])
  expect pancakes != Bag<Text>.of([("flour", 2), ("egg", 300)])
  expect Bag.of_items("listen".char_list()) == Bag.of_items("silent".char_list())
}

test "repeats add up, and zeros are left out" {
  expect Bag<Text>.of([("egg", 1), ("salt", 0), ("egg", 2)]) == Bag<Text>.of([("egg", 3)])
  expect Bag<Text>.of([("salt", 0)]) == Bag<Text>.empty()
}

test "a negative count is refused, even if another would make up for it" {
  expect Bag<Text>.of([("egg", 3), ("egg", -1)]) fails :negative("egg")
}

test "a count can be as large as an Int, and no larger" {
  most = Int.max_value()
  expect Bag<Text>.of([("sand", most - 1), ("sand", 1)]).count("sand") == most
  expect Bag<Text>.of([("sand", most), ("sand", 1)]) fails :too_large("sand")
}

test "bags and errors print for people" {
  expect "{Bag<Text>.of([("flour", 300), ("egg", 2)])}" == "2 egg, 300 flour"
  expect "{Bag<Text>.empty()}" == "nothing"
  expect "{CountError<Text>.negative("egg")}" == "the count of egg would be below zero"
  expect "{CountError<Text>.too_large("egg")}" == "the count of egg would be too large"
}

test "a bag prints every portion, however many it has" {
  size = each(1, 2, 3, 4, 5, 100)
  bag = Bag.of(List.filled_by(size, n => (size - n, 1000 + size - n)))
  expect not bag.is_empty()
  expect "{bag}" == List.filled_by(size, n => "{1001 + n} {1 + n}").join(", ")
}

type Tile = Int where 0 <= it < 5

test "a bag is the same however its items are listed" (tiles: List<Tile>, seed: u8) {
  items = tiles.map(tile => Int(tile))
  counted = Bag.of_items(items)
  for item in -1..=5 {
    expect counted.count(item) == items.count(each => each == item)
  }

  var pairs = items.map(item => (item, 1)), rng = random.new(seed)
  rng.shuffle(edit pairs)
  expect Bag.of(pairs) == counted
}
