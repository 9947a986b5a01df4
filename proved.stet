// Rules about several calls. This file is only here for its proofs, and can't be imported.

// This covers the modules that are imported below. It can't go in ingredients.stet, since an
// importer's release would then have to prove those guards again, and it rejects some of them.
must only panic explicitly

import cost
import ./bag { Bag, total_of }
import ./ingredients { IngredientMap }
import ./thresholds { Id, Thresholds }

// Two bags are the same key exactly when they have the same count of every item.
pub proof fn only_counts_matter(a: Bag<Text>, b: Bag<Text>) {
  claim (a == b) == every item: Text { a.count(item) == b.count(item) }

  if every item: Text { a.count(item) == b.count(item) } {
    prove every portion in a.portions() {
      b.count(portion.item) == portion.count and b.portions().has(portion)
    }

    prove every portion in b.portions() {
      a.count(portion.item) == portion.count and a.portions().has(portion)
    }

    same_members_sorted(a.portions(), b.portions(), (x, y) => x.item < y.item)
  }
}

// The same pairs make the same key, in whatever order they're listed.
pub proof fn order_is_ignored(a: [(Text, Int)], b: [(Text, Int)]) {
  require is_permutation(a, b)

  claim if Bag.of(a) returns first { Bag.of(b) == first }

  if Bag.of(a) returns first { only_counts_matter(first, Bag.of(b)) }
}

// Adding an entry's shortfall is never refused, and makes the entry possible. If it wasn't before,
// the report says so.
pub fn add_shortfall(edit map: IngredientMap<Text, Int>, needs: Bag<Text>) -> Bool {
  require map.has(needs)
  claim succeeds and result

  was_possible = map.is_possible(needs)
  report = map.add_stock(map.shortfall(needs))
  map.possible().has(needs) and report.now_possible.has(needs) != was_possible
}

// The same goes for what any near miss is said to lack.
pub fn add_what_is_lacking(edit map: IngredientMap<Text, Int>, pick: Size) -> Bool {
  claim succeeds and result

  misses = map.near_misses()
  miss = misses.get(pick) else return true
  prove map.has(miss.needs) and not map.covers(miss.needs)
  report = map.add_stock(miss.lacks)
  report.now_possible.has(miss.needs) and map.is_possible(miss.needs)
}

// Nobody is sent to get more than they need: whatever makes an entry possible has at least its
// shortfall in it.
pub fn add_anything(edit map: IngredientMap<Text, Int>, needs: Bag<Text>, added: Bag<Text>) {
  claim if succeeds and map.is_possible(needs) {
    every item: Text { added.count(item) >= (old map).shortfall(needs).count(item) }
  }

  _ = map.add_stock(added)
}

// Nobody starts on something that they can't finish: an entry that's listed can be made.
pub fn make_listed(edit map: IngredientMap<Text, Int>, needs: Bag<Text>) {
  claim if (old map).possible().has(needs) { succeeds }

  _ = map.take_stock(needs)
}

// Each time that something is made, it can be made one time fewer. So it can be made as many times
// as the map says, and the next try is refused.
pub fn make_once(edit map: IngredientMap<Text, Int>, needs: Bag<Text>) {
  claim match (old map).times(needs) {
    :unlimited => succeeds and map.times(needs) is :unlimited
    :up_to(0) => fails
    :up_to(times) => succeeds and map.times(needs) is :up_to(left) and left == times - 1
  }

  _ = map.take_stock(needs)
}

// `at` reads and edits the value that `get` returns, and nothing else.
pub fn edit_in_place(edit map: IngredientMap<Text, Int>, needs: Bag<Text>, value: Int) -> Int {
  require map.has(needs)
  claim (old map).get(needs) == result and map.get(needs) == value
  claim every other: Bag<Text> { other == needs or map.get(other) == (old map).get(other) }
  claim every item: Text { map.in_stock(item) == (old map).in_stock(item) }

  replace(edit map.at(needs), value)
}

// Finding the crossed thresholds takes a few steps for each, however many others there are. The
// fixed part is enough for the binary searches of the largest index. This is only claimed of Int
// items, since a longer Text takes longer to look up.
pub fn find_crossed(thresholds: Thresholds<Int>, item: Int, low: Int, high: Int) -> List<Id> {
  claim cost.steps() <= 10 * result.size + 1000

  thresholds.between(item, low, high)
}
