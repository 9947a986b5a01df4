// Rules about several calls. This file is only here for its proofs, and can't be imported.

import ./bag { Bag, total_of }

// Two bags are the same key exactly when they have the same count of every item.
pub proof fn only_counts_matter(a: Bag<Text>, b: Bag<Text>) {
  claim (a == b) == every item: Text { a.count(item) == b.count(item) }

  if every item: Text { a.count(item) == b.count(item) } {
    prove every portion in a.portions() {
      b.count(portion.item) == portion.count and b.portions().has(portion)
    }

    prove every portion in b.portions() {
      a.count(portion.item) == portion.count and a.portions().has(portion)
    }

    same_members_sorted(a.portions(), b.portions(), (x, y) => x.item < y.item)
  }
}

// The same pairs make the same key, in whatever order they're listed.
pub proof fn order_is_ignored(a: [(Text, Int)], b: [(Text, Int)]) {
  require is_permutation(a, b)

  claim if Bag.of(a) returns first { Bag.of(b) == first }

  prove every item: Text { total_of(a, item) == total_of(b, item) }

  if Bag.of(a) returns first { only_counts_matter(first, Bag.of(b)) }
}
