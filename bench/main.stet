// Times a map of a million entries, each of which needs up to 100 of each of 6 items out of 1,000.

import ingredients { Bag, IngredientMap }
import random

const entry_count = 1_000_000
const item_kinds = 1000
const change_count = 100_000

// Prints the time for each call, and the count that `work` returns, which keeps it from being
// optimized away.
fn measure<E>(name: Str, calls: Int, counted: Str, work: fn() -> Int fails E) fails E {
  start = Clock.monotonic()
  count = work()
  nanoseconds = (Clock.monotonic() - start).micros() * 1000 / calls
  Console.print("{name}: {nanoseconds.with_commas()} ns a call, {count.with_commas()} {counted}")
}

fn main() {
  var rng = random.new(1), map = IngredientMap<Int, Int>.new()
  keys = List.filled_by(
    entry_count,
    _ => Bag.of(List.filled_by(6, _ => (rng.below(item_kinds), 1 + rng.below(100)))),
  )

  measure("put", entry_count, "entries", () => {
    for number, needs in keys { map.put(needs, number) }
    map.size()
  })

  measure("stock every item", 1, "became possible", () => {
    map.apply(List.filled_by(item_kinds, item => (item, 50))).now_possible.size
  })

  measure("adjust by one", change_count, "reported", () => {
    var reported = 0
    for _ in 0..change_count {
      report = map.adjust(rng.below(item_kinds), if rng.below(2) == 0 { 1 } else { -1 })
      reported += report.now_possible.size + report.now_impossible.size
    }

    reported
  })

  measure("possible", 1, "listed", () => map.possible().size)
  measure("near_misses", 1, "listed", () => map.near_misses().size)
  measure("remove", entry_count, "entries left", () => {
    for needs in keys { map.remove(needs) }
    map.size()
  })
}
