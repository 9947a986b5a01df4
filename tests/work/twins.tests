// Helpers for the tests in this folder, which check how much work the calls do. The test runner
// counts the steps, at about one for each nanosecond, and a slow or busy machine doesn't change the
// count.

import ingredients { Bag, IngredientMap }
import runtime

pub type Workshop = IngredientMap<Int, Int>

// The two items whose stock changes. Each of the others belongs to a single entry.
pub const bolt = 0
pub const nut = 1

// Stock changes move the bolts and nuts between a floor and this many more.
pub const span = 3

// With a floor of 0, the items run out and come back. Otherwise the crowd is on both sides.
pub const floors = [0, 2 * crowd_size]

// Any look at each entry, threshold or stocked item of a crowd costs at least this many steps.
pub const crowd_size = 10_000

// What a crowd may add to a call, for searches of larger indexes.
const search_steps = 1000

// The same for a change to both items. Each one's thresholds are searched for the stock, and again
// for the spare stock.
pub const batch_search_steps = 2 * search_steps

fn steps_so_far() -> Int {
  runtime.read(:test_steps) else panic("steps aren't counted here")
}

pub fn steps_of(call: fn()) -> Int {
  before = steps_so_far()
  call()
  steps_so_far() - before
}

// Returns a map with `floor` bolts and nuts, and with entries at each threshold in the span above.
pub fn small_map(floor: Int) -> Workshop {
  var map = Workshop.new()
  _ = map.apply([(bolt, floor), (nut, floor)])
  for bolts in 1..=span {
    for nuts in 1..=span {
      map.put(Bag.of([(bolt, floor + bolts), (nut, floor + nuts)]), 0)
    }
  }

  map
}

// Returns the same map, with a crowd of entries whose thresholds are all outside that span. Many
// are right at its edges. Some are possible, some are near misses, and some are further off.
fn crowded_map(floor: Int) -> Workshop {
  var map = small_map(floor)
  for n in 0..crowd_size {
    own_item = 2 + n
    amount = [floor, floor + span + 1, max(floor - n, 0), floor + span + n][n % 4]
    map.put(Bag.of([(bolt, amount), (nut, amount), (own_item, 1 + n % 3)]), n)
    _ = map.adjust(own_item, 2)
  }

  map
}

// A small map and a crowded one, which are given the same calls.
pub data Twins { small: Workshop, crowded: Workshop }

pub fn Twins.new(floor: Int) -> Twins {
  Twins { small: small_map(floor), crowded: crowded_map(floor) }
}

// Returns a small map and a crowded one, with `stock` bolts and these entries too.
pub fn twins_with(floor: Int, stock: Int, keys: [Bag<Int>]) -> Twins {
  var twins = Twins.new(floor)
  _ = twins.small.adjust(bolt, stock - floor)
  _ = twins.crowded.adjust(bolt, stock - floor)
  for needs in keys {
    twins.small.put(needs, 0)
    twins.crowded.put(needs, 0)
  }

  twins
}

pub fn Twins.change_plan(edit self, changes: [(Bag<Int>, Int)]) {
  _ = @small.change_plan(changes)
  _ = @crowded.change_plan(changes)
}

pub fn Twins.expect_same_work(edit self, call: fn(edit Workshop), allowed: Int = search_steps) {
  alone = steps_of(() => call(edit @small))
  in_crowd = steps_of(() => call(edit @crowded))
  expect in_crowd <= alone + allowed
}
