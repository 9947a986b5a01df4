// Helpers for the tests in this folder, which check how much work the calls do. The test runner
// counts the steps, at about one for each nanosecond, and a slow or busy machine doesn't change the
// count.

import ingredients { Bag, IngredientMap }
import runtime

pub type Workshop = IngredientMap<Int, Int>

// The two items whose stock changes.
pub const bolt = 0
pub const nut = 1

// Returns an item that's neither of those, and is different for each n from zero up.
pub fn own_item(n: Int) -> Int { 2 + n }

// Stock changes move the bolts and nuts between a floor and this many more.
pub const span = 3

// With a floor of 0, the items run out and come back. Otherwise the crowd is on both sides.
pub const floors = [0, 2 * crowd_size]

// Any look at each entry, threshold or stocked item of a crowd costs at least this many steps.
pub const crowd_size = 10_000

// What a crowd may add to a call, for searches of larger indexes.
const search_steps = 1000

// The same for a change to both items. Each one's thresholds are searched for the stock, and again
// for the spare stock.
pub const batch_search_steps = 2 * search_steps

fn steps_so_far() -> Int {
  runtime.read(:test_steps) else panic("steps aren't counted here")
}

pub fn steps_of(call: fn()) -> Int {
  before = steps_so_far()
  call()
  steps_so_far() - before
}

// Two maps that are given the same calls. The heavy one also has something that those calls
// shouldn't pay for, such as a crowd of other entries or a long key.
pub data Twins { light: Workshop, heavy: Workshop }

pub fn Twins.empty() -> Twins { Twins { light: Workshop.new(), heavy: Workshop.new() } }

// Both have `floor` bolts and nuts, and entries at each threshold in the span above.
pub fn Twins.with_span(floor: Int = 0) -> Twins {
  var twins = Twins.empty()
  twins.set_up((edit map) => {
    _ = map.apply([(bolt, floor), (nut, floor)])
    for bolts in 1..=span {
      for nuts in 1..=span {
        map.put(Bag.of([(bolt, floor + bolts), (nut, floor + nuts)]), 0)
      }
    }
  })

  twins
}

// The heavy one also has a crowd of entries whose thresholds are all outside that span. Many are
// right at its edges. Some are possible, some are near misses, and some are further off.
pub fn Twins.with_crowd(floor: Int) -> Twins {
  var twins = Twins.with_span(floor)
  twins.add_crowd((edit map, n) => {
    amount = [floor, floor + span + 1, max(floor - n, 0), floor + span + n][n % 4]
    map.put(Bag.of([(bolt, amount), (nut, amount), (own_item(n), 1 + n % 3)]), n)
    _ = map.adjust(own_item(n), 2)
  })

  twins
}

// Does the same to both, and doesn't count the steps.
pub fn Twins.set_up(edit self, change: fn(edit Workshop)) {
  change(edit @light)
  change(edit @heavy)
}

// Like `set_up`, where each has its own size, key or other value to work with.
pub fn Twins.set_up_with<T>(edit self, light: T, heavy: T, change: fn(edit Workshop, T)) {
  change(edit @light, light)
  change(edit @heavy, heavy)
}

// Changes just the heavy one, once for each member of a crowd.
pub fn Twins.add_crowd(edit self, add_member: fn(edit Workshop, Int)) {
  for n in 0..crowd_size { add_member(edit @heavy, n) }
}

// Makes the call on both, and returns how many more steps it took on the heavy one.
pub fn Twins.extra_steps(edit self, call: fn(edit Workshop)) -> Int {
  light_steps = steps_of(() => call(edit @light))
  steps_of(() => call(edit @heavy)) - light_steps
}

pub fn Twins.expect_same_work(edit self, call: fn(edit Workshop), allowed: Int = search_steps) {
  expect @extra_steps(call) <= allowed
}
