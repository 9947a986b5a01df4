// Checks how much work the calls do. The test runner counts the steps, at about one for each
// nanosecond, and a slow or busy machine doesn't change the count.

import ingredients { Bag, IngredientMap }
import runtime

type Workshop = IngredientMap<Int, Int>

// The two items whose stock changes. Each of the others belongs to a single entry.
const bolt = 0
const nut = 1

// Stock changes move the bolts and nuts between a floor and this many more.
const span = 3

// Any look at each entry, threshold or stocked item of a crowd costs at least this many steps.
const crowd_size = 10_000

// What a crowd may add to a call, for searches of larger indexes.
const search_steps = 1000

// The same for a change to both items. Each one's thresholds are searched for the stock, and again
// for the spare stock.
const batch_search_steps = 2 * search_steps

fn steps_so_far() -> Int {
  runtime.read(:test_steps) else panic("steps aren't counted here")
}

fn steps_of(call: fn()) -> Int {
  before = steps_so_far()
  call()
  steps_so_far() - before
}

// Returns a map with `floor` bolts and nuts, and with entries at each threshold in the span above.
fn small_map(floor: Int) -> Workshop {
  var map = Workshop.new()
  _ = map.apply([(bolt, floor), (nut, floor)])
  for bolts in 1..=span {
    for nuts in 1..=span {
      map.put(Bag.of([(bolt, floor + bolts), (nut, floor + nuts)]), 0)
    }
  }

  map
}

// Returns the same map, with a crowd of entries whose thresholds are all outside that span. Many
// are right at its edges. Some are possible, some are near misses, and some are further off.
fn crowded_map(floor: Int) -> Workshop {
  var map = small_map(floor)
  for n in 0..crowd_size {
    own_item = 2 + n
    amount = [floor, floor + span + 1, max(floor - n, 0), floor + span + n][n % 4]
    map.put(Bag.of([(bolt, amount), (nut, amount), (own_item, 1 + n % 3)]), n)
    _ = map.adjust(own_item, 2)
  }

  map
}

// A small map and a crowded one, which are given the same calls.
type Twins { small: Workshop, crowded: Workshop }

fn Twins.new(floor: Int) -> Twins {
  Twins { small: small_map(floor), crowded: crowded_map(floor) }
}

fn Twins.expect_same_work(edit self, call: fn(edit Workshop), allowed: Int = search_steps) {
  alone = steps_of(() => call(edit @small))
  in_crowd = steps_of(() => call(edit @crowded))
  expect in_crowd <= alone + allowed
}

// With a floor of 0, the items run out and come back. Otherwise the crowd is on both sides.
const floors = [0, 2 * crowd_size]

test "a rise or a fall of one item does no work for the rest of the map" {
  var twins = Twins.new(each(floors))
  for item in [bolt, nut] {
    for amount in [0, 1, 2, -1, -2, span, -span, span] {
      twins.expect_same_work((edit map) => _ = map.adjust(item, amount))
    }
  }
}

test "a batch does no work for the rest of the map, whichever way each item moves" {
  var twins = Twins.new(each(floors))
  levels = [0, 1, span].flat_map(bolts => [0, 1, span].map(nuts => (bolts, nuts)))
  var now = (0, 0)
  for from in levels {
    for to in levels {
      for next in [from, to] {
        changes = [(nut, next.1 - now.1), (bolt, next.0 - now.0)]
        twins.expect_same_work((edit map) => _ = map.apply(changes), batch_search_steps)
        now = next
      }
    }
  }
}

test "adding or taking a bag does no work for the rest of the map" {
  var twins = Twins.new(each(floors))
  parts = Bag.of([(bolt, span), (nut, 1)])
  twins.expect_same_work((edit map) => _ = map.add_stock(parts), batch_search_steps)
  twins.expect_same_work((edit map) => _ = map.take_stock(parts), batch_search_steps)
}

test "thresholds that a batch only passes on the way aren't crossed" {
  floor = each(floors)
  var twins = Twins.new(floor)
  far = 4 * crowd_size
  twins.expect_same_work(
    (edit map) => _ = map.apply([(bolt, far), (nut, 1), (bolt, 1 - far)]),
    batch_search_steps,
  )
  twins.expect_same_work((edit map) => _ = map.apply([(nut, -floor), (bolt, -1), (nut, floor)]))
}

test "a batch that's refused crosses no thresholds" {
  var twins = Twins.new(each(floors))
  far = 4 * crowd_size
  twins.expect_same_work((edit map) => {
    expect map.apply([(bolt, far), (nut, -far)]) fails :negative(nut)
  })
}

// Returns the most steps for each entry that it takes to make `count` entries possible in one
// batch, or impossible again. Each needs its own amount of bolts, and an item of its own.
fn steps_for_each_crossed(count: Int) -> Int {
  var map = Workshop.new()
  for n in 1..=count { map.put(Bag.of([(bolt, n), (nut + n, 1)]), n) }
  rises = List.filled_by(count, n => (nut + count - n, 1)) + [(bolt, count)]
  falls = rises.map(((item, amount)) => (item, -amount))
  up = steps_of(() => { expect map.apply(rises).now_possible.size == count })
  down = steps_of(() => { expect map.apply(falls).now_impossible.size == count })
  max(up, down) / count
}

test "the work for each crossed threshold doesn't grow with how many are crossed" {
  expect steps_for_each_crossed(8192) <= steps_for_each_crossed(128) * 3 / 2
}

test "crossing one threshold does no work for the rest of that entry's key" {
  others = List.filled_by(crowd_size, n => (nut + n, 1))
  var twins = Twins { small: Workshop.new(), crowded: Workshop.new() }
  twins.small.put(Bag.of([(bolt, 1)]), 0)
  twins.crowded.put(Bag.of(others + [(bolt, 1)]), 0)
  _ = twins.crowded.apply(others)
  twins.expect_same_work((edit map) => { expect map.adjust(bolt, 1).now_possible.size == 1 })
  twins.expect_same_work((edit map) => { expect map.adjust(bolt, -1).now_impossible.size == 1 })
}

// Returns a small map with a crowd that's on neither live list, since each of those entries is
// short of two items. They were all on both lists once, and their items have been in stock.
fn map_after_a_rush() -> Workshop {
  var map = small_map(0)
  for n in 0..crowd_size { map.put(Bag.of([(-1, 1), (2 + n, 1)]), n) }
  rush = Bag.of(List.filled_by(crowd_size, n => (2 + n, 1)) + [(-1, 1)])
  expect map.add_stock(rush).now_possible.size == crowd_size
  _ = map.adjust(-1, -1)
  expect map.near_misses().size == crowd_size
  _ = map.adjust(-1, 1)
  _ = map.take_stock(rush)
  map
}

test "listing does no work for what isn't listed, even if it once was" {
  var twins = Twins { small: small_map(0), crowded: map_after_a_rush() }
  twins.expect_same_work((edit map) => _ = map.apply([(bolt, 2), (nut, 2)]), batch_search_steps)
  twins.expect_same_work((edit map) => { expect map.possible().size == 4 })
  twins.expect_same_work((edit map) => { expect map.near_misses().size == 4 })
  twins.expect_same_work((edit map) => { expect map.stock().portions().size == 2 })
  twins.expect_same_work((edit map) => { expect map.extras().size == 4 })
}

test "listing the possible entries does no work for the near misses or the stock" {
  var twins = Twins { small: small_map(0), crowded: small_map(0) }
  for n in 0..crowd_size {
    twins.crowded.put(Bag.of([(2 + n, 2)]), n)
    _ = twins.crowded.adjust(2 + n, 1)
  }

  twins.expect_same_work((edit map) => _ = map.apply([(bolt, 1), (nut, span)]))
  twins.expect_same_work((edit map) => { expect map.possible().size == span })
}

test "listing the near misses does no work for the possible entries or the stock" {
  var twins = Twins { small: small_map(0), crowded: small_map(0) }
  for n in 0..crowd_size {
    twins.crowded.put(Bag.of([(2 + n, 1)]), n)
    _ = twins.crowded.adjust(2 + n, 1)
  }

  twins.expect_same_work((edit map) => _ = map.adjust(bolt, 1))
  twins.expect_same_work((edit map) => { expect map.near_misses().size == span })
}

// Returns the steps that each list takes for each thing in it, when they all have at least `count`.
fn steps_for_each_listed(count: Int) -> [Int; 7] {
  var map = Workshop.new()
  for n in 0..count {
    map.put(Bag.of([(n, 1)]), n)
    map.put(Bag.of([(n, 2)]), n)
    _ = map.adjust(n, 1)
  }

  extras = steps_of(() => { expect map.extras().size == count }) / count
  _ = map.change_plan(List.filled_by(count, n => (Bag.of([(n, 2)]), 1)))
  [
    steps_of(() => { expect map.possible().size == count }) / count,
    steps_of(() => { expect map.near_misses().size == count }) / count,
    steps_of(() => { expect map.keys().size == 2 * count }) / (2 * count),
    steps_of(() => { expect map.stock().portions().size == count }) / count,
    extras,
    steps_of(() => { expect map.plan().size == count }) / count,
    steps_of(() => { expect map.shopping_list().portions().size == count }) / count,
  ]
}

test "the work for each thing that's listed doesn't grow with the length of the list" {
  (short, long) = (steps_for_each_listed(128), steps_for_each_listed(8192))
  for i in 0..7 { expect long[i] <= short[i] * 3 / 2 }
}

test "a call about one key does no work for the rest of the map" {
  floor = each(floors)
  var twins = Twins.new(floor)
  needs = Bag.of([(bolt, floor + 1), (nut, floor + 1)])
  twins.expect_same_work((edit map) => { expect map.has(needs) and not map.is_possible(needs) })
  twins.expect_same_work((edit map) => { expect map.times(needs) == :up_to(0) })
  twins.expect_same_work((edit map) => { expect map.shortfall(needs).count(bolt) == 1 })
}

// Returns the steps that it takes to remove `count` entries of one item each, newest first, when a
// key of `count` items was put after them.
fn steps_to_remove_before_a_long_key(count: Int) -> Int {
  var map = Workshop.new()
  for n in 0..count { map.put(Bag.of([(n, 1)]), n) }
  map.put(Bag.of(List.filled_by(count, n => (count + n, 1))), count)
  steps_of(() => {
    for n in reverse 0..count { expect map.remove(Bag.of([(n, 1)])) == n }
  })
}

test "removing entries that were put before a long key takes time in step with their number" {
  expect steps_to_remove_before_a_long_key(1000)
    <= 10 * steps_to_remove_before_a_long_key(100) * 3 / 2
}

// There are few keys, so that calls often meet at the same one.
type Pick = Int where 0 <= it < 4

// A call about a short key, or else a change to the other entries.
type Call =
  | put(Pick)
  | remove(Pick)
  | look_up(Pick)
  | make(Pick)
  | plan(Pick)
  | make_planned(Pick)
  | put_other(Pick)
  | plan_other(Pick)
  | remove_other(Pick)

// How many items make a key long. A look at each costs more than `search_steps`.
const long_key_size = 1200

// Returns one of the other keys, made longer by `padding` items that are never in stock.
fn other_key(pick: Pick, padding: Int) -> Bag<Int> {
  Bag.of([(bolt, 1 + pick), (2, 1)] + List.filled_by(padding, n => (3 + n, 1)))
}

fn short_key(pick: Pick) -> Bag<Int> { Bag.of([(bolt, 1 + pick), (nut, 1)]) }

fn look_up(map: Workshop, needs: Bag<Int>) {
  _ = (map.has(needs), map.get(needs), map.is_possible(needs))
  _ = (map.times(needs), map.shortfall(needs))
  _ = (map.planned_count(needs), map.is_extra(needs), map.spare_times(needs))
}

fn buy_and_make(edit map: Workshop, needs: Bag<Int>) {
  _ = map.add_stock(needs)
  _ = (map.possible(), map.keys())
  _ = map.take_stock(needs)
}

fn plan_if_there(edit map: Workshop, needs: Bag<Int>) {
  if map.has(needs) { _ = map.change_plan([(needs, 1)]) }
}

fn buy_and_make_planned(edit map: Workshop, needs: Bag<Int>) {
  if map.planned_count(needs) == 0 { return }
  _ = map.add_stock(needs)
  _ = (map.plan(), map.extras())
  _ = map.make(needs, 1)
}

// The twins get the same entries in the same order, but the other keys are long in only one.
test "no call does work for the items of a key that it wasn't given" (calls: List<Call>) {
  short_others = List.filled_by(4, pick => other_key(pick, 0))
  long_others = List.filled_by(4, pick => other_key(pick, long_key_size))
  var twins = Twins { small: Workshop.new(), crowded: Workshop.new() }
  for call in calls {
    match call {
      :put(pick) => twins.expect_same_work((edit map) => _ = map.put(short_key(pick), 0))
      :remove(pick) => twins.expect_same_work((edit map) => _ = map.remove(short_key(pick)))
      :look_up(pick) => twins.expect_same_work((edit map) => look_up(map, short_key(pick)))
      :make(pick) => twins.expect_same_work((edit map) => buy_and_make(edit map, short_key(pick)))
      :plan(pick) => twins.expect_same_work((edit map) => plan_if_there(edit map, short_key(pick)))
      :make_planned(pick) =>
        twins.expect_same_work((edit map) => buy_and_make_planned(edit map, short_key(pick)))
      :plan_other(pick) => {
        plan_if_there(edit twins.small, short_others[pick])
        plan_if_there(edit twins.crowded, long_others[pick])
      }
      :put_other(pick) => {
        twins.small.put(short_others[pick], 0)
        twins.crowded.put(long_others[pick], 0)
      }
      :remove_other(pick) => {
        twins.small.remove(short_others[pick])
        twins.crowded.remove(long_others[pick])
      }
    }
  }
}

test "no size of map makes a call pay for a long key that it wasn't given" {
  count = each(1..=40)
  var twins = Twins { small: Workshop.new(), crowded: Workshop.new() }
  for (padding, is_crowded) in [(0, false), (long_key_size, true)] {
    edit map = if is_crowded { twins.crowded } else { twins.small }
    map.put(other_key(0, padding), 0)
    plan_if_there(edit map, other_key(0, padding))
    for n in 1..=count {
      map.put(Bag.of([(bolt, n)]), n)
      plan_if_there(edit map, Bag.of([(bolt, n)]))
    }
  }

  if each(false, true) {
    twins = Twins { small: copy twins.small, crowded: copy twins.crowded }
  }

  needs = Bag.of([(bolt, count)])
  twins.expect_same_work((edit map) => buy_and_make_planned(edit map, needs))
  twins.expect_same_work((edit map) => { expect map.remove(needs) == count })
  twins.expect_same_work((edit map) => { expect map.put(needs, 0) is none })
}

test "putting and removing an entry does no work for the rest of the map" {
  floor = each(floors)
  var twins = Twins.new(floor)
  needs = Bag.of([(bolt, floor + 1), (nut, floor + 1)])
  twins.expect_same_work((edit map) => { expect map.put(needs, 1) == 0 })
  twins.expect_same_work((edit map) => { expect map.remove(needs) == 1 })
  twins.expect_same_work((edit map) => { expect map.remove(needs) is none })
  twins.expect_same_work((edit map) => { expect map.put(needs, 2) is none })
}

// Returns a small map and a crowded one, with `stock` bolts and these entries too.
fn twins_with(floor: Int, stock: Int, keys: [Bag<Int>]) -> Twins {
  var twins = Twins.new(floor)
  _ = twins.small.adjust(bolt, stock - floor)
  _ = twins.crowded.adjust(bolt, stock - floor)
  for needs in keys {
    twins.small.put(needs, 0)
    twins.crowded.put(needs, 0)
  }

  twins
}

fn Twins.change_plan(edit self, changes: [(Bag<Int>, Int)]) {
  _ = @small.change_plan(changes)
  _ = @crowded.change_plan(changes)
}

test "planning, making and removing an entry do no work for the rest of the map" {
  floor = each(floors)
  pin = Bag.of([(bolt, 1)])
  var twins = twins_with(floor, floor + span, [pin])
  for amount in [0, 1, 2, -span, span] {
    twins.expect_same_work((edit map) => _ = map.change_plan([(pin, amount)]))
  }

  twins.expect_same_work((edit map) => _ = map.make(pin, 1))
  twins.expect_same_work((edit map) => { expect map.remove(pin) == 0 })
}

test "thresholds that the spare stock would only pass on the way aren't crossed" {
  (floor, far) = (2 * crowd_size, 4 * crowd_size)
  (crate, pallet) = (Bag.of([(bolt, far)]), Bag.of([(bolt, far + 1)]))

  // The spare stock stays in the span, with the crowd on both sides, and the stock is above it all.
  var twins = twins_with(floor, floor + span + 2 * far, [crate, pallet])
  twins.change_plan([(crate, 2)])
  twins.expect_same_work((edit map) => _ = map.change_plan([(crate, -2), (pallet, 2)]))
  twins.expect_same_work((edit map) => _ = map.change_plan([(crate, 2), (pallet, -2)]))
  twins.expect_same_work((edit map) => _ = map.change_plan([(pallet, 1), (pallet, -1)]))
  twins.expect_same_work((edit map) => _ = map.adjust(bolt, -1))
  twins.expect_same_work((edit map) => _ = map.make(crate, 1))
  twins.expect_same_work((edit map) => {
    expect map.change_plan([(crate, 1), (pallet, -1)]) fails :count_negative(pallet)
  })
}

test "no threshold is crossed by a spare stock that stays at zero" {
  (floor, far) = (2 * crowd_size, 4 * crowd_size)
  crate = Bag.of([(bolt, far)])
  var twins = twins_with(floor, 2 * far, [crate])
  twins.change_plan([(crate, 4)])
  twins.expect_same_work((edit map) => _ = map.adjust(bolt, far))
  twins.expect_same_work((edit map) => _ = map.change_plan([(crate, -1)]))
  twins.expect_same_work((edit map) => _ = map.adjust(bolt, -far))
}

// Returns two small maps, one of which also has a crowd of planned entries. Each of those is
// possible, but isn't an extra, and its item was once on the shopping list.
fn twins_with_a_planned_crowd() -> Twins {
  var twins = Twins { small: small_map(0), crowded: small_map(0) }
  for n in 0..crowd_size {
    needs = Bag.of([(2 + n, 1)])
    twins.crowded.put(needs, n)
    _ = twins.crowded.change_plan([(needs, 1)])
  }

  expect twins.crowded.add_stock(twins.crowded.shopping_list()).now_possible.size == crowd_size
  twins
}

test "a change does no work for the rest of the plan, and nor do the shopping list or the extras" {
  var twins = twins_with_a_planned_crowd()
  kit = Bag.of([(bolt, 1), (nut, 1)])
  twins.expect_same_work((edit map) => _ = map.change_plan([(kit, 2)]))
  twins.expect_same_work((edit map) => { expect map.shopping_list().count(bolt) == 2 })
  twins.expect_same_work((edit map) => _ = map.apply([(bolt, span), (nut, span)]))
  twins.expect_same_work((edit map) => { expect map.extras() == [kit] })
  twins.expect_same_work((edit map) => _ = map.make(kit, 1))
  twins.expect_same_work((edit map) => _ = map.remove(kit))
}

test "listing the plan does no work for entries that aren't planned, even if they once were" {
  var twins = twins_with_a_planned_crowd()
  for (needs, count) in twins.crowded.plan() { _ = twins.crowded.make(needs, count) }
  twins.change_plan([(Bag.of([(bolt, 1), (nut, 1)]), 1)])
  twins.expect_same_work((edit map) => { expect map.plan().size == 1 })
}

// Returns the steps for each entry that it takes to plan `count` of them in one batch.
fn steps_for_each_planned(count: Int) -> Int {
  var map = Workshop.new()
  changes = List.filled_by(count, n => (Bag.of([(bolt, 1), (nut + n, 1)]), 1))
  for (needs, _) in changes { map.put(needs, 0) }
  _ = map.apply(List.filled_by(count + 1, item => (item, 1)))
  steps_of(() => {
    expect map.change_plan(changes).no_longer_extra.size == count
  }) / count
}

test "the work for each entry of a batch doesn't grow with how many are planned" {
  expect steps_for_each_planned(8192) <= steps_for_each_planned(128) * 3 / 2
}

test "a change does no work for the capacities of items that it doesn't name" {
  var twins = Twins { small: small_map(0), crowded: small_map(0) }
  for n in 0..crowd_size {
    _ = twins.crowded.adjust(2 + n, 2)
    twins.crowded.set_capacity(2 + n, n % 4)
  }

  twins.expect_same_work((edit map) => map.set_capacity(bolt, span))
  twins.expect_same_work((edit map) => _ = map.apply([(bolt, span), (nut, span)]))
  twins.expect_same_work((edit map) => { expect map.adjust(bolt, 1) fails :too_large(bolt) })
  twins.expect_same_work((edit map) => _ = map.adjust(bolt, -1))
  twins.expect_same_work((edit map) => map.clear_capacity(bolt))
}

test "setting a capacity, or being refused by one, does no work for the rest of the map" {
  floor = each(floors)
  var twins = Twins.new(floor)
  twins.expect_same_work((edit map) => map.set_capacity(bolt, 0))
  far = 4 * crowd_size
  twins.expect_same_work((edit map) => { expect map.adjust(bolt, far) fails :too_large(bolt) })
  for amount in [1, span] {
    twins.expect_same_work((edit map) => {
      expect map.apply([(bolt, amount), (nut, -far)]) fails :negative(nut)
    })
  }

  shortfall = Bag.of([(bolt, span), (nut, 1)])
  twins.expect_same_work((edit map) => _ = map.add_stock(shortfall), batch_search_steps)
}

test "a change that passes a capacity does no work for the rest of the shopping list" {
  var twins = Twins { small: Workshop.new(), crowded: Workshop.new() }
  long_key = Bag.of(List.filled_by(crowd_size, item => (item, 1)))
  twins.crowded.put(long_key, 0)
  _ = twins.crowded.change_plan([(long_key, 2)])
  twins.small.put(Bag.of([(bolt, 1)]), 0)
  _ = twins.small.change_plan([(Bag.of([(bolt, 1)]), 2)])
  twins.expect_same_work((edit map) => map.set_capacity(bolt, 0))
  twins.expect_same_work((edit map) => { expect map.adjust(bolt, 3) fails :too_large(bolt) })
  twins.expect_same_work((edit map) => _ = map.adjust(bolt, 2))
}

test "a refusal does no work for the entries that need the very amount that was refused" {
  var twins = Twins { small: Workshop.new(), crowded: Workshop.new() }
  twins.small.put(Bag.of([(0, 1), (1, 1)]), 1)
  for n in 1..=crowd_size { twins.crowded.put(Bag.of([(0, 1), (n, 1)]), n) }
  for item in [0, 1] {
    twins.expect_same_work((edit map) => map.set_capacity(item, 0))
  }

  for changes in [[(0, 1), (1, 2)], [(0, 2), (1, 2)]] {
    twins.expect_same_work((edit map) => { expect map.apply(changes) fails :too_large(_) })
  }

  expect twins.crowded.apply([(0, 1), (1, 2)]) fails :too_large(1)
  expect twins.crowded.apply([(0, 2), (1, 2)]) fails :too_large(0)
}

type Level = Int where 0 <= it <= span

// A batch that aims at these amounts of bolts and nuts, or else a change to what may refuse one.
type Turn = move_to(Level, Level) | overdraw(Level) | limit(Level, Level) | unlimit | plan_pin

// How many entries tie for a threshold. A look at each costs more than `batch_search_steps`.
const tie_size = 1000

// Returns a map with `count` entries that need these amounts, and an item of their own that's never
// in stock, and with one that needs just a bolt.
fn tied_map(bolts: Level, nuts: Level, count: Int) -> Workshop {
  var map = Workshop.new()
  for n in 0..count { map.put(Bag.of([(bolt, bolts), (nut, nuts), (2 + n, 1)]), n) }
  map.put(Bag.of([(bolt, 1)]), 0)
  map
}

// Says which of these amounts the stock and the spare stock are enough for.
fn sides(map: Workshop, bolts: Level, nuts: Level) -> [Bool; 4] {
  [
    map.in_stock(bolt) >= bolts,
    map.in_stock(nut) >= nuts,
    map.spare(bolt) >= bolts,
    map.spare(nut) >= nuts,
  ]
}

fn steps_to_try(edit map: Workshop, changes: [(Int, Int)]) -> Int {
  steps_of(() => {
    _ = map.apply(changes) catch _ {}
  })
}

test "a stock change, accepted or refused, does no work for entries that it doesn't cross" (
  bolts: Level,
  nuts: Level,
  turns: List<Turn>,
) {
  var twins = Twins { small: tied_map(bolts, nuts, 1), crowded: tied_map(bolts, nuts, tie_size) }
  for turn in turns {
    (to_bolts, to_nuts) = match turn {
      :move_to(a, b) => (Int(a), Int(b))
      :overdraw(a) => (Int(a), -1)
      :limit(a, b) => {
        twins.expect_same_work((edit map) => map.set_capacity(bolt, a))
        twins.expect_same_work((edit map) => map.set_capacity(nut, b))
        continue
      }
      :unlimit => {
        twins.expect_same_work((edit map) => map.clear_capacity(bolt))
        continue
      }
      :plan_pin => {
        twins.change_plan([(Bag.of([(bolt, 1)]), 1)])
        continue
      }
    }

    before = sides(twins.small, bolts, nuts)
    changes = [
      (bolt, to_bolts - twins.small.in_stock(bolt)),
      (nut, to_nuts - twins.small.in_stock(nut)),
    ]
    alone = steps_to_try(edit twins.small, changes)
    in_crowd = steps_to_try(edit twins.crowded, changes)
    expect twins.crowded.stock() == twins.small.stock()
    if sides(twins.small, bolts, nuts) == before { expect in_crowd <= alone + batch_search_steps }
  }
}
