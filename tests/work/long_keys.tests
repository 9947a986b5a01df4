// The work of calls about short keys, in a map that also has long ones.

import ingredients { Bag }
import ./twins { Twins, Workshop, bolt, crowd_size, nut, own_item, steps_of }

test "crossing one threshold does no work for the rest of that entry's key" {
  var twins = Twins.empty()
  twins.set_up_with(light: 0, heavy: crowd_size, change: (edit map, length) => {
    others = List.filled_by(length, n => (own_item(n), 1))
    map.put(Bag.of(others + [(bolt, 1)]), 0)
    _ = map.apply(others)
  })

  twins.expect_same_work((edit map) => { expect map.adjust(bolt, 1).now_possible.size == 1 })
  twins.expect_same_work((edit map) => { expect map.adjust(bolt, -1).now_impossible.size == 1 })
}

// Returns the steps that it takes to remove `count` entries of one item each, newest first, when a
// key of `count` items was put after them.
fn steps_to_remove_before_a_long_key(count: Int) -> Int {
  var map = Workshop.new()
  for n in 0..count { map.put(Bag.of([(n, 1)]), n) }
  map.put(Bag.of(List.filled_by(count, n => (count + n, 1))), count)
  steps_of(() => {
    for n in reverse 0..count { expect map.remove(Bag.of([(n, 1)])) == n }
  })
}

test "removing entries that were put before a long key takes time in step with their number" {
  expect steps_to_remove_before_a_long_key(1000)
    <= 10 * steps_to_remove_before_a_long_key(100) * 3 / 2
}

// There are few keys, so that calls often meet at the same one.
type Pick = Int where 0 <= it < 4

// A call about a short key, or else a change to the other entries.
type Call =
  | put(Pick)
  | remove(Pick)
  | look_up(Pick)
  | take_stock(Pick)
  | plan(Pick)
  | make_planned(Pick)
  | put_other(Pick)
  | plan_other(Pick)
  | remove_other(Pick)

// How many items make a key long. A look at each costs more than `search_steps`.
const long_key_size = 1200

// Returns one of the other keys, made longer by `padding` items that are never in stock.
fn other_key(pick: Pick, padding: Int) -> Bag<Int> {
  Bag.of([(bolt, 1 + pick)] + List.filled_by(1 + padding, n => (own_item(n), 1)))
}

fn short_key(pick: Pick) -> Bag<Int> { Bag.of([(bolt, 1 + pick), (nut, 1)]) }

fn look_up(map: Workshop, needs: Bag<Int>) {
  _ = (map.has(needs), map.get(needs), map.is_possible(needs))
  _ = (map.times(needs), map.shortfall(needs))
  _ = (map.planned_count(needs), map.is_extra(needs), map.spare_times(needs))
}

fn buy_and_take(edit map: Workshop, needs: Bag<Int>) {
  _ = map.add_stock(needs)
  _ = (map.possible(), map.keys())
  _ = map.take_stock(needs)
}

fn plan_if_there(edit map: Workshop, needs: Bag<Int>) {
  if map.has(needs) { _ = map.change_plan([(needs, 1)]) }
}

fn buy_and_make_planned(edit map: Workshop, needs: Bag<Int>) {
  if map.planned_count(needs) == 0 { return }
  _ = map.add_stock(needs)
  _ = (map.plan(), map.extras())
  _ = map.make(needs, 1)
}

// The twins get the same entries in the same order, but the other keys are long in only one.
test "no call does work for the items of a key that it wasn't given" (calls: List<Call>) {
  short = List.filled_by(4, pick => other_key(pick, 0))
  long = List.filled_by(4, pick => other_key(pick, long_key_size))
  var twins = Twins.empty()
  for call in calls {
    match call {
      :put(pick) => twins.expect_same_work((edit map) => _ = map.put(short_key(pick), 0))
      :remove(pick) => twins.expect_same_work((edit map) => _ = map.remove(short_key(pick)))
      :look_up(pick) => twins.expect_same_work((edit map) => look_up(map, short_key(pick)))
      :take_stock(pick) =>
        twins.expect_same_work((edit map) => buy_and_take(edit map, short_key(pick)))
      :plan(pick) => twins.expect_same_work((edit map) => plan_if_there(edit map, short_key(pick)))
      :make_planned(pick) =>
        twins.expect_same_work((edit map) => buy_and_make_planned(edit map, short_key(pick)))
      :plan_other(pick) => twins.set_up_with(
        short[pick],
        long[pick],
        (edit map, other) => plan_if_there(edit map, other),
      )
      :put_other(pick) =>
        twins.set_up_with(short[pick], long[pick], (edit map, other) => _ = map.put(other, 0))
      :remove_other(pick) =>
        twins.set_up_with(short[pick], long[pick], (edit map, other) => _ = map.remove(other))
    }
  }
}

test "no size of map makes a call pay for a long key that it wasn't given" {
  count = each(1..=40)
  var twins = Twins.empty()
  twins.set_up_with(other_key(0, 0), other_key(0, long_key_size), (edit map, other) => {
    map.put(other, 0)
    plan_if_there(edit map, other)
    for n in 1..=count {
      map.put(Bag.of([(bolt, n)]), n)
      plan_if_there(edit map, Bag.of([(bolt, n)]))
    }
  })

  // A copy's tables may have less room than the original's.
  if each(false, true) {
    twins = Twins { light: copy twins.light, heavy: copy twins.heavy }
  }

  needs = Bag.of([(bolt, count)])
  twins.expect_same_work((edit map) => buy_and_make_planned(edit map, needs))
  twins.expect_same_work((edit map) => { expect map.remove(needs) == count })
  twins.expect_same_work((edit map) => { expect map.put(needs, 0) is none })
}
