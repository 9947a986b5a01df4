#!/bin/sh
# Times calls in a release that's made with --js. That has hash tables of its own, and doesn't count
# steps, so tests/work/ says nothing about it.
set -eu
. test/support/project.sh

enter_project timings <<'END'
import kitchen/ingredients { Bag, IngredientMap }
import random

type Workshop = IngredientMap<Int, Int>

fn time_of<E>(work: fn() fails E) -> Duration fails E {
  start = Clock.monotonic()
  work()
  Clock.monotonic() - start
}

// Returns whether the work takes about as long beside long keys as beside short ones. Paying for
// them makes it dozens of times slower, so there's a wide margin for a busy machine.
fn is_as_fast<E>(name: Str, length: Int, time_beside: fn(Int) -> Duration fails E) -> Bool fails E {
  (short, long) = (time_beside(2), time_beside(length))
  Console.print("{name}: {short} beside short keys, and {long} beside long ones")
  long <= short * 4 + 500ms
}

fn kit_of(parts: Int) -> Bag<Int> { Bag.of_items(List.filled_by(parts, n => -1 - n)) }

fn time_to_remove(parts: Int) -> Duration {
  (count, kit) = (100_000, kit_of(parts))
  var map = Workshop.new()
  for n in 0..count { map.put(Bag.of_items([n]), n) }
  map.put(kit, 0)
  time = time_of(() => {
    for n in reverse 0..count { map.remove(Bag.of_items([n])) }
  })

  if map.keys() != [kit] { panic("only the kit should be left") }
  time
}

fn time_to_make(parts: Int) -> Duration {
  (count, kit) = (20_000, kit_of(parts))
  var map = Workshop.new()
  for needs in List.filled_by(count, n => Bag.of_items([n])) + [kit] {
    map.put(needs, 0)
    _ = map.change_plan([(needs, 1)])
  }

  time = time_of(() => {
    for n in reverse 0..count {
      _ = map.adjust(n, 1)
      _ = map.make(Bag.of_items([n]), 1)
    }
  })

  if map.plan() != [(kit, 1)] { panic("only the kit should be planned") }
  time
}

// These items are lists, so a key can be long in two ways.
type Item = List<Int>

fn many_items(length: Int) -> Bag<Item> {
  Bag.of_items(List.filled_by<Item>(length, n => [-1 - n]))
}

fn one_long_item(length: Int) -> Bag<Item> { Bag.of_items<Item>([List.filled(length, -1)]) }

type Step = put | limit | plan | buy | take_one | make | unplan | unlimit | remove

// An entry's life, which puts it or its items into each of the map's tables and takes them out.
const life: List<Step> = [
  :put, :limit, :plan, :buy, :take_one, :make, :plan, :unplan, :plan, :unlimit, :remove,
]

fn take_step(edit map: IngredientMap<Item, Int>, needs: Bag<Item>, step: Step) {
  match step {
    :put => _ = map.put(needs, 0)
    :limit => map.set_capacity(needs.portions()[0].item, 2)
    :plan => _ = map.change_plan([(needs, 1)])
    :buy => _ = (map.add_stock(needs), map.add_stock(needs))
    :take_one => _ = map.take_stock(needs)
    :make => _ = map.make(needs, 1)
    :unplan => _ = map.change_plan([(needs, -1)])
    :unlimit => map.clear_capacity(needs.portions()[0].item)
    :remove => _ = map.remove(needs)
  }
}

// Takes short entries through each step in a drawn order, and `other` after them. Only the short
// ones are timed.
fn time_lives_beside(other: Bag<Item>, rounds: Int) -> Duration {
  var keys = List.filled_by(2000, n => Bag.of_items<Item>([[n]])), time = 0s
  for seed in 0..rounds {
    var map = IngredientMap<Item, Int>.new(), rng = random.new(seed)
    for step in life {
      match rng.below(8) {
        0 => rng.shuffle(edit keys)
        1..=4 => keys.reverse()
        else => {}
      }

      time += time_of(() => {
        for needs in keys { take_step(edit map, needs, step) }
      })

      take_step(edit map, other, step)
    }
  }

  time
}

fn main() -> u8 {
  verdicts = [
    is_as_fast("removing", 100_000, parts => time_to_remove(parts)),
    is_as_fast("making", 200_000, parts => time_to_make(parts)) catch _ { false },
    is_as_fast("many items", 30_000, n => time_lives_beside(many_items(n), rounds: 4)),
    is_as_fast("a long item", 200_000, n => time_lives_beside(one_long_item(n), rounds: 12)),
  ]

  if verdicts.has(false) { 1 } else { 0 }
}
END

stet run --js --release src/main.stet
