#!/bin/sh
# Times calls in a release that's made with --js. That has hash tables of its own, and doesn't count
# steps, so tests/work.tests says nothing about it.
set -eu

package=$PWD
scratch=$(mktemp -d)
trap 'rm -rf "$scratch"' EXIT
cd "$scratch"
mkdir src
cp "$package/package.stet" .

cat >src/main.stet <<'END'
import kitchen/ingredients { Bag, IngredientMap }

type Workshop = IngredientMap<Int, Int>

fn time_of<E>(work: fn() fails E) -> Duration fails E {
  start = Clock.monotonic()
  work()
  Clock.monotonic() - start
}

// Returns whether the work takes about as long beside long keys as beside short ones. Paying for
// them makes it dozens of times slower, so there's a wide margin for a busy machine.
fn is_as_fast<E>(name: Str, length: Int, time_beside: fn(Int) -> Duration fails E) -> Bool fails E {
  (short, long) = (time_beside(2), time_beside(length))
  Console.print("{name}: {short} beside short keys, and {long} beside long ones")
  long <= short * 4 + 500ms
}

fn kit_of(parts: Int) -> Bag<Int> { Bag.of_items(List.filled_by(parts, n => -1 - n)) }

fn time_to_remove(parts: Int) -> Duration {
  (count, kit) = (100_000, kit_of(parts))
  var map = Workshop.new()
  for n in 0..count { map.put(Bag.of_items([n]), n) }
  map.put(kit, 0)
  time = time_of(() => {
    for n in reverse 0..count { map.remove(Bag.of_items([n])) }
  })

  if map.keys() != [kit] { panic("only the kit should be left") }
  time
}

fn time_to_make(parts: Int) -> Duration {
  (count, kit) = (20_000, kit_of(parts))
  var map = Workshop.new()
  for needs in List.filled_by(count, n => Bag.of_items([n])) + [kit] {
    map.put(needs, 0)
    _ = map.change_plan([(needs, 1)])
  }

  time = time_of(() => {
    for n in reverse 0..count {
      _ = map.adjust(n, 1)
      _ = map.make(Bag.of_items([n]), 1)
    }
  })

  if map.plan() != [(kit, 1)] { panic("only the kit should be planned") }
  time
}

fn main() -> u8 {
  verdicts = [
    is_as_fast("removing", 100_000, parts => time_to_remove(parts)),
    is_as_fast("making", 200_000, parts => time_to_make(parts)),
  ]

  if verdicts.has(false) { 1 } else { 0 }
}
END

stet add "$package" kitchen/ingredients
stet run --js --release src/main.stet
