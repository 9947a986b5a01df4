#!/bin/sh
# Adds the package to other projects, as README.md says to, and releases and runs them. A change can
# pass every test and proof here and still get an importer's release rejected.
set -eu
. test/support/project.sh

# Prints one of README.md's fenced blocks, given its language and its number among those.
readme_block() {
  awk -v fence="\`\`\`$1" -v wanted="$2" '
    /^```/ { is_wanted = $0 == fence && ++seen == wanted; next }
    is_wanted
  ' "$package/README.md"
}

# Each example in README.md has to print what's shown below it.
examples=$(grep -c '^```stet$' README.md)
for n in $(seq "$examples"); do
  readme_block stet "$n" | expect_release "readme_$n" "$(readme_block text "$n")"
done

# A program with items and values of its own types, and a claim of its own.
expect_release kits '2 kits: hook, shelf
now possible: hook
shelf lacks 3 nuts
possible: hook, shelf
enough for 9 hooks
now impossible: shelf
made 1, leaving 5 bolts
out of stock: true' <<'END'
import kitchen/ingredients { Bag, IngredientMap }

data Part { name: Text, size: u8 }
Part is Ordered

type Kit { name: Text, made: Int = 0 }
type Workshop = IngredientMap<Part, Kit>

// This relies on the package's claims, so the release proves them again for these types.
fn buy_parts_for(edit workshop: Workshop, needs: Bag<Part>) {
  claim workshop.is_possible(needs) == workshop.has(needs)
  claim if workshop.has(needs) { succeeds }
  claim if every part: Part { workshop.capacity(part) is none } { succeeds }

  _ = workshop.add_stock(workshop.shortfall(needs))
}

fn add_kit(edit workshop: Workshop, needs: Bag<Part>, name: Str) {
  claim every other: Bag<Part> {
    if (old workshop).possible().has(other) { workshop.possible().has(other) }
  }

  workshop.put(needs, Kit { name })
}

fn names(workshop: Workshop, keys: [Bag<Part>]) -> Text {
  keys.sorted().map(needs => workshop.at(needs).name).join(", ")
}

fn main() {
  (bolt, nut) = (Part { name: "bolt", size: 8 }, Part { name: "nut", size: 8 })
  (shelf, hook) = (Bag.of([(nut, 4), (bolt, 4)]), Bag.of_items([bolt]))
  var workshop = Workshop.new()
  workshop.put(shelf, Kit { name: "shelf" })
  add_kit(edit workshop, hook, "hook")
  workshop.put(Bag.empty(), Kit { name: "rest" })
  workshop.remove(Bag.empty())
  Console.print("{workshop.size()} kits: {names(workshop, workshop.keys())}")

  report = workshop.apply([(bolt, 9), (nut, 1)])
  Console.print("now possible: {names(workshop, report.now_possible)}")
  for miss in workshop.near_misses() {
    Console.print("{workshop.at(miss.needs).name} lacks {miss.lacks.count(nut)} nuts")
  }

  buy_parts_for(edit workshop, shelf)
  Console.print("possible: {names(workshop, workshop.possible())}")
  if workshop.times(hook) is :up_to(times) { Console.print("enough for {times} hooks") }

  taken = workshop.take_stock(shelf)
  Console.print("now impossible: {names(workshop, taken.now_impossible)}")
  if edit workshop.get(shelf) is some(kit) { kit.made += 1 }
  Console.print("made {workshop.at(shelf).made}, leaving {workshop.in_stock(bolt)} bolts")
  _ = workshop.adjust(bolt, -5)
  Console.print("out of stock: {workshop.stock().is_empty()}")
}
END

# An importer's release proves the claims on the package's types again, for its own kind of item.
expect_release phrases '1 possible' <<'END'
import kitchen/ingredients { Bag, IngredientMap }

fn main() {
  phrase: List<Text> = ["olive", "oil"]
  var cookbook = IngredientMap<List<Text>, Text>.new()
  cookbook.put(Bag.of([(phrase, 2)]), "dressing")
  Console.print("{cookbook.adjust(phrase, 2).now_possible.size} possible")
}
END

# The prover doesn't see by itself that two items which hold a () are the same if they're equal.
expect_release units 1 <<'END'
import kitchen/ingredients { Bag, IngredientMap }

fn main() {
  var map = IngredientMap<(Int, ()), Text>.new()
  map.put(Bag.of([((1, ()), 1)]), "one")
  Console.print("{map.adjust((1, ()), 1).now_possible.size}")
}
END
