#!/bin/sh
# An importer's release proves the claims on the package's types again, for its own kind of item. So
# this releases a program that makes each kind of call with each way of building an item. It takes
# a few minutes. Run it from the project's top after any change to a proof.
set -eu
. test/support/project.sh

all_ok=$(printf '%s: ok\n' byte bytes array 'record with a list' bag nested \
  'unit in a tuple' 'unit in a record' 'unit in a list' 'unit in a bag')

expect_release shapes "$all_ok" <<'END'
import kitchen/ingredients { Bag, IngredientMap }

data Part { name: Text, tags: List<Text> }
Part is Ordered

data Marked { mark: (), name: Text }
Marked is Ordered

fn works<Item: Key + Ordered + Copy + Owned>(a: Item, b: Item) -> Bool {
  kit = Bag.of([(b, 1), (a, 2)])
  var kits = IngredientMap<Item, Text>.new()
  kits.put(kit, "kit")
  kits.set_capacity(a, 1)
  kits.set_capacity(b, 0)
  kits.clear_capacity(b)
  _ = kits.apply([(b, 1), (a, 1)])
  is_refused = {
    _ = kits.adjust(a, 2)
    false
  } catch :too_large(_) { true }

  is_refused
    and kits.capacity(a) == 1
    and kits.near_misses().size == 1
    and kits.add_stock(kits.shortfall(kit)).now_possible == kits.keys()
    and kits.stock() == Bag.of_items([a, b, a])
    and kits.possible() == [kit]
    and kits.times(kit) == :up_to(1)
    and kits.change_plan([(kit, 2)]).no_longer_extra == [kit]
    and kits.plan() == [(kit, 2)]
    and kits.shopping_list() == kit
    and kits.make(kit, 1).now_impossible == [kit]
    and kits.add_stock(kits.shopping_list()).now_possible == [kit]
    and kits.extras().is_empty()
    and not kits.is_extra(kit)
    and kits.spare_times(kit) == :up_to(0)
    and kits.take_stock(kit).now_impossible == [kit]
    and kits.remove(kit) == "kit"
}

fn try_items<Item: Key + Ordered + Copy + Owned>(shape: Str, a: Item, b: Item) {
  is_ok = works(a, b) catch _ { false }
  Console.print("{shape}: {if is_ok { "ok" } else { "wrong" }}")
}

fn main() {
  (plain, coated) = (Part { name: "bolt", tags: [] }, Part { name: "bolt", tags: ["zinc"] })
  (one, two) = (Bag.of_items([plain]), Bag.of_items([plain, coated]))
  try_items<u8>("byte", 1, 2)
  try_items<List<u8>>("bytes", [1], [1, 0])
  try_items<[Int; 2]>("array", [1, 2], [2, 1])
  try_items("record with a list", plain, coated)
  try_items("bag", one, two)
  try_items<(List<List<Int>>, Part, Bool)>("nested", ([[1]], plain, true), ([[1]], coated, false))
  try_items<(Int, ())>("unit in a tuple", (1, ()), (2, ()))
  try_items("unit in a record", Marked { mark: (), name: "a" }, Marked { mark: (), name: "b" })
  try_items<List<()>>("unit in a list", [], [()])
  try_items("unit in a bag", Bag.of_items([(1, ())]), Bag.of_items([(2, ())]))
}
END
