// Plans a small kitchen's meals, as an importer would.

import ingredients { Bag, CountError, IngredientMap, MakeError, PlanError, Report }
import ./sample {
  Kitchen, bag, cake, jam, kitchen, kitchen_with_menu, menu, most, omelet, pancakes, sorted, toast,
}

test "a plan takes from the spare stock, and leaves what's possible alone" {
  var map = kitchen()
  expect map.extras().sorted() == [toast(), omelet(), pancakes()]
  expect map.shopping_list().is_empty()

  expect sorted(map.change_plan(menu())) == Report { no_longer_extra: [omelet(), pancakes()] }
  expect map.demand("egg") == 7 and map.shopping_list() == bag([("egg", 1)])
  expect map.spare("bread") == 4 and map.spare("butter") == 20
  expect map.spare("flour") == 500 and map.spare("egg") == 0
  expect map.spare_times(toast()) == :up_to(2)
  expect map.possible().sorted() == [toast(), omelet(), pancakes()]
  expect map.times(pancakes()) == :up_to(3)
}

test "a stock change moves the extras and the shopping list, and the plan never blocks it" {
  var map = kitchen_with_menu()
  expect map.add_stock(map.shopping_list()) == Report {}
  expect map.shopping_list().is_empty()
  expect map.adjust("egg", 2) == Report { now_extra: [pancakes()] }
  expect sorted(map.adjust("butter", -25))
    == Report { now_impossible: [toast(), omelet()], no_longer_extra: [toast()] }
  expect map.shopping_list() == bag([("butter", 5)]) and map.plan().sorted() == menu()
}

test "a batch of plan changes reports only net differences" {
  var map = kitchen()
  _ = map.change_plan([(pancakes(), 2)])
  expect map.extras().sorted() == [toast(), pancakes()]
  expect map.change_plan([(omelet(), 1), (pancakes(), -3), (pancakes(), 1)])
    == Report { now_extra: [omelet()] }
  expect map.plan() == [(omelet(), 1)]
  expect map.extras().sorted() == [toast(), omelet(), pancakes()]
}

test "the demand for an item is its total over the plan, and may exceed the stock" {
  map = kitchen_with_menu()
  expect map.plan().sorted() == menu()
  expect map.planned_count(pancakes()) == 2 and map.planned_count(toast()) == 0
  expect map.demand("egg") == 7 and map.demand("butter") == 10 and map.demand("bread") == 0
}

test "a refused batch names its first bad key, or else item, and leaves the plan alone" {
  var map = kitchen_with_menu()
  expect map.change_plan([(jam(), 1), (pancakes(), -3), (toast(), 1)]) fails :count_negative(
    pancakes()
  )
  expect map.plan().sorted() == menu()
  expect map.change_plan([(toast(), 1), (jam(), 0)]) fails :no_entry(jam())
  expect map.plan().sorted() == menu()
  expect map.change_plan([(toast(), 4_611_686_018_427_387_904)]) fails :demand_too_large("bread")
  expect map.plan().sorted() == menu()
}

test "a bad key comes before any demand, and a missing one before its own count" {
  var map = kitchen_with_menu()
  expect map.change_plan([(toast(), most), (jam(), -1)]) fails :no_entry(jam())
  expect map.change_plan([(pancakes(), -3), (omelet(), most)]) fails :count_too_large(omelet())
  expect map.change_plan([(toast(), Int.min_value())]) fails :count_negative(toast())
}

test "only the totals of a batch of plan changes have to be in range" {
  var map = kitchen()
  _ = map.change_plan([(toast(), most), (toast(), most), (toast(), -most), (toast(), 1 - most)])
  expect map.plan() == [(toast(), 1)]

  // The eggs for both would be too many, whichever of them is changed first.
  (many_pancakes, many_omelets) = (bag([("egg", 2)]), bag([("egg", 3)]))
  map.put(many_pancakes, "plain pancakes")
  map.put(many_omelets, "plain omelet")
  _ = map.change_plan([(many_pancakes, most / 2)])
  _ = map.change_plan([(many_omelets, most / 3), (many_pancakes, -(most / 2))])
  _ = map.change_plan([(many_omelets, -(most / 3)), (many_pancakes, most / 2)])
  expect map.demand("egg") == most - 1
}

test "a demand can be as large as an Int, and no larger" {
  (grain, beach) = (bag([("sand", 1)]), bag([("sand", most - 1)]))
  var map = Kitchen.new()
  map.put(grain, "grain")
  map.put(beach, "beach")
  _ = map.change_plan([(beach, 1), (grain, 1)])
  expect map.demand("sand") == most
  expect map.change_plan([(grain, 1)]) fails :demand_too_large("sand")
  expect sorted(map.add_stock(map.shopping_list())) == Report { now_possible: [grain, beach] }
}

test "the first item in too much demand is named, however far past the limit the others are" {
  var map = Kitchen.new()
  keys = List.filled_by(5, n => bag([("clay", 1), ("sand", most - n), ("water", 1)]))
  for needs in keys { map.put(needs, "bricks") }

  // The demand for sand is more than an i128 holds. That for clay is only too large in total.
  expect map.change_plan(keys.map(needs => (needs, most))) fails :demand_too_large("clay")
  expect map.change_plan(keys.map(needs => (needs, most / 5))) fails :demand_too_large("sand")

  rinse = bag([("water", most)])
  map.put(rinse, "rinse")
  expect map.change_plan([(rinse, 1), (keys[0], 2)]) fails :demand_too_large("sand")
  expect map.plan().is_empty()
}

test "plan errors print for people" {
  expect "{PlanError<Text>.no_entry(jam())}" == "there's no entry for 1 jam"
  expect "{PlanError<Text>.count_negative(jam())}"
    == "the planned count of the entry for 1 jam would be below zero"
  expect "{PlanError<Text>.count_too_large(jam())}"
    == "the planned count of the entry for 1 jam would be too large"
  expect "{PlanError<Text>.demand_too_large("egg")}" == "the demand for egg would be too large"
}

test "replacing a value keeps the planned count, and removing the entry drops it" {
  var map = kitchen_with_menu()
  map.put(bag([("flour", 250), ("egg", 2)]), "crepes")
  expect map.planned_count(pancakes()) == 2
  map.remove(pancakes())
  expect map.plan() == [(omelet(), 1)] and map.demand("egg") == 3
  expect map.shopping_list().is_empty() and map.extras().sorted() == [toast(), omelet()]
  map.put(pancakes(), "pancakes")
  expect map.planned_count(pancakes()) == 0 and map.is_extra(pancakes())
}

test "an entry that's put after a planned one is removed inherits nothing from it" {
  var map = kitchen()
  _ = map.change_plan([(pancakes(), 2)])
  map.remove(pancakes())
  map.put(cake(), "cake")
  expect map.plan().is_empty() and map.demand("egg") == 0 and map.in_stock("flour") == 1000
  expect map.adjust("flour", -1000) == Report {}
  expect map.adjust("egg", 2) == Report {}
  expect map.adjust("jam", 1) == Report { now_possible: [cake()], now_extra: [cake()] }
}

test "a bag that's no entry can be measured against the stock, but is on no list until it's put" {
  eggs = bag([("egg", 2)])
  var map = kitchen()
  _ = map.change_plan([(omelet(), 1)])
  expect not map.is_possible(eggs) and not map.is_extra(eggs) and map.planned_count(eggs) == 0
  expect map.shortfall(eggs).is_empty()
  expect map.times(eggs) == :up_to(3) and map.spare_times(eggs) == :up_to(1)
  map.put(eggs, "boiled eggs")
  expect map.is_possible(eggs) and map.is_extra(eggs)
}

test "making a planned entry takes its key from the stock, and leaves the shopping list alone" {
  var map = kitchen_with_menu()
  expect map.make(pancakes(), 2) == Report { now_impossible: [omelet()] }
  expect map.stock() == bag([("bread", 4), ("butter", 30), ("egg", 2), ("flour", 500)])
  expect map.plan() == [(omelet(), 1)] and map.shopping_list() == bag([("egg", 1)])
  expect map.make(omelet(), 1) fails :short_of("egg")
  expect map.make(omelet(), 2) fails :more_than_planned
  expect map.make(toast(), 1) fails :more_than_planned
}

test "making is refused for the first reason that applies, and then changes nothing" {
  var map = kitchen_with_menu()
  _ = map.apply([("egg", -6), ("flour", -600)])
  expect map.make(jam(), each(-1, 0, 1)) fails :no_entry
  expect map.make(pancakes(), each(-1, Int.min_value())) fails :negative_times
  expect map.make(pancakes(), each(3, most)) fails :more_than_planned
  expect map.make(pancakes(), 2) fails :short_of("egg")
  expect map.make(pancakes(), 0) == Report {} and map.make(toast(), 0) == Report {}
  expect map.plan().sorted() == menu()
  expect map.stock() == bag([("bread", 4), ("butter", 30), ("flour", 400)])
}

test "an entry that needs nothing can be planned and made as many times as an Int holds" {
  nothing = Bag<Text>.empty()
  var map = kitchen()
  map.put(nothing, "fasting")
  expect map.change_plan([(nothing, most)]) == Report {}
  expect map.shopping_list().is_empty() and map.is_extra(nothing)
  expect map.spare_times(nothing) == :unlimited
  expect map.change_plan([(nothing, 1)]) fails :count_too_large(nothing)
  expect map.make(nothing, most) == Report {}
  expect map.stock() == kitchen().stock() and map.plan().is_empty()
}

test "errors from making print for people" {
  expect "{MakeError<Text>.no_entry}" == "there's no such entry"
  expect "{MakeError<Text>.negative_times}" == "an entry can't be made a negative number of times"
  expect "{MakeError<Text>.more_than_planned}" == "that's more than is planned"
  expect "{MakeError<Text>.short_of("egg")}" == "there isn't enough egg in stock"
}

// An importer may match on these two cases with no `else`, so a third would break its build.
fn item_at_fault(error: CountError<Text>) -> Text {
  match error {
    :negative(item) | :too_large(item) => item
  }
}

test "a stock change fails only with a CountError, and only because of the stock" {
  var map = kitchen_with_menu()
  _ = map.take_stock(map.stock())
  _ = map.adjust("egg", -1) catch error {
    expect item_at_fault(error) == "egg" and map.plan().sorted() == menu()
    return
  }

  panic("the change should have been refused")
}
