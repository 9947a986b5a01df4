// Gives a small kitchen's items capacities, as an importer would.

import ingredients { Bag, CapacityError, CountError, NearMiss, Report }
import ./sample {
  Kitchen, bag, cake, kitchen, kitchen_with_menu, most, omelet, pancakes, sorted, toast,
}

test "any item's capacity can be set, changed and cleared" {
  var map = kitchen()
  item: Text = each("egg", "jam")
  expect map.capacity(item) is none
  for capacity in [12, 0, most] {
    map.set_capacity(item, capacity)
    expect map.capacity(item) == capacity and map.capacity("flour") is none
  }

  for _ in 0..2 {
    map.clear_capacity(item)
    expect map.capacity(item) is none
  }

  expect map.stock() == kitchen().stock()
}

test "a negative capacity is refused, and says why" {
  var map = kitchen()
  expect map.set_capacity("egg", each(-1, Int.min_value())) fails :negative("egg")
  expect map.capacity("egg") is none
  expect "{CapacityError<Text>.negative("egg")}" == "the capacity of egg can't be below zero"
}

test "an item may reach its capacity, but not pass it until that's cleared" {
  var map = kitchen()
  expect map.capacity("egg") is none
  map.set_capacity("egg", 12)
  expect map.capacity("egg") == 12
  expect map.adjust("egg", 600) fails :too_large("egg")
  expect map.in_stock("egg") == 6
  expect map.adjust("egg", 6) == Report {}
  expect map.adjust("egg", 1) fails :too_large("egg")
  map.clear_capacity("egg")
  _ = map.adjust("egg", 600)
  expect map.in_stock("egg") == 612
}

test "only an item's total is held against its capacity, and a refused batch changes nothing" {
  var map = kitchen()
  map.set_capacity("egg", 12)
  _ = map.apply([("egg", 20), ("egg", -15)])
  expect map.in_stock("egg") == 11
  expect map.apply([("bread", -4), ("egg", 2)]) fails :too_large("egg")
  expect map.in_stock("bread") == 4 and map.is_possible(toast())
}

test "a refused batch names its first bad item, whatever is wrong with it" {
  var map = kitchen()
  map.set_capacity("butter", 40)
  map.set_capacity("egg", 12)
  expect map.apply([("egg", 7), ("bread", -5)]) fails :negative("bread")
  expect map.apply([("flour", -1001), ("egg", 7), ("butter", 11)]) fails :too_large("butter")
  expect map.add_stock(bag([("butter", 10), ("egg", 7)])) fails :too_large("egg")
  expect map.apply([("flour", most), ("egg", 7)]) fails :too_large("egg")
  expect map.apply([("egg", 7), ("bread", most)]) fails :too_large("bread")
  expect map.stock() == kitchen().stock()
}

test "an item that's above its capacity may stay or fall, but not rise" {
  var map = kitchen()
  map.set_capacity("flour", 500)
  expect map.in_stock("flour") == 1000
  expect map.adjust("flour", 1) fails :too_large("flour")
  _ = map.apply([("flour", 5), ("flour", -5), ("egg", 1)])
  _ = map.adjust("flour", -250)
  expect map.adjust("flour", 1) fails :too_large("flour")
  expect map.adjust("flour", -600)
    == Report { now_impossible: [pancakes()], no_longer_extra: [pancakes()] }
  expect map.adjust("flour", 350) == Report { now_possible: [pancakes()], now_extra: [pancakes()] }
  expect map.in_stock("flour") == 500
}

test "a capacity may be zero, and outlasts its item's stock and entries" {
  var map = kitchen()
  map.set_capacity("jam", 0)
  expect map.adjust("jam", 1) fails :too_large("jam")
  _ = map.adjust("jam", 0)
  expect map.set_capacity("jam", -1) fails :negative("jam")
  expect map.capacity("jam") == 0

  map.set_capacity("bread", 4)
  _ = map.adjust("bread", -4)
  map.remove(toast())
  expect map.capacity("bread") == 4
  expect map.adjust("bread", 5) fails :too_large("bread")
  _ = map.adjust("bread", 4)
}

test "a capacity is for the whole stock, whatever is planned" {
  var map = kitchen_with_menu()
  map.set_capacity("egg", 12)
  expect map.shopping_list() == bag([("egg", 1)])
  _ = map.add_stock(map.shopping_list())
  expect map.adjust("egg", 6) fails :too_large("egg")
  _ = map.make(pancakes(), 2)
  expect map.in_stock("egg") == 3
  expect sorted(map.adjust("egg", 9)) == Report { now_extra: [omelet(), pancakes()] }
}

test "a capacity doesn't stop planning, making or taking" {
  var map = kitchen()
  for item in kitchen().stock().portions() { map.set_capacity(item.item, 0) }
  _ = map.change_plan([(pancakes(), 100)])
  _ = map.make(pancakes(), 1)
  _ = map.take_stock(toast())
  expect map.stock() == bag([("bread", 2), ("butter", 20), ("egg", 4), ("flour", 750)])
}

// An omelet lacks 10 butter and 3 egg here, and pancakes lack 2 egg. There's room for 1 egg.
fn cramped_kitchen() -> Kitchen {
  var map = kitchen()
  _ = map.apply([("butter", -30), ("egg", -6)])
  map.set_capacity("egg", 1)
  map
}

fn cramped_kitchen_after(changes: [(Text, Int)]) -> Kitchen {
  var map = cramped_kitchen()
  _ = map.apply(changes)
  map
}

test "adding a shortfall makes its entry possible, even if there's no room for it" {
  var map = cramped_kitchen()
  _ = match each(0..3) {
    0 => map.add_stock(map.shortfall(omelet()))
    1 => map.apply([("egg", 5), ("jam", 0), ("butter", 10), ("egg", -2)])
    else => {
      _ = map.adjust("butter", 10)
      map.adjust("egg", 3)
    }
  }

  expect map.is_possible(omelet()) and map.in_stock("egg") == 3 and map.capacity("egg") == 1
  expect map.adjust("egg", 1) fails :too_large("egg")
}

test "more of an item than any entry lacks is held to its capacity" {
  var map = cramped_kitchen()
  expect map.apply([("butter", 10), ("egg", 4)]) fails :too_large("egg")
  expect map.stock() == cramped_kitchen().stock()
}

test "an item may rise to what an entry needs, and the rest of the batch is judged by itself" {
  for butter in [0, 9, 11] {
    expect cramped_kitchen_after([("butter", butter), ("egg", 3)]).in_stock("egg") == 3
  }

  expect cramped_kitchen_after([("egg", 2), ("jam", 1)]).in_stock("egg") == 2
  expect cramped_kitchen_after([("egg", 2), ("flour", -1)]).in_stock("egg") == 2

  var map = cramped_kitchen()
  expect map.apply([("egg", 2), ("jam", -1)]) fails :negative("jam")
  expect map.apply([("egg", 2), ("flour", most)]) fails :too_large("flour")
  expect map.stock() == cramped_kitchen().stock()
}

test "the shortfall of a bag that's no longer an entry is held to the capacities" {
  var map = cramped_kitchen()
  map.remove(pancakes())
  expect map.add_stock(map.shortfall(pancakes())) fails :too_large("egg")
  expect map.stock() == cramped_kitchen().stock()
}

test "the shopping list can be added even if there's no room for it, but only once" {
  var map = cramped_kitchen()
  _ = map.change_plan([(omelet(), 2)])
  list = map.shopping_list()
  _ = match each(0..3) {
    0 => map.add_stock(list)
    1 => map.apply([("butter", 20), ("egg", 6), ("jam", 1)])
    else => {
      _ = map.adjust("egg", 6)
      map.adjust("butter", 20)
    }
  }

  expect map.add_stock(list) fails :too_large("egg")
  _ = map.make(omelet(), 2)
}

// There's room for 12 egg, and the shopping list is 20 butter and 9 egg.
fn kitchen_with_shopping() -> Kitchen {
  var map = kitchen()
  map.set_capacity("egg", 12)
  _ = map.change_plan([(omelet(), 5)]) catch _ { never }
  map
}

test "the shopping can be put away item by item, but only in the amounts on the list" {
  var map = kitchen_with_shopping()
  expect map.shopping_list() == bag([("butter", 20), ("egg", 9)])
  expect map.adjust("egg", 8) fails :too_large("egg")
  expect map.adjust("egg", 10) fails :too_large("egg")
  _ = map.adjust("egg", 9)
  expect map.in_stock("egg") == 15
  expect map.adjust("egg", 1) fails :too_large("egg")
  _ = map.adjust("butter", 20)
  expect map.shopping_list().is_empty()
}

test "an item that's allowed its rise isn't at fault, whatever else the batch holds" {
  var map = kitchen_with_shopping()
  map.set_capacity("butter", 40)
  expect map.apply([("butter", 20), ("egg", 10)]) fails :too_large("egg")
  expect map.apply([("butter", 21), ("egg", 9)]) fails :too_large("butter")
  expect map.apply([("egg", 9), ("flour", -1001)]) fails :negative("flour")
  _ = map.apply([("egg", 9), ("butter", 20), ("bread", 1)])
  expect map.stock() == bag([("bread", 5), ("butter", 50), ("egg", 15), ("flour", 1000)])
}

test "a shortfall can be added item by item, though there's room for none of it" {
  var map = kitchen()
  map.set_capacity("egg", 6)
  map.set_capacity("jam", 0)
  map.put(cake(), "cake")
  expect map.shortfall(cake()) == bag([("egg", 2), ("jam", 1)])
  expect map.adjust("egg", 1) fails :too_large("egg")
  expect map.adjust("jam", 2) fails :too_large("jam")
  expect map.apply([("egg", 5), ("egg", -3)]) == Report {}
  expect map.adjust("jam", 1) == Report { now_possible: [cake()], now_extra: [cake()] }
}

test "a rise above a capacity goes by the entries and the plan at the time" {
  meringue = bag([("egg", 8), ("sugar", 100)])
  var map = kitchen()
  map.set_capacity("egg", 6)
  map.put(cake(), "cake")
  map.put(meringue, "meringue")
  map.remove(cake())
  _ = map.adjust("egg", 2)
  _ = map.adjust("egg", -2)
  map.remove(meringue)
  expect map.adjust("egg", 2) fails :too_large("egg")

  _ = map.change_plan([(omelet(), 5)])
  _ = map.change_plan([(omelet(), -1)])
  expect map.adjust("egg", 9) fails :too_large("egg")
  _ = map.adjust("egg", 6)
  expect map.in_stock("egg") == 12
}

test "a rise to what's needed has no bound, and leaves the capacity as it was" {
  var map = kitchen()
  map.set_capacity("egg", 12)
  _ = map.change_plan([(omelet(), 600)])
  expect map.shopping_list() == bag([("butter", 5970), ("egg", 1794)])
  _ = map.add_stock(map.shopping_list())
  expect map.in_stock("egg") == 1800 and map.capacity("egg") == 12
  _ = map.adjust("egg", -1)
  expect map.adjust("egg", 2) fails :too_large("egg")
  _ = map.adjust("egg", 1)
}

test "an item may rise to the largest amount that's needed, but not past what an Int holds" {
  var map = kitchen()
  map.set_capacity("egg", 6)
  map.put(bag([("egg", most)]), "feast")
  expect map.adjust("egg", most) fails :too_large("egg")
  expect map.adjust("egg", most - 7) fails :too_large("egg")
  expect map.adjust("egg", most - 6).now_possible == [bag([("egg", most)])]
}

test "a near miss takes no notice of a capacity or the plan" {
  trifle = bag([("egg", 8), ("jam", 1), ("sugar", 100)])
  var map = kitchen(near_limit: 2)
  map.put(cake(), "cake")
  map.put(trifle, "trifle")
  map.set_capacity("egg", 6)
  _ = map.change_plan([(omelet(), 5)])

  lacks = bag([("egg", 2), ("jam", 1)])
  expect map.near_misses() == [NearMiss { needs: cake(), lacks }]
  expect map.add_stock(lacks) == Report { now_possible: [cake()] }
  expect map.near_misses() == [NearMiss { needs: trifle, lacks: bag([("sugar", 100)]) }]
  expect map.shopping_list() == bag([("butter", 20), ("egg", 7)])
}

test "the demand that an item may rise to falls as entries are made or removed" {
  var map = kitchen()
  map.set_capacity("egg", 6)
  _ = map.change_plan([(omelet(), 5)])
  expect sorted(map.make(omelet(), 2)) == Report { now_impossible: [omelet(), pancakes()] }
  expect map.adjust("egg", 15) fails :too_large("egg")
  expect sorted(map.adjust("egg", 9)) == Report { now_possible: [omelet(), pancakes()] }

  map.remove(omelet())
  expect map.shopping_list().is_empty() and map.in_stock("egg") == 9
  _ = map.adjust("egg", -6)
  expect map.adjust("egg", 6) fails :too_large("egg")
}

test "a copy has its own entries, stock, plan and capacities" {
  original = kitchen_with_shopping()
  var map = copy original
  _ = map.add_stock(map.shopping_list())
  _ = map.make(omelet(), 5)
  map.remove(toast())
  map.clear_capacity("egg")
  expect map.stock() == bag([("bread", 4), ("flour", 1000)]) and map.size() == 2
  expect map.possible().is_empty() and map.plan().is_empty() and map.capacity("egg") is none

  expect original.stock() == kitchen().stock() and original.possible().size == 3
  expect original.capacity("egg") == 12
  expect original.shopping_list() == bag([("butter", 20), ("egg", 9)])
}
