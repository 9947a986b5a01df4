// Gives a small kitchen's items capacities, as an importer would.

import ingredients { CapacityError }
import ./sample { kitchen, most, toast }

test "any item's capacity can be set, changed and cleared" {
  var map = kitchen()
  item: Text = each("egg", "jam")
  expect map.capacity(item) is none
  for capacity in [12, 0, most] {
    map.set_capacity(item, capacity)
    expect map.capacity(item) == capacity and map.capacity("flour") is none
  }

  for _ in 0..2 {
    map.clear_capacity(item)
    expect map.capacity(item) is none
  }

  expect map.stock() == kitchen().stock()
}

test "a negative capacity is refused, and says why" {
  var map = kitchen()
  expect map.set_capacity("egg", each(-1, Int.min_value())) fails :negative("egg")
  expect map.capacity("egg") is none
  expect "{CapacityError<Text>.negative("egg")}" == "the capacity of egg can't be below zero"
}
