// The most of each item that there's room for.

import ./steady_map { SteadyMap }

type Capacity = Int where it >= 0

// An item with no capacity takes no room. Unlike in a Tally, zero isn't the same as none.
pub type Capacities<Item: Key + Ordered + Copy + Owned> { by_item: SteadyMap<Item, Capacity> }

// The capacity of an item would have been below zero.
pub type CapacityError<Item> = | negative(Item)

pub fn Capacities.new() -> Capacities<Item> { Capacities { by_item: SteadyMap.new() } }

pub fn Capacities.get(self, item: read Item) -> Int? { Int(try @by_item.get(item)) }

pub fn Capacities.set(edit self, item: read Item, capacity: Int) fails CapacityError<Item> {
  if capacity < 0 { fail :negative(item) }
  @by_item.put(item, capacity)
}

pub fn Capacities.clear(edit self, item: read Item) { @by_item.remove(item) }

// Whether that much of the item is within its capacity, if it has one.
pub fn Capacities.has_room_for(self, item: read Item, level: Int) -> Bool {
  capacity = @by_item.get(item) else return true
  level <= capacity
}

pub CapacityError<Item: Shown> is Shown {
  fn text(self) -> Text {
    match self {
      :negative(item) => "the capacity of {item} can't be below zero"
    }
  }
}
