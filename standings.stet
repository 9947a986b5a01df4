// How many items each entry is short of, and the two live lists that follow from that.

import ./thresholds { Id }

pub type Standings {
  pub readonly near_limit: Size,
  pub readonly items_short: List<Size> = [],  // By id.
  pub readonly possible: Set<Id> = Set(),
  pub readonly near: Set<Id> = Set(),
}
  claim every id: Id {
    @possible.has(id) == (0 <= id < @items_short.size and @items_short[id] == 0)
  }
  claim every id: Id {
    @near.has(id) == (0 <= id < @items_short.size and 1 <= @items_short[id] <= @near_limit)
  }

pub fn Standings.new(near_limit: Size) -> Standings { Standings { near_limit } }

// Adds an entry, with the next id.
pub fn Standings.push(edit self, short: Size) {
  if short == 0 { @possible.add(@items_short.size) }
  if is_near(short, @near_limit) { @near.add(@items_short.size) }
  @items_short.push(short)
}

pub fn Standings.set(edit self, id: Id, short: Size) {
  require 0 <= id < @items_short.size

  before = replace(edit @items_short[id], short)
  update_list(edit @possible, id, before == 0, short == 0)
  update_list(edit @near, id, is_near(before, @near_limit), is_near(short, @near_limit))
}

// Removes an entry, and gives its id to the last one.
pub fn Standings.swap_remove(edit self, id: Id) {
  require 0 <= id < @items_short.size

  last = @items_short.size - 1
  @set(id, @items_short[last])
  @items_short.truncate(last)
  @possible.swap_remove(last)
  @near.swap_remove(last)
}

fn is_near(short: Size, near_limit: Size) -> Bool { 1 <= short <= near_limit }

// Most changes leave an entry on the same lists, and then this saves a hash lookup.
fn update_list(edit list: Set<Id>, id: Id, was_listed: Bool, is_listed: Bool) {
  if is_listed and not was_listed { list.add(id) }
  if was_listed and not is_listed { list.swap_remove(id) }
}
