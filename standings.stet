// How many items each entry is short of, and the two live lists that follow from that.

import ./ids { Id }

// Stands in for the count at an id that no entry has, and keeps that id off both lists.
pub const vacant = -1

pub type Standings {
  pub readonly near_limit: Size,
  pub readonly items_short: List<Int> = [],  // By id.
  pub readonly possible: Set<Id> = Set(),
  pub readonly near: Set<Id> = Set(),
}
  claim every id: Id {
    @possible.has(id) == (0 <= id < @items_short.size and @items_short[id] == 0)
  }
  claim every id: Id {
    @near.has(id) == (0 <= id < @items_short.size and 1 <= @items_short[id] <= @near_limit)
  }

pub fn Standings.new(near_limit: Size) -> Standings { Standings { near_limit } }

// Adds an entry, whose id is a vacant one or else the next.
pub fn Standings.add(edit self, id: Id, short: Int) {
  require 0 <= id <= @items_short.size

  if id == @items_short.size { @items_short.push(vacant) }
  @set(id, short)
}

pub fn Standings.set(edit self, id: Id, short: Int) {
  require 0 <= id < @items_short.size

  before = replace(edit @items_short[id], short)
  update_list(edit @possible, id, before == 0, short == 0)
  update_list(edit @near, id, is_near(before, @near_limit), is_near(short, @near_limit))
}

pub fn Standings.remove(edit self, id: Id) {
  require 0 <= id < @items_short.size

  @set(id, vacant)
}

fn is_near(short: Int, near_limit: Size) -> Bool { 1 <= short <= near_limit }

// Most changes leave an entry on the same lists, and then this saves a hash lookup.
fn update_list(edit list: Set<Id>, id: Id, was_listed: Bool, is_listed: Bool) {
  if is_listed and not was_listed { list.add(id) }
  if was_listed and not is_listed { list.swap_remove(id) }
}
