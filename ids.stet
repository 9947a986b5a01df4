// Numbers for the entries of a map, which unlike their positions in a list don't change when one is
// removed.

// An entry has the same id for as long as it's in the map. After that, another may be given it.
pub type Id = Int

pub type Ids {
  pub readonly size: Size = 0,              // How many are in use.
  pub readonly by_position: List<Id> = [],  // The ids after the first `size` are spare.
  pub readonly positions: List<Int> = [],   // By id.
}
  // Each list is the inverse of the other.
  claim @size <= @by_position.size == @positions.size
  claim every at in 0..@by_position.size {
    0 <= @by_position[at] < @positions.size and @positions[@by_position[at]] == at
  }
  claim every id in 0..@positions.size {
    0 <= @positions[id] < @by_position.size and @by_position[@positions[id]] == id
  }

// Whether an entry has this id.
pub spec fn Ids.has(self, id: Id) -> Bool { 0 <= id < @positions.size and @positions[id] < @size }

pub fn Ids.new() -> Ids { Ids {} }

// Returns the ids that entries have.
pub fn Ids.in_use(self) -> [Id] {
  claim every id: Id { result.has(id) == @has(id) }
  claim every j in 0..result.size {
    every i in 0..j { result[i] != result[j] }
  }

  @by_position[..@size]
}

// Adds an entry after the others, and returns its id. That's a spare one if there is one, and
// otherwise the next number.
pub fn Ids.push(edit self) -> Id {
  position = @size
  if position == @by_position.size {
    @by_position.push(position)
    @positions.push(position)
  }

  @size += 1
  @by_position[position]
}

// Removes the entry at a position, and moves the last one into the gap, as a Map does. Returns the
// removed entry's id.
pub fn Ids.swap_remove(edit self, position: Int) -> Id {
  require 0 <= position < @size

  last = @size - 1
  (removed, moved) = (@by_position[position], @by_position[last])
  @by_position.swap(position, last)
  @positions.swap(removed, moved)
  @size = last
  removed
}
