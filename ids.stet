// Hands out the numbers that the entries of a map are known by, and lists those in use.

import ./lists { are_distinct }

// An entry has the same id for as long as it's in the map. After that, another may be given it.
pub type Id = Int

pub type Ids {
  pub readonly size: Size = 0,  // How many are in use.
  pool: List<Id> = [],          // The first `size` of these are in use, and the rest are spare.
  places: List<Int> = [],       // Where each id is in the pool.
}
  // Each list is the inverse of the other.
  claim @size <= @pool.size == @places.size
  claim every at in 0..@pool.size { 0 <= @pool[at] < @places.size and @places[@pool[at]] == at }
  claim every id in 0..@places.size { 0 <= @places[id] < @pool.size and @pool[@places[id]] == id }

pub fn Ids.new() -> Ids { Ids {} }

// Every id that has been handed out is below this, so a list that's indexed by id is this long.
pub spec fn Ids.limit(self) -> Int { @places.size }

// Whether this id is in use.
pub spec fn Ids.has(self, id: Id) -> Bool { 0 <= id < @limit() and @places[id] < @size }

// It takes no time for the spare ones.
pub fn Ids.in_use(self) -> [Id] {
  claim every id: Id { result.has(id) == @has(id) }
  claim are_distinct(result)

  @pool[..@size]
}

// Puts an id into use and returns it. That's a spare one if there is one, and otherwise the next
// number.
pub fn Ids.acquire(edit self) -> Id {
  next = @size
  if next == @pool.size {
    @pool.push(next)
    @places.push(next)
  }

  @size += 1
  @pool[next]
}

// Makes an id spare. It trades places with the last one in use, so those stay together.
pub fn Ids.release(edit self, id: Id) {
  proved require @has(id)

  last = @size - 1
  (place, moved) = (@places[id], @pool[last])
  @pool.swap(place, last)
  @places.swap(id, moved)
  @size = last
}
