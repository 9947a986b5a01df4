// A hash map in which a removal never touches another key.
//
// A Map fills a removed entry's place with its last one, and as JavaScript it hashes that one's key
// again to do so. A key or an item can be any length, so this leaves a gap there instead, which the
// next new key fills.

import ./ids { Id, Ids }

// A Map's keys have to differ, so each gap holds its own id.
type Slot<K> = held(K) | gap(Id)

// The slots are in order of id, with a gap for each id that's spare.
pub type SteadyMap<K: Key + Copy + Owned, V: Owned> {
  slots: Map<Slot<K>, V?>,
  pub readonly ids: Ids,
}
  claim @slots.size == @ids.limit()
  claim every id in 0..@slots.size {
    match @slots.key_at(id) {
      :held(_) => @ids.has(id) and @slots.value_at(id) is not none
      :gap(spare) => not @ids.has(id) and spare == id
    }
  }

// What `put` did: it added an entry with this id, or replaced this value.
pub type Stored<V> = added(Id) | replaced(V)

// A native Map hashes no keys while it has room for only 8, and then all of them at once. A removal
// could be the call that pays for that, so the slots start with more room.
const first_room = 9

pub fn SteadyMap.new() -> SteadyMap<K, V> {
  var slots = Map<Slot<K>, V?>()
  slots.reserve(first_room)
  SteadyMap { slots, ids: Ids.new() }
}

pub fn SteadyMap.size(self) -> Size { @ids.size }

pub fn SteadyMap.id_of(self, key: read K) -> Id? {
  claim if result is some(id) { @ids.has(id) and @key_of(id) == key }

  // This says that equal keys get the same answer, which the prover can't see if they hold a ().
  claim every id in 0..@slots.size {
    if @slots.key_at(id) == :held(key) { result == id }
  }

  proof finds_equal_keys(@slots, :held(key))
  @slots.position(:held(key))
}

pub fn SteadyMap.has(self, key: read K) -> Bool { @get(key) is not none }

pub fn SteadyMap.key_of(self, id: Id) -> read K {
  require 0 <= id < @slots.size and @slots.key_at(id) is :held(_)

  :held(key) = @slots.key_at(id) else never
  key
}

pub fn SteadyMap.value_of(self, id: Id) -> read V {
  proved require @ids.has(id)

  @slots.value_at(id) else never
}

pub fn SteadyMap.get(self, key: read K) -> edit V? { try @slots.value_at(try @id_of(key)) }

// It takes no time for the gaps.
pub fn SteadyMap.keys(self) -> List<K> { @ids.in_use().map(id => @key_of(id)) }

pub fn SteadyMap.put(edit self, key: read K, take value: V) -> ignorable Stored<V> {
  claim identical(@get(key), some(old value)) and @keeps_all_but(key, old self)
  claim match result {
    :added(id) => not (old self).has(key)
      and @id_of(key) == id
      and identical(@key_of(id), key)
      and not (old @ids).has(id)
      and @keeps_ids_but(id, old self)
      and id <= (old @ids).limit()
      and @ids.limit() == max(id + 1, (old @ids).limit())
    :replaced(replaced) => identical((old self).get(key), some(replaced))
      and identical(@ids, old @ids)
      and every id: Id { @keeps_id(id, old self) }
  }

  if @slots.put(:held(key), some(value)) is some(replaced) { return :replaced(replaced else never) }

  // The new key is last, so it's the one that moves into the gap, if its id is an old one.
  id = @ids.acquire()
  _ = @slots.swap_remove(:gap(id))
  :added(id)
}

// Removes an entry, and returns its id and its value.
pub fn SteadyMap.remove(edit self, key: read K) -> ignorable (Id, V)? {
  claim not @has(key) and @keeps_all_but(key, old self)
  claim match result {
    some((id, value)) => (old self).id_of(key) == id
      and identical((old self).get(key), some(value))
      and not @ids.has(id)
      and @keeps_ids_but(id, old self)
      and @ids.limit() == (old @ids).limit()
    none => identical(self, old self)
  }

  id = try @id_of(key)
  @ids.release(id)

  // The gap is last, so it's what moves into the key's place.
  _ = @slots.put(:gap(id), none)
  (id, (@slots.swap_remove(:held(key)) else never) else never)
}

// Whether no key has moved, and every key but one is there if it was before, with the same value.
pub spec fn SteadyMap.keeps_all_but(self, key: K, before: SteadyMap<K, V>) -> Bool {
  (not @has(key) or not before.has(key) or @id_of(key) == before.id_of(key)) and every other: K {
    other == key
      or (@id_of(other) == before.id_of(other) and identical(@get(other), before.get(other)))
  }
}

// Whether the id stands for the key that it did before, or still for none.
spec fn SteadyMap.keeps_id(self, id: Id, before: SteadyMap<K, V>) -> Bool {
  @ids.has(id) == before.ids.has(id)
    and if @ids.has(id) { identical(@key_of(id), before.key_of(id)) }
}

spec fn SteadyMap.keeps_ids_but(self, id: Id, before: SteadyMap<K, V>) -> Bool {
  every other: Id { other == id or @keeps_id(other, before) }
}

// Each entry's key leads back to its id, so no two have the same key.
pub proof fn SteadyMap.keys_lead_back(self) {
  claim every id: Id {
    if @ids.has(id) { @id_of(@key_of(id)) == id }
  }
}

// The prover only sees this for keys that hold a () if it's a lemma of its own.
proof fn finds_equal_keys<K: Key + Copy + Owned, V: Owned>(map: Map<K, V>, key: K) {
  claim every at in 0..map.size {
    if map.key_at(at) == key { map.position(key) == at }
  }
}

// What `f` gives for the entry in each slot, or `for_gap` where there's none.
pub spec fn SteadyMap.by_slot<K: Key + Copy + Owned, V: Owned, R: Exact>(
  self,
  f: fn(K, V) -> R,
  for_gap: R,
) -> [R] {
  @slots.entry_list().map(slot => if slot.key is :held(key) and slot.value is some(value) {
    f(key, value)
  } else {
    for_gap
  })
}

// The sum of `f` over all the entries.
pub spec fn SteadyMap.total(self, f: fn(K, V) -> Int) -> Int { @by_slot(f, 0).sum() }

// A change to one key only changes that key's part of a total.
pub proof fn SteadyMap.total_differs_at(self, key: K, before: SteadyMap<K, V>, f: fn(K, V) -> Int) {
  require @keeps_all_but(key, before)

  claim @total(f) - (if @get(key) is some(value) { f(key, value) } else { 0 })
    == before.total(f) - (if before.get(key) is some(value) { f(key, value) } else { 0 })

  @keys_lead_back()
  before.keys_lead_back()
  at = @id_of(key) else before.id_of(key) else -1
  sums_differ_at(@by_slot(f, 0), before.by_slot(f, 0), at)
}

// The same for two lists, of which one may be longer.
proof fn sums_differ_at(a: [Int], b: [Int], at: Int) {
  decreases a.size + b.size
  require every i in 0..max(a.size, b.size) { i == at or (a.get(i) else 0) == (b.get(i) else 0) }

  claim a.sum() - (a.get(at) else 0) == b.sum() - (b.get(at) else 0)

  if a.size + b.size > 0 {
    last = max(a.size, b.size) - 1
    sums_differ_at(a[..min(a.size, last)], b[..min(b.size, last)], at)
  }
}
