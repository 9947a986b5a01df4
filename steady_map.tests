type Letter = Int where 0 <= it < 5

type Change = put(Letter, u8) | remove(Letter)

test "it holds what a Map would, and an entry keeps its id" (changes: List<Change>) {
  var steady = SteadyMap<Int, u8>.new(), plain = Map<Int, (Id, u8)>()
  for change in changes {
    match change {
      :put(key, value) => match steady.put(key, value) {
        :added(id) => { expect plain.put(key, (id, value)) is none }
        :replaced(before) => { expect replace(edit plain[key].1, value) == before }
      }
      :remove(key) => { expect steady.remove(key) == plain.swap_remove(key) }
    }

    expect steady.keys().sorted() == plain.keys().sorted() and steady.size() == plain.size
    expect plain.all(
      (key, (id, value)) => steady.key_of(id) == key and steady.value_of(id) == value
    )
    for key in 0..5 {
      expect steady.id_of(key) == plain.get(key)?.0 and steady.get(key) == plain.get(key)?.1
    }
  }
}

test "gaps are filled, so keys that come and go take no more memory" {
  var map = SteadyMap<Int, Int>.new()
  for key in 0..100 {
    map.put(key, key)
    map.remove(key - 3)
  }

  expect map.size() == 3 and map.slots.size == 4
}
