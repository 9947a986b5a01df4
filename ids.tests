test "the entry that fills a removed one's place keeps its id" {
  var ids = Ids.new()
  (first, second, third) = (ids.push(), ids.push(), ids.push())
  expect ids.swap_remove(0) == first
  expect ids.positions[third] == 0 and ids.positions[second] == 1
}

test "a removed entry's id is used again, so entries that come and go take no more memory" {
  var ids = Ids.new()
  for _ in 0..3 { _ = ids.push() }
  removed = ids.swap_remove(each(0..3))
  expect ids.push() == removed
  expect ids.positions.size == 3
}
