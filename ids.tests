test "releasing an id leaves the others in use" {
  var ids = Ids.new()
  (first, second, third) = (ids.acquire(), ids.acquire(), ids.acquire())
  ids.release(first)
  expect ids.in_use() == [third, second]
  ids.release(third)
  expect ids.in_use() == [second]
}

test "a released id is used again, so entries that come and go take no more memory" {
  var ids = Ids.new()
  acquired = [ids.acquire(), ids.acquire(), ids.acquire()]
  released = acquired[each(0..3)]
  ids.release(released)
  expect ids.acquire() == released
  expect ids.places.size == 3
}
