fn eggs(count: Int) -> Bag<Text> { Bag<Text>.of([("egg", count)]) }

test "only the thresholds that are crossed are found" {
  var thresholds = Thresholds<Text>.new()
  for id, count in [6, 2, 4, 4, 3] { thresholds.add(id, eggs(count)) }
  expect thresholds.between("egg", 2, 4) == [4, 2, 3]
  expect thresholds.between("egg", 4, 5).is_empty()
  expect thresholds.between("egg", 4, 4).is_empty()
  expect thresholds.between("milk", 0, 9).is_empty()
}

test "an amount is found only if an entry needs exactly that" {
  var thresholds = Thresholds<Text>.new()
  for id, count in [6, 2, 4, 4] { thresholds.add(id, eggs(count)) }
  for amount in 0..8 {
    expect thresholds.has_amount("egg", amount) == [2, 4, 6].has(amount)
  }

  expect not thresholds.has_amount("milk", 2)
}

test "the largest amount has a threshold too" {
  most = Int.max_value()
  var thresholds = Thresholds<Text>.new()
  thresholds.add(0, eggs(most))
  expect thresholds.between("egg", 0, most - 1).is_empty()
  expect thresholds.between("egg", most - 1, most) == [0]
}

test "an item is forgotten with the last entry that needs it" {
  omelet = Bag<Text>.of([("egg", 2), ("butter", 1)])
  var thresholds = Thresholds<Text>.new()
  thresholds.add(0, omelet)
  thresholds.add(1, eggs(2))
  thresholds.remove(0, omelet)
  expect thresholds.between("egg", 0, 2) == [1]
  expect thresholds.ladders.keys() == ["egg"]
}
