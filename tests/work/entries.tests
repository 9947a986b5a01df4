// The work of calls about one entry, beside a crowd of others.

import ingredients { Bag }
import ./twins { Twins, bolt, floors, nut }

test "a call about one key does no work for the rest of the map" {
  floor = each(floors)
  var twins = Twins.with_crowd(floor)
  needs = Bag.of([(bolt, floor + 1), (nut, floor + 1)])
  twins.expect_same_work((edit map) => { expect map.has(needs) and not map.is_possible(needs) })
  twins.expect_same_work((edit map) => { expect map.times(needs) == :up_to(0) })
  twins.expect_same_work((edit map) => { expect map.shortfall(needs).count(bolt) == 1 })
}

test "putting and removing an entry does no work for the rest of the map" {
  floor = each(floors)
  var twins = Twins.with_crowd(floor)
  needs = Bag.of([(bolt, floor + 1), (nut, floor + 1)])
  twins.expect_same_work((edit map) => { expect map.put(needs, 1) == 0 })
  twins.expect_same_work((edit map) => { expect map.remove(needs) == 1 })
  twins.expect_same_work((edit map) => { expect map.remove(needs) is none })
  twins.expect_same_work((edit map) => { expect map.put(needs, 2) is none })
}
