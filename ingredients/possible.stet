// The calls that say what the stock is enough for, and what it lacks.

part of ingredients

// An entry that falls just short: its key, and what the stock would have to gain to cover it.
pub data NearMiss<Item: Key + Ordered + Copy + Owned> { needs: Bag<Item>, lacks: Bag<Item> }

// How many times the stock is enough for. Only an empty bag can be made without limit.
pub type Times = up_to(Int) | unlimited

// Returns the keys of the entries that the stock covers, in no particular order. Each is judged
// alone, so the stock may not be enough for two of them together.
pub fn IngredientMap.possible(self) -> List<Bag<Item>> {
  claim every needs: Bag<Item> { result.has(needs) == (@has(needs) and @covers(needs)) }
  claim are_distinct(result)

  @catalog.keys_of(@on_hand.standings.possible)
}

// Returns true if there's an entry with this key, and the stock covers it.
pub fn IngredientMap.is_possible(self, needs: Bag<Item>) -> Bool {
  claim result == (@has(needs) and @covers(needs))

  @on_hand.covers_entry(needs, @catalog)
}

// Returns how many times over the stock covers `needs`, which doesn't have to be a key of the map.
pub fn IngredientMap.times(self, needs: Bag<Item>) -> Times {
  claim is_times_over(result, needs, item => @in_stock(item))

  times_over(@on_hand.levels, needs)
}

fn times_over<Item: Key + Ordered + Copy + Owned>(levels: Tally<Item>, needs: Bag<Item>) -> Times {
  fewest = needs.portions().map(portion => levels.count(portion.item) / portion.count).min()
  if fewest is some(times) { :up_to(times) } else { :unlimited }
}

// Returns the least that the stock would have to gain to cover `needs`, which is nothing if it
// already does. `needs` doesn't have to be a key of the map.
pub fn IngredientMap.shortfall(self, needs: Bag<Item>) -> Bag<Item> {
  claim every item: Item {
    result.count(item) == max(needs.count(item) - @in_stock(item), 0)
  }

  needs.minus(item => @in_stock(item))
}

// Returns how many different items a near miss may be short of.
pub fn IngredientMap.near_limit(self) -> Size { @on_hand.standings.near_limit }

// Returns the entries that fall just short, with what each lacks, in no particular order.
pub fn IngredientMap.near_misses(self) -> List<NearMiss<Item>> {
  claim every needs: Bag<Item> {
    result.any(miss => miss.needs == needs)
      == (@has(needs) and 1 <= count_short(needs, @on_hand.levels) <= @near_limit())
  }

  claim are_distinct(result.map(miss => miss.needs))
  claim every miss in result { @is_shortfall(miss.lacks, miss.needs) }

  keys = @catalog.keys_of(@on_hand.standings.near)
  var misses = List<NearMiss<Item>>()
  for at, needs in keys {
    invariant misses.size == at and every i in 0..at { misses[i].needs == keys[i] }

    misses.push(NearMiss { needs, lacks: @shortfall(needs) })
  }

  misses
}
