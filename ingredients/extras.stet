// The calls that say what could be made on top of the plan.

part of ingredients

// Returns how much of an item is in stock beyond what the plan needs.
pub fn IngredientMap.spare(self, item: read Item) -> Int {
  claim result == max(@in_stock(item) - @demand(item), 0)

  @balance.spare.levels.count(item)
}

// Returns the keys of the entries that the spare stock covers, planned or not, in no particular
// order. Each is judged alone.
pub fn IngredientMap.extras(self) -> List<Bag<Item>> {
  claim every needs: Bag<Item> { result.has(needs) == (@has(needs) and @spare_covers(needs)) }
  claim are_distinct(result)

  @catalog.keys_of(@balance.spare.standings.possible)
}

// Returns true if there's an entry with this key, and the spare stock covers it.
pub fn IngredientMap.is_extra(self, needs: Bag<Item>) -> Bool {
  claim result == (@has(needs) and @spare_covers(needs))

  @balance.spare.covers_entry(needs, @catalog)
}

// Like `times`, for the spare stock.
pub fn IngredientMap.spare_times(self, needs: Bag<Item>) -> Times {
  claim is_times_over(result, needs, item => @spare(item))

  times_over(@balance.spare.levels, needs)
}
