// Facts about reports, which the proofs of the map's claims rely on.

part of ingredients

// A report is right for the map if it's right for the levels of the stock and the spare stock.
proof fn Report.follows_from_levels<Item: Key + Ordered + Copy + Owned, V: Owned>(
  self,
  before: IngredientMap<Item, V>,
  after: IngredientMap<Item, V>,
) {
  require identical(before.catalog, after.catalog)
  require Moves { gained: @now_possible, lost: @now_impossible }.is_net_difference(
    before.on_hand.levels, after.on_hand.levels, after.catalog,
  )
  require Moves { gained: @now_extra, lost: @no_longer_extra }.is_net_difference(
    before.balance.spare.levels, after.balance.spare.levels, after.catalog,
  )

  claim @is_right(before, after)

  before.covers_by_levels()
  after.covers_by_levels()
}

proof fn IngredientMap.covers_by_levels(self) {
  claim every needs: Bag<Item> { @covers(needs) == @on_hand.levels.covers(needs) }
  claim every needs: Bag<Item> { @spare_covers(needs) == @balance.spare.levels.covers(needs) }
}
