// What's left of the stock once the plan's demands are met, and what's missing to meet them.

import ./bag { Bag }
import ./catalog { Catalog }
import ./ids { Id }
import ./supply { Moves, Supply }
import ./tally { Tally }

pub type Balance<Item: Key + Ordered + Copy + Owned> {
  pub readonly spare: Supply<Item>,
  pub readonly to_buy: Tally<Item>,
}

// There are no near misses for the spare stock, so none are kept.
pub fn Balance.new() -> Balance<Item> { Balance { spare: Supply.new(0), to_buy: Tally.new() } }

pub fn Balance.add_entry(edit self, id: Id, needs: Bag<Item>) { @spare.add_entry(id, needs) }

pub fn Balance.remove_entry(edit self, id: Id) { @spare.remove_entry(id) }

// Catches up with a change to the stock or the demand for some items. The spare stock goes straight
// to where it ends, so it crosses no threshold twice.
pub fn Balance.update<Item: Key + Ordered + Copy + Owned, V: Owned>(
  edit self,
  items: [Item],
  stock: Tally<Item>,
  demands: Tally<Item>,
  catalog: Catalog<Item, V>,
) -> Moves<Item> {
  var levels = List<(Item, Int)>()
  for item in items {
    left = stock.count(item) - demands.count(item)
    @to_buy.set(item, max(-left, 0))
    levels.push((item, max(left, 0)))
  }

  @spare.move_to(levels, catalog)
}

// Whether this is the balance of that stock and those demands.
pub spec fn Balance.is_of(self, stock: Tally<Item>, demands: Tally<Item>) -> Bool {
  every item: Item {
    @spare.levels.count(item) == max(stock.count(item) - demands.count(item), 0)
      and @to_buy.count(item) == max(demands.count(item) - stock.count(item), 0)
  }
}
