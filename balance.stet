// What's left of the stock once the plan's demands are met, and what's missing to meet them.

import ./bag { Bag }
import ./catalog { Catalog }
import ./ids { Id }
import ./supply { Moves, Supply }
import ./tally { Tally }

pub type Balance<Item: Key + Ordered + Copy + Owned> {
  pub readonly spare: Supply<Item>,
  pub readonly to_buy: Tally<Item>,
}

// There are no near misses for the spare stock, so none are kept.
pub fn Balance.new() -> Balance<Item> { Balance { spare: Supply.new(0), to_buy: Tally.new() } }

pub fn Balance.add_entry(edit self, id: Id, needs: Bag<Item>) {
  require 0 <= id <= @spare.standings.items_short.size

  @spare.add_entry(id, needs)
}

pub fn Balance.remove_entry(edit self, id: Id) {
  require 0 <= id < @spare.standings.items_short.size

  @spare.remove_entry(id)
}

// Catches up with a change to the stock or the demand for some items. The spare stock goes straight
// to where it ends, so it crosses no threshold twice.
pub fn Balance.update<Item: Key + Ordered + Copy + Owned, V: Owned>(
  edit self,
  items: [Item],
  stock: Tally<Item>,
  demands: Tally<Item>,
  catalog: Catalog<Item, V>,
) -> Moves<Item> {
  proved require @spare.is_up_to_date(catalog)
  proved require every item: Item { items.has(item) or @is_right_for(item, stock, demands) }
  claim @spare.is_up_to_date(catalog) and every item: Item { @is_right_for(item, stock, demands) }
  claim result.is_net_difference(old @spare.levels, @spare.levels, catalog)

  var levels = List<(Item, Int)>()
  for at, item in items {
    invariant levels.size == at and every i in 0..at {
      levels[i].0 == items[i]
        and levels[i].1 == max(stock.count(items[i]) - demands.count(items[i]), 0)
    }

    invariant every other: Item {
      @to_buy.count(other)
        == if items[..at].has(other) {
          max(demands.count(other) - stock.count(other), 0)
        } else {
          (old @to_buy).count(other)
        }
    }

    left = stock.count(item) - demands.count(item)
    @to_buy.set(item, max(-left, 0))
    levels.push((item, max(left, 0)))
  }

  @spare.move_to(levels, catalog)
}

// Whether the item's balance is up to date with that stock and those demands.
pub spec fn Balance.is_right_for(
  self,
  item: Item,
  stock: Tally<Item>,
  demands: Tally<Item>,
) -> Bool {
  @spare.levels.count(item) == max(stock.count(item) - demands.count(item), 0)
    and @to_buy.count(item) == max(demands.count(item) - stock.count(item), 0)
}
