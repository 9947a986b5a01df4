# ingredients
A map whose keys are counted bags, for recipes, assembly kits or words made from letter tiles. Store each entry under what it needs, and adjust a stock of items. The map keeps a live list of the entries that the stock covers and of those that fall just short, and each stock change reports what it made possible or impossible.

Add it to a project with `stet add PATH/TO/THIS/FOLDER kitchen/ingredients`, and then:

```stet
import kitchen/ingredients { Bag, IngredientMap }

fn main() {
  pancakes = Bag<Text>.of([("egg", 2), ("flour", 250)])
  var cookbook = IngredientMap<Text, Text>.new()
  cookbook.put(pancakes, "pancakes")
  cookbook.put(Bag<Text>.of([("egg", 3), ("butter", 10)]), "omelet")

  report = cookbook.apply([("flour", 1000), ("egg", 4)])
  for needs in report.now_possible { Console.print(cookbook.at(needs)) }  // pancakes
  if cookbook.times(pancakes) is :up_to(times) { Console.print("{times} times") }  // 2 times
  for miss in cookbook.near_misses() {
    Console.print("{cookbook.at(miss.needs)} lacks {miss.lacks}")  // omelet lacks 10 butter
  }
}
```
demo/ has two longer programs, one for recipes and one for letter tiles.

## Bags
An item can be anything that can be ordered and hashed: a number, a Char, a Text, a tuple, or a record that `is Ordered`. A variant can't be ordered, so use its `name`. Counts are whole numbers, so measure in a small unit such as grams.

| Call | What it does |
|-|-|
| `Bag.of(pairs)` | Makes a bag from `(item, count)` pairs in any order. Repeats add up and zeros are left out. It fails on a negative count, or a total that's more than an Int holds. |
| `Bag.of_items(items)`, `Bag.empty()` | Makes a bag by counting items, or one with nothing in it. |
| `count(item)`, `portions()`, `is_empty()` | Reads a bag. The portions are in order of item. |

Bags can be compared, sorted and printed, and are cheap to copy.

## The map
| Call | What it does |
|-|-|
| `IngredientMap.new(near_limit = 1)` | Makes a map with no entries and no stock. |
| `put(needs, value)`, `remove(needs)` | Stores or removes an entry, and returns the value that was there. |
| `get(needs)`, `at(needs)` | Returns a value to read or edit in place. `get` gives none for a missing key, and `at` requires the key to be there. |
| `has(needs)`, `keys()`, `size()` | Say which entries there are. |
| `apply(changes)` | Makes a batch of `(item, amount)` stock changes as one, and returns a `Report` of the keys that are `now_possible` and `now_impossible`. |
| `adjust(item, amount)`, `add_stock(bag)`, `take_stock(bag)` | The same for one change, or for a whole bag. To make an entry, pass its key to `take_stock`. |
| `in_stock(item)`, `stock()` | Read the stock. |
| `possible()`, `is_possible(needs)` | Say which entries the stock covers, each taken alone. |
| `near_misses()` | Lists the entries that are short of at least one and at most `near_limit()` different items, with what each `lacks`. |
| `shortfall(needs)` | Returns what the stock lacks for any bag. |
| `times(needs)` | Says how many times any bag could be made: `:up_to(n)`, or `:unlimited` for the empty bag. |

A stock change fails with a `CountError`, and changes nothing, if an item would end up `:negative(item)` or `:too_large(item)` for an Int. Only a batch's total for each item counts, so it may dip below zero on the way. Lists of entries come in no particular order.

## Speed
For each item, the map orders the entries by the amount that they need, so a stock change takes a search and then a step for each threshold that it crosses. Listing takes time only for what's listed. bench/main.stet fills a map with a million entries of six items each. On our machine that program took about 390 MB, 5 µs for a `put`, 9 µs for a `remove`, and 6 µs for a stock change that crosses some 60 thresholds.

## What's proved
- An entry is listed as possible, once, exactly when the stock covers every quantity in its key. It's listed as a near miss exactly when it's short of one to `near_limit` items.
- Adding a reported shortfall to the stock is never refused, and makes that entry possible. Nothing less would.
- A stock change reports each entry that ends up on the other side, once, and no others.
- A stock change moves each item by its total. It's refused exactly when one would go out of range, and then changes nothing.
- A bag holds the counts that it was given, and two bags are the same key exactly when their counts are the same, whatever their order.
- The stock is enough for the number of times that's reported, and not for one more.
- `put` and `remove` leave the other entries and the stock alone.
- The search for crossed thresholds returns those and no others.

The code is generic, and each proof is checked for the types that this package's own programs use it with: Int, Text or Char items. The proofs are about calls that return.

Only tested: that a stock change spends no time on other entries, which item a `CountError` names, `keys()` and `size()`, printing, and edits made through `get` or `at`. The tests also compare the whole map with a plain model, on generated steps, and with a full scan of thousands of entries. That `at` is given a key of the map is checked at run time, as are some of the map's own indexes.
