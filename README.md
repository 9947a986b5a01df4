# ingredients
A map whose keys are counted bags, for recipes, assembly kits or words made from letter tiles. Store each entry under what it needs, and adjust a stock of items. The map keeps a live list of the entries that the stock covers and of those that fall just short, and each stock change reports what it made possible or impossible.

Add it to a project with `stet add PATH/TO/THIS/FOLDER kitchen/ingredients`, and then:

```stet
import kitchen/ingredients { Bag, IngredientMap }

fn main() {
  pancakes = Bag<Text>.of([("egg", 2), ("flour", 250)])
  var cookbook = IngredientMap<Text, Text>.new()
  cookbook.put(pancakes, "pancakes")
  cookbook.put(Bag<Text>.of([("egg", 3), ("butter", 10)]), "omelet")

  report = cookbook.apply([("flour", 1000), ("egg", 4)])
  for needs in report.now_possible { Console.print(cookbook.at(needs)) }  // pancakes
  if cookbook.times(pancakes) is :up_to(times) { Console.print("{times} times") }  // 2 times
  for miss in cookbook.near_misses() {
    Console.print("{cookbook.at(miss.needs)} lacks {miss.lacks}")  // omelet lacks 10 butter
  }

  _ = cookbook.change_plan([(pancakes, 3)])
  Console.print("buy {cookbook.shopping_list()}")  // buy 2 egg
  _ = cookbook.add_stock(cookbook.shopping_list())
  _ = cookbook.make(pancakes, 3)
  Console.print("{cookbook.stock()} left")  // 250 flour left
}
```
demo/ has two longer programs, one for recipes and one for letter tiles.

## Bags
An item can be anything that can be ordered and hashed: an integer, a Char, a Text, a tuple, a list, another bag, or a record that `is Ordered`. It can't be or hold a float. A variant can't be ordered, so use its `name`. A record that holds others of its own type, such as a tree, compiles but can't be released, so use its id. Counts are whole numbers, so measure in a small unit such as grams.

| Call | What it does |
|-|-|
| `Bag.of(pairs)` | Makes a bag from `(item, count)` pairs in any order. Repeats add up and zeros are left out. It fails on a negative count, or a total that's more than an Int holds. |
| `Bag.of_items(items)`, `Bag.empty()` | Makes a bag by counting items, or one with nothing in it. |
| `count(item)`, `portions()`, `is_empty()` | Reads a bag. The portions are in order of item. |

Bags can be compared, sorted and printed, and are cheap to copy. They sort by their first item, then its count, then their second item, and so on.

## The map
| Call | What it does |
|-|-|
| `IngredientMap.new(near_limit = 1)` | Makes a map with no entries and no stock. |
| `put(needs, value)`, `remove(needs)` | Stores or removes an entry, and returns the value that was there. |
| `get(needs)`, `at(needs)` | Returns a value to read or edit in place. `get` gives none for a missing key, and `at` requires the key to be there. |
| `has(needs)`, `keys()`, `size()` | Say which entries there are. |
| `apply(changes)` | Makes a batch of `(item, amount)` stock changes as one, and returns a `Report` of the keys that are `now_possible` and `now_impossible`. |
| `adjust(item, amount)`, `add_stock(bag)`, `take_stock(bag)` | The same for one change, or for a whole bag. To make an entry, pass its key to `take_stock`. |
| `in_stock(item)`, `stock()` | Read the stock. |
| `possible()`, `is_possible(needs)` | Say which entries the stock covers, each taken alone. |
| `near_misses()` | Lists the entries that are short of at least one and at most `near_limit()` different items, with what each `lacks`. |
| `shortfall(needs)` | Returns what the stock lacks for any bag. |
| `times(needs)` | Says how many times any bag could be made: `:up_to(n)`, or `:unlimited` for the empty bag. |

A stock change fails with a `CountError`, and changes nothing, if an item would end up `:negative(item)` or `:too_large(item)` for an Int. Only a batch's total for each item counts, so it may dip below zero on the way. Lists of entries come in no particular order.

## Speed
For each item, the map orders the entries by the amount that they need, so a stock change takes a search and then a step for each threshold that it crosses. Listing takes time only for what's listed, and `put` and `remove` only for the key that they're given. As with any hash table, a call now and then also pays for one to grow. bench/main.stet fills a map with a million entries of six items each. On our machine that program took about 400 MB, 4 µs for a `put` or a `remove`, and 5 µs for a stock change that crosses some 60 thresholds.

## What's proved
- An entry is listed as possible, once, exactly when the stock covers every quantity in its key, which is exactly when `take_stock` accepts that key. It's listed as a near miss, once, exactly when it's short of one to `near_limit` items.
- Adding a reported shortfall to the stock is never refused, and makes that entry possible. Nothing less would.
- A stock change reports each entry that ends up on the other side, once, and no others.
- A stock change moves each item by its total. It's refused exactly when one would go out of range, and then changes nothing. The error names the first such item in the items' own order, and says which way it would go.
- A bag holds the counts that it was given, and is empty exactly when they're all zero. Two bags are the same key exactly when their counts are the same, whatever their order. If `Bag.of` fails, it names an item that's at fault.
- The stock is enough for the number of times that's reported, and not for one more. Each `take_stock` of that bag lowers the number by one, and is refused at zero.
- `put`, `remove` and an edit through `get` or `at` leave the other entries and the stock alone. `keys()` lists each entry once, and `size()` counts them.
- The search for crossed thresholds returns those and no others.

### Where the proofs stop
- **They're for particular types.** Each is checked for items that are an Int, a Char, a Text, a `(Text, Int)` tuple, a record of a Text and an Int, a record of a Text and a list of them, and a bag of Texts, with Int values. To have a rule proved for your own types, put a claim on a function of yours that calls the package, as the program in test/importer.sh does.
- **The list of claims shows fewer types than are proved.** `stet prove` checks each program here for the types that it uses, and proved.stet uses all seven, but `--list-claims` names just one program's. To see the others, name a function, as in `stet prove ingredients.stet apply`.
- They're about calls that return, and they assume the claims of Stet's own libraries.
- None of them is about speed.

### Only tested
- That a stock change does no work for entries whose threshold it doesn't cross, or for the rest of the stock, that `put` and `remove` do none for other entries, and that `possible()`, `near_misses()`, `keys()` and `stock()` work only on what they list. tests/work.tests counts the steps of each, for Int items, and compares small maps with large ones.
- Printing, and the order that bags sort in.
- That another project can add the package and release it. Its release repeats some of the proofs for its own item type, so this could fail for one that hasn't been tried. test/importer.sh tries the example above, records and lists. slow/item_shapes.sh, which the gate doesn't run, tries arrays, bags and nested items.

The tests also compare the whole map with a plain model, on generated steps, and with a full scan of thousands of entries. The times and the memory under Speed were measured by hand.

### Checked at run time
That `at` is given a key of the map, and some of the map's own indexes and counts. So a program that calls the package can say `must only panic explicitly`, but not `must not panic`.
