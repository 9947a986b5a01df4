# ingredients
A map whose keys are counted bags, for recipes, assembly kits or words made from letter tiles. Store each entry under what it needs, and adjust a stock of items. The map keeps a live list of the entries that the stock covers and of those that fall just short, and each stock change reports what it made possible or impossible. Plan several entries at once, and it also keeps a shopping list, and a list of what could be made on top of the plan. Give an item a capacity, and it refuses more than there's room for, unless that's exactly what an entry or the plan needs.

Add it to a project with `stet add PATH/TO/THIS/FOLDER kitchen/ingredients`, and then:

```stet
import kitchen/ingredients { Bag, IngredientMap }

fn main() {
  pancakes = Bag<Text>.of([("egg", 2), ("flour", 250)])
  var cookbook = IngredientMap<Text, Text>.new()
  cookbook.put(pancakes, "pancakes")
  cookbook.put(Bag<Text>.of([("egg", 3), ("butter", 10)]), "omelet")

  report = cookbook.apply([("flour", 1000), ("egg", 4)])
  for needs in report.now_possible { Console.print(cookbook.at(needs)) }  // pancakes
  if cookbook.times(pancakes) is :up_to(times) { Console.print("{times} times") }  // 2 times
  for miss in cookbook.near_misses() {
    Console.print("{cookbook.at(miss.needs)} lacks {miss.lacks}")  // omelet lacks 10 butter
  }

  _ = cookbook.change_plan([(pancakes, 3)])
  Console.print("buy {cookbook.shopping_list()}")  // buy 2 egg
  _ = cookbook.add_stock(cookbook.shopping_list())
  _ = cookbook.make(pancakes, 3)
  Console.print("{cookbook.stock()} left")  // 250 flour left

  cookbook.set_capacity("egg", 12)
  _ = cookbook.adjust("egg", 600) catch error {
    Console.print("{error}")  // the count of egg would be too large
  }
}
```
demo/ has two longer programs, one for recipes and one for letter tiles.

## Bags
An item can be anything that can be ordered and hashed: an integer, a Char, a Text, a tuple, a list, another bag, or a record that `is Ordered`. It can't be or hold a float. A variant can't be ordered, so use its `name`. A record that holds others of its own type, such as a tree, compiles but can't be released, so use its id. Counts are whole numbers, so measure in a small unit such as grams.

| Call | What it does |
|-|-|
| `Bag.of(pairs)` | Makes a bag from `(item, count)` pairs in any order. Repeats add up and zeros are left out. It fails on a negative count, or a total that's more than an Int holds. |
| `Bag.of_items(items)`, `Bag.empty()` | Makes a bag by counting items, or one with nothing in it. |
| `count(item)`, `portions()`, `is_empty()` | Reads a bag. The portions are in order of item. |

Bags can be compared, sorted and printed, and are cheap to copy. They sort by their first item, then its count, then their second item, and so on.

## The map
| Call | What it does |
|-|-|
| `IngredientMap.new(near_limit = 1)` | Makes a map with no entries and no stock. |
| `put(needs, value)`, `remove(needs)` | Stores or removes an entry, and returns the value that was there. |
| `get(needs)`, `at(needs)` | Returns a value to read or edit in place. `get` gives none for a missing key, and `at` requires the key to be there. |
| `has(needs)`, `keys()`, `size()` | Say which entries there are. |
| `apply(changes)` | Makes a batch of `(item, amount)` stock changes as one, and returns a `Report` of the keys that are `now_possible`, `now_impossible`, `now_extra` and `no_longer_extra`. |
| `adjust(item, amount)`, `add_stock(bag)`, `take_stock(bag)` | The same for one change, or for a whole bag. To make an entry without touching the plan, pass its key to `take_stock`. |
| `in_stock(item)`, `stock()` | Read the stock. |
| `possible()`, `is_possible(needs)` | Say which entries the stock covers, each taken alone. |
| `near_misses()` | Lists the entries that are short of at least one and at most `near_limit()` different items, with what each `lacks`. |
| `shortfall(needs)` | Returns what the stock lacks for any bag. |
| `times(needs)` | Says how many times any bag could be made: `:up_to(n)`, or `:unlimited` for the empty bag. |

A stock change fails with a `CountError`, and changes nothing, if an item would end up `:negative(item)` or `:too_large(item)` for an Int or for its capacity. Only a batch's total for each item counts, so it may dip below zero on the way. Lists of entries come in no particular order.

## Capacities
Any item can have a capacity, whether or not it's in stock or in a key. It has none at first, and keeps one until that's changed or cleared.

| Call | What it does |
|-|-|
| `set_capacity(item, capacity)` | Sets or changes a capacity, with no report. Zero is allowed. Less fails with the `CapacityError` `:negative(item)`, and changes nothing. |
| `clear_capacity(item)` | Leaves the item with none. |
| `capacity(item)` | Returns the capacity, or none. |

A stock change is refused as `:too_large(item)` if its total for an item would raise that above its capacity. Reaching it exactly is fine. A capacity may be set below what's in stock, which takes nothing away, and the item may then stay as it is or fall. So a capacity never blocks `take_stock` or `make`.

**An entry's shortfall and the shopping list can always be added, even above a capacity,** whole or one item at a time in any order. An item may rise above its capacity to exactly its demand, or to exactly the quantity that some entry's key has of it. That goes by the entries and the plan at the time, whatever else the batch holds or the entry lacks. With room for 2 eggs and none in stock, the 3 that an omelet needs go in, alone or with some jam, while 4 don't. The amount has no bound and there's no warning, so compare `in_stock` with `capacity` if you need to know. The shortfall of a bag that's no entry is held to the capacities like any other change.

If your program has a claim of its own that some other addition succeeds, that claim now has to allow for a capacity, as the one in test/importer.sh does.

## The plan
Each entry has a planned count, at first zero. An item's *demand* is each key's quantity of it times that key's planned count, added up, and may exceed the stock. Its *spare stock* is its stock less its demand, or zero. An *extra* is an entry, planned or not, whose key the spare stock covers.

| Call | What it does |
|-|-|
| `change_plan(changes)` | Makes a batch of `(needs, amount)` changes to the planned counts as one, and returns a `Report`. Only each key's total counts. |
| `plan()`, `planned_count(needs)`, `demand(item)` | Read the plan. `plan()` lists a `(needs, count)` pair for each planned entry. |
| `shopping_list()` | Returns a bag of how far each item's demand exceeds its stock. |
| `make(needs, times)` | Takes the key from the stock that many times, lowers its planned count by as many, and returns a `Report`. Other planned entries never block it. |
| `extras()`, `is_extra(needs)` | Say which entries the spare stock covers, each taken alone. |
| `spare(item)`, `spare_times(needs)` | Like `in_stock` and `times`, for the spare stock. |

`change_plan` fails with a `PlanError` for the first bad key in the bags' own order: `:no_entry(needs)`, even if its total is zero, `:count_negative(needs)`, or `:count_too_large(needs)` for an Int. If no key is bad, it fails with `:demand_too_large(item)` for the first item whose demand an Int wouldn't hold. `make` fails with a `MakeError` for the first of these that applies: `:no_entry`, `:negative_times`, `:more_than_planned`, or `:short_of(item)` for the first item that's short. A call that fails changes nothing.

Possible entries, near misses, shortfalls and `times` go by the whole stock. An ordinary stock change never alters the plan, and is never refused because of it. Replacing a value keeps its planned count, and removing an entry drops it from the plan, with no report.

If your program is from before there were plans, note that a `Report` has gained two lists. `==` compares those too, and a pattern that names only the old two needs a `..` after them.

## Speed
For each item, the map orders the entries by the amount that they need, so a change to the stock or the plan takes a search and then a step for each threshold that the stock or the spare stock crosses, from before the change to after it. Listing takes time only for what's listed, and `put` and `remove` only for the key that they're given, though removing a planned entry also costs what dropping it from the plan would. A stock change looks up the capacities of just the items that it raises. If one would be passed, one more search tells whether an entry needs that amount, however many do. As with any hash table, a call now and then also pays for one to grow. All of that goes for a JavaScript release too, though there a table that grows reads each of its keys again. bench/main.stet fills a map with a million entries of six items each. On our machine that program took about 420 MB, 4 µs for a `put` or a `remove`, and 5 µs for a stock change that crosses some 60 thresholds. It plans nothing. Planning all of those entries in one batch took 2 s, and making one then took under 2 µs.

## What's proved
- An entry is listed as possible, once, exactly when the stock covers every quantity in its key, which is exactly when `take_stock` accepts that key. It's listed as a near miss, once, exactly when it's short of one to `near_limit` different items.
- Adding an entry's current shortfall to the stock, in one call or one item at a time in any order, is never refused, whatever the capacities, and makes that entry possible. Nothing less would.
- A stock change, a plan change and `make` report each entry that became or stopped being possible, or an extra. Each is on its list once, and no other entry is.
- A stock change moves each item by its total. It's refused exactly when an item would fall below zero, be too large for an Int or rise above its capacity to an amount that's neither its demand nor what some entry's key has of it. A refused change changes nothing, and its error names the first such item in the items' own order, as `:negative` or `:too_large`.
- If an item rises above its capacity, it ends at the very amount that an entry or the plan needs. Capacities don't limit keys or the plan, so that can be any amount.
- The order of a batch's stock changes affects neither whether it's accepted nor the stock that it leaves.
- A capacity never blocks `take_stock` or `make`, or a batch that doesn't raise that item.
- An item has no capacity at first. `set_capacity` is refused exactly when the capacity is negative, and then changes nothing. Otherwise it and `clear_capacity` change just that item's capacity, and no other call changes any.
- A bag holds the counts that it was given, and is empty exactly when they're all zero. Two bags are the same key exactly when their counts are the same, whatever their order. If `Bag.of` fails, it names an item that's at fault.
- The stock is enough for the number of times that's reported, and not for one more. Each `take_stock` of that bag lowers the number by one, and is refused at zero.
- `put`, `remove` and an edit through `get` or `at` leave the other entries and the stock alone. `keys()` lists each entry once, and `size()` counts them.
- An item's demand is its total over the plan. Only entries are planned, and `plan()` lists each planned one once, with its count.
- A plan change moves each planned count by its total, and leaves the stock alone. `make(needs, times)` takes the key from the stock that many times, and lowers just that entry's planned count by as many. Each is refused exactly as described above, with that error, and then changes nothing.
- Adding the current shopping list to the stock, in one call or one item at a time in any order, is never refused, whatever the capacities, and empties the list. Nothing less would. The whole plan can be made exactly when the list is empty, however it's split up and put in order.
- An entry is listed as an extra, once, exactly when the spare stock covers its key, which is exactly when `take_stock` accepts that key and leaves the shopping list as it was. The spare stock is enough for the `spare_times` that's reported, and not for one more.
- `make` changes neither the shopping list nor the spare stock.
- An ordinary stock change, `put` and an edit through `get` or `at` leave the plan alone. `remove` drops only its own entry from it.
- When an item's stock moves from one amount to another, the search for crossed thresholds finds just the entries for which one amount is enough and the other isn't.

### Where the proofs stop
- **They're for particular types.** Each is checked for items that are an Int, a Char, a Text, a `(Text, Int)` or `(Int, ())` tuple, a record of a Text and an Int, a record of a Text and a list of them, and a bag of Texts, with Int values. To have a rule proved for your own types, put a claim on a function of yours that calls the package, as the program in test/importer.sh does.
- **The list of claims shows fewer types than are proved.** `stet prove` checks each program here for the types that it uses, and proved.stet uses all eight, but `--list-claims` names just one program's. To see the others, name a function, as in `stet prove ingredients.stet apply`.
- They say nothing about a call that panics or never ends, and they assume the claims of Stet's own libraries.
- None of them is about speed.

### Only tested
- That a stock change, accepted or refused, a plan change and `make` do no work for other entries whose threshold isn't crossed, or for the rest of the stock, the plan or the capacities, that `put` and `remove` do no more than Speed says, and that `possible()`, `near_misses()`, `extras()`, `keys()`, `plan()`, `stock()` and `shopping_list()` work only on what they list. The tests in tests/work/ count the steps of each, for Int items, and compare small maps with large ones.
- That in a JavaScript release, changes take no more time for another entry's long key or long item than Speed says. test/javascript.sh times them.
- Printing, and the order that bags sort in.
- That another project can add the package and release it. Its release repeats some of the proofs for its own item type, so this could fail for one that hasn't been tried. test/importer.sh tries the example above, records, lists and `(Int, ())`. slow/item_shapes.sh, which the gate doesn't run, tries the plan and capacities too, with bytes, arrays, bags, nested items and items that hold a `()`.

The tests also compare the whole map with a plain model, on generated steps, and with a full scan of thousands of entries. The times and the memory under Speed were measured by hand.

### Checked at run time
That `at` is given a key of the map, that `near_limit` is a `Size` (0 to 2^56), and some of the map's own indexes and counts. So a program that calls the package can say `must only panic explicitly`, but not `must not panic`.
