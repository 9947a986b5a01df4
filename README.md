# ingredients
This package tells you what can be made from what you have. It suits recipes, assembly kits, words made from letter tiles, and anything else that needs certain quantities of several things.

You store each *entry* under a *bag* of the items that it needs, and tell the map as your *stock* changes. The map reports which entries just became possible or impossible, and which fall just short. It stays quick with a million entries, because a change only touches those that it matters to.

## Getting started
Add the package to your project with `stet add PATH/TO/THIS/FOLDER kitchen/ingredients`. This program stores two recipes, stocks up, and asks what it can cook.

```stet
import kitchen/ingredients { Bag, IngredientMap }

fn main() {
  var cookbook = IngredientMap<Text, Text>.new()
  cookbook.put(Bag<Text>.of([("egg", 2), ("flour", 250)]), "pancakes")
  cookbook.put(Bag<Text>.of([("egg", 3), ("butter", 10)]), "omelet")

  report = cookbook.apply([("flour", 1000), ("egg", 4)])
  for needs in report.now_possible { Console.print("now possible: {cookbook.at(needs)}") }
  for miss in cookbook.near_misses() {
    Console.print("{cookbook.at(miss.needs)} lacks {miss.lacks}")
  }
}
```
```text
now possible: pancakes
omelet lacks 10 butter
```

An entry is *possible* when the stock has enough of everything in its key. It's a *near miss* when it's short of just one kind of item, though you can raise that limit. The map lists entries by their keys, and `at` gives you the value under a key. demo/ has two longer programs.

## Planning ahead
You can plan to make entries a number of times. What the whole plan needs of an item is its *demand*, and the *shopping list* is how far the stock falls short of that. Whatever is in stock beyond the demand is *spare*, and an entry that the spare stock covers is an *extra*.

```stet
import kitchen/ingredients { Bag, IngredientMap }

fn main() {
  pancakes = Bag<Text>.of([("egg", 2), ("flour", 250)])
  var cookbook = IngredientMap<Text, Text>.new()
  cookbook.put(pancakes, "pancakes")
  cookbook.put(Bag<Text>.of([("flour", 200)]), "flatbread")
  _ = cookbook.apply([("flour", 1000), ("egg", 4)])
  if cookbook.times(pancakes) is :up_to(times) { Console.print("enough for {times} batches") }

  _ = cookbook.change_plan([(pancakes, 3)])
  Console.print("buy {cookbook.shopping_list()}")
  for needs in cookbook.extras() { Console.print("also enough for {cookbook.at(needs)}") }

  _ = cookbook.add_stock(cookbook.shopping_list())
  _ = cookbook.make(pancakes, 3)
  Console.print("{cookbook.stock()} left")
}
```
```text
enough for 2 batches
buy 2 egg
also enough for flatbread
250 flour left
```

The plan reserves nothing. Possible entries, near misses, shortfalls and `times` go by the whole stock. A stock change never alters the plan, and is never refused because of it.

## Limiting the stock
Give an item a *capacity*, and the map refuses a change that would raise it above that. There's one exception, so that you can always add what an entry or the plan lacks: an item may rise to exactly its demand, or to exactly the quantity that some entry's key has of it.

```stet
import kitchen/ingredients { Bag, IngredientMap }

fn main() {
  var cookbook = IngredientMap<Text, Text>.new()
  cookbook.put(Bag<Text>.of([("egg", 3), ("butter", 10)]), "omelet")
  cookbook.set_capacity("egg", 2)

  _ = cookbook.adjust("egg", 4) catch error { Console.print("{error}") }
  _ = cookbook.adjust("egg", 3)  // This is just what an omelet needs.
  Console.print("{cookbook.stock()} in stock")
}
```
```text
the count of egg would be too large
3 egg in stock
```

**The exception has no bound and gives no warning,** so compare `in_stock` with `capacity` if you need to know. It goes by the entries and the plan at the time, whatever else the batch holds or the entry lacks. It doesn't cover the shortfall of a bag that's no entry.

A capacity may be set below what's in stock. That takes nothing away, and the item may then stay as it is or fall. Capacities don't limit keys or the plan.

## The calls
A call that fails changes nothing. Lists of entries come in no particular order, and each entry on one is judged alone, so there may not be enough for two of them together.

### Bags
An item can be anything that can be ordered and hashed: an integer, a Char, a Text, a tuple, a list, another bag, or a record that `is Ordered`. There are some limits:
- An item can't be or hold a float.
- A variant can't be ordered, so use its `name`.
- A record that holds others of its own type, such as a tree, compiles but can't be released, so use its id.
- Counts are whole numbers that fit in an Int, so measure in a small unit such as grams.

| Call | What it does |
|-|-|
| `Bag.of(pairs)` | Makes a bag from `(item, count)` pairs in any order. Repeats add up, and zeros are left out. It fails on a negative count, or a total that's too large for an Int. |
| `Bag.of_items(items)`, `Bag.empty()` | Make a bag by counting items, or one with nothing in it. |
| `count(item)`, `portions()`, `is_empty()` | Read a bag. The portions are in order of item. |

Bags can be compared and printed, and are cheap to copy. They sort by their first item, then its count, then their second item, and so on.

### Entries
| Call | What it does |
|-|-|
| `IngredientMap.new(near_limit = 1)` | Makes a map with no entries and no stock. |
| `put(needs, value)`, `remove(needs)` | Store or remove an entry, and return the value that was there. |
| `get(needs)`, `at(needs)` | Return a value to read or edit in place. `get` gives none for a missing key, and `at` requires the key to be there. |
| `has(needs)`, `keys()`, `size()` | Say which entries there are. |

### Stock
| Call | What it does |
|-|-|
| `apply(changes)` | Makes a batch of `(item, amount)` changes as one, and returns a `Report`. |
| `adjust(item, amount)`, `add_stock(bag)`, `take_stock(bag)` | Do the same for one change, or for a whole bag. To make an entry without touching the plan, pass its key to `take_stock`. |
| `in_stock(item)`, `stock()` | Read the stock. |
| `possible()`, `is_possible(needs)` | Say which entries the stock covers. |
| `near_misses()` | Lists the entries that are short of one to `near_limit()` different items, with what each `lacks`. |
| `shortfall(needs)` | Returns what the stock lacks for any bag. |
| `times(needs)` | Says how many times any bag could be made: `:up_to(n)`, or `:unlimited` for the empty bag. |

A `Report` has four lists of keys: `now_possible`, `now_impossible`, `now_extra` and `no_longer_extra`. Even with nothing planned, `==` compares all four, and a pattern that names only some of them needs a `..`.

Only a batch's total for each item counts, so it may dip below zero on the way. A change fails with a `CountError` for the first item, in the items' own order, that would end up `:negative(item)`, or `:too_large(item)` for an Int or for its capacity.

### The plan
| Call | What it does |
|-|-|
| `change_plan(changes)` | Makes a batch of `(needs, amount)` changes to the planned counts as one, and returns a `Report`. The counts start at zero, and only each key's total matters. |
| `plan()`, `planned_count(needs)`, `demand(item)` | Read the plan. `plan()` lists a `(needs, count)` pair for each planned entry. |
| `shopping_list()` | Returns a bag of how far each item's demand exceeds its stock. |
| `make(needs, times)` | Takes the key from the stock that many times, lowers its planned count by as many, and returns a `Report`. Other planned entries never block it. |
| `extras()`, `is_extra(needs)` | Say which entries the spare stock covers, whether or not they're planned. |
| `spare(item)`, `spare_times(needs)` | Work like `in_stock` and `times`, for the spare stock. |

Replacing an entry's value keeps its planned count. Removing an entry drops it from the plan, with no report.

`change_plan` fails with a `PlanError` for the first bad key, in the bags' own order. That's `:no_entry(needs)`, even if its total is zero, `:count_negative(needs)`, or `:count_too_large(needs)` for an Int. If no key is bad, it fails with `:demand_too_large(item)` for the first item whose demand an Int wouldn't hold.

`make` fails with a `MakeError` for the first of these that applies: `:no_entry`, `:negative_times`, `:more_than_planned`, or `:short_of(item)` for the first item that's short.

### Capacities
Any item can have a capacity, whether or not it's in stock or in a key. It has none at first, and keeps one until you change or clear it.

| Call | What it does |
|-|-|
| `set_capacity(item, capacity)` | Sets or changes a capacity, with no report. Zero is allowed, and less fails with the `CapacityError` `:negative(item)`. |
| `clear_capacity(item)` | Leaves the item with none. |
| `capacity(item)` | Returns the capacity, or none. |

## Speed
The amount that an entry needs of an item is a *threshold*, and the map keeps each item's thresholds in order.
- A change to the stock or the plan takes a search, and then a step for each threshold between where the stock or the spare stock was and where it ends.
- A stock change only looks up the capacities of the items that it raises. Passing one takes one more search.
- Listing takes time only for what's listed.
- `put` and `remove` take time only for their own key, though removing a planned entry also costs what dropping it from the plan would.
- Now and then a call pays for a hash table to grow. In a JavaScript release, that reads each of the table's keys again.

bench/main.stet stores a million entries of six items each. On our machine that took about 420 MB, 4 µs for a `put` or a `remove`, and 5 µs for a stock change that crosses some 60 thresholds. In a separate run, planning all of those entries in one batch took 2 s, and making one then took under 2 µs.

## What's proved
**Bags and entries**
- A bag holds the counts that it was given, and is empty exactly when they're all zero. If `Bag.of` fails, it names an item that's at fault.
- Two bags are the same key exactly when their counts are the same, whatever their order.
- `put`, `remove` and an edit through `get` or `at` leave the other entries and the stock alone. `keys()` lists each entry once, and `size()` counts them.

**What can be made**
- An entry is listed as possible, once, exactly when the stock covers its key, which is exactly when `take_stock` accepts that key.
- An entry is listed as a near miss, once, exactly when it's short of one to `near_limit` different items.
- An entry is listed as an extra, once, exactly when the spare stock covers its key. That's exactly when `take_stock` accepts the key and leaves the shopping list as it was.
- There's enough for the number that `times` or `spare_times` gives, and not for one more. Each `take_stock` of that bag lowers `times` by one, and is refused at zero.
- Adding an entry's current shortfall makes it possible, and adding the current shopping list empties that list. Nothing less would do. Neither is ever refused, whatever the capacities, in one call or one item at a time in any order.

**Changes**
- A stock change moves each item by its total, and the order of a batch affects neither that nor whether it's accepted.
- A plan change moves each planned count by its total, and leaves the stock alone. `make` takes the key from the stock that many times, and lowers just that entry's planned count by as many.
- A stock change, a plan change or `make` is refused exactly as this page describes, with that error, and then changes nothing.
- Each of those reports every entry that became or stopped being possible, or an extra, once, and no other entry.
- The search for crossed thresholds finds just the entries for which one amount is enough and the other isn't.

**The plan**
- An item's demand is its total over the plan. Only entries are planned, and `plan()` lists each planned one once, with its count.
- The whole plan can be made exactly when the shopping list is empty, however it's split up and put in order. `make` changes neither that list nor the spare stock.
- A stock change, `put` and an edit through `get` or `at` leave the plan alone. `remove` drops only its own entry from it.

**Capacities**
- If an item rises above its capacity, it ends at the very amount that an entry or the plan needs. That can be any amount.
- A capacity never blocks `take_stock`, `make` or a batch that doesn't raise that item.
- An item has no capacity at first. `set_capacity` is refused exactly when the capacity is negative, and then changes nothing. Otherwise it and `clear_capacity` change just that item's capacity, and no other call changes any.

### Where the proofs stop
The proofs aren't about speed, and say nothing of a call that panics or never ends. They assume the claims of Stet's own libraries.

They're also for particular types. The values are Ints, and there are eight kinds of item: Int, Char, Text, `(Text, Int)`, `(Int, ())`, a record of a Text and an Int, a record of a Text and a list of them, and a bag of Texts. `stet prove --list-claims` shows only one program's types, so to see them all, name a function, as in `stet prove ingredients.stet apply`.

### Proving a rule for your own types
Put a claim on a function of yours that calls the package, as the program in test/importer.sh does. There are two things to watch for:
- **A claim that calls `stock()` or `shopping_list()` inside an `every` can get your release rejected,** with a message that it assumes a claim that isn't confirmed. Write `in_stock(item)` in place of `stock().count(item)`, and `max(demand(item) - in_stock(item), 0)` for the shopping list.
- A claim that an addition succeeds has to allow for a capacity, even if you never set one, unless it adds an entry's shortfall or the shopping list.

## What's only tested
- That changes and lists do no more work than Speed says. The tests in tests/work/ count their steps, for Int items, and compare small maps with large ones.
- That in a JavaScript release, a change takes no more time for another entry's long key or long item than Speed says. test/javascript.sh times that.
- How bags and errors print, and the order that bags sort in.
- That another project can add the package and release it. A release repeats some of the proofs for its own kind of item, so it could fail for one that hasn't been tried. test/importer.sh tries the examples above, records, lists and `(Int, ())`. slow/item_shapes.sh, which is run by hand, tries bytes, arrays, bags, nested items and items that hold a `()`.

The tests also compare the whole map with a plain model on generated steps, and with a full scan of thousands of entries. The times and the memory under Speed were measured by hand.

## What's checked at run time
The package checks that `at` is given a key of the map, that `near_limit` is a `Size` (0 to 2^56), and some of its own indexes and counts. So a program that calls it can say `must only panic explicitly`, but not `must not panic`.
