# Reviews

## 2027-01-09, after capacities (2bfcc0d)
**No bug was found.** Four gaps that README.md or NOTES.md name could hurt a user, and are listed below.

### What was tried
All of it was from other projects that add the package.
- 300,000 random calls, with every answer, error and list compared with a separate model in Python. They mixed entries, stock, plans and capacities, with empty keys, odd text, near limits of 0 to 4, and amounts at both ends of an Int. The first 40,000 were also run as JavaScript. All agreed.
- Releases with 37 item types, such as dates, decimals, distinct and refined types, wide records and nested bags. One was rejected (gap 3). Releases with 13 value types, such as floats, trees, functions and other maps, all passed, as did one that says `must only panic explicitly`.
- A million entries tied at one threshold, planned, made and removed one at a time; a key of a million items; and a million amounts or items that differ only in their high bits. Each took under 2 s, apart from gap 2. The benchmark's times and memory are close to README.md's.

### For the owner to decide
"The kitchen" is the capacity ticket's: pancakes, omelet and toast, with 4 bread, 30 butter, 6 egg and 1000 flour.

1. **An item can go above its capacity, by any amount and with no warning.** The ticket refuses every such rise. The package lets one in if it's exactly an entry's shortfall or the shopping list, to keep SPEC.md's rule on shortfalls (NOTES.md, first question). So the slip that the ticket is about can still get in, and a caller can't tell from the answer that it has. In the kitchen:
   - Egg's capacity is 12. Plan 600 omelets by mistake for 6, and add the shopping list. It's accepted, and leaves 1,800 egg.
   - Egg's capacity is 12, and 2 pancakes and 3 omelets are planned. Add 6 egg, and then 1 more. That's accepted and leaves 13, since it happens to equal the shopping list. With no plan it's refused (case 1).
   - Jam's capacity is 0, and adding 1 jam is refused (case 5). Store an entry for 1 bread and 1 jam, and the same call is accepted.
   - Egg's capacity is 12, and 5 omelets are planned, so the list is 20 butter and 9 egg. Unpacking that in two calls works if the butter comes first, and the eggs are refused if they come first.
2. **A refusal by a capacity can take time for the whole map** (NOTES.md, rule 7), though SPEC.md has a stock change touch only the entries whose threshold it crosses. Store a million entries that each need 1 of item 0 and 1 of an item of their own, and set item 0's capacity to 0. A thousand refused additions of 1 took 23 s, and a thousand of 2 took under 1 ms. Letter tiles tie like that: with 310,000 made-up words, refusing a common letter took 8 ms, about three times as long as accepting it. Refusing the changes in gap 1 would end this too.
3. **One item type that README.md offers can't be released.** A program that makes an `IngredientMap<(Int, ()), Text>`, puts one entry and calls `adjust` runs correctly, but `stet release` rejects it after about a minute, for 8 of the package's own claims. It was rejected before capacities too. Few users would have a `()` in an item, and `(Int, E)`, with an empty record E, is released.
4. **An older program's claim can now stop its release** (NOTES.md, second question), though the ticket says that programs which compile today still do. A function that has `claim succeeds` and calls `map.add_stock(map.shortfall(needs))` was released before capacities. It's now rejected, even in a program that never sets one.

## 2027-01-09, a second look (29b7f92)
**One bug was found.** It's about speed, and shows only in a JavaScript build. No answer was wrong. The four gaps above are still for the owner to decide.

### Bug: as JavaScript, removing a short key can take time for a long one that it wasn't given
Put 100,000 entries of one item each, and then one kit of 100,000 parts. Remove the short entries, newest first. Build this with `stet release --js js`, and run `node js/main.js`:

```stet
import kitchen/ingredients { Bag, IngredientMap }

fn main() {
  var map = IngredientMap<Int, Int>.new()
  for i in 0..100_000 { map.put(Bag.of_items([i]), i) }
  map.put(Bag.of_items(List.filled_by(100_000, i => -1 - i)), 0)
  start = Clock.monotonic()
  for i in reverse 0..100_000 { map.remove(Bag.of_items([i])) }
  Console.print("{Clock.monotonic() - start}")
}
```
**It should take about 0.2 s,** as it does when the kit has 2 parts, or when the oldest are removed first. README.md (Speed) and NOTES.md (rule 8) say that `remove` takes time only for its own key, and make no exception for JavaScript. The project has treated this same input as a bug before (aba224d). **It took 82 s,** and 96 s in the run that made this table:

| Parts in the kit | 2 | 1,000 | 10,000 | 100,000 |
|-|-|-|-|-|
| JavaScript | 0.2 s | 0.8 s | 6 s | 96 s |
| Native or Wasm | under 0.1 s | under 0.1 s | under 0.1 s | under 0.1 s |

`make` does the same, against rule 7. Plan 20,000 one-item entries once each, and then a kit of 200,000 parts. Stocking and making the short ones, newest first, took 39 s as JavaScript, against 0.2 s with a kit of 2 parts and 0.03 s natively.

It takes a key of thousands of items to matter, so recipes and words won't meet it. `stet test --js` passes, but skips the 24 tests in tests/work.tests, one of which has this input.

### What was tried
The first review checked answers and item types, so this one looked at how the map is held and where it runs.
- **Copies:** 300 saved copies of a changing map, each replayed, and 400 copies changed on several threads. None affected another. 200 tasks also planned, stocked and made through one shared map, and the totals added up.
- **Long use:** ten million entries passed through maps of 1,000 to 131,072, each with a new item, a capacity and a plan. Memory stayed level. A map emptied from 500,000 entries to 2 was as fast as a small one.
- **Regular keys:** 17 patterns of 262,144 keys, such as grids, every subset of 18 items and texts that differ only in the middle, through `put`, planning, buying, `make` and `remove`. None stalled, natively or as JavaScript.
- **Other callers:** released as a Python, a JavaScript and a Wasm library, and through a second package. Programs that make just one kind of call, use only `Bag`, store `unique` values, or have their own claims on the plan and capacities were released too. The package's tests pass as Wasm.
