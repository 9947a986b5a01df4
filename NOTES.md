# Notes

## Open questions
- **What is "just short"?** The spec doesn't say. Here a near miss is short of at most `near_limit` different items (one, unless the map was made with another limit), however many of each it lacks. So with the tiles b, n, n, "banana" is a near miss though it lacks three tiles, but "bone" isn't, though it lacks only two. An entry that needs one kind of item is a near miss even when there's none in stock. Counting missing units instead would make a stock change touch entries whose threshold it doesn't cross, which the spec rules out.
- **Can two entries have the same requirements?** It's a map, so no: the second replaces the first, which is handed back. Anagrams can share a key by storing a list.

## Rules that must always hold
1. An entry is listed as possible exactly when the stock covers every quantity in its key.
2. Adding a reported shortfall to the stock always makes that entry possible, and nothing less would.
3. A batch of stock changes reports only net differences: every entry that ends up on the other side, once, and no other.
4. Requirements match regardless of item order.
5. The stock never goes below zero, and a batch that's refused changes nothing.
6. An entry can be made as many times as the map says, and not once more.
7. A stock change touches only the entries whose threshold it crosses.
8. Listing takes time only for what's listed, and `put` and `remove` only for their own key.
9. If several items of a batch would go out of range, the error names the first in the items' own order.

## Other rules
- `put` and `remove` return no report. A new entry is judged at once against the stock that's there.
- The stock may hold items that no entry needs, and keeps them when entries are removed.
- An entry with an empty key is always possible.
- A bag that isn't a key of the map is never `is_possible`, even if the stock covers it.
