# Notes

## Rules that must always hold
1. An entry is listed as possible exactly when the stock covers every quantity in its key.
2. An entry is listed as an extra exactly when the spare stock covers its key, so taking an extra's key from the stock never adds to the shopping list.
3. Requirements match regardless of item order.
4. A change to the stock or the plan reports only net differences, in what's possible and in the extras: every entry that ends up on the other side, once, and no other.
5. An entry can be made as many times as the map says, and not once more.
6. Adding an entry's shortfall makes that entry possible. After the shopping list is added, the whole plan can be made, in any order. Nothing less would do for either, and either can always be added, whole or one item at a time in any order.
7. The stock, planned counts, demands and capacities stay between zero and the largest Int, and anything that's refused changes nothing.
8. A stock change judges each item alone, by its total in the batch, so the order of the changes never matters. A capacity refuses an item as too large only if it would rise above that capacity, to an amount that's neither exactly its demand nor exactly what some entry's key has of it at the time. So it never stops an item from staying as it is or falling, or a planned entry from being made.
9. Setting or clearing a capacity changes nothing else, and nothing else changes a capacity.
10. A refused batch of stock changes names the first item at fault in the items' own order, whatever is wrong with it. A batch of plan changes names its first bad key in the bags' own order, and an item only if no key is bad.
11. Only entries are planned, and an item's demand is the total over the plan of each key's quantity times its planned count. An ordinary stock change never alters the plan, and is never refused because of it.
12. Making a planned entry changes neither the shopping list nor the spare stock, and other planned entries never block it.
13. A change to the stock or the plan, or making an entry, touches only the entries that it names, and those whose threshold the stock or the spare stock crosses from before the change to after it. A refused change crosses none. That holds whatever the capacities, and a stock change does no work for those of items that it doesn't name.
14. Listing takes time only for what's listed, and `put` and `remove` only for their own key. Removing a planned entry may also cost what dropping it from the plan would. In any kind of release, removing or making an entry takes no time for the length of another key, or of an item in one, except that in JavaScript, the call that first needs a larger hash table hashes that table's keys again, once.

## Other rules
- A new entry is judged at once against the stock and the spare stock that are there.
- The stock may hold items that no entry needs, and keeps them when entries are removed.
- An entry with an empty key is always possible, and always an extra.
- A bag that isn't a key of the map is never `is_possible` or `is_extra`, even if the stock covers it, and its planned count is zero.
- Making an entry zero times is accepted and changes nothing, even if it isn't planned.
- Clearing a capacity that isn't set is accepted and changes nothing.
- Shortfalls, near misses and the shopping list take no notice of capacities.
