# Notes

## Rules that must always hold
1. An entry is listed as possible exactly when the stock covers every quantity in its key.
2. Adding a reported shortfall to the stock always makes that entry possible, and nothing less would.
3. A change to the stock or the plan reports only net differences, in what's possible and in the extras: every entry that ends up on the other side, once, and no other.
4. Requirements match regardless of item order.
5. The stock, planned counts and demands stay between zero and the largest Int, and anything that's refused changes nothing.
6. An entry can be made as many times as the map says, and not once more.
7. A change to the stock or the plan, or making an entry, touches only the entries that it names, and those whose threshold the stock or the spare stock crosses from before the change to after it. That holds whatever the capacities, and a refused change crosses none.
8. Listing takes time only for what's listed, and `put` and `remove` only for their own key. Removing a planned entry may also cost what dropping it from the plan would. In any kind of release, removing or making an entry takes no time for the length of another key, or of an item in one, except that in JavaScript, the call that first needs a larger hash table hashes that table's keys again, once.
9. If several items of a batch are at fault, the error names the first in the items' own order, whatever is wrong with it. An item that rule 17 allows to rise isn't at fault. A batch of plan changes names its first bad key in the bags' own order, and an item only if no key is bad.
10. An item's demand is the total over the plan of each key's quantity times its planned count. Only entries are planned.
11. After the shopping list is added to the stock, the whole plan can be made, in any order. Nothing less would do.
12. An entry is listed as an extra exactly when the spare stock covers its key, so taking an extra's key from the stock never adds to the shopping list.
13. Making a planned entry changes neither the shopping list nor the spare stock, and other planned entries never block it.
14. An ordinary stock change never alters the plan, and is never refused because of it.
15. With nothing planned, the million-entry benchmark takes at most half as much time and memory again as it did before there were plans.
16. A stock change that would raise an item above its capacity is refused as too large, except as in rule 17. Only an item's total in a batch is held against its capacity, so the order of the changes never matters.
17. An item may rise above its capacity to exactly its demand, or to exactly the quantity that some entry's key has of it, and to nothing else. That goes by the entries and the plan at the time, whatever else the batch holds or the entry lacks. So an entry's shortfall or the shopping list can always be added, whole or one item at a time in any order.
18. A capacity never stops anything from being taken out of the stock, or a planned entry from being made. An item that's above its capacity may stay as it is or fall.
19. A capacity is zero or more. Setting or clearing one changes nothing else, and nothing else changes a capacity.
20. A stock change does no work for the capacities of items that it doesn't name.

## Other rules
- `put` and `remove` return no report. A new entry is judged at once against the stock and the spare stock that are there.
- The stock may hold items that no entry needs, and keeps them when entries are removed.
- An entry with an empty key is always possible, and always an extra.
- A bag that isn't a key of the map is never `is_possible` or `is_extra`, even if the stock covers it, and its planned count is zero.
- Making an entry zero times is accepted and changes nothing, even if it isn't planned.
- Clearing a capacity that isn't set is accepted and changes nothing.
- Capacities don't limit keys or the plan, and shortfalls, near misses and the shopping list take no notice of them.
