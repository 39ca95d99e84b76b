# Notes

## Rules that must always hold
1. I hear of every change to a field that I watch, once, with its true old and new values, and of nothing that I don't watch.
2. A change in padding or in inactive storage never gives me an event.
3. When a union's tag changes I'm told that it was replaced, even if the bytes beneath it are the same.
4. What I show from a subscription's events and catch-ups is never off by as much as its threshold, however slowly the number drifts, and even if I lower the threshold. For a key, what I show is that element's own value.
5. Changing a threshold itself returns the events that are already due, and no update repeats them. Giving a subscription the threshold that it already has changes nothing.
6. My events come in the order of the fields in the block. An element that I follow by key is where the new block has it, or where it was if it has gone.
7. A block or a change of threshold that's refused changes nothing.
8. No block's contents can crash my program, and a subscription by key never makes a block be refused.
9. Catching up one subscription, changing its threshold or having it follow a key changes nothing that another hears.
10. If elements with different keys only change places, a subscription that follows them by key hears nothing.
11. A path by key stays equal to itself wherever its element moves, and never equals another field's.
12. However my subscriptions overlap, their index grows only in proportion to how many I have.
13. A list that I'm given takes memory only in proportion to what's in it, however much was held back.
14. An update isn't made slow by ranges that don't cover what changed, by subscriptions that have ended, or by how many subscriptions cover noise in padding or inactive storage.

## Other rules
- A count never moves a later field. An array has room for a fixed number of elements, and its count says how many are in use.
- A bad active count refuses the whole block, even if nobody watches the array. If there are several, the refusal names the array that comes first, and an array before those inside it.
- A part that's added, removed or replaced is one event with its whole value. The fields inside it get none of their own, unless they're what was subscribed to.
- The old value in such an event is what the last block held, even where a threshold had kept that from the subscriber. Thresholds then start again from the new value.
- Someone inside an alternative hears of a new tag only if that alternative comes or goes. They get a replacement at their own path.
- A replacement goes first to those who watch the whole union, then to those inside the old alternative, and then to those inside the new one.
- Bit fields are in order from the least significant bit. A field of no size comes before a larger one at its offset.
- Taking a threshold away reports each active number that differs at all from its last reported value.
- The distance between two floats is their difference as an F64, with its rounding. So 0 and -0 are no distance apart.
- A subscription that this watcher never gave out is refused by `catch_up` and `set_threshold` as one that has ended, unless its number is that of one that's running.
- A flag that's a tag holds only 0 and 1. A count field needn't be able to reach its array's capacity.
- A count's or a tag's name is looked up in the nearest record that has its first word, and can't lead into an array or a union.
- A name can't be empty, or contain a dot or a square bracket. Fields can't overlap, and an array's elements can't be of no size.
- A selector's indexes are checked against an array's capacity and not its count. An empty range is allowed, and selects nothing.
- A key's number is in decimal, with an optional minus sign. It comes after the last `=`, since a name may contain one.
- A key belongs to one array, so an element that goes from `buses[0].alarms` to `buses[1].alarms` is removed from one and added to the other.
- If one subscription has two events at the same place, the one for the element that went comes first.
- Elements that pass through one position may have had different alternatives of a union. Events inside the one that the new block has there come last, and the others are in the layout's order.
- Two events or two readings are compared by `==` as their paths are, so the position of an element that's followed by key doesn't count.
