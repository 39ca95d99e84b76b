# Notes

## Open questions
- A `FieldPath` can't be the key of a Map or a Set. It could before paths by key had to be equal wherever their element is. Each still has to give its own position, so the type needs its own `==`, and Stet lets no such type be a key. A caller can use the path's text instead. Is that enough, or should a path offer a key that's cheaper to make?

## Rules that must always hold
1. I hear of every change to a field that I watch, once, with its true old and new values, and of nothing that I don't watch.
2. A change in padding or in inactive storage never gives me an event.
3. When a union's tag changes I'm told that it was replaced, even if the bytes beneath it are the same.
4. What I show from a subscription's events and catch-ups is never off by as much as its threshold, however slowly the number drifts, and even if I lower the threshold.
5. My events come in the order of the fields in the block. An element that I follow by key is where the new block has it, or where it was if it has gone.
6. A block that's refused changes nothing, and no block's contents can crash my program.
7. However my subscriptions overlap, their index grows only in proportion to how many I have.
8. Ranges that don't cover a changed element don't make its update slow.
9. Catching up one subscription changes nothing that another hears.
10. If elements with different keys only change places, a subscription that follows them by key hears nothing.
11. What I show for a key, from its events and catch-ups, is that element's own value, and is never off by as much as the threshold.
12. A subscription by key changes nothing that another hears, and never makes a block be refused.
13. Changing one subscription's threshold changes nothing that another hears.
14. A change of threshold that's refused changes nothing, and nor does giving a subscription the threshold that it already has.
15. A list that I'm given takes memory only in proportion to what's in it, however much was held back.
16. A path by key stays equal to itself wherever its element moves, and never equals another field's.
17. Subscriptions that have ended don't slow my later updates.
18. Noise in padding or inactive storage isn't made slow by how many subscriptions cover it.
19. Changing a threshold itself returns the events that are already due, and no update repeats them.

## Other rules
- A count never moves a later field. An array has room for a fixed number of elements, and its count says how many are in use.
- A bad active count refuses the whole block, even if nobody watches the array.
- A move of exactly the threshold is reported.
- Someone inside an alternative hears of a new tag only if that alternative comes or goes. They get a replacement at their own path.
- A catch-up counts as a report of every number that it returns, to that subscription alone. A `read` moves no threshold.
- Taking a threshold away reports each active number that differs at all from its last reported value.
- A subscription that this watcher never gave out is refused by `catch_up` and `set_threshold` as one that has ended, unless its number happens to be that of one that's running.
- A layout is refused if an alternative has a number that its tag field can't hold, by that field's width and sign. A flag holds only 0 and 1. A count field needn't be able to reach its array's capacity.
- A part that's added, removed or replaced is one event with its whole value. The fields inside it get none of their own, unless they're what was subscribed to.
- The old value in such an event is what the last block held, even where a threshold had kept that from the subscriber. Thresholds then start again from the new value.
- A replacement goes first to those who watch the whole union, then to those inside the old alternative, and then to those inside the new one.
- If a block has several bad counts, its refusal names the array that comes first, and an array before those inside it.
- Bit fields are in order from the least significant bit. A field of no size comes before a larger one at its offset.
- All NaNs are one value, and so are all of a flag's nonzero bytes. 0 and -0 are two values, but no distance apart.
- The distance between two floats is their difference as an F64, with its rounding. So 0.2 to 0.3 is just short of a threshold of 0.1.
- A count's or a tag's name is looked up in the nearest record that has its first word, and can't lead into an array or a union.
- A name can't be empty, or contain a dot or a square bracket. Fields can't overlap, and an array's elements can't be of no size.
- A selector's indexes are checked against an array's capacity and not its count. An empty range is allowed, and selects nothing.
- A key belongs to one array, so an element that goes from `buses[0].alarms` to `buses[1].alarms` is removed from one and added to the other.
- If the first of several elements with one key goes, the next is the same element, so its differences are changes.
- A key's number is in decimal, with an optional minus sign. It comes after the last `=`, since a name may contain one.
- If one subscription has two events at the same place, the one for the element that went comes first.
- Elements that pass through one position may have had different alternatives of a union. Events inside the one that the new block has there come last, and the others are in the layout's order.
- Two events or two readings are compared by `==` as their paths are, so the position of an element that's followed by key doesn't count.
