# Notes

## Open questions
- **Can a count move the fields after it?** The spec speaks of inactive storage, so we take it that it can't: an array has room for a fixed number of elements, and its count says how many are in use.
- **What does a count that doesn't fit its array mean?** We take it for a damaged block, and refuse that whole block, even if nobody watches the array. A tag that names no alternative is accepted, since a newer sender may have more of them.
- **Is a move of exactly the threshold reported?** We report it.
- **What does someone who watches inside one alternative hear when the tag changes?** We give them a replacement at their own path if their alternative comes or goes, and nothing if it's inactive both before and after.
- **Does `read` count as a report?** We take it that it doesn't, so it moves no threshold. A panel that redraws from `read` can then be off by nearly twice its threshold: told 10 with a threshold of 5, it reads 14, and hears nothing of a fall to 6. The alternative is a `read` for one subscription, which restarts its thresholds.
- **Should an alternative be refused if its tag field can't hold its number,** such as -1 under a `:u8`? We accept it, and it's never active, so a byte of 255 is an unknown tag. Refusing it would catch a wrong sign, but not let one list of alternatives serve tags of several widths.

## Rules that must always hold
1. I hear of every change to a field that I watch, once, with its true old and new values, and of nothing that I don't watch.
2. A change in padding or in inactive storage never gives me an event.
3. When a union's tag changes I'm told that it was replaced, even if the bytes beneath it are the same.
4. A threshold is measured from the last value that I was told, so that value is never off by as much as the threshold, however slowly the number drifts.
5. My events come in the order of the fields in the block.
6. A block that's refused changes nothing, and no block's contents can crash my program.
7. However my subscriptions overlap, their index grows only in proportion to how many I have.
8. Ranges that don't cover a changed element don't make its update slow.

## Other rules
- A part that's added, removed or replaced is one event with its whole value. The fields inside it get none of their own, unless they're what was subscribed to.
- The old value in such an event is what the last block held, even where a threshold had kept that from the subscriber. Thresholds then start again from the new value.
- A replacement goes first to those who watch the whole union, then to those inside the old alternative, and then to those inside the new one.
- If a block has several bad counts, its refusal names the array that comes first, and an array before those inside it.
- Bit fields are in order from the least significant bit. A field of no size comes before a larger one at its offset.
- All NaNs are one value, and so are all of a flag's nonzero bytes. 0 and -0 are two values, but no distance apart.
- The distance between two floats is their difference as an F64, with its rounding. So 0.2 to 0.3 is just short of a threshold of 0.1.
- A count's or a tag's name is looked up in the nearest record that has its first word, and can't lead into an array or a union.
- A name can't be empty, or contain a dot or a square bracket. Fields can't overlap, and an array's elements can't be of no size.
- A selector's indexes are checked against an array's capacity and not its count. An empty range is allowed, and selects nothing.
