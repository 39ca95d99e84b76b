# Notes

## Open questions
- **Can a count move the fields after it?** The spec speaks of inactive storage, so we take it that it can't: an array has room for a fixed number of elements, and its count says how many are in use.
- **What does a count that doesn't fit its array mean?** We take it for a damaged block, and refuse that whole block, even if nobody watches the array. A tag that names no alternative is accepted, since a newer sender may have more of them.
- **Is a move of exactly the threshold reported?** We report it.

## Rules that must always hold
1. I hear of every change to a field that I watch, once, with its true old and new values, and of nothing that I don't watch.
2. A change in padding or in inactive storage never gives me an event.
3. When a union's tag changes I'm told that it was replaced, even if the bytes beneath it are the same.
4. A threshold is measured from the last value that I was told, so what I show is never off by as much as the threshold, however slowly the number drifts.
5. My events come in the order of the fields in the block.
6. A block that's refused changes nothing, and no block's contents can crash my program.
