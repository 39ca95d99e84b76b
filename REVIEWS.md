# Reviews

## 2027-01-08, at 0feff20
I found two bugs, both of speed, and no wrong event, lost change or panic. Times are from `stet build`, on four cores.

### What I tried
All of it was from a separate program that added the package.
- README.md's three examples.
- 4,500 updates of blocks that were built from a known list of up to 40,000 jobs, with noise in the padding and inactive storage, on one core's worth of data and on several. Jobs were shuffled, dropped and given repeated keys, between bad counts, catch-ups and new thresholds. All 42 million events, by index and by key, were the expected ones.
- Thresholds from 5e-324 to the largest float, at and just short of the distance, on u64, i64, NaN and the infinities. Unknown tags, an empty block, 1,000 levels of nesting, and 39 odd or malformed selectors.
- Times for crowds of 200 to 60,000 subscriptions, by index and by key, with one argument changed at a time.

### Bugs
**1. Changes in padding or inactive storage can take seconds, if a crowd of ranges covers their elements.**
- Input: `:array(65536, tank)`, all zeros. A tank is `:record(64, [Field("head", 0, :record(8, [Field("level", 0, :u32)])), Field("name", 8, :text(16))])`. Subscribe to `"[{3 * k}..{3 * k + 30000}]"` for k in 0..10000, and update once. Then, before each of 60 updates, add 1 to byte 4 of every tank, which is `head`'s padding.
- Right answer: no events, in about 0.1 s in all. Nobody can hear of these bytes, and SPEC.md's blocks come many times a second. The same run takes 0.07 s with byte 60, which is the tank's own padding, and 0.08 s with 200 ranges.
- What it did: no events, in 33 s, with every core busy. Bytes after a text's zero (byte 20) are as slow. One update takes 1.3 ms with 300 ranges, 10 ms with 400 and 25 ms with 1,000. With random ranges of any length, and noise in a union's unused bytes, one update took 0.26 s for 1,000 ranges, 3.2 s for 10,000 and 30 s for 50,000.

**2. Ranges that lie between the changes make an update up to 50 times as slow, though they cover none.**
- Input: `:array(1024, :array(1024, :u32))`, all zeros. Subscribe to `"[{k % 499}..{k % 499 + 500}][{2 * (k * 37 % 512)}]"` for k in 0..10000, so that each watches a stretch of an even column. Update once, and then change every cell in the odd columns.
- Right answer: no events, in at most about 12 ms. NOTES.md's rule 8 says that ranges that don't cover a changed element don't make its update slow. README.md says that it costs about what it does with 200 ranges, or three times that for rectangles around the change. With the first 200 it takes 3.4 to 4 ms.
- What it did: no events, in 184 to 192 ms (the best of nine, twice). Changing only row 500's odd cells takes 1.2 ms against 0.06 ms. Random stretches of even columns, in grids of four shapes, were 14 to 17 times as slow as 200 of them.

### For the owner to decide
NOTES.md or README.md allows each of these, but they could hurt a user.
1. **Another watcher's subscription usually isn't refused, and acts on someone else's.** The ticket says that one "that this watcher never gave out" is refused. NOTES.md excepts one whose number "happens to be" in use, but every watcher counts from 0, so that's the usual case. Watchers A and B each subscribe to `jobs[0].level` with a threshold of 5, and the two subscriptions are equal. `B.set_threshold(A's, 100)` succeeds, and B's own gauge then hears nothing of 10 -> 60. `B.catch_up(A's)` succeeds too, and `B.unsubscribe(A's)` ends B's. A panel with a watcher for each device, or that makes a new one when it reconnects, gets no warning. Should it be refused?
2. **A repeated key hides an element, with no sign.** With `jobs[id=*].level`, going from `7:10 8:20` to `7:10 8:20 7:900` gives no event, and nor does 900 -> 500. When the first job 7 ends, the panel is told `changed: 10 -> 500`. Should a caller be able to find out that a key is repeated?
3. **A threshold by index hides a change of id.** With `jobs[0]` and a threshold of 5, going from `7:10 8:20` to `8:20` gives only `jobs[0].level changed: 10 -> 20`. So the panel shows job 8's level under id 7, for as long as that job stays. Only counts and tags are exempt. Should a layout be able to exempt an id or a status code?
4. **0 -> -0 is an event whose two values look alike.** It prints as `changed: 0 -> 0`, and `old_value == new_value` is true. Should it be an event, and if so, should it print as -0?
5. **A move of just a decimal threshold is reported only sometimes.** An f32 with a threshold of 0.1 that steps 20.1, 20.2, 20.3, 20.4 is reported at 20.2 and 20.4, but not at 20.3. An f64 isn't reported for 0.2 -> 0.3. So a sensor with steps of 0.1 can be shown a whole step behind. Should README.md advise a threshold a little under the step?
