# Reviews

## 2027-01-08, at 0feff20
I found two bugs, both of speed, and no wrong event, lost change or panic. Times are from `stet build`, on four cores.

### What I tried
All of it was from a separate program that added the package.
- README.md's three examples.
- 4,500 updates of blocks that were built from a known list of up to 40,000 jobs, with noise in the padding and inactive storage, on one core's worth of data and on several. Jobs were shuffled, dropped and given repeated keys, between bad counts, catch-ups and new thresholds. All 42 million events, by index and by key, were the expected ones.
- Thresholds from 5e-324 to the largest float, at and just short of the distance, on u64, i64, NaN and the infinities. Unknown tags, an empty block, 1,000 levels of nesting, and 39 odd or malformed selectors.
- Times for crowds of 200 to 60,000 subscriptions, by index and by key, with one argument changed at a time.

### Bugs
**1. Changes in padding or inactive storage can take seconds, if a crowd of ranges covers their elements.**
- Input: `:array(65536, tank)`, all zeros. A tank is `:record(64, [Field("head", 0, :record(8, [Field("level", 0, :u32)])), Field("name", 8, :text(16))])`. Subscribe to `"[{3 * k}..{3 * k + 30000}]"` for k in 0..10000, and update once. Then, before each of 60 updates, add 1 to byte 4 of every tank, which is `head`'s padding.
- Right answer: no events, in about 0.1 s in all. Nobody can hear of these bytes, and SPEC.md's blocks come many times a second. The same run takes 0.07 s with byte 60, which is the tank's own padding, and 0.08 s with 200 ranges.
- What it did: no events, in 33 s, with every core busy. Bytes after a text's zero (byte 20) are as slow. One update takes 1.3 ms with 300 ranges, 10 ms with 400 and 25 ms with 1,000. With random ranges of any length, and noise in a union's unused bytes, one update took 0.26 s for 1,000 ranges, 3.2 s for 10,000 and 30 s for 50,000.

**2. Ranges that lie between the changes make an update up to 50 times as slow, though they cover none.**
- Input: `:array(1024, :array(1024, :u32))`, all zeros. Subscribe to `"[{k % 499}..{k % 499 + 500}][{2 * (k * 37 % 512)}]"` for k in 0..10000, so that each watches a stretch of an even column. Update once, and then change every cell in the odd columns.
- Right answer: no events, in at most about 12 ms. NOTES.md's rule 8 says that ranges that don't cover a changed element don't make its update slow. README.md says that it costs about what it does with 200 ranges, or three times that for rectangles around the change. With the first 200 it takes 3.4 to 4 ms.
- What it did: no events, in 184 to 192 ms (the best of nine, twice). Changing only row 500's odd cells takes 1.2 ms against 0.06 ms. Random stretches of even columns, in grids of four shapes, were 14 to 17 times as slow as 200 of them.

### For the owner to decide
NOTES.md or README.md allows each of these, but they could hurt a user.
1. **Another watcher's subscription usually isn't refused, and acts on someone else's.** The ticket says that one "that this watcher never gave out" is refused. NOTES.md excepts one whose number "happens to be" in use, but every watcher counts from 0, so that's the usual case. Watchers A and B each subscribe to `jobs[0].level` with a threshold of 5, and the two subscriptions are equal. `B.set_threshold(A's, 100)` succeeds, and B's own gauge then hears nothing of 10 -> 60. `B.catch_up(A's)` succeeds too, and `B.unsubscribe(A's)` ends B's. A panel with a watcher for each device, or that makes a new one when it reconnects, gets no warning. Should it be refused?
2. **A repeated key hides an element, with no sign.** With `jobs[id=*].level`, going from `7:10 8:20` to `7:10 8:20 7:900` gives no event, and nor does 900 -> 500. When the first job 7 ends, the panel is told `changed: 10 -> 500`. Should a caller be able to find out that a key is repeated?
3. **A threshold by index hides a change of id.** With `jobs[0]` and a threshold of 5, going from `7:10 8:20` to `8:20` gives only `jobs[0].level changed: 10 -> 20`. So the panel shows job 8's level under id 7, for as long as that job stays. Only counts and tags are exempt. Should a layout be able to exempt an id or a status code?
4. **0 -> -0 is an event whose two values look alike.** It prints as `changed: 0 -> 0`, and `old_value == new_value` is true. Should it be an event, and if so, should it print as -0?
5. **A move of just a decimal threshold is reported only sometimes.** An f32 with a threshold of 0.1 that steps 20.1, 20.2, 20.3, 20.4 is reported at 20.2 and 20.4, but not at 20.3. An f64 isn't reported for 0.2 -> 0.3. So a sensor with steps of 0.1 can be shown a whole step behind. Should README.md advise a threshold a little under the step?

## 2027-01-08, again, at 607146d
I found two more bugs: a program that runs out of memory, and updates that stay slow. I saw no wrong event or lost change. The code is the same as above, so that review's bugs and questions are still open. Times are from `stet build`, on four cores with 24 GiB.

### What I tried
All of it was from separate programs that added the package.
- Blocks that gcc filled from a known answer, in both byte orders, packed and not, with noise in all padding and inactive storage. They had counted lists inside a counted list, unions, C bit fields, a signed bit field as a key, and a count that every element shares. In 2,480 updates of up to 1 MB, between refused blocks, catch-ups and new thresholds, all 25 million events were the expected ones. Their order was only checked by the outer index.
- 4,200 of those calls again, with the caller built as JavaScript and as Wasm. The answers were the same.
- A block of 4.5 GiB, with changes at both ends, by index and by key.
- A panel that runs for a long time: keeping its events, and starting and ending subscriptions between updates.
- Times for 20,000 keys that each watch a different range, noise under a threshold, and unions with many alternatives.

### Bugs
**1. A program that keeps the lists that `update` returns runs out of memory, if a threshold by key is holding noise back.**
- Input: `:array(60000, :record(8, [Field("id", 0, :u32), Field("level", 4, :u32)]))`, where job i has the id i and a level of 0. Subscribe to `"[id=*].level"` with a threshold of 5. For update k, from 1 on, set job 0's level to `10 * k` and every other to `k % 2`, so that there's just one event. Push each returned list onto a `List<List<Event>>`, as a history of frames would.
- Right answer: 50,000 updates and 50,000 events, in a few MB. README.md says that an event takes 112 bytes and one small allocation. With `"[..].level"` the same run ends normally in 13 MB. So does the run by key, in 27 MB, if the events are moved to one flat list.
- What it did: it stopped inside `update` with "The program ran out of memory", after about 31,000 updates, with just 141 MB resident. Each list of one event holds about 7 MB of address space. Built as Wasm, it stopped at update 624, which is about ten seconds at 60 blocks a second.

**2. Subscriptions that have ended go on slowing updates, by hundreds or thousands of times.**
- Input: `:array(2, :array(50000, :u32))`, all zeros. Subscribe to `"[1][{i}]"` for i in 0..10000. Then open and close a pane 10,000 times: subscribe to `"[0]"`, update with the same block, and unsubscribe. After 1,000 more such idle updates, change every cell of `[0]`, which nobody now watches, in each of 20 updates.
- Right answer: no events, in 17 ms in all, as when the pane was never opened. README.md says that these subscriptions are cheap to start and end however many there are, and that all that one leaves behind is about 200 bytes until a later update.
- What it did: no events, in 6.2 s. With 65,536 cells and gauges, and 60,000 panes, it took 59 s against 22 ms. In a like layout, 1,000 panes made an update 40 times as slow. Updates never cure it, though one more pane does in the first case, and it doesn't happen if the pane selects a range.

### For the owner to decide
1. **Two paths by key can print alike and not be `==`.** Catch up with `jobs[id=9].level` and keep the reading's path. A later event's path equals it while job 9 stays in place, and doesn't once it has moved. So a panel that finds its gauge by comparing paths silently stops redrawing it, in just the case that keys are for. Should they be equal, or should README.md say to compare `key()` or the text?
2. **A text is printed with no escapes, so a device can forge a line.** A name of `a"`, a newline and `valve changed: 0 -> 1` prints as two lines, and the second looks like an event. README.md's examples all print events this way. Should quotes and control characters be escaped?
3. **Are these costs acceptable?** README.md's "Speed" would lead a reader to expect much less.
   - Noise under a threshold by key. With 1,000 jobs of 1,000 samples that all move by 1, an update with no events takes 82 ms by key and 6 ms by index. With ten such subscriptions it takes 1 s and 28 ms.
   - Starting or ending one subscription by key, which is given as 0.5 µs for each that's running. With just one running and one level changing, it takes the next update from 0.01 to 1.3 ms for 60,000 jobs, and from 0.6 to 159 ms for 2,000,000.
   - A subscription for each alternative, as in `[..].body.k7`. When 65,536 tags change between two alternatives that nobody watches, an update takes 6 ms with 10 alternatives, 32 ms with 200 and 151 ms with 1,000.
