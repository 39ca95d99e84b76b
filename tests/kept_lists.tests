// A list that a caller is given has to take memory only in proportion to what's in it.

import fieldwatch { BadCount, Field, Layout, Watcher }
import random
import runtime
import tasks
import ./random_layouts { Generator, size_of }

// A copy shares its paths with the original, and a path by key has an allocation of its own.
const max_path_size = 128

fn memory_left() -> Int {
  runtime.read(:memory_left) else panic("this unit of work has a limit")
}

// Returns how much memory is freed by dropping the list.
fn memory_of<T>(edit list: List<T>) -> Int {
  before = memory_left()
  list = []
  memory_left() - before
}

// A copy has no spare room at any depth. A list that grew by doubling may have up to four places
// for each item.
fn check_room<T: Copy>(take list: List<T>) {
  var tight = copy list[..]
  limit = 4 * memory_of(edit tight) + list.size * max_path_size
  expect memory_of(edit list) <= limit
}

// Much changes in each block, and the thresholds hold back anything from none of it to nearly all.
fn check_calls(seed: u32) {
  var generator = Generator(seed), rng = random.stream(seed, 1)
  contents = if rng.below(2) == 0 { Layout.u16 } else { generator.record(1 + rng.below(2), []) }
  job = Layout.record(1 + size_of(contents), [Field("id", 0, :u8), Field("x", 1, contents)])
  (count, stride) = (1 + rng.below(100), size_of(job))
  var block = List.filled(count * stride, u8(0))
  for i in 0..count { block[i * stride] = u8(i) }

  var watcher = Watcher(:array(count, job), block)
  thresholds = [0.0, 3.0, 250.0, 1e30]
  selectors = List.filled_by(1 + rng.below(3), _ => {
    "[{["..", "0", "id=*", "id=*", "id=0"][rng.below(5)]}]{["", ".x"][rng.below(2)]}"
  })

  gauges = selectors.map(selector => watcher.subscribe(selector, thresholds[rng.below(4)]))
  for _ in 0..8 {
    for i in 0..count {
      var bytes = copy block[i * stride + 1..(i + 1) * stride]
      generator.disturb(contents, edit bytes)
      _ = Watcher(contents, bytes) catch BadCount(_) { continue }
      block[i * stride + 1..(i + 1) * stride].copy_from(bytes)
    }

    check_room(watcher.update(block))
    pick = rng.below(gauges.size)
    match rng.below(4) {
      0 => check_room(watcher.read(selectors[pick]))
      1 => check_room(watcher.catch_up(gauges[pick]))
      else => check_room(watcher.set_threshold(gauges[pick], thresholds[rng.below(4)]))
    }
  }
}

test "no call gives a list with much spare room, however much was held back" (seed: u32) {
  tasks.isolated(limits: tasks.Limits { memory: 1 << 30 }, () => check_calls(seed))
}
