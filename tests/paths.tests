// When two paths are equal.

import fieldwatch { Field, FieldPath, Layout, Watcher }
import random
import ./jobs { device }
import ./model { spell }
import ./random_layouts { Generator, size_of }
import ./random_selectors { any_keyed_selector, any_threshold }

fn paths_of(watcher: Watcher, selector: Str) -> List<FieldPath> {
  watcher.read(selector).map(reading => reading.path)
}

test "a kept path finds its job's events after the job has moved" {
  var watcher = device([3, 7, 10, 8, 20, 9, 30])
  gauges = watcher.subscribe("jobs[id=*].level")
  kept = watcher.catch_up(gauges).map(reading => reading.path)

  [gone, moved] = watcher.update([2, 8, 20, 9, 32, 0, 0]) else panic("expected two events")
  expect "{gone}" == "jobs[id=7].level removed: 10 -> inactive"
  expect kept.map(path => path == gone.path) == [true, false, false]
  expect "{moved}" == "jobs[id=9].level changed: 30 -> 32"
  expect kept.map(path => path == moved.path) == [false, false, true]
  expect moved.path.indexes() == [1] and kept[2].indexes() == [2]
}

test "a path by key isn't one by index, by another key or to another field" {
  watcher = device([1, 9, 9, 0, 0, 0, 0])
  other = each("jobs[0].level", "jobs[level=9].level", "jobs[id=9].id")
  (a, b) = (paths_of(watcher, "jobs[id=9].level")[0], paths_of(watcher, other)[0])
  expect a != b and b != a
}

test "the indexes on either side of a key still count" {
  job = Layout.record(3, [Field("id", 0, :u8), Field("samples", 1, :array(2, :u8))])
  var watcher = Watcher(:array(2, :array(2, job)), [8, 0, 0, 9, 0, 0, 8, 0, 0, 9, 0, 0])
  kept = paths_of(watcher, "[..][id=9].samples[..]")
  _ = watcher.update([9, 0, 0, 8, 0, 0, 9, 0, 0, 8, 0, 0])
  moved = paths_of(watcher, "[..][id=9].samples[..]")

  expect kept.map(path => path.indexes()) == [[0, 1, 0], [0, 1, 1], [1, 1, 0], [1, 1, 1]]
  expect moved.map(path => path.indexes()) == [[0, 0, 0], [0, 0, 1], [1, 0, 0], [1, 0, 1]]
  for i, path in moved {
    for j, other in kept { expect (path == other) == (i == j) }
  }
}

// The paths are from every call that gives any, by index and by key, while the elements move about.
test "two paths from one watcher are equal exactly when they print alike" (seed: u32) {
  var generator = Generator(seed), rng = random.stream(seed, 1)
  layout = generator.with_lists(1 + rng.below(2))
  var block = List.filled(size_of(layout), u8(0))
  var watcher = Watcher(layout, block), paths = List<FieldPath>()
  selectors = List.filled_by(6, _ => spell(any_keyed_selector(edit rng, layout)))
  gauges = selectors.map(selector => watcher.subscribe(selector, threshold: 2.0))
  for _ in 0..16 {
    var next = copy block
    generator.disturb(layout, edit next)
    generator.move_elements(layout, edit next)
    events = watcher.update(next) catch _ { continue }
    block = next

    pick = rng.below(gauges.size)
    overdue = watcher.set_threshold(gauges[pick], any_threshold(edit rng))
    readings = watcher.read(selectors[pick]) + watcher.catch_up(gauges[rng.below(gauges.size)])
    paths.append((events + overdue).map(event => event.path))
    paths.append(readings.map(reading => reading.path))
  }

  rng.shuffle(edit paths)
  sample = paths.first_items(150).map(path => (path, "{path}"))
  for (a, a_text) in sample {
    for (b, b_text) in sample { expect (a == b) == (a_text == b_text) }
  }
}
