// A watcher's memory has to stay in proportion to its subscriptions, however they overlap.

import fieldwatch { Field, Layout, Watcher }
import random
import tasks

// Subscribes to them all, and returns who hears of a change to one byte, by position in the list.
fn hearers(layout: Layout, selectors: [Text], offset: Size) -> List<Int> {
  tasks.isolated(limits: tasks.Limits { memory: 32 << 20 }, () => {
    var block = List.filled(layout.size() else panic("these layouts are small"), u8(0))
    var watcher = Watcher(layout, block)
    for selector in selectors { _ = watcher.subscribe(selector) }
    block[offset] = 1
    watcher.update(block).map(event => Int(event.subscription))
  })
}

test "thousands of ranges can overlap" {
  selectors = List.filled_by(4000, i => "[{i}..{i + 4000}]")
  expect hearers(:array(8000, :u8), selectors, 5000) == List.filled_by(2999, i => 1001 + i)
}

test "each row and each column of a table can have a subscription" {
  selectors = List.filled_by(2000, i => if i % 2 == 0 { "[{i / 2}][..]" } else { "[..][{i / 2}]" })
  expect hearers(:array(1000, :array(1000, :u8)), selectors, 700_030) == [61, 1400]
}

test "thousands of ranges can overlap on both sides of a key" {
  job = Layout.record(101, [Field("id", 0, :u8), Field("xs", 1, :array(100, :u8))])
  selectors = List.filled_by(3000, i => {
    key = if i % 2 == 0 { "*" } else { "{i / 2 % 250}" }
    "[{i % 1000}..{i % 1000 + 1000}][id={key}].xs[{i % 97}..]"
  })

  // Every job has the key 0.
  expect hearers(:array(2000, :array(2, job)), selectors, 1500 * 202 + 1 + 40)
    == List
      .filled_by(3000, i => i)
      .filter(i => (i % 2 == 0 or i / 2 % 250 == 0) and i % 1000 > 500 and i % 97 <= 40)
}

// The children that a selector picks at one level.
data Pick { start: Int, end: Int }

// How one kind of subscriber picks among elements.
type Habit = every_one | just_one | any_range

fn Habit.pick(self, edit rng: random.Rng, length: Size) -> Pick {
  (a, b) = (rng.below(length), rng.below(length))
  match self {
    :every_one => Pick { start: 0, end: length }
    :just_one => Pick { start: a, end: a + 1 }
    :any_range => Pick { start: min(a, b), end: max(a, b) + 1 }
  }
}

data Nesting { length: Size, is_record: Bool }

fn Nesting.around(self, inner: Layout) -> Layout {
  if not @is_record { return :array(@length, inner) }
  size = inner.size() else panic("these layouts are small")
  :record(@length * size, List.filled_by(@length, i => Field("f{i}", i * size, inner)))
}

test "a crowd of any habits fits, and just those who picked a byte hear of it" (seed: u32) {
  var rng = random.new(seed)
  lengths: List<Size> = match rng.below(3) {
    0 => [50_000]
    1 => [500, 200]
    else => [60, 40, 30]
  }

  record_depth = rng.below(lengths.size + 2)
  levels = List.filled_by(lengths.size, depth => Nesting {
    length: lengths[depth],
    is_record: depth > 0 and depth == record_depth,
  })

  var layout = Layout.u8, offset = 0
  for level in reverse levels { layout = level.around(layout) }
  target = levels.map(level => rng.below(level.length))
  for depth, level in levels { offset = offset * level.length + target[depth] }

  kinds = List.filled_by(
    1 + rng.below(3),
    _ => List.filled_by(rng.below(levels.size + 1), _ => Habit.all[rng.below(3)]),
  )

  var selectors = List<Text>(), expected = List<Int>()
  for position in 0..3000 {
    var selector = "", has_target = true
    for depth, habit in kinds[rng.below(kinds.size)] {
      level = levels[depth]
      Pick { start, end } =
        (if level.is_record { Habit.just_one } else { habit }).pick(edit rng, level.length)
      selector.add(if level.is_record { ".f{start}" } else { "[{start}..{end}]" })
      has_target = has_target and start <= target[depth] < end
    }

    selectors.push(selector)
    if has_target { expected.push(position) }
  }

  expect hearers(layout, selectors, offset) == expected
}
