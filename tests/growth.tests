// A watcher's memory has to stay in proportion to its subscriptions, however they overlap.

import fieldwatch { Layout, Watcher }
import tasks

// Subscribes to them all, and returns who hears of a change to one byte, by position in the list.
fn hearers(layout: Layout, selectors: [Text], offset: Size) -> List<Int> {
  tasks.isolated(limits: tasks.Limits { memory: 32 << 20 }, () => {
    var block = List.filled(layout.size() else panic("these layouts are small"), u8(0))
    var watcher = Watcher(layout, block)
    for selector in selectors { _ = watcher.subscribe(selector) }
    block[offset] = 1
    watcher.update(block).map(event => Int(event.subscription))
  })
}

test "thousands of ranges can overlap" {
  selectors = List.filled_by(4000, i => "[{i}..{i + 4000}]")
  expect hearers(:array(8000, :u8), selectors, 5000) == List.filled_by(2999, i => 1001 + i)
}

test "each row and each column of a table can have a subscription" {
  selectors = List.filled_by(2000, i => if i % 2 == 0 { "[{i / 2}][..]" } else { "[..][{i / 2}]" })
  expect hearers(:array(1000, :array(1000, :u8)), selectors, 700_030) == [61, 1400]
}
