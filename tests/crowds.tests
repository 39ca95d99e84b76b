// Many subscriptions at once, most of them to single elements.

import fieldwatch { Field, Layout, Subscription, Watcher }
import random
import ./helpers { heard }

type Span { start: Int, end: Int }

// 3,000 pairs of bytes, which is more than one page.
fn pairs() -> Layout {
  pair = Layout.record(2, [Field("a", 0, :u8), Field("b", 1, :u8)])
  :record(6002, [Field("n", 0, :u16), Field("pairs", 2, :counted("n", 3000, pair))])
}

fn block_with(count: u16, byte: u8) -> List<u8> {
  var block = List.filled(6002, byte)
  block.store_le16(0, count)
  block
}

test "single elements and ranges take their turns in order of subscription" {
  var watcher = Watcher(pairs(), block_with(3000, 0))
  for selector in ["[2999].b", "[2999]", "[2998..].b", "[2999].b", "[7].a", "[2998].a"] {
    _ = watcher.subscribe("pairs{selector}")
  }

  expect heard(edit watcher, block_with(3000, 1)) == [
    "4: pairs[7].a changed: 0 -> 1",
    "5: pairs[2998].a changed: 0 -> 1",
    "2: pairs[2998].b changed: 0 -> 1",
    "1: pairs[2999].a changed: 0 -> 1",
    "0: pairs[2999].b changed: 0 -> 1",
    "1: pairs[2999].b changed: 0 -> 1",
    "2: pairs[2999].b changed: 0 -> 1",
    "3: pairs[2999].b changed: 0 -> 1",
  ]
  expect heard(edit watcher, block_with(2999, 1)) == [
    `1: pairs[2999] removed: {a: 1, b: 1} -> inactive`,
    "0: pairs[2999].b removed: 1 -> inactive",
    "2: pairs[2999].b removed: 1 -> inactive",
    "3: pairs[2999].b removed: 1 -> inactive",
  ]
}

test "subscriptions inside one another hear in their own order" {
  pair = Layout.record(2, [Field("a", 0, :u8), Field("b", 1, :u8)])
  var watcher = Watcher(:array(2, :array(2, pair)), [0; 8])
  a = watcher.subscribe("[1][0].b")
  b = watcher.subscribe("[1]")
  c = watcher.subscribe("[..][0]")
  d = watcher.subscribe("[1][0]")
  expect heard(edit watcher, [0, 0, 0, 0, 0, 1, 0, 0])
    == [a, b, c, d].map(id => "{id}: [1][0].b changed: 0 -> 1")

  expect watcher.unsubscribe(b)
  expect heard(edit watcher, [0, 0, 0, 0, 0, 2, 2, 0])
    == [a, c, d].map(id => "{id}: [1][0].b changed: 1 -> 2")
}

test "one element's subscriber hears of a field that changes in every element" {
  var watcher = Watcher(pairs(), block_with(3000, 0))
  _ = watcher.subscribe("pairs[..].a")
  whole = watcher.subscribe("pairs[1500]")
  var block = block_with(3000, 0)
  for index in 0..3000 { block[2 + 2 * index] = 1 }
  events = watcher.update(block)
  expect events.size == 3001
  expect events[1501].subscription == whole and "{events[1501]}" == "pairs[1500].a changed: 0 -> 1"
}

test "single elements are found when each picks a different field" {
  fields = List.filled_by(40, i => Field("f{i}", i, :u8))
  var watcher = Watcher(:array(40, :record(40, fields)), [0; 1600])
  for i in reverse 0..40 { _ = watcher.subscribe("[{i}].f{i}") }
  expect heard(edit watcher, [1; 1600])
    == List.filled_by(40, i => "{39 - i}: [{i}].f{i} changed: 0 -> 1")
}

test "single elements are still found after any of the others have ended" (seed: u32) {
  fields = List.filled_by(40, i => Field("f{i}", i, :u8))
  var watcher = Watcher(:array(40, :record(40, fields)), [0; 1600]), rng = random.new(seed)
  var staying = List<(Int, Subscription)>()
  for round in 1..=6 {
    for _ in 0..rng.below(30) {
      i = rng.below(40)
      staying.push((i, watcher.subscribe("[{i}].f{i}")))
    }

    for _ in 0..rng.below(staying.size / 2 + 1) {
      expect watcher.unsubscribe(staying.remove(rng.below(staying.size)).1)
    }

    expect heard(edit watcher, [u8(round); 1600])
      == staying.sorted().map(((i, id)) => "{id}: [{i}].f{i} changed: {round - 1} -> {round}")
  }
}

test "those who stay hear the same, however many others come and go" (seed: u32) {
  var rng = random.new(seed), watcher = Watcher(pairs(), block_with(3000, 0))
  var staying = List<(Span, Subscription)>()
  for round in 1..=6 {
    for _ in 0..rng.below(20) {
      index = 2030 + rng.below(40)
      span = Span { start: index, end: index + if rng.below(4) == 0 { 2 } else { 1 } }
      staying.push((span, watcher.subscribe("pairs[{span.start}..{span.end}].a")))
    }

    for _ in 0..rng.below(staying.size + 1) {
      expect watcher.unsubscribe(staying.remove(rng.below(staying.size)).1)
    }

    var block = block_with(3000, 0)
    block[4000..4200].fill(u8(round))
    var expected = List<Text>()
    for index in 2030..2072 {
      for (span, id) in staying {
        if span.start <= index < span.end {
          expected.push("{id}: pairs[{index}].a changed: {round - 1} -> {round}")
        }
      }
    }

    expect heard(edit watcher, block) == expected
  }
}

test "of 10,000 sliding ranges, just those that cover a change hear of it, in order" {
  channel = Layout.record(64, [Field("level", 0, :f32)])
  var block = List.filled(65_536 * 64, u8(0))
  var watcher = Watcher(:record(block.size, [Field("channels", 0, :array(65_536, channel))]), block)
  ids = List.filled_by(10_000, i => watcher.subscribe("channels[{i}..{i + 50}].level"))
  for i in 35_536..65_536 { block.store_le32(i * 64, F32(1).bits()) }
  expect heard(edit watcher, block).is_empty()

  for i in 35_536..65_536 { block.store_le32(i * 64, F32(2).bits()) }
  block.store_le32(60 * 64, F32(1).bits())
  expect heard(edit watcher, block)
    == ids[11..61].map(id => "{id}: channels[60].level changed: 0 -> 1")
}

test "a pane that was closed 10,000 times hears nothing until it's opened again" {
  var block = List.filled(2 * 50_000 * 4, u8(0))
  var watcher = Watcher(:array(2, :array(50_000, :u32)), block)
  gauges = List.filled_by(10_000, i => watcher.subscribe("[1][{i}]"))
  for _ in 0..10_000 {
    closed = watcher.subscribe("[0]")
    expect watcher.update(block).is_empty() and watcher.unsubscribe(closed)
  }

  for i in 0..50_000 { block[4 * i] = 1 }
  block[4 * 50_007] = 1
  expect heard(edit watcher, block) == ["{gauges[7]}: [1][7] changed: 0 -> 1"]

  pane = watcher.subscribe("[0]")
  block[4 * 3] = 2
  expect heard(edit watcher, block) == ["{pane}: [0][3] changed: 1 -> 2"]
}

test "of 10,000 stretches of even columns, just those that cover a change hear of it, in order" {
  var block = List.filled(1024 * 1024 * 4, u8(0))
  var watcher = Watcher(:array(1024, :array(1024, :u32)), block)
  ids = List.filled_by(10_000, k => {
    watcher.subscribe("[{k % 499}..{k % 499 + 500}][{2 * (k * 37 % 512)}]")
  })

  for i in 1..1024 * 1024 by 2 { block[4 * i] = 1 }
  expect watcher.update(block).is_empty()

  for i in 1..1024 * 1024 by 2 { block[4 * i] = 2 }
  block[4 * 500 * 1024] = 1
  expect heard(edit watcher, block)
    == List.filled_by(19, i => "{ids[512 * (i + 1)]}: [500][0] changed: 0 -> 1")
}

test "under 10,000 ranges, noise gives no event, and hides no change beside it" {
  head = Layout.record(8, [Field("level", 0, :u32)])
  tank = Layout.record(64, [Field("head", 0, head), Field("name", 8, :text(16))])
  var block = List.filled(65_536 * 64, u8(0))
  var watcher = Watcher(:array(65_536, tank), block)
  ids = List.filled_by(10_000, k => watcher.subscribe("[{3 * k}..{3 * k + 30_000}]"))
  for i in 0..65_536 { (block[64 * i + 4], block[64 * i + 20]) = (1, 1) }
  expect watcher.update(block).is_empty()

  for i in 0..65_536 { (block[64 * i + 4], block[64 * i + 20]) = (2, 2) }
  (block[8], block[64 * 7]) = ('a', 1)
  expect heard(edit watcher, block) == [
    "{ids[0]}: [0].name changed: \"\" -> \"a\"",
    "{ids[0]}: [7].head.level changed: 0 -> 1",
    "{ids[1]}: [7].head.level changed: 0 -> 1",
    "{ids[2]}: [7].head.level changed: 0 -> 1",
  ]
}
