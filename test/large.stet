// Runs the sizes that the generated tests never reach. A step that's quadratic would take minutes.

import fieldwatch { Alternative, Field, Layout, Subscription, Watcher }
import ./support/answers { check_events, check_text }

// Checks how many events the new threshold gives, and the last of them.
fn check_zoom(edit watcher: Watcher, gauge: Subscription, threshold: F64, expected: Str) {
  events = watcher.set_threshold(gauge, threshold)
  check_text(if events.last() is some(last) { "{events.size} to {last}" } else { "" }, expected)
}

// A block of 64 MB.
fn long_array() {
  capacity = 4_000_000
  sample = Layout.record(16, [Field("level", 8, :u32)])
  var block = List.filled(4 + 16 * capacity, u8(0))
  block.store_le32(0, u32(capacity - 1))
  fields = [Field("n", 0, :u32), Field("log", 4, :counted("n", capacity, sample))]
  var watcher = Watcher(:record(block.size, fields), block)
  gauge = watcher.subscribe("log[..].level", threshold: 2.0)

  for i in 0..capacity { block[4 + 16 * i + 8] = 1 }
  check_events(watcher.update(block), "")

  block.store_le32(0, u32(capacity))
  block[block.size - 24] = 2
  check_events(
    watcher.update(block),
    "log[3999998].level changed: 0 -> 2; log[3999999].level added: inactive -> 1",
  )
  check_zoom(edit watcher, gauge, 1.5, "")
  check_zoom(edit watcher, gauge, 0.0, "3999998 to log[3999997].level changed: 0 -> 1")
}

// A block of 200 MiB, which is too large for the usual number of windows.
fn huge_block() {
  (count, stride) = (200, 1 << 20)
  var block = List.filled(count * stride, u8(0))
  page = Layout.record(stride, [Field("last", stride - 1, :u8)])
  var watcher = Watcher(:array(count, page), block)
  _ = watcher.subscribe("")

  for i in 1..=count { block[i * stride - 1] = 1 }
  check_events(
    watcher.update(block),
    List.filled_by(count, i => "[{i}].last changed: 0 -> 1").join("; "),
  )
  check_events(watcher.update(block), "")
}

// A record of 100,000 fields, with a subscription for each of its unions.
fn wide_record() {
  unions = 50_000
  var fields = List<Field>()
  for i in 0..unions {
    fields.push(Field("tag{i}", 2 * i, :u8))
    fields.push(Field("mode{i}", 2 * i + 1, :union("tag{i}", 1, [Alternative(1, "on", :u8)])))
  }

  var block = List.filled(2 * unions, u8(0))
  var watcher = Watcher(:record(block.size, fields), block)
  for i in 0..unions { _ = watcher.subscribe("mode{i}") }

  block[2 * 43_210] = 1
  check_events(watcher.update(block), "mode43210 replaced: unknown tag 0 -> on(0)")
}

// A block that's shared among the cores, with a change in every element. Elements of 7 bytes lie
// across the edges of the windows.
fn every_core() {
  capacity = 200_000
  row = Layout.record(7, [
    Field("level", 0, :u32),
    Field("n", 4, :u8),
    Field("xs", 5, :counted("n", 2, :u8)),
  ])
  var block = List.filled(7 * capacity, u8(0))
  var watcher = Watcher(:array(capacity, row), block)
  _ = watcher.subscribe("[..].level", threshold: 2.0)

  for i in 0..capacity { block.store_le32(7 * i, u32(i + 2)) }
  for i in [190_000, 70_000] { block[7 * i + 4] = 3 }
  outcome = "{watcher.update(block).size} events" catch error { "{error}" }
  check_text(outcome, "[70000].xs has a count of 3, but room for 2")

  for i in [190_000, 70_000] { block[7 * i + 4] = 2 }
  check_events(
    watcher.update(block),
    List.filled_by(capacity, i => "[{i}].level changed: 0 -> {i + 2}").join("; "),
  )
  check_events(watcher.update(block), "")
}

// A list of 2,000,000 jobs that's followed by key. Their ids differ only in their upper bits.
fn long_list() {
  count = 2_000_000
  job = Layout.record(16, [Field("id", 0, :u64), Field("level", 8, :u32)])
  var block = List.filled(16 * count, u8(0))
  for i in 0..count { block.store_le64(16 * i, u64(i) << 40) }
  var watcher = Watcher(:array(count, job), block)
  gauge = watcher.subscribe("[id=*].level", threshold: 2.0)

  // The list is turned round, and then each level has drifted twice.
  for i in 0..count {
    block.store_le64(16 * i, u64(count - 1 - i) << 40)
    block[16 * i + 8] = 1
  }

  check_events(watcher.update(block), "")
  block[block.size - 8] = 2
  check_events(watcher.update(block), "[id=0].level changed: 0 -> 2")
  check_zoom(edit watcher, gauge, 1.5, "")
  check_zoom(edit watcher, gauge, 1.0, "1999999 to [id={1 << 40}].level changed: 0 -> 1")
  check_zoom(edit watcher, gauge, 2.0, "")

  // Then every job has the key 0.
  for i in 0..count { block.store_le64(16 * i, 0) }
  check_text("{watcher.update(block).size} {watcher.catch_up(gauge).size}", "{count - 1} 1")
}

// 200,000 short lists, whose two elements change places.
fn many_lists() {
  count = 200_000
  alarm = Layout.record(2, [Field("id", 0, :u8), Field("level", 1, :u8)])
  var block = List.filled_by(4 * count, i => u8(i % 4))
  var watcher = Watcher(:array(count, :array(2, alarm)), block)
  _ = watcher.subscribe("[..][id=*]")

  block = List.filled_by(4 * count, i => u8((i + 2) % 4))
  block[block.size - 1] = 9
  check_events(watcher.update(block), "[199999][id=0].level changed: 1 -> 9")
}

fn main() {
  long_list()
  many_lists()
  every_core()
  long_array()
  huge_block()
  wide_record()
}
