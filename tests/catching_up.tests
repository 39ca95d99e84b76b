import fieldwatch { BadCount, BitField, Field, Layout, SubscriptionEnded, Watcher }
import ./helpers { feed, heard, shown }

// README.md's station.
fn station() -> Watcher {
  tank = Layout.record(4, [Field("level", 0, :u16)])
  fields = [Field("count", 0, :u8), Field("tanks", 2, :counted("count", 2, tank))]
  Watcher(:record(10, fields), block(1, 10))
}

fn block(count: u8, first: u8, second: u8 = 0) -> List<u8> {
  [count, 0, first, 0, 0, 0, second, 0, 0, 0]
}

test "a threshold is measured from a catch-up" {
  var watcher = station()
  gauge = watcher.subscribe("tanks[..].level", threshold: 5.0)
  expect feed(edit watcher, block(1, 14)) == ""
  expect shown(watcher.catch_up(gauge)) == "tanks[0].level: 14"
  expect feed(edit watcher, block(1, 10)) == ""
  expect feed(edit watcher, block(1, 9)) == "tanks[0].level changed: 14 -> 9"
}

test "a read moves no threshold" {
  var watcher = station()
  _ = watcher.subscribe("tanks[..].level", threshold: 5.0)
  expect feed(edit watcher, block(1, 14)) == ""
  expect shown(watcher.read("tanks[..].level")) == "tanks[0].level: 14"
  for level in [u8(10), 9] { expect feed(edit watcher, block(1, level)) == "" }
  expect feed(edit watcher, block(1, 15)) == "tanks[0].level changed: 10 -> 15"
}

test "catching up changes nothing for another subscription, and keeps its place" {
  var watcher = station()
  a = watcher.subscribe("tanks[..].level", threshold: 5.0)
  b = watcher.subscribe("tanks[..].level", threshold: 5.0)
  expect feed(edit watcher, block(1, 14)) == ""
  _ = watcher.catch_up(a)

  expect heard(edit watcher, block(1, 15)) == ["{b}: tanks[0].level changed: 10 -> 15"]
  expect heard(edit watcher, block(1, 19)) == ["{a}: tanks[0].level changed: 14 -> 19"]
  expect heard(edit watcher, block(1, 30))
    == ["{a}: tanks[0].level changed: 19 -> 30", "{b}: tanks[0].level changed: 15 -> 30"]
}

test "a catch-up reports every number inside, from the last accepted block" {
  var watcher = station()
  tanks = watcher.subscribe("tanks", threshold: 5.0)
  expect feed(edit watcher, block(1, 14)) == ""
  expect watcher.update(block(3, 50)) fails BadCount { .. }
  expect shown(watcher.catch_up(tanks)) == `tanks: [{level: 14}]`
  expect feed(edit watcher, block(2, 18, 7)) == `tanks[1] added: inactive -> {level: 7}`
  expect feed(edit watcher, block(2, 19, 7)) == "tanks[0].level changed: 14 -> 19"
}

test "without a threshold, a catch-up is just a read" {
  var watcher = station()
  all = watcher.subscribe("")
  expect watcher.catch_up(all) == watcher.read("")
  expect feed(edit watcher, block(1, 11)) == "tanks[0].level changed: 10 -> 11"
}

test "what's inactive gives no reading, and a subscription that has ended is refused" {
  var watcher = station()
  gauge = watcher.subscribe("tanks[1].level", threshold: 5.0)
  expect watcher.catch_up(gauge).is_empty()

  // With nobody else, the update drops it from the list.
  for _ in 0..each(0, 3) { _ = watcher.subscribe("count") }
  expect watcher.unsubscribe(gauge)
  expect watcher.catch_up(gauge) fails SubscriptionEnded { .. }
  expect feed(edit watcher, block(1, 10)) == ""
  expect (shown(watcher.catch_up(gauge)) catch error { "{error}" }) == "subscription 0 has ended"
}

test "a catch-up reaches the few active numbers of a large part" {
  word = Layout.bit_fields(1, [BitField("low", 0, :unsigned(4)), BitField("high", 4, :unsigned(4))])
  rows = Layout.counted("count", 9, :record(200, [Field("word", 199, word)]))
  var bytes = List.filled(1801, u8(0))
  bytes[0] = 2
  var watcher = Watcher(:record(1801, [Field("count", 0, :u8), Field("rows", 1, rows)]), bytes)
  gauge = watcher.subscribe(each("", "rows[..].word.low", "rows[1].word"), threshold: 5.0)
  bytes[400] = 0x44
  expect feed(edit watcher, bytes) == ""
  _ = watcher.catch_up(gauge)
  bytes[400] = 0x89
  expect feed(edit watcher, bytes) == "rows[1].word.low changed: 4 -> 9"
}
