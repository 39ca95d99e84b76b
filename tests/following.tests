// Subscriptions by key. Each watcher of jobs starts from "7:10 8:20 9:30".

import fieldwatch {
  Alternative, BadCount, Field, Layout, SelectorError, SubscriptionEnded, Watcher,
}
import random
import ./helpers { feed, heard, shown, watching }
import ./jobs { bus, device, jobs, three_jobs, two_buses }

fn following(selector: Str, threshold: F64 = 0.0) -> Watcher {
  var watcher = three_jobs()
  _ = watcher.subscribe(selector, threshold)
  watcher
}

fn job_with_mode() -> Layout {
  mode = Layout.union("tag", 1, [Alternative(0, "a", :u8), Alternative(1, "b", :u8)])
  :record(3, [Field("id", 0, :u8), Field("tag", 1, :u8), Field("mode", 2, mode)])
}

test "moving is no change, and a key that vanishes is removed from where it was" {
  var watcher = following("jobs[id=*]")
  expect feed(edit watcher, jobs("9:30 7:10 8:20")) == ""

  [event] = watcher.update(jobs("7:10 8:20")) else panic("expected one event")
  expect "{event}" == `jobs[id=9] removed: {id: 9, level: 30} -> inactive`
  expect event.path.key() == 9 and event.path.indexes() == [0]

  var block = jobs("7:10 8:20 9:99")
  block[0] = 2
  expect feed(edit watcher, block) == ""
}

test "no order of the same jobs gives an event" (seed: u32) {
  var watcher = following(each("jobs[id=*]", "jobs[id=8].level"), threshold: each(0.0, 5.0))
  var rng = random.new(seed), list: List<Text> = ["7:10", "8:20", "9:30"]
  for _ in 0..6 {
    rng.shuffle(edit list)
    expect feed(edit watcher, jobs(list.join(" "))) == ""
  }
}

test "last reported values move with their element, and start afresh if it comes back" {
  var watcher = following("jobs[id=*].level", threshold: 5.0)
  expect feed(edit watcher, jobs("7:10 8:23 9:30")) == ""
  expect feed(edit watcher, jobs("8:24 9:30")) == "jobs[id=7].level removed: 10 -> inactive"

  [event] = watcher.update(jobs("9:30 8:25")) else panic("expected one event")
  expect "{event}" == "jobs[id=8].level changed: 20 -> 25" and event.path.indexes() == [1]

  expect feed(edit watcher, jobs("9:30 8:25 7:13")) == "jobs[id=7].level added: inactive -> 13"
  expect feed(edit watcher, jobs("9:30 8:25 7:17")) == ""
}

test "what a threshold held back goes with its element" {
  var watcher = following(each("jobs[id=7]", "jobs[id=7].level"), threshold: 5.0)
  expect feed(edit watcher, jobs("7:14")) == ""
  for list in ["", "8:20 7:30"] { expect watcher.update(jobs(list)).size == 1 }
  expect feed(edit watcher, jobs("7:34")) == ""
  expect feed(edit watcher, jobs("7:35")) == "jobs[id=7].level changed: 30 -> 35"
}

test "a catch-up goes by key, from the last accepted block" {
  var watcher = three_jobs()
  gauge = watcher.subscribe("jobs[id=*].level", threshold: 5.0)
  expect feed(edit watcher, jobs("9:34 7:10 8:20")) == ""

  var bad = jobs("7:50 8:50 9:50")
  bad[0] = 5
  expect watcher.update(bad) fails BadCount { .. }
  expect shown(watcher.catch_up(gauge))
    == "jobs[id=9].level: 34; jobs[id=7].level: 10; jobs[id=8].level: 20"
  expect feed(edit watcher, jobs("7:10 8:20 9:38")) == ""
  expect feed(edit watcher, jobs("7:10 8:20 9:39")) == "jobs[id=9].level changed: 34 -> 39"
}

test "a new key in an old place is a removal and an addition, whatever the threshold" {
  var watcher = following("jobs[id=*]", threshold: 5.0)
  expect feed(edit watcher, jobs("7:10 6:20 9:30"))
    == `jobs[id=8] removed: {id: 8, level: 20} -> inactive; jobs[id=6] added: inactive -> {id: 6, level: 20}`
}

test "events by key and by index are in one order" {
  var watcher = three_jobs()
  a = watcher.subscribe("jobs[id=9].level")
  b = watcher.subscribe("jobs[..].level")
  c = watcher.subscribe("jobs[id=*].level")
  expect heard(edit watcher, jobs("9:31 8:20")) == [
    "{a}: jobs[id=9].level changed: 30 -> 31",
    "{b}: jobs[0].level changed: 10 -> 31",
    "{c}: jobs[id=7].level removed: 10 -> inactive",
    "{c}: jobs[id=9].level changed: 30 -> 31",
    "{b}: jobs[2].level removed: 30 -> inactive",
  ]
}

test "of several elements with one key, the first counts" {
  var watcher = following("jobs[id=8].level")
  expect feed(edit watcher, jobs("7:10 8:20 8:50")) == ""
  expect feed(edit watcher, jobs("7:10 8:20 8:51")) == ""
  expect shown(watcher.read("jobs[id=*].level")) == "jobs[id=7].level: 10; jobs[id=8].level: 20"
  expect feed(edit watcher, jobs("7:10 8:51")) == "jobs[id=8].level changed: 20 -> 51"
}

test "a key belongs to its array, which can come or go" {
  var watcher = two_buses()
  _ = watcher.subscribe("buses[..].mode.alarms[head.id=-1].level")
  events = watcher.update(bus("5:20") + bus("-1:10"))
  expect events.map(event => "{event}") == [
    "buses[0].mode.alarms[head.id=-1].level removed: 10 -> inactive",
    "buses[1].mode.alarms[head.id=-1].level added: inactive -> 10",
  ]
  expect events[1].path.indexes() == [1, 0] and events[1].path.key() == -1

  expect feed(edit watcher, bus("5:20") + bus("-1:10", kind: 1))
    == "buses[1].mode.alarms[head.id=-1].level replaced: 10 -> inactive"
}

test "a part that goes from an element that moved is at the element's new position" {
  var watcher = two_buses()
  _ = watcher.subscribe("buses[kind=0].mode.alarms[1].level")
  [event] = watcher.update(bus("", kind: 1) + bus("-1:10")) else panic("expected one event")
  expect "{event}" == "buses[kind=0].mode.alarms[1].level removed: 20 -> inactive"
  expect event.path.indexes() == [1, 1]
}

test "an array that comes back may have other keys repeated" {
  var watcher = two_buses()
  _ = watcher.subscribe("buses[0].mode.alarms[head.id=*].level")
  expect watcher.update(bus("-1:11 5:20") + bus("")).size == 1
  expect watcher.update(bus("", kind: 1) + bus("")).size == 2
  expect watcher.update(bus("5:1 5:2") + bus("")).size == 1
  expect feed(edit watcher, bus("5:1 5:3") + bus("")) == ""
}

test "a threshold by key starts afresh after a replacement" {
  var watcher = two_buses()
  _ = watcher.subscribe("buses[n=2].mode", threshold: 5.0)
  expect feed(edit watcher, bus("-1:14 5:20") + bus("")) == ""
  for kind in [u8(1), 0] {
    expect watcher.update(bus("-1:30 5:20", kind) + bus("")).size == 1
  }

  expect feed(edit watcher, bus("-1:34 5:20") + bus("")) == ""
}

test "a new tag in an element that moved is a replacement, from the old alternative to the new" {
  var watcher = Watcher(:array(2, job_with_mode()), [7, 0, 5, 8, 1, 5])
  for part in ["mode.a", "mode.b", "mode"] { _ = watcher.subscribe("[id=*].{part}") }
  expect watcher.update([8, 0, 5, 7, 0, 5]).map(event => "{event}") == [
    "[id=8].mode replaced: b(5) -> a(5)",
    "[id=8].mode.b replaced: 5 -> inactive",
    "[id=8].mode.a replaced: inactive -> 5",
  ]
}

test "a key that's refused starts no subscription" {
  var watcher = three_jobs()
  expect watcher.subscribe("jobs[id=256]") fails SelectorError { problem: :key_out_of_range, .. }
  expect feed(edit watcher, jobs("0:1")) == ""
}

test "a subscription can wait for its key, and can end" {
  var watcher = three_jobs()
  gauge = watcher.subscribe("jobs[id=255].level")
  expect watcher.catch_up(gauge).is_empty()
  expect feed(edit watcher, jobs("255:1")) == "jobs[id=255].level added: inactive -> 1"
  expect shown(watcher.catch_up(gauge)) == "jobs[id=255].level: 1"

  expect watcher.unsubscribe(gauge) and not watcher.unsubscribe(gauge)
  expect feed(edit watcher, jobs("255:2")) == ""
  expect watcher.catch_up(gauge) fails SubscriptionEnded { .. }
}

test "one array can be followed by two keys" {
  var watcher = device([3, 7, 10, 8, 20, 9, 30])
  a = watcher.subscribe("jobs[id=*].level")
  b = watcher.subscribe("jobs[level=20].id")
  expect heard(edit watcher, [3, 7, 20, 8, 10, 9, 30]) == [
    "{b}: jobs[level=20].id changed: 8 -> 7",
    "{a}: jobs[id=7].level changed: 10 -> 20",
    "{a}: jobs[id=8].level changed: 20 -> 10",
  ]
}

test "ending a subscription by key keeps the others in order" {
  var watcher = device([3, 7, 10, 8, 20, 9, 30])
  a = watcher.subscribe("jobs[id=9].level")
  b = watcher.subscribe("jobs[id=*].level")
  c = watcher.subscribe("jobs[id=9].level")
  d = watcher.subscribe("jobs[id=9].level")
  expect heard(edit watcher, [3, 7, 10, 8, 20, 9, 31])
    == [a, b, c, d].map(id => "{id}: jobs[id=9].level changed: 30 -> 31")

  expect watcher.unsubscribe(a)
  expect heard(edit watcher, [1, 9, 32, 0, 0, 0, 0]) == [
    "{b}: jobs[id=7].level removed: 10 -> inactive",
    "{b}: jobs[id=9].level changed: 31 -> 32",
    "{c}: jobs[id=9].level changed: 31 -> 32",
    "{d}: jobs[id=9].level changed: 31 -> 32",
    "{b}: jobs[id=8].level removed: 20 -> inactive",
  ]
}

test "what's held back in an inner list moves with its job" {
  job = Layout.record(4, [
    Field("id", 0, :u8),
    Field("n", 1, :u8),
    Field("taps", 2, :counted("n", 2, :u8)),
  ])
  var watcher = Watcher(:array(2, job), [7, 2, 10, 20, 8, 1, 30, 0])
  gauge = watcher.subscribe("[id=*].taps", threshold: 5.0)
  expect feed(edit watcher, [7, 2, 10, 23, 8, 1, 30, 0]) == ""

  [added] = watcher.update([8, 2, 31, 40, 7, 2, 10, 23]) else panic("expected one event")
  expect "{added}" == "[id=8].taps[1] added: inactive -> 40" and added.path.indexes() == [0, 1]

  [overdue] = watcher.set_threshold(gauge, 3.0) else panic("expected one event")
  expect "{overdue}" == "[id=7].taps[1] changed: 20 -> 23" and overdue.path.indexes() == [1, 1]

  [moved] = watcher.update([7, 2, 10, 25, 8, 2, 33, 40]) else panic("expected one event")
  expect "{moved}" == "[id=8].taps[0] changed: 30 -> 33" and moved.path.indexes() == [1, 0]
}

test "noise after a text's end is silent in a job that moves" {
  job = Layout.record(4, [Field("id", 0, :u8), Field("name", 1, :text(3))])
  var watcher = watching(:array(2, job), [7, 97, 0, 0, 8, 98, 0, 0], "[id=*].name")
  expect feed(edit watcher, [8, 98, 0, 5, 7, 97, 0, 6]) == ""
  expect feed(edit watcher, [7, 97, 99, 0, 8, 98, 0, 0]) == `[id=7].name changed: "a" -> "ac"`
}

test "a key can be negative and big-endian" {
  job = Layout.big_endian(:record(3, [Field("id", 0, :i16), Field("level", 2, :u8)]))
  var watcher = watching(:array(2, job), [255, 254, 10, 254, 255, 20], "[id=-2].level")
  [event] = watcher.update([254, 255, 21, 255, 254, 11]) else panic("expected one event")
  expect "{event}" == "[id=-2].level changed: 10 -> 11"
  expect event.path.key() == -2 and event.path.indexes() == [1]
}

test "two jobs can pass through one place with different alternatives" {
  var watcher = Watcher(:array(1, job_with_mode()), [7, 1, 5])
  a = watcher.subscribe("[id=*].mode.a")
  b = watcher.subscribe("[id=*].mode.b")
  expect heard(edit watcher, [8, 0, 6])
    == ["{b}: [id=7].mode.b removed: 5 -> inactive", "{a}: [id=8].mode.a added: inactive -> 6"]
}
