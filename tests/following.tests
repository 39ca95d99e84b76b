// Subscriptions by key. Each watcher of jobs starts from "7:10 8:20 9:30".

import fieldwatch { SubscriptionEnded, Watcher }
import ./helpers { feed }
import ./jobs { bus, jobs, shown, three_jobs, two_buses }

fn following(selector: Str, threshold: F64 = 0.0) -> Watcher {
  var watcher = three_jobs()
  _ = watcher.subscribe(selector, threshold)
  watcher
}

test "moving is no change, and a key that vanishes is removed from where it was" {
  var watcher = following("jobs[id=*]")
  expect feed(edit watcher, jobs("9:30 7:10 8:20")) == ""

  [event] = watcher.update(jobs("7:10 8:20")) else panic("expected one event")
  expect "{event}" == `jobs[id=9] removed: {id: 9, level: 30} -> inactive`
  expect event.path.key() == 9 and event.path.indexes() == [0]

  var block = jobs("7:10 8:20 9:99")
  block[0] = 2
  expect feed(edit watcher, block) == ""
}

test "a new key in an old place is a removal and an addition, whatever the threshold" {
  var watcher = following("jobs[id=*]", threshold: 5.0)
  expect feed(edit watcher, jobs("7:10 6:20 9:30"))
    == `jobs[id=8] removed: {id: 8, level: 20} -> inactive; jobs[id=6] added: inactive -> {id: 6, level: 20}`
}

test "events by key and by index are in one order" {
  var watcher = three_jobs()
  a = watcher.subscribe("jobs[id=9].level")
  b = watcher.subscribe("jobs[..].level")
  c = watcher.subscribe("jobs[id=*].level")
  expect watcher.update(jobs("9:31 8:20")).map(event => "{event.subscription} {event}") == [
    "{a} jobs[id=9].level changed: 30 -> 31",
    "{b} jobs[0].level changed: 10 -> 31",
    "{c} jobs[id=7].level removed: 10 -> inactive",
    "{c} jobs[id=9].level changed: 30 -> 31",
    "{b} jobs[2].level removed: 30 -> inactive",
  ]
}

test "of several elements with one key, the first counts" {
  var watcher = following("jobs[id=8].level")
  expect feed(edit watcher, jobs("7:10 8:20 8:50")) == ""
  expect feed(edit watcher, jobs("7:10 8:20 8:51")) == ""
  expect shown(watcher.read("jobs[id=*].level")) == "jobs[id=7].level: 10; jobs[id=8].level: 20"
  expect feed(edit watcher, jobs("7:10 8:51")) == "jobs[id=8].level changed: 20 -> 51"
}

test "a key belongs to its array, which can come or go" {
  var watcher = two_buses()
  _ = watcher.subscribe("buses[..].mode.alarms[head.id=-1].level")
  events = watcher.update(bus("5:20") + bus("-1:10"))
  expect events.map(event => "{event}") == [
    "buses[0].mode.alarms[head.id=-1].level removed: 10 -> inactive",
    "buses[1].mode.alarms[head.id=-1].level added: inactive -> 10",
  ]
  expect events[1].path.indexes() == [1, 0] and events[1].path.key() == -1

  expect feed(edit watcher, bus("5:20") + bus("-1:10", kind: 1))
    == "buses[1].mode.alarms[head.id=-1].level replaced: 10 -> inactive"
}

test "a subscription can wait for its key, and can end" {
  var watcher = three_jobs()
  gauge = watcher.subscribe("jobs[id=255].level")
  expect watcher.catch_up(gauge).is_empty()
  expect feed(edit watcher, jobs("255:1")) == "jobs[id=255].level added: inactive -> 1"
  expect shown(watcher.catch_up(gauge)) == "jobs[id=255].level: 1"

  expect watcher.unsubscribe(gauge) and not watcher.unsubscribe(gauge)
  expect feed(edit watcher, jobs("255:2")) == ""
  expect watcher.catch_up(gauge) fails SubscriptionEnded { .. }
}
