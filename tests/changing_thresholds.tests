// Each watcher of jobs starts from "7:10 8:20 9:30".

import fieldwatch { BadThreshold, BitField, Layout, Subscription, SubscriptionEnded, Watcher }
import ./helpers { feed, heard, zoom }
import ./jobs { bus, jobs, three_jobs, two_buses }

test "a higher threshold is measured from the last reported value" {
  var watcher = three_jobs()
  gauge = watcher.subscribe("jobs[0].level", threshold: 5.0)
  expect feed(edit watcher, jobs("7:13 8:20 9:30")) == ""
  expect zoom(edit watcher, gauge, 10.0) == ""
  expect feed(edit watcher, jobs("7:19 8:20 9:30")) == ""
  expect feed(edit watcher, jobs("7:20 8:20 9:30")) == "jobs[0].level changed: 10 -> 20"
}

test "a lower threshold is measured from the last reported value" {
  var watcher = three_jobs()
  gauge = watcher.subscribe("jobs[..].level", threshold: 10.0)
  expect feed(edit watcher, jobs("7:11 8:20 9:30")) == ""
  expect zoom(edit watcher, gauge, 3.0) == ""
  expect feed(edit watcher, jobs("7:12 8:23 9:30")) == "jobs[1].level changed: 20 -> 23"
  expect feed(edit watcher, jobs("7:13 8:23 9:30")) == "jobs[0].level changed: 10 -> 13"
}

test "a threshold can be given and taken away" {
  var watcher = three_jobs()
  gauge = watcher.subscribe("jobs[1].level")
  expect feed(edit watcher, jobs("7:10 8:21 9:30")) == "jobs[1].level changed: 20 -> 21"
  expect zoom(edit watcher, gauge, 5.0) == ""
  expect feed(edit watcher, jobs("7:10 8:25 9:30")) == ""
  expect feed(edit watcher, jobs("7:10 8:26 9:30")) == "jobs[1].level changed: 21 -> 26"
  expect zoom(edit watcher, gauge, 0.0) == ""
  expect feed(edit watcher, jobs("7:10 8:27 9:30")) == "jobs[1].level changed: 26 -> 27"
}

test "a new threshold keeps its subscription's place, and changes nothing for another" {
  var watcher = three_jobs()
  a = watcher.subscribe("jobs[0].level", threshold: 5.0)
  b = watcher.subscribe("jobs[0].level", threshold: 5.0)
  expect zoom(edit watcher, a, 2.0) == ""
  expect heard(edit watcher, jobs("7:12 8:20 9:30")) == ["{a}: jobs[0].level changed: 10 -> 12"]
  expect heard(edit watcher, jobs("7:15 8:20 9:30"))
    == ["{a}: jobs[0].level changed: 12 -> 15", "{b}: jobs[0].level changed: 10 -> 15"]
}

test "a new threshold doesn't cover a count" {
  var watcher = three_jobs()
  all = watcher.subscribe("")
  expect zoom(edit watcher, all, 100.0) == ""
  expect feed(edit watcher, jobs("7:50 8:20"))
    == `count changed: 3 -> 2; jobs[2] removed: {id: 9, level: 30} -> inactive`
}

test "a threshold that's refused changes nothing, and nor does the same one again" {
  var watcher = three_jobs()
  path = each("jobs[0].level", "jobs[id=7].level")
  gauge = watcher.subscribe(path, threshold: 5.0)
  expect feed(edit watcher, jobs("7:13 8:20 9:30")) == ""
  for bad in [-1.0, F64.nan(), F64.infinity()] {
    expect watcher.set_threshold(gauge, bad) fails BadThreshold { .. }
  }

  expect zoom(edit watcher, gauge, 5.0) == ""
  expect feed(edit watcher, jobs("7:14 8:20 9:30")) == ""
  expect feed(edit watcher, jobs("7:15 8:20 9:30")) == "{path} changed: 10 -> 15"

  expect watcher.unsubscribe(gauge)
  expect watcher.set_threshold(gauge, each(3.0, -1.0)) fails SubscriptionEnded { .. }
}

test "a subscription that was never given out is refused as one that has ended" {
  var watcher = three_jobs()
  _ = watcher.subscribe("")
  expect watcher.set_threshold(Subscription(each(-1, 1)), each(3.0, -1.0)) fails SubscriptionEnded {
    ..,
  }
}

test "lowering a threshold reports what has drifted that far already, and nothing else" {
  var watcher = three_jobs()
  gauge = watcher.subscribe(each("", "jobs[..].level"), threshold: 10.0)
  expect feed(edit watcher, jobs("7:18 8:22 9:27")) == ""
  expect zoom(edit watcher, gauge, 3.0)
    == "jobs[0].level changed: 10 -> 18; jobs[2].level changed: 30 -> 27"
  expect feed(edit watcher, jobs("7:18 8:22 9:27")) == ""
  expect feed(edit watcher, jobs("7:21 8:23 9:25"))
    == "jobs[0].level changed: 18 -> 21; jobs[1].level changed: 20 -> 23"
}

test "taking a threshold away reports all that it held back" {
  var watcher = three_jobs()
  gauge = watcher.subscribe("jobs[..].level", threshold: 10.0)
  expect feed(edit watcher, jobs("7:11 8:22 9:35")) == ""
  expect feed(edit watcher, jobs("7:11 8:20")) == "jobs[2].level removed: 35 -> inactive"
  expect zoom(edit watcher, gauge, each(0.0, -0.0)) == "jobs[0].level changed: 10 -> 11"
  expect feed(edit watcher, jobs("7:12 8:20")) == "jobs[0].level changed: 11 -> 12"
}

test "0 and -0 differ only once there's no threshold, and two NaNs never do" {
  block = [0.0, F64.nan()].flat_map(number => number.bits().le_bytes().list())
  var watcher = Watcher(:array(2, :f64), block), next = copy block
  gauge = watcher.subscribe("", threshold: 1.0)
  next[7] ^= 0x80
  next[8] ^= 1
  expect feed(edit watcher, next) == ""
  expect zoom(edit watcher, gauge, 1e-300) == ""

  [event] = watcher.set_threshold(gauge, 0.0) else panic("expected one event")
  expect event.new_value is :float(zero) and zero.bits() == 1 << 63
}

test "reporting one bit field leaves the others in its word held back" {
  word = Layout.bit_fields(1, [BitField("low", 0, :unsigned(4)), BitField("high", 4, :unsigned(4))])
  var watcher = Watcher(word, [0])
  gauge = watcher.subscribe("", threshold: 9.0)
  expect feed(edit watcher, [0x25]) == ""
  expect zoom(edit watcher, gauge, 3.0) == "low changed: 0 -> 5"
  expect feed(edit watcher, [0x35]) == "high changed: 0 -> 3"
}

test "by key, a new threshold is measured from each element's last reported value" {
  var watcher = three_jobs()
  gauge = watcher.subscribe("jobs[id=*].level", threshold: 5.0)
  expect feed(edit watcher, jobs("9:34 7:10 8:20")) == ""
  expect zoom(edit watcher, gauge, 8.0) == ""
  expect feed(edit watcher, jobs("7:10 9:37")) == "jobs[id=8].level removed: 20 -> inactive"
  expect feed(edit watcher, jobs("9:38 7:10")) == "jobs[id=9].level changed: 30 -> 38"
}

test "what a lower threshold reports by key is in the last block's order, and skips a repeat" {
  var watcher = three_jobs()
  gauge = watcher.subscribe("jobs[id=*].level", threshold: 10.0)
  expect feed(edit watcher, jobs("9:35 8:21 9:99 7:14")) == ""
  expect watcher.set_threshold(gauge, 3.0).map(event => "{event} at {event.path.indexes()}")
    == ["jobs[id=9].level changed: 30 -> 35 at [0]", "jobs[id=7].level changed: 10 -> 14 at [3]"]
  expect feed(edit watcher, jobs("7:14 8:21 9:35")) == ""
  expect feed(edit watcher, jobs("7:16 8:23 9:38"))
    == "jobs[id=8].level changed: 20 -> 23; jobs[id=9].level changed: 35 -> 38"
}

test "a threshold by key that's taken away and given again remembers nothing from before" {
  var watcher = three_jobs()
  gauge = watcher.subscribe("jobs[id=8].level", threshold: 5.0)
  for list in ["8:22", "8:20"] { expect feed(edit watcher, jobs(list)) == "" }
  expect zoom(edit watcher, gauge, 0.0) == ""
  expect feed(edit watcher, jobs("8:24")) == "jobs[id=8].level changed: 20 -> 24"
  expect zoom(edit watcher, gauge, 5.0) == ""
  expect feed(edit watcher, jobs("8:28")) == ""
  expect zoom(edit watcher, gauge, 0.0) == "jobs[id=8].level changed: 24 -> 28"
}

test "one key in two arrays has two last reported values" {
  var watcher = two_buses()
  _ = watcher.update(bus("-1:10 5:20") + bus("5:50"))
  gauge = watcher.subscribe("buses[..].mode.alarms[head.id=5].level", threshold: 10.0)
  expect feed(edit watcher, bus("5:22 -1:10") + bus("1:0 5:56")) == ""
  expect zoom(edit watcher, gauge, 4.0) == "buses[1].mode.alarms[head.id=5].level changed: 50 -> 56"
  expect zoom(edit watcher, gauge, 2.0) == "buses[0].mode.alarms[head.id=5].level changed: 20 -> 22"
}
