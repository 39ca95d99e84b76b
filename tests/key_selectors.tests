import fieldwatch { Alternative, BitField, Field, Layout, SelectorError, Watcher }
import ./helpers { shown }
import ./jobs { jobs, three_jobs, two_buses }

test "a read by key gives each key's first element, in order of position" {
  var watcher = three_jobs()
  _ = watcher.update(jobs("9:30 8:20 9:31 7:10"))
  expect shown(watcher.read("jobs[id=9]")) == `jobs[id=9]: {id: 9, level: 30}`

  readings = watcher.read("jobs[id=*].level")
  expect shown(readings) == "jobs[id=9].level: 30; jobs[id=8].level: 20; jobs[id=7].level: 10"
  expect readings[2].path.key() == 7 and readings[2].path.indexes() == [3]
  expect watcher.read("jobs[3].level")[0].path.key() is none
}

test "a key that no active element has is accepted" {
  expect three_jobs().read(each("jobs[id=255]", "jobs[id=0]")).is_empty()
}

test "a key can be in an inner record, with other steps around it" {
  readings = two_buses().read("buses[..].mode.alarms[head.id=-1].level")
  expect shown(readings) == "buses[0].mode.alarms[head.id=-1].level: 10"
  expect shown(two_buses().read("buses[n=2].mode.alarms[1..].level"))
    == "buses[n=2].mode.alarms[1].level: 20"
}

// One element, with a field of every kind. Its bits are all set.
fn every_kind() -> Watcher {
  word = Layout.bit_fields(1, [BitField("on", 0, :flag), BitField("id", 1, :signed(3))])
  element = Layout.record(30, [
    Field("a=b", 0, :u64),
    Field("signed", 8, :i64),
    Field("word", 16, word),
    Field("float", 17, :f32),
    Field("flag", 21, :flag),
    Field("text", 22, :text(2)),
    Field("bytes", 24, :bytes(1)),
    Field("xs", 25, :array(2, :record(1, [Field("id", 0, :u8)]))),
    Field("mode", 27, :union("flag", 1, [Alternative(1, "id", :u8)])),
  ])

  Watcher(:array(1, element), [0xff; 30])
}

// Returns the readings, or the reason that the selector was refused.
fn outcome(watcher: Watcher, selector: Str) -> Text {
  shown(watcher.read(selector)) catch SelectorError(error) { "{error.problem.name}" }
}

test "a key can be any number that its field holds, and no other" {
  watcher = every_kind()
  expect outcome(watcher, "[a=b=18446744073709551615].flag")
    == "[a=b=18446744073709551615].flag: true"
  expect outcome(watcher, "[a=b=18446744073709551616]") == "key_out_of_range"
  expect outcome(watcher, "[signed=-01].flag") == "[signed=-1].flag: true"
  expect outcome(watcher, "[signed=-9223372036854775808]") == ""
  expect outcome(watcher, "[signed=-9223372036854775809]") == "key_out_of_range"
  expect outcome(watcher, "[signed=9223372036854775808]") == "key_out_of_range"
  expect outcome(watcher, "[word.id=*].xs[1].id") == "[word.id=-1].xs[1].id: 255"
  expect outcome(watcher, "[word.id=-4]") == ""
  expect outcome(watcher, "[word.id=4]") == "key_out_of_range"
  expect outcome(watcher, "[0].xs[id=*]") == `[0].xs[id=255]: {id: 255}`
  expect outcome(watcher, "[signed=*].xs[id=*]") == "second_key"
}

test "only an integer with just records around it can be a key" {
  name = each(
    "float",
    "flag",
    "text",
    "bytes",
    "word",
    "word.on",
    "xs",
    "xs.id",
    "xs[0].id",
    "mode",
    "mode.id",
  )
  expect outcome(every_kind(), "[{name}={each("1", "*")}]") == "bad_key"
}

test "a key that's badly written or doesn't fit the layout is refused" {
  watcher = three_jobs()
  expect outcome(watcher, "jobs[id=256]") == "key_out_of_range"
  expect outcome(watcher, "jobs[id=-1]") == "key_out_of_range"
  expect outcome(watcher, "jobs[serial=1]") == "unknown_name"
  expect outcome(watcher, "jobs[id.low=1]") == "unknown_name"
  expect outcome(watcher, "jobs[id=1].serial") == "unknown_name"
  expect outcome(watcher, "count[id=1]") == "not_an_array"
  expect outcome(watcher, "jobs[id=]") == "malformed"
  expect outcome(watcher, "jobs[id=-]") == "malformed"
  expect outcome(watcher, "jobs[id=+1]") == "malformed"
  expect outcome(watcher, "jobs[id=1..3]") == "malformed"
  expect outcome(watcher, "jobs[=1]") == "malformed"
  expect outcome(watcher, "jobs[id=1") == "malformed"
  expect outcome(watcher, "jobs[id=1]level") == "malformed"
}

test "a second key is refused, and so is a key that's a record" {
  expect two_buses().read("buses[n=*].mode.alarms[head.id=*]") fails SelectorError {
    problem: :second_key,
    ..,
  }

  expect two_buses().read("buses[..].mode.alarms[head=1]") fails SelectorError {
    problem: :bad_key,
    ..,
  }
}
