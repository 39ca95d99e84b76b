import fieldwatch { Alternative, BadCount, BadThreshold, Field, Layout, Watcher }
import ./helpers { feed, watching }

fn float(number: F64) -> List<u8> { number.bits().le_bytes().list() }

fn samples() -> Layout {
  :record(3, [Field("n", 0, :u8), Field("s", 1, :counted("n", 2, :u8))])
}

test "slow drift is reported, from the last reported value" {
  var watcher = watching(:array(1, :u8), [0], threshold: 3.0)
  reports = List.filled_by(8, step => feed(edit watcher, [u8(step)]))
  expect reports == ["", "", "", "[0] changed: 0 -> 3", "", "", "[0] changed: 3 -> 6", ""]
}

test "noise around the reported value isn't reported, though each swing is large" {
  var watcher = watching(:u8, [10], threshold: 2.5)
  for level in [u8(12), 8, 12, 8] { expect feed(edit watcher, [level]) == "" }
}

test "each subscriber has its own last reported value" {
  var watcher = watching(:array(1, :u8), [0], threshold: 2.0)
  _ = watcher.subscribe("", threshold: 4.0)
  expect feed(edit watcher, [2]) == "[0] changed: 0 -> 2"
  expect feed(edit watcher, [4]) == "[0] changed: 2 -> 4; [0] changed: 0 -> 4"
}

test "each element of a range has its own last reported value" {
  var watcher = watching(:array(2, :array(3, :u8)), [0, 10, 20, 0, 30, 40], "[..][1..]", 2.0)
  expect feed(edit watcher, [9, 11, 20, 9, 32, 41]) == "[1][1] changed: 30 -> 32"
  expect feed(edit watcher, [9, 11, 21, 9, 33, 42]) == "[1][2] changed: 40 -> 42"
}

test "large integers are compared exactly" {
  top = u64.max_value()
  var watcher = watching(:u64, top.le_bytes(), threshold: 2.0)
  expect watcher.update((top - 1).le_bytes()).size == 0
  expect watcher.update((top - 2).le_bytes()).size == 1

  var coarse = watching(:u64, [0; 8], threshold: 1e19)
  expect coarse.update(u64(9_999_999_999_999_999_999).le_bytes()).size == 0
  expect coarse.update(u64(10_000_000_000_000_000_000).le_bytes()).size == 1

  var deaf = watching(:u64, [0; 8], threshold: 1e300)
  expect deaf.update(top.le_bytes()).size == 0
}

test "a move to or from NaN or infinity is always reported" {
  odd = each(F64.nan(), F64.infinity(), -F64.infinity())
  var watcher = watching(:f64, float(1.0), threshold: F64.max_value())
  expect watcher.update(float(odd)).size == 1
  expect watcher.update(float(1.0)).size == 1
  expect watcher.update(float(1e300)).size == 0
}

test "a count is always reported, and an element that returns starts afresh" {
  var watcher = watching(samples(), [1, 10, 0], threshold: 5.0)
  expect feed(edit watcher, [1, 11, 0]) == ""
  expect feed(edit watcher, [0, 11, 0]) == "n changed: 1 -> 0; s[0] removed: 11 -> inactive"
  expect feed(edit watcher, [1, 14, 0]) == "n changed: 0 -> 1; s[0] added: inactive -> 14"
  expect feed(edit watcher, [1, 18, 0]) == ""
  expect feed(edit watcher, [1, 19, 0]) == "s[0] changed: 14 -> 19"
}

test "a tag is always reported, and its alternative starts afresh" {
  union = Layout.union("tag", 1, [Alternative(0, "a", :u8), Alternative(1, "b", :u8)])
  layout = Layout.record(2, [Field("tag", 0, :u8), Field("u", 1, union)])
  var watcher = watching(layout, [0, 10], threshold: 5.0)
  expect feed(edit watcher, [1, 14]) == "tag changed: 0 -> 1; u replaced: a(10) -> b(14)"
  expect feed(edit watcher, [1, 18]) == ""
}

test "a refused block doesn't count as reported" {
  layout = Layout.record(4, [Field("level", 0, :u8), Field("log", 1, samples())])
  var watcher = watching(layout, [0; 4], "level", 5.0)
  expect watcher.update([6, 9, 0, 0]) fails BadCount { .. }
  expect feed(edit watcher, [7, 0, 0, 0]) == "level changed: 0 -> 7"
}

test "a threshold that makes no sense is refused" {
  expect watching(:u8, [0], "", each(-1.0, F64.nan(), F64.infinity())) fails BadThreshold { .. }
}
