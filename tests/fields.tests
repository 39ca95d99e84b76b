import fieldwatch { Field, Layout, Watcher, WrongSize }
import ./helpers { feed, watching }

// Bytes 0, 2 and 4 are padding.
fn point() -> Layout { :record(5, [Field("y", 3, :u8), Field("x", 1, :u8)]) }

test "changes are reported once, in order of offset" {
  var watcher = watching(point(), [0, 1, 0, 2, 0])
  expect feed(edit watcher, [0, 3, 0, 4, 0]) == "x changed: 1 -> 3; y changed: 2 -> 4"
  expect feed(edit watcher, [0, 3, 0, 4, 0]) == ""
  expect "{watcher.read("y")[0].value}" == "4"
}

test "padding is ignored" {
  var watcher = watching(point(), [0, 1, 0, 2, 0])
  expect feed(edit watcher, [9, 1, 9, 2, 9]) == ""
}

test "a field that lies across two cache lines is reported once" {
  var block = List.filled(70, u8(0))
  var watcher = watching(:record(70, [Field("total", 60, :u64)]), block)
  block.store_le64(60, u64.max_value())
  expect feed(edit watcher, block) == "total changed: 0 -> 18446744073709551615"
}

test "a subscriber to a range hears only of its own field in those elements" {
  var watcher = watching(:array(4, point()), [0; 20], "[1..3].y")
  expect feed(edit watcher, [1; 20]) == "[1].y changed: 0 -> 1; [2].y changed: 0 -> 1"
}

test "events for one field are in order of subscription" {
  var watcher = Watcher(point(), [0; 5])
  y = watcher.subscribe("y")
  whole = watcher.subscribe("")
  x = watcher.subscribe("x")
  heard = watcher.update([1; 5]).map(event => ("{event.path}", event.subscription))
  expect heard == [("x", whole), ("x", x), ("y", y), ("y", whole)]
}

test "a subscription covers just the updates while it lasts" {
  var watcher = Watcher(point(), [0; 5])
  first = watcher.subscribe("x")
  expect watcher.update([1; 5]).size == 1
  expect watcher.unsubscribe(first) and not watcher.unsubscribe(first)
  expect feed(edit watcher, [2; 5]) == ""

  expect watcher.subscribe("x") != first
  expect not watcher.unsubscribe(first)
  expect feed(edit watcher, [3; 5]) == "x changed: 2 -> 3"
}

test "other bytes for the same value aren't a change" {
  var flags = watching(:array(2, :flag), [1, 0])
  expect feed(edit flags, [2, 2]) == "[1] changed: false -> true"

  var floats = watching(:big_endian(:array(1, :f32)), [0x7f, 0xc0, 0, 0])
  expect feed(edit floats, [0xff, 0xc0, 0, 1]) == ""
  expect feed(edit floats, [0, 0, 0, 0]) == "[0] changed: NaN -> 0"
  expect floats.update([0x80, 0, 0, 0]).size == 1
}

test "a block of the wrong size is refused" {
  var watcher = watching(point(), [0; 5], "x")
  expect watcher.update([1; 6]) fails WrongSize { expected: 5, actual: 6 }
  expect feed(edit watcher, [2; 5]) == "x changed: 0 -> 2"
}

test "a refusal says in words what was wrong" {
  expect refusal("x", 0.0, [1; 6]) == "the block has 6 bytes, but its layout has 5"
  expect refusal("w", 0.0, [1; 5]) == "\"w\" has a name that isn't in the layout at that place"
  expect refusal("x", -0.5, [1; 5])
    == "a threshold has to be finite and not negative, but it's -0.5"
}

fn refusal(selector: Str, threshold: F64, block: [u8]) -> Text {
  var watcher = watching(point(), [0; 5], selector, threshold) catch error { return "{error}" }
  feed(edit watcher, block) catch error { "{error}" }
}
