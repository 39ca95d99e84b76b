import fieldwatch { Alternative, BadCount, Field, Layout, LayoutError, Watcher }
import ./helpers { feed, watching }

fn tagged(take alternatives: List<Alternative>) -> Layout {
  :record(3, [Field("tag", 0, :u8), Field("mode", 1, :union("tag", 2, alternatives))])
}

fn pump() -> Layout {
  limits = Layout.record(2, [Field("low", 0, :u8), Field("high", 1, :u8)])
  tagged([Alternative(0, "off"), Alternative(1, "manual", :u8), Alternative(2, "auto", limits)])
}

test "only the active alternative's bytes count" {
  var watcher = watching(pump(), [1, 5, 6])
  expect feed(edit watcher, [1, 5, 7]) == ""
  expect feed(edit watcher, [1, 8, 9]) == "mode.manual changed: 5 -> 8"
  expect watcher.read("mode.auto").is_empty()
}

test "a new tag is one replacement, whether or not the bytes beneath it changed" {
  low = each(u8(5), 9)
  var watcher = watching(pump(), [1, 5, 6], "mode")
  expect feed(edit watcher, [2, low, 6])
    == "mode replaced: manual(5) -> auto(\{low: {low}, high: 6})"
}

test "a subscriber inside an alternative hears only when that one comes or goes" {
  var watcher = watching(pump(), [0, 5, 6], "mode.auto.high")
  expect feed(edit watcher, [1, 5, 7]) == ""
  expect feed(edit watcher, [2, 5, 7]) == "mode.auto.high replaced: inactive -> 7"
  expect feed(edit watcher, [0, 5, 8]) == "mode.auto.high replaced: 7 -> inactive"
}

test "under an unknown tag nothing is active" {
  var watcher = watching(pump(), [0, 5, 6], "mode")
  expect feed(edit watcher, [8, 5, 6]) == "mode replaced: off -> unknown tag 8"
  expect feed(edit watcher, [8, 1, 1]) == ""
  expect feed(edit watcher, [9, 1, 1]) == "mode replaced: unknown tag 8 -> unknown tag 9"
}

test "a flag can be a tag, and a union of no size can share an offset" {
  state = Layout.union("is_on", 0, [Alternative(0, "off"), Alternative(1, "on")])
  var watcher =
    watching(:record(1, [Field("is_on", 0, :flag), Field("state", 0, state)]), [0], "state")
  expect feed(edit watcher, [2]) == "state replaced: off -> on"
  expect feed(edit watcher, [3]) == ""
}

test "a count is checked when its alternative arrives" {
  list = Layout.record(2, [Field("n", 0, :u8), Field("items", 1, :counted("n", 1, :u8))])
  var watcher = watching(tagged([Alternative(1, "list", list)]), [0, 7, 0], "tag")
  expect watcher.update([1, 7, 0]) fails BadCount { path: "mode.list.items", .. }
}

test "alternatives have to be distinct, and fit" {
  expect Watcher(tagged([Alternative(0, "a"), Alternative(0, "b")]), [0; 3]) fails LayoutError {
    path: "mode.b",
    problem: :duplicate_tag,
  }

  expect Watcher(tagged([Alternative(0, "a"), Alternative(1, "a")]), [0; 3]) fails LayoutError {
    path: "mode.a",
    problem: :duplicate_name,
  }

  expect Watcher(tagged([Alternative(0, "a", :u32)]), [0; 3]) fails LayoutError {
    path: "mode.a",
    problem: :outside_parent,
  }
}

test "a subscriber far inside a large alternative hears when it comes and goes" {
  index = each(0, 4094, 4095, 8191, 9999)
  samples = Layout.union("tag", 10_000, [Alternative(1, "samples", :array(10_000, :u8))])
  layout = Layout.record(10_001, [Field("tag", 0, :u8), Field("mode", 1, samples)])
  var block = List.filled(10_001, u8(7))
  var watcher = watching(layout, block, "mode.samples[{index}]")
  block[0] = 1
  expect feed(edit watcher, block) == "mode.samples[{index}] replaced: inactive -> 7"
  block[0] = 2
  expect feed(edit watcher, block) == "mode.samples[{index}] replaced: 7 -> inactive"
}
