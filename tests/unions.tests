import fieldwatch { Alternative, BadCount, BitField, Bits, Field, Layout, LayoutError, Watcher }
import ./helpers { feed, watching }

fn tagged(take alternatives: List<Alternative>) -> Layout {
  :record(3, [Field("tag", 0, :u8), Field("mode", 1, :union("tag", 2, alternatives))])
}

fn pump() -> Layout {
  limits = Layout.record(2, [Field("low", 0, :u8), Field("high", 1, :u8)])
  tagged([Alternative(0, "off"), Alternative(1, "manual", :u8), Alternative(2, "auto", limits)])
}

test "only the active alternative's bytes count" {
  var watcher = watching(pump(), [1, 5, 6])
  expect feed(edit watcher, [1, 5, 7]) == ""
  expect feed(edit watcher, [1, 8, 9]) == "mode.manual changed: 5 -> 8"
  expect watcher.read("mode.auto").is_empty()
}

test "a new tag is one replacement, whether or not the bytes beneath it changed" {
  low = each(u8(5), 9)
  var watcher = watching(pump(), [1, 5, 6], "mode")
  expect feed(edit watcher, [2, low, 6])
    == "mode replaced: manual(5) -> auto(\{low: {low}, high: 6})"
}

test "a subscriber inside an alternative hears only when that one comes or goes" {
  var watcher = watching(pump(), [0, 5, 6], "mode.auto.high")
  expect feed(edit watcher, [1, 5, 7]) == ""
  expect feed(edit watcher, [2, 5, 7]) == "mode.auto.high replaced: inactive -> 7"
  expect feed(edit watcher, [0, 5, 8]) == "mode.auto.high replaced: 7 -> inactive"
}

test "under an unknown tag nothing is active" {
  var watcher = watching(pump(), [0, 5, 6], "mode")
  expect feed(edit watcher, [8, 5, 6]) == "mode replaced: off -> unknown tag 8"
  expect feed(edit watcher, [8, 1, 1]) == ""
  expect feed(edit watcher, [9, 1, 1]) == "mode replaced: unknown tag 8 -> unknown tag 9"
}

test "a flag can be a tag, and a union of no size can share an offset" {
  state = Layout.union("is_on", 0, [Alternative(0, "off"), Alternative(1, "on")])
  var watcher =
    watching(:record(1, [Field("is_on", 0, :flag), Field("state", 0, state)]), [0], "state")
  expect feed(edit watcher, [2]) == "state replaced: off -> on"
  expect feed(edit watcher, [3]) == ""
}

test "a count is checked when its alternative arrives" {
  list = Layout.record(2, [Field("n", 0, :u8), Field("items", 1, :counted("n", 1, :u8))])
  var watcher = watching(tagged([Alternative(1, "list", list)]), [0, 7, 0], "tag")
  expect watcher.update([1, 7, 0]) fails BadCount { path: "mode.list.items", .. }
}

test "alternatives have to be distinct, and fit" {
  expect Watcher(tagged([Alternative(0, "a"), Alternative(0, "b")]), [0; 3]) fails LayoutError {
    path: "mode.b",
    problem: :duplicate_tag,
  }

  expect Watcher(tagged([Alternative(0, "a"), Alternative(1, "a")]), [0; 3]) fails LayoutError {
    path: "mode.a",
    problem: :duplicate_name,
  }

  expect Watcher(tagged([Alternative(0, "a", :u32)]), [0; 3]) fails LayoutError {
    path: "mode.a",
    problem: :outside_parent,
  }
}

test "a subscriber far inside a large alternative hears when it comes and goes" {
  index = each(0, 4094, 4095, 8191, 9999)
  samples = Layout.union("tag", 10_000, [Alternative(1, "samples", :array(10_000, :u8))])
  layout = Layout.record(10_001, [Field("tag", 0, :u8), Field("mode", 1, samples)])
  var block = List.filled(10_001, u8(7))
  var watcher = watching(layout, block, "mode.samples[{index}]")
  block[0] = 1
  expect feed(edit watcher, block) == "mode.samples[{index}] replaced: inactive -> 7"
  block[0] = 2
  expect feed(edit watcher, block) == "mode.samples[{index}] replaced: 7 -> inactive"
}

// `field` is the tag, or else a record in which `tag` names it.
fn verdict(field: Layout, tag: Str, number: i128) -> Text {
  mode = Layout.union(tag, 0, [Alternative(number, "fault")])
  _ = Watcher(:record(8, [Field("kind", 0, field), Field("mode", 8, mode)]), [0; 8]) catch error {
    return "{error}"
  }

  "accepted"
}

const refusal = "mode.fault has a number that its tag field can't hold, so it could never be active"

fn check_numbers(field: Layout, accepted: [i128], refused: [i128], tag: Str = "kind") {
  for number in accepted { expect verdict(field, tag, number) == "accepted" }
  for number in refused { expect verdict(field, tag, number) == refusal }
}

fn bit_field(bits: Bits) -> Layout { :bit_fields(8, [BitField("bits", 0, bits)]) }

test "an alternative's number has to be one that its tag field can hold" {
  check_numbers(:u8, [0, 255], [-1, 256])
  check_numbers(:i8, [-128, 127], [-129, 128, 255])
  check_numbers(:flag, [0, 1], [-1, 2, 255])
  check_numbers(:u64, [(1 << 64) - 1], [-1, 1 << 64, i128.max_value(), i128.min_value()])
  check_numbers(:big_endian(:i16), [-32_768, 32_767], [-32_769, 32_768])
  check_numbers(bit_field(:signed(3)), [-4, 3], [-5, 4], "kind.bits")
  check_numbers(bit_field(:flag), [0, 1], [-1, 2], "kind.bits")
}

test "an alternative's number has to fit a tag that's a bit field of any width" {
  width = each(1..=64)
  half = i128(1) << (width - 1)
  check_numbers(bit_field(:unsigned(width)), [0, 2 * half - 1], [-1, 2 * half], "kind.bits")
  check_numbers(bit_field(:signed(width)), [-half, half - 1], [-half - 1, half], "kind.bits")
}

test "a bad alternative's refusal names it, and goes by the nearest field of the tag's name" {
  inner = tagged([Alternative(0, "off"), Alternative(-1, "fault")])
  layout = Layout.record(7, [Field("tag", 0, :i8), Field("pumps", 1, :array(2, inner))])
  expect Watcher(layout, [0; 7]) fails LayoutError {
    path: "pumps[].mode.fault",
    problem: :tag_out_of_range,
  }
}

test "a count field needn't be able to reach its array's capacity" {
  layout = Layout.record(301, [Field("n", 0, :u8), Field("xs", 1, :counted("n", 300, :u8))])
  expect Watcher(layout, [255; 301]).read("xs[..]").size == 255
}
