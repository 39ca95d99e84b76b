fn shown(layout: Layout, block: [u8]) -> Text { "{compile(layout).decode(block, 0)}" }

fn refusal(layout: Layout) -> Text {
  _ = compile(layout) catch error { return "{error}" }
  "accepted"
}

test "offsets add up through records and arrays, and padding is skipped" {
  point = Layout.record(4, [Field("y", 2, :i8), Field("x", 0, :u8)])
  layout = Layout.record(11, [Field("id", 0, :u8), Field("points", 2, :array(2, point))])
  expect shown(layout, [7, 9, 1, 9, 2, 9, 3, 9, 0xfc, 9, 9])
    == `{id: 7, points: [{x: 1, y: 2}, {x: 3, y: -4}]}`
}

test "the innermost byte order applies" {
  fields = [Field("a", 0, :u16), Field("b", 2, :little_endian(:u16))]
  expect shown(:big_endian(:record(4, fields)), [1, 0, 1, 0]) == `{a: 256, b: 1}`
}

test "a field has to fit in its record, apart from the others" {
  expect refusal(:record(4, [Field("a", 0, :u16), Field("b", 2, :u16)])) == "accepted"
  expect refusal(:record(4, [Field("b", 1, :u16), Field("a", 0, :u16)]))
    == "b overlaps another field"
  expect refusal(:array(2, :record(4, [Field("a", 3, :u16)]))) == "[].a doesn't fit in its parent"
}

test "a name has to be one that a path can pick out" {
  name = each("", "a.b", "a[", "]")
  expect compile(:record(1, [Field(name, 0, :u8)])) fails LayoutError { problem: :bad_name, .. }
  expect refusal(:record(2, [Field("a", 0, :u8), Field("a", 1, :u8)])) == "a is declared twice"
}

test "an array's size has to make sense" {
  expect refusal(:array(2, :record(0, []))) == "the layout has elements of no size"
  expect refusal(:array(1 << 40, :array(1 << 40, :u8)))
    == "the layout is larger than any block can be"
}

test "offsets that add up to more than any block are refused" {
  inner = Layout.record(1, [Field("b", 1 << 56, :u8)])
  expect refusal(:record(1, [Field("a", 1 << 56, inner)])) == "a.b doesn't fit in its parent"
}
