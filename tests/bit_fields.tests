import fieldwatch { BitField, Field, Layout, LayoutError, Watcher }
import ./helpers { feed, watching }

// Bits 1 to 5 and 10 to 12 are padding, and `trim` lies across both bytes.
fn status() -> Layout {
  fields: List<BitField> = [
    BitField("gear", 13, :unsigned(3)),
    BitField("is_ready", 0, :flag),
    BitField("trim", 6, :signed(4)),
  ]

  :big_endian(:bit_fields(2, fields))
}

test "fields that share a word are reported apart, from the lowest bit up" {
  var watcher = watching(status(), [0, 0])
  expect feed(edit watcher, [0x03, 0x80]) == "trim changed: 0 -> -2"
  expect feed(edit watcher, [0xa3, 0x81]) == "is_ready changed: false -> true; gear changed: 0 -> 5"
}

test "unnamed bits are padding" {
  var watcher = watching(status(), [0, 0])
  expect feed(edit watcher, [0x1c, 0x3e]) == ""
}

test "reporting one field doesn't hide the drift of another in its word" {
  var watcher = watching(status(), [0, 0], threshold: 2.0)
  expect feed(edit watcher, [0x20, 0x80]) == "trim changed: 0 -> 2"
  expect feed(edit watcher, [0x40, 0xc0]) == "gear changed: 0 -> 2"
}

test "a field of any width is reported with its top bit" {
  (width, threshold) = (each(1..=64), each(0.0, 1.0))
  word = Layout.bit_fields(8, [BitField("n", 64 - width, :unsigned(width))])
  var watcher = watching(:array(2, word), [0; 16], "", threshold)
  top = (i128(1) << width) - 1
  expect feed(edit watcher, [0xff; 16]) == "[0].n changed: 0 -> {top}; [1].n changed: 0 -> {top}"
  expect feed(edit watcher, [0; 16]) == "[0].n changed: {top} -> 0; [1].n changed: {top} -> 0"
}

test "a bit field can be a count" {
  head = Field("head", 0, :bit_fields(1, [BitField("n", 4, :unsigned(2))]))
  var watcher =
    watching(:record(2, [head, Field("xs", 1, :counted("head.n", 1, :u8))]), [0, 7], "xs")
  expect feed(edit watcher, [0xdf, 7]) == "xs[0] added: inactive -> 7"
}

test "bit fields have to fit in their word, apart from each other" {
  expect Watcher(:bit_fields(1, [BitField("a", 6, :unsigned(3))]), [0]) fails LayoutError {
    path: "a",
    problem: :outside_parent,
  }

  expect Watcher(:bit_fields(1, [BitField("b", 2, :flag), BitField("a", 0, :signed(3))]), [
    0,
  ]) fails LayoutError { path: "b", problem: :overlap }
}
