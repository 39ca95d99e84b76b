import fieldwatch { Field }
import ./helpers { feed, watching }

test "what follows a text's terminator is inactive" {
  var watcher = watching(:record(4, [Field("name", 0, :text(4))]), ['a', 0, 'x', 'x'])
  expect feed(edit watcher, ['a', 0, 'c', 'd']) == ""
  expect feed(edit watcher, "abcd") == `name changed: "a" -> "abcd"`
}

test "a text that isn't UTF-8 is given as its bytes" {
  var watcher = watching(:record(3, [Field("name", 0, :text(3))]), [0xc3, 0xa9, 0])
  expect feed(edit watcher, [0xe9, 0, 1]) == `name changed: "é" -> 0xe9`
}

test "every one of a field's raw bytes counts, whatever the threshold" {
  var watcher = watching(:record(3, [Field("key", 0, :bytes(3))]), [0, 0, 0], threshold: 9.0)
  expect feed(edit watcher, [1, 0, 1]) == "key changed: 0x000000 -> 0x010001"
}
