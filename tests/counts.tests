import fieldwatch { BadCount, Field, Layout, LayoutError, Watcher }
import ./helpers { feed, watching }

fn queue() -> Layout {
  :record(5, [Field("id", 0, :u8), Field("jobs", 1, :counted("n", 3, :u8)), Field("n", 4, :i8)])
}

test "elements past the count are ignored" {
  var watcher = watching(queue(), [0, 1, 2, 3, 1])
  expect feed(edit watcher, [0, 4, 5, 6, 1]) == "jobs[0] changed: 1 -> 4"
  expect "{watcher.read("jobs")[0].value}" == "[4]" and watcher.read("jobs[1]").is_empty()
}

test "elements come and go with the count, even if their bytes stay the same" {
  var watcher = watching(queue(), [0, 1, 2, 3, 1], "jobs")
  expect feed(edit watcher, [0, 1, 2, 3, 3])
    == "jobs[1] added: inactive -> 2; jobs[2] added: inactive -> 3"
  expect feed(edit watcher, [0, 1, 7, 8, 2])
    == "jobs[1] changed: 2 -> 7; jobs[2] removed: 3 -> inactive"
}

test "a subscriber inside an element hears at its own path" {
  pair = Layout.record(2, [Field("a", 0, :u8), Field("b", 1, :u8)])
  layout = Layout.record(5, [Field("n", 0, :u8), Field("pairs", 1, :counted("n", 2, pair))])
  var watcher = watching(layout, [0, 1, 2, 3, 4], "pairs[1].b")
  expect feed(edit watcher, [2, 1, 2, 3, 4]) == "pairs[1].b added: inactive -> 4"
}

test "one count in a header can serve every row of a table" {
  header = Field("header", 0, :record(1, [Field("width", 0, :u8)]))
  sheet = Layout.record(5, [header, Field("rows", 1, :array(2, :counted("header.width", 2, :u8)))])
  var watcher = watching(:array(2, sheet), [0, 0, 0, 0, 0, 1, 1, 2, 3, 4], "[..].rows")
  expect feed(edit watcher, [0, 0, 0, 0, 0, 2, 1, 2, 3, 4])
    == "[1].rows[0][1] added: inactive -> 2; [1].rows[1][1] added: inactive -> 4"
}

test "a block with a bad count is refused, and its changes aren't lost" {
  count = each(u8(4), 0xff)
  expect Watcher(queue(), [0, 0, 0, 0, count]) fails BadCount { capacity: 3, .. }

  var watcher = watching(queue(), [0; 5], "id")
  expect watcher.update([1, 0, 0, 0, count]) fails BadCount { capacity: 3, .. }
  expect feed(edit watcher, [1, 0, 0, 0, 3]) == "id changed: 0 -> 1"
}

test "a bad count only matters once it's active" {
  layout = Layout.record(6, [Field("n", 0, :u8), Field("queues", 1, :counted("n", 1, queue()))])
  var watcher = watching(layout, [0; 6])
  expect feed(edit watcher, [0, 0, 0, 0, 0, 9]) == ""
  outcome = feed(edit watcher, [1, 0, 0, 0, 0, 9]) catch error { "{error}" }
  expect outcome == "queues[0].jobs has a count of 9, but room for 3"
}

test "a count has to name an integer outside the array" {
  name = each("missing", "ratio", "items", "items.n", "n", "ratio.", "")
  items = Field("items", 4, :counted(name, 1, queue()))
  expect Watcher(:record(9, [Field("ratio", 0, :f32), items]), [0; 9]) fails LayoutError {
    path: "items",
    problem: :bad_reference,
  }
}

test "an array's count is the nearest field that has its name" {
  layout = Layout.record(6, [Field("n", 0, :u8), Field("queue", 1, queue())])
  expect Watcher(layout, [1, 0, 0, 0, 0, 2]).read("queue.jobs[..]").size == 2
}

test "an array with no room still has its count checked" {
  layout = Layout.record(1, [Field("n", 0, :u8), Field("items", 1, :counted("n", 0, :u8))])
  var watcher = watching(layout, [0], "items[..]", 1.0)
  expect watcher.update([1]) fails BadCount { count: 1, capacity: 0, .. }
}
