import fieldwatch { Field, Layout, SelectorError, Watcher, WrongSize }
import ./helpers { shown }

fn racks() -> Watcher {
  rack = Layout.record(4, [Field("id", 0, :u8), Field("fans", 1, :array(3, :u8))])
  Watcher(:record(9, [Field("racks", 1, :array(2, rack))]), [0, 1, 10, 11, 12, 2, 20, 21, 22])
}

fn readings(selector: Str) -> Text { shown(racks().read(selector)) }

test readings {
  ""                    => `: {racks: [{id: 1, fans: [10, 11, 12]}, {id: 2, fans: [20, 21, 22]}]}`
  "racks[1].id"         => "racks[1].id: 2"
  "racks[0].fans"       => "racks[0].fans: [10, 11, 12]"
  "racks[1].fans[1..3]" => "racks[1].fans[1]: 21; racks[1].fans[2]: 22"
  "racks[..].fans[2..]" => "racks[0].fans[2]: 12; racks[1].fans[2]: 22"
  "racks[..1].id"       => "racks[0].id: 1"
  "racks[2..2].id"      => ""
}

expect racks().read("racks[1].fans[2]")[0].path.indexes() == [1, 2]

test "a selector that's badly written is refused" {
  selector = each(
    ".racks",
    "racks.",
    "racks[",
    "racks[0",
    "racks[]",
    "racks[-1]",
    "racks[0]id",
    "racks]",
    "racks.[0]",
    "racks[0...1]",
    "racks[ 0]",
    "racks[é]",
  )
  expect racks().read(selector) fails SelectorError { problem: :malformed, .. }
}

test "a selector has to fit the layout" {
  expect racks().read("racks.id") fails SelectorError { problem: :unknown_name, .. }
  expect racks().read("racks[0].id[0]") fails SelectorError { problem: :not_an_array, .. }
  for range in ["2", "0..3", "2..1", "3..", "9223372036854775807", "99999999999999999999"] {
    expect racks().read("racks[{range}]") fails SelectorError { problem: :out_of_range, .. }
  }
}

expect Watcher(:u16, [0]) fails WrongSize { expected: 2, actual: 1 }
