fn changed_offsets(lines: [ChangedLine]) -> List<Int> {
  var cursor = Cursor(lines), offsets = List<Int>()
  while cursor.seek((offsets.last() else -1) + 1) is some(offset) { offsets.push(offset) }
  offsets
}

fn compare_all(before: [u8], after: [u8]) -> List<ChangedLine> {
  var numbers = List<LineNumber>()
  compare(before, after, Span { start: 0, end: after.size }, edit numbers)
}

test "one changed byte is found wherever it is" {
  size = each(1, 7, 8, 63, 64, 65, 128, 135)
  before = List.filled(size, u8(0))
  for offset in 0..size {
    after = List.filled_by(size, i => if i == offset { u8(0x80) } else { 0 })
    expect changed_offsets(compare_all(before, after)) == [offset]
  }
}

test "comparing by words agrees with comparing by bytes" (size: u8, writes: List<(u8, u8)>) {
  var before = List.filled_by(size, i => u8(i)), after = copy before
  for (offset, byte) in writes {
    if offset < size { after[offset] = byte }
  }

  var numbers = List<LineNumber>()
  lines = compare(before, after, Span { start: 0, end: size }, edit numbers)
  expect changed_offsets(lines) == List.filled_by(size, i => i).filter(i => before[i] != after[i])

  apply(edit before, after, numbers)
  expect before == after
}

test "a span's lines are counted from its own start" {
  before = List.filled(40_000, u8(0))
  var after = List.filled(40_000, u8(1)), numbers = List<LineNumber>()
  lines = compare(before, after, Span { start: 5, end: 39_990 }, edit numbers)
  expect changed_offsets(lines) == List.filled_by(39_985, i => 5 + i)

  apply(edit after[5..39_990], before[5..], numbers)
  expect after.count(byte => byte == 1) == 15
}

expect compare_all([], []).is_empty()
