fn changed_offsets(lines: [ChangedLine]) -> List<Int> {
  var cursor = Cursor(lines), offsets = List<Int>()
  while cursor.seek((offsets.last() else -1) + 1) is some(offset) { offsets.push(offset) }
  offsets
}

test "one changed byte is found wherever it is" {
  size = each(1, 7, 8, 63, 64, 65, 128, 135)
  before = List.filled(size, u8(0))
  for offset in 0..size {
    after = List.filled_by(size, i => if i == offset { u8(0x80) } else { 0 })
    expect changed_offsets(compare(before, after)) == [offset]
  }
}

test "comparing by words agrees with comparing by bytes" (size: u8, writes: List<(u8, u8)>) {
  var before = List.filled_by(size, i => u8(i)), after = copy before
  for (offset, byte) in writes {
    if offset < size { after[offset] = byte }
  }

  lines = compare(before, after)
  expect changed_offsets(lines) == List.filled_by(size, i => i).filter(i => before[i] != after[i])

  apply(edit before, after, lines)
  expect before == after
}

expect compare([], []).is_empty()
