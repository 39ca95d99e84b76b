// Finds the bytes that differ between two copies of a block. It knows nothing of layouts.

import masks

// The copies are compared a cache line at a time, which is eight words.
const line_size = 64

// Bit k of `mask` is set if the byte at `start + k` differs.
pub data ChangedLine { start: Size, mask: u64 }

// Returns the lines that differ, in order.
pub simd fn compare(before: [u8], after: [u8]) -> List<ChangedLine> {
  require before.size == after.size

  var lines = List<ChangedLine>(), start: Size = 0
  while start + line_size <= after.size {
    var difference: u64 = 0
    for word in 0..line_size / 8 {
      difference |= before.load_le64(start + 8 * word) ^ after.load_le64(start + 8 * word)
    }

    if difference != 0 {
      mask = masks.bitmask_x64(k => before[start + k] != after[start + k])
      lines.push(ChangedLine { start, mask })
    }

    start += line_size
  }

  mask = masks.bitmask_x64(k => start + k < after.size and before[start + k] != after[start + k])
  if mask != 0 { lines.push(ChangedLine { start, mask }) }
  lines
}

// Makes `before` equal to `after`, by copying just the lines that `compare` found.
pub fn apply(edit before: [u8], after: [u8], lines: [ChangedLine]) {
  require before.size == after.size

  for line in lines {
    end = min(line.start + line_size, after.size)
    before[line.start..end].copy_from(after[line.start..end])
  }
}

// Steps through the changed bytes. It only goes forward, so a whole pass takes linear time.
pub type Cursor { lines: [ChangedLine], position: Size = 0 }

pub fn Cursor.new(lines: [ChangedLine]) -> Cursor { Cursor { lines } }

// Returns the first changed byte at or after `offset`, which mustn't be less than it was last time.
pub fn Cursor.seek(edit self, offset: Size) -> Int? {
  while @lines.get(@position) is some(line) {
    skipped = max(offset - line.start, 0)
    if skipped < line_size and (line.mask >> skipped) != 0 {
      return line.start + skipped + (line.mask >> skipped).trailing_zeros()
    }

    @position += 1
  }

  none
}
