// Finds the bytes that differ between two copies of a block. It knows nothing of layouts.

import masks
import ./node { Span }

// The copies are compared a cache line at a time, which is eight words.
pub const line_size = 64

// Lines are counted from the start of the span that was compared.
pub type LineNumber = u16
pub const max_compared = line_size << 16

// Bit k of `mask` is set if the byte at `start + k` differs.
pub data ChangedLine { start: Size, mask: u64 }

// How many lines are compared between one look at the results and the next.
const batch_size = 256
const prefetch_distance = 64 * line_size

// Returns the lines of the span that differ, in order, and sets `numbers` to their numbers.
pub simd fn compare(
  before: [u8],
  after: [u8],
  span: Span,
  edit numbers: List<LineNumber>,
) -> List<ChangedLine> {
  require before.size == after.size, span.start <= span.end <= after.size
  require span.end - span.start <= max_compared

  (was, now) = (before[span.start..span.end], after[span.start..span.end])
  whole_lines = now.size / line_size
  var lines = List<ChangedLine>(), batch = [LineNumber(0); batch_size]
  numbers.clear()
  for first in 0..whole_lines by batch_size {
    // This loop has no branch on the data, since a wrong guess would interrupt its stream of loads.
    var found: Size = 0
    for number in first..min(first + batch_size, whole_lines) {
      was.prefetch(number * line_size + prefetch_distance)
      now.prefetch(number * line_size + prefetch_distance)
      batch[found] = LineNumber(number)
      found += Int(line_differs(was, now, number * line_size))
    }

    numbers.extend(batch[..found])
    for number in batch[..found] {
      at = Int(number) * line_size
      (old_line, new_line) = (was[at..at + line_size], now[at..at + line_size])
      lines.push(ChangedLine {
        start: span.start + at,
        mask: masks.bitmask_x64(k => old_line[k] != new_line[k]),
      })
    }
  }

  rest = whole_lines * line_size
  var mask: u64 = 0
  for k in 0..now.size - rest { mask |= u64(Int(was[rest + k] != now[rest + k])) << k }
  if mask != 0 {
    numbers.push(LineNumber(whole_lines))
    lines.push(ChangedLine { start: span.start + rest, mask })
  }

  lines
}

inline fn line_differs(before: [u8], after: [u8], start: Size) -> Bool {
  require start + line_size <= before.size, start + line_size <= after.size

  masks.bitmask_x16(word => before.load_le32(start + 4 * word) != after.load_le32(start + 4 * word))
    != 0
}

// Makes `before` equal to the start of `after`, by copying just the lines that `compare` found.
pub simd fn apply(edit before: [u8], after: [u8], numbers: [LineNumber]) {
  require before.size <= after.size

  for number in numbers {
    start = Int(number) * line_size
    if start + line_size <= before.size {
      before[start..start + line_size].copy_from(after[start..start + line_size])
    } else {
      before[start..].copy_from(after[start..before.size])
    }
  }
}

// Steps through the changed bytes. It only goes forward, so a whole pass takes linear time.
pub type Cursor { lines: [ChangedLine], position: Size = 0 }

pub fn Cursor.new(lines: [ChangedLine]) -> Cursor { Cursor { lines } }

// Returns the first changed byte at or after `offset`, which mustn't be less than it was last time.
pub inline fn Cursor.seek(edit self, offset: Size) -> Int? {
  while @lines.get(@position) is some(line) {
    skipped = max(offset - line.start, 0)
    if skipped < line_size and (line.mask >> skipped) != 0 {
      return line.start + skipped + (line.mask >> skipped).trailing_zeros()
    }

    @position += 1
  }

  none
}
