// Finds the bytes that differ between two copies of a block. It knows nothing of layouts.

part proofs/changes

import masks
import ./node { Span }

// The copies are compared a cache line at a time, which is eight words.
pub const line_size = 64

// Lines are counted from the start of the span that was compared.
pub type LineNumber = u16
pub const max_compared = line_size << 16

// Bit k of `mask` is set if the byte at `start + k` differs.
pub data ChangedLine { start: Size, mask: u64 }

spec fn ChangedLine.marks(self, offset: Int) -> Bool { has_bit(@mask, offset - @start) }

pub spec fn is_marked(lines: [ChangedLine], offset: Int) -> Bool {
  any line in lines { line.marks(offset) }
}

pub spec fn are_in_order(lines: [ChangedLine]) -> Bool {
  every j in 0..lines.size {
    every i in 0..j { lines[i].start + line_size <= lines[j].start }
  }
}

// The lines mark each byte of the span that differs, and no other.
pub spec fn mark_changes(lines: [ChangedLine], before: [u8], after: [u8], span: Span) -> Bool {
  every offset: Int {
    is_marked(lines, offset)
      == (span.start <= offset < span.end and before.get(offset) != after.get(offset))
  }
}

// Each number is that of a line of the span, and each line that differs has its number.
pub spec fn list_changes(numbers: [LineNumber], before: [u8], after: [u8], span: Span) -> Bool {
  (every number in numbers { span.start + number * line_size < span.end })
    and every offset in span.start..span.end {
      before.get(offset) == after.get(offset) or is_listed(numbers, offset - span.start)
    }
}

pub spec fn is_listed(numbers: [LineNumber], offset: Int) -> Bool {
  any number in numbers { number == offset / line_size }
}

// How many lines are compared between one look at the results and the next.
const batch_size = 256
const prefetch_distance = 64 * line_size

// Returns the lines of the span that differ, in order, and sets `numbers` to their numbers.
pub simd fn compare(
  before: [u8],
  after: [u8],
  span: Span,
  edit numbers: List<LineNumber>,
) -> List<ChangedLine> {
  require before.size == after.size, span.start <= span.end <= after.size
  require span.end - span.start <= max_compared
  claim are_in_order(result) and mark_changes(result, before, after, span)
  claim list_changes(numbers, before, after, span)

  (was, now) = (before[span.start..span.end], after[span.start..span.end])
  whole_lines = now.size / line_size
  var lines = List<ChangedLine>(), batch = [LineNumber(0); batch_size]
  numbers.clear()
  for batch_number in 0..whole_lines.ceil_div(batch_size) {
    invariant are_changed_lines(numbers, was, now, 0, min(batch_number * batch_size, whole_lines))
    invariant describe(lines, numbers, was, now, span.start)

    first = batch_number * batch_size
    found = find_lines(was, now, first, min(first + batch_size, whole_lines), edit batch)
    spec earlier = numbers
    numbers.extend(batch[..found])
    proof join_changed_lines(
      earlier,
      batch[..found],
      was,
      now,
      first,
      min(first + batch_size, whole_lines),
    )
    for done, number in batch[..found] {
      invariant describe(lines, numbers[..earlier.size + done], was, now, span.start)

      at = Int(number) * line_size
      (old_line, new_line) = (was[at..at + line_size], now[at..at + line_size])
      mask = masks.bitmask_x64(k => old_line[k] != new_line[k])
      prove is_mask_of(mask, was, now, at)
      lines.push(ChangedLine { start: span.start + at, mask })
    }
  }

  rest = whole_lines * line_size
  mask = last_mask(was, now, rest)
  if mask != 0 {
    numbers.push(LineNumber(whole_lines))
    lines.push(ChangedLine { start: span.start + rest, mask })
  }

  proof zero_has_no_bits()
  prove describe(lines, numbers, was, now, span.start)
  prove every at in 0..now.size { was[at] == now[at] or is_listed(numbers, at) } by {
    prove if at >= rest { has_bit(mask, at - rest) == (was[at] != now[at]) }
  }

  prove are_changed_lines(numbers, was, now, 0, now.size.ceil_div(line_size))
  proof lines_mark_changes(lines, numbers, before, after, span)
  lines
}

// Puts in the batch the numbers of the lines from `first` to `end` that differ, and counts them.
inline fn find_lines(
  was: [u8],
  now: [u8],
  first: Size,
  end: Size,
  edit batch: [LineNumber; batch_size],
) -> Size {
  require was.size == now.size <= max_compared, end * line_size <= now.size
  require first <= end <= first + batch_size
  claim result <= batch_size and are_changed_lines(batch[..result], was, now, first, end)

  // This loop has no branch on the data, since a wrong guess would interrupt its stream of loads.
  var found: Size = 0
  for number in first..end {
    invariant are_changed_lines(batch[..found], was, now, first, number)

    was.prefetch(number * line_size + prefetch_distance)
    now.prefetch(number * line_size + prefetch_distance)
    batch[found] = LineNumber(number)
    found += Int(line_differs(was, now, number * line_size))
  }

  found
}

// Compares the bytes from `start` on, which are less than a line.
inline fn last_mask(was: [u8], now: [u8], start: Size) -> u64 {
  require was.size == now.size, start <= now.size < start + line_size
  claim is_mask_of(result, was, now, start)
  claim start < now.size or result == 0

  var mask: u64 = 0
  for k in 0..now.size - start {
    mask |= if was[start + k] != now[start + k] { u64(1) <<% k } else { 0 }
  }

  mask
}

inline fn line_differs(before: [u8], after: [u8], start: Size) -> Bool {
  require start + line_size <= before.size, start + line_size <= after.size
  claim result == any at in start..start + line_size { before[at] != after[at] }

  masks.bitmask_x16(word => before.load_le32(start + 4 * word) != after.load_le32(start + 4 * word))
    != 0
}

// Makes `before` equal to the start of `after`, by copying just the lines that `compare` found.
pub simd fn apply(edit before: [u8], after: [u8], numbers: [LineNumber]) {
  require before.size <= after.size
  proved require every number in numbers { number * line_size < before.size }
  claim every at in 0..before.size {
    before[at] == if is_listed(numbers, at) { after[at] } else { (old before)[at] }
  }

  for number in numbers {
    start = Int(number) * line_size
    if start + line_size <= before.size {
      before[start..start + line_size].copy_from(after[start..start + line_size])
    } else {
      before[start..].copy_from(after[start..before.size])
    }
  }
}

// Steps through the changed bytes. It only goes forward, so a whole pass takes linear time.
pub type Cursor { pub readonly lines: [ChangedLine], position: Size = 0 }

// Whether it can still find every changed byte from this offset on.
pub spec fn Cursor.is_before(self, offset: Int) -> Bool {
  every i, line in @lines {
    every at: Int {
      if i < @position and line.marks(at) { at < offset }
    }
  }
}

pub fn Cursor.new(lines: [ChangedLine]) -> Cursor { Cursor { lines } }

// Returns the first changed byte at or after `offset`, which mustn't be less than it was last time.
pub inline fn Cursor.seek(edit self, offset: Size) -> Int? {
  claim if result is some(changed) { changed >= offset and is_marked(@lines, changed) }
  claim if (old self).is_before(offset) and are_in_order(@lines) {
    @is_before(offset) and every at: Int {
      if at >= offset and is_marked(@lines, at) { result is some(changed) and changed <= at }
    }
  }

  while @lines.get(@position) is some(line) {
    // It passes no line that has a change at the offset or after it.
    invariant if (old self).is_before(offset) { @is_before(offset) }

    skipped = max(offset - line.start, 0)
    if skipped < line_size and (line.mask >> skipped) != 0 {
      return line.start + skipped + (line.mask >> skipped).trailing_zeros()
    }

    @position += 1
  }

  none
}
