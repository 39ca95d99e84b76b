// Why `compare` finds exactly the bytes that differ.

part of changes

// The numbers are in order from `first` to `end`, and have every line there that differs.
spec fn are_changed_lines(
  numbers: [LineNumber],
  was: [u8],
  now: [u8],
  first: Int,
  end: Int,
) -> Bool {
  (every number in numbers { first <= number < end })
    and (every j in 0..numbers.size {
      every i in 0..j { numbers[i] < numbers[j] }
    })
    and every at in first * line_size..end * line_size {
      was.get(at) == now.get(at) or is_listed(numbers, at)
    }
}

spec fn is_mask_of(mask: u64, was: [u8], now: [u8], start: Int) -> Bool {
  every k in 0..line_size {
    has_bit(mask, k) == (was.get(start + k) != now.get(start + k))
  }
}

// There's a line for each number, with its changed bytes.
spec fn describe(
  lines: [ChangedLine],
  numbers: [LineNumber],
  was: [u8],
  now: [u8],
  origin: Int,
) -> Bool {
  lines.size == numbers.size and every i, line in lines {
    line.start == origin + numbers[i] * line_size
      and is_mask_of(line.mask, was, now, numbers[i] * line_size)
  }
}

proof fn join_changed_lines(
  a: [LineNumber],
  b: [LineNumber],
  was: [u8],
  now: [u8],
  middle: Int,
  end: Int,
) {
  require 0 <= middle <= end
  require are_changed_lines(a, was, now, 0, middle), are_changed_lines(b, was, now, middle, end)
  claim are_changed_lines(a + b, was, now, 0, end)
}

proof fn lines_mark_changes(
  lines: [ChangedLine],
  numbers: [LineNumber],
  before: [u8],
  after: [u8],
  span: Span,
) {
  require before.size == after.size, span.start <= span.end <= after.size

  spec was = before[span.start..span.end]
  spec now = after[span.start..span.end]

  require describe(lines, numbers, was, now, span.start)
  require are_changed_lines(numbers, was, now, 0, now.size.ceil_div(line_size))

  claim are_in_order(lines) and mark_changes(lines, before, after, span)
  claim list_changes(numbers, before, after, span)
}
