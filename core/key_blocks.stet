// The two blocks, as the walk by key sees them. It finds the children that may differ between two
// instances of a node, one in each block.

import ./changes { line_size }
import ./node { Node, Span }
import ./parts { Part }
import ./windows { WindowSize }

pub data Blocks {
  before: [u8],
  after: [u8],
  marks: List<u8>,  // 1 for each line that may have changed.
  window_size: WindowSize,
} where before.size == after.size, after.size <= marks.size * line_size

// Cuts an array's first few elements up for the cores as the block is, so each finds its own in its
// cache.
pub fn Blocks.stretches(self, array: Node, count: Size) -> List<Span> {
  proved require array.kind is :array(_)
  claim every stretch in result { stretch.end <= count }

  length = @window_size.ceil_div(array.child(0).size)
  List.filled_by(count.ceil_div(length), k => Span {
    start: k * length,
    end: min(k * length + length, count),
  })
}

// The fields or elements that are still to be looked at, in a part that has these shifts.
pub data Scan { was: Size, now: Size, left: Span, takes_all: Bool }

pub spec fn Scan.is_of(self, node: Node, was: Int, now: Int) -> Bool {
  @was == was and @now == now and (@takes_all or not node.has_bit_fields)
}

spec fn Blocks.have(self, node: Node, was: Int, now: Int) -> Bool {
  Part(node, was).is_in(@after.size) and Part(node, now).is_in(@after.size)
}

pub inline fn Blocks.scan(self, node: Node, was: Size, now: Size, children: Span) -> Scan {
  proved require @have(node, was, now)
  claim result.is_of(node, was, now) and result.left == children

  // The changed bytes can't say which bit field changed, or which child a control has affected.
  takes_all = node.has_bit_fields or @have_new_controls(node, was, now)
  Scan { was, now, left: children, takes_all }
}

// Returns the next one that may differ.
pub inline fn Blocks.next_child(self, node: Node, edit scan: Scan) -> Size? {
  proved require @have(node, scan.was, scan.now), scan.is_of(node, scan.was, scan.now)
  proved require node.kind is :record | :array(_), scan.left.end <= Part(node, 0).child_count()
  claim scan == Scan { ..old scan, left: Span { start: scan.left.start, end: old scan.left.end } }
  claim if result is some(index) {
    old scan.left.start <= index < scan.left.start <= scan.left.end
  }

  var index = scan.left.start
  if index >= scan.left.end { return none }
  if not scan.takes_all {
    start = node.child(index).offset + node.child_shift(0, index)
    end = node.child_end(0, scan.left.end - 1)
    index = node.first_child_ending_after(0, try @first_change(start, end, scan.was, scan.now))
  }

  scan.left.start = index + 1
  index
}

pub inline fn Blocks.have_new_controls(self, node: Node, was: Size, now: Size) -> Bool {
  proved require @have(node, was, now)

  prove every control in node.child_controls {
    control.is_before(was, @after.size) and control.is_before(now, @after.size)
  } by {
    parts.control_is_placed(Part(node, was), @after.size, control)
    parts.control_is_placed(Part(node, now), @after.size, control)
  }

  node.child_controls.any(control => control.read(@before, was) != control.read(@after, now))
}

pub inline fn Blocks.have_new_bytes(self, node: Node, was: Size, now: Size) -> Bool {
  proved require @have(node, was, now)

  (start, end) = (node.offset, node.offset + node.size)
  @before[start + was..end + was] != @after[start + now..end + now]
}

// Returns the first offset from `start` up to `end` whose byte differs, once it's shifted for each
// block.
fn Blocks.first_change(self, start: Size, end: Size, was: Size, now: Size) -> Size? {
  proved require end + max(was, now) <= @after.size
  claim if result is some(changed) { start <= changed < end }

  var offset = start
  while offset < end {
    decreases max(end - offset, 0)

    // Where nothing has moved, only the marked lines need a look.
    var stop = end
    if was == now and end - offset > line_size {
      first = (offset + now) / line_size
      line = first + @marks[first..(end + now).ceil_div(line_size)].find_or_end(1)
      offset = min(max(offset, line * line_size - now), end)
      stop = min((line + 1) * line_size - now, end)
    }

    offset += @before[offset + was..stop + was].common_prefix(@after[offset + now..stop + now]).size
    if offset < stop { return offset }
  }

  none
}
