// Finds the children that may differ between two instances of a node, one in each block.

import ./changes { line_size }
import ./node { Node, Span }
import ./windows { WindowSize }

pub data Blocks {
  before: [u8],
  after: [u8],
  marks: List<u8>,  // 1 for each line that may have changed.
  window_size: WindowSize,
}

// The fields or elements that are still to be looked at, in a part that has these shifts.
pub data Search { was: Size, now: Size, left: Span, takes_all: Bool }

pub inline fn Blocks.search(self, node: Node, was: Size, now: Size, children: Span) -> Search {
  // The changed bytes can't say which bit field changed, or which child a control has affected.
  takes_all = node.has_bit_fields or @have_new_controls(node, was, now)
  Search { was, now, left: children, takes_all }
}

// Returns the next one that may differ.
pub inline fn Blocks.next_child(self, node: Node, edit search: Search) -> Size? {
  var index = search.left.start
  if index >= search.left.end { return none }
  if not search.takes_all {
    start = node.child(index).offset + node.child_shift(0, index)
    end = node.child_end(0, search.left.end - 1)
    index = node.first_child_ending_after(0, try @first_change(start, end, search.was, search.now))
  }

  search.left.start = index + 1
  index
}

pub inline fn Blocks.have_new_controls(self, node: Node, was: Size, now: Size) -> Bool {
  node.child_controls.any(control => control.read(@before, was) != control.read(@after, now))
}

pub inline fn Blocks.have_new_bytes(self, node: Node, was: Size, now: Size) -> Bool {
  (start, end) = (node.offset, node.offset + node.size)
  @before[start + was..end + was] != @after[start + now..end + now]
}

// Returns the first offset from `start` up to `end` whose byte differs, once it's shifted for each
// block.
fn Blocks.first_change(self, start: Size, end: Size, was: Size, now: Size) -> Size? {
  var offset = start
  while offset < end {
    // Where nothing has moved, only the marked lines need a look.
    var stop = end
    if was == now and end - offset > line_size {
      first = (offset + now) / line_size
      line = first + @marks[first..(end + now).ceil_div(line_size)].find_or_end(1)
      offset = min(max(offset, line * line_size - now), end)
      stop = min((line + 1) * line_size - now, end)
    }

    offset += @before[offset + was..stop + was].common_prefix(@after[offset + now..stop + now]).size
    if offset < stop { return offset }
  }

  none
}
