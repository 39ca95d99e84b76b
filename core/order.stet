// The order of events. The walk finds its own in order, and those by key have to be put among them.

import ./event { Event }
import ./node { Node, Span }
import ./path { FieldPath, shift_of, steps_of }

// Returns them all in order of position in the new block, and then of subscription. Any of the
// others that tie stay as they were.
pub fn merge(
  root: Node,
  block: [u8],
  take in_order: List<Event>,
  take others: List<Event>,
) -> List<Event> {
  if others.is_empty() { return in_order }
  others.sort_with((a, b) => precedes(root, block, a, b))
  if in_order.is_empty() { return others }

  var events = List<Event>()
  events.reserve_exact(in_order.size + others.size)
  others.reverse()
  for event in take in_order {
    while others.last() is some(next) and precedes(root, block, next, event) {
      events.push(others.pop() else never)
    }

    events.push(event)
  }

  others.reverse()
  events.append(others)
  events
}

fn precedes(root: Node, block: [u8], a: Event, b: Event) -> Bool {
  order = if steps_of(a.path) == steps_of(b.path) {
    shift_of(a.path) - shift_of(b.path)
  } else {
    compare(root, 0, block, a.path, b.path)
  }

  order < 0 or (order == 0 and a.subscription < b.subscription)
}

// Both paths lead through this part. The result is negative if `a` comes first. There's no block if
// the part is inactive, since its tags then mean nothing.
fn compare(node: Node, shift: Size, block: [u8]?, a: FieldPath, b: FieldPath) -> Int {
  // A part comes before those inside it.
  if min(steps_of(a).size, steps_of(b).size) <= node.depth {
    return steps_of(a).size - steps_of(b).size
  }

  (i, j) = (child_toward(node, shift, a), child_toward(node, shift, b))
  active = if block is some(bytes) { node.active(bytes, shift) } else { Span { start: 0, end: 0 } }
  if i == j {
    inner = if active.start <= i < active.end { block } else { none }
    return compare(node.child(i), node.child_shift(shift, i), inner, a, b)
  }

  // An old alternative comes before the new one.
  if node.kind is :union(_) and active.start < active.end {
    if i == active.start { return 1 }
    if j == active.start { return -1 }
  }

  i - j
}

fn child_toward(node: Node, shift: Size, path: FieldPath) -> Size {
  index = match steps_of(path)[node.depth] {
    :member(name) => node.index_by_name.get(name)
    :element(stride) => Size.of((shift_of(path) - shift) / stride)
  }

  index else panic("an event's path is in its layout")
}
