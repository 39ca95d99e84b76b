// The order of events. The walk finds its own in order, and those by key have to be put among them.

import ./event { Event, Subscription }
import ./followers { Follower }
import ./key_news { by_index }
import ./node { Node, Span }
import ./parts { Part }
import ./path { FieldPath, shift_of, steps_of }

// Returns them all in order of position in the new block, and then of subscription. Any of the
// others that tie stay as they were.
pub fn merge(
  root: Node,
  block: [u8],
  take in_order: List<Event>,
  take others: List<Event>,
  followers: ProofOnly<Map<Subscription, Follower>>,
) -> List<Event> {
  proved require Part(root, 0).is_in(block.size), Part(root, 0).counts_fit(block)
  proved require every event in in_order { not followers.has(event.subscription) }
  proved require every event in others { followers.has(event.subscription) }
  claim identical(by_index(result, followers), old in_order)
  claim every event in result {
    not followers.has(event.subscription) or is_among(old others, event)
  }

  claim result.size == (old in_order).size + (old others).size

  if others.is_empty() { return in_order }
  order = Order { root, block }
  others.sort_with((a, b) => order.precedes(a, b))

  if in_order.is_empty() { return others }

  var events = List<Event>()
  events.reserve_exact(in_order.size + others.size)
  others.reverse()
  for done, event in take in_order {
    invariant is_merged(events, (old in_order)[..done], others, old others, followers)

    while others.last() is some(next) and order.precedes(next, event) {
      invariant is_merged(events, (old in_order)[..done], others, old others, followers)

      events.push(others.pop() else never)
    }

    events.push(event)
  }

  others.reverse()
  events.append(others)
  events
}

spec fn is_among(events: [Event], event: Event) -> Bool {
  any one in events { identical(one, event) }
}

// Whether the events are those that are done, and all the others but those that are left.
spec fn is_merged(
  events: [Event],
  done: [Event],
  left: [Event],
  others: [Event],
  followers: Map<Subscription, Follower>,
) -> Bool {
  identical(by_index(events, followers), done)
    and events.size + left.size == done.size + others.size
    and (every event in events {
      not followers.has(event.subscription) or is_among(others, event)
    })
    and every event in left {
      followers.has(event.subscription) and is_among(others, event)
    }
}

// The block is the new one.
type Order { root: read Node, block: [u8] }
  claim Part(@root, 0).is_in(@block.size) and Part(@root, 0).counts_fit(@block)

fn Order.precedes(self, a: Event, b: Event) -> Bool {
  order = if steps_of(a.path) == steps_of(b.path) {
    shift_of(a.path) - shift_of(b.path)
  } else {
    compare(@root, 0, @block, true, a.path, b.path)
  }

  order < 0 or (order == 0 and a.subscription < b.subscription)
}

// Both paths lead through this part. The result is negative if `a` comes first. If the part is
// inactive, its tags mean nothing.
fn compare(
  node: Node,
  shift: Size,
  block: [u8],
  is_active: Bool,
  a: FieldPath,
  b: FieldPath,
) -> Int {
  spec part = Part(node, shift)
  proved require part.is_in(block.size), not is_active or part.counts_fit(block)
  decreases part.height()

  // A part comes before those inside it.
  if min(steps_of(a).size, steps_of(b).size) <= node.depth {
    return steps_of(a).size - steps_of(b).size
  }

  (i, j) = (child_toward(node, shift, a), child_toward(node, shift, b))
  active = if is_active { node.active(block, shift) } else { Span { start: 0, end: 0 } }
  if i == j {
    proof parts.child_is_in(part, block.size, i)
    return compare(
      node.child(i),
      node.child_shift(shift, i),
      block,
      active.start <= i < active.end,
      a,
      b,
    )
  }

  // An old alternative comes before the new one.
  if node.kind is :union(_) and active.start < active.end {
    if i == active.start { return 1 }
    if j == active.start { return -1 }
  }

  i - j
}

fn child_toward(node: Node, shift: Size, path: FieldPath) -> Size {
  proved require node.depth < steps_of(path).size
  claim result < Part(node, shift).child_count()

  index = match steps_of(path)[node.depth] {
    :member(name) => node.index_by_name.get(name)
    :element(stride) => Size.of((shift_of(path) - shift) / stride)
  }

  count = if node.kind is :array(capacity) { capacity } else { node.children.size }
  if index is some(child) and child < count {
    child
  } else {
    panic("an event's path is in its layout")
  }
}
