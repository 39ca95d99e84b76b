// Maps changed bytes back to fields. It goes down the layout and the route together, and jumps from
// one changed byte to the next, so its work depends on what changed and not on the block's size.

import ./changes { ChangedLine, Cursor }
import ./event { Event }
import ./node { Node, Span }
import ./route { Route }
import ./scalar { Scalar }
import ./subscribers { Subscriber, Subscribers }

type Walk {
  before: [u8],
  after: [u8],
  subscribers: [Subscriber],
  cursor: Cursor,
  events: List<Event> = [],
}

pub fn find_events(
  root: Node,
  audience: Subscribers,
  before: [u8],
  after: [u8],
  lines: [ChangedLine],
) -> List<Event> {
  var walk = Walk { before, after, subscribers: audience.list, cursor: Cursor(lines) }
  walk.visit(root, 0, audience.route)
  take walk.events
}

fn Walk.visit(edit self, node: Node, shift: Size, route: Route) {
  if not route.is_watched() { return }

  match node.kind {
    :scalar(scalar) => @visit_scalar(node, scalar, shift, route)
    :record | :array(_) => @visit_children(node, shift, route, node.active())
  }
}

// Visits those of the given children that have changed.
fn Walk.visit_children(edit self, node: Node, shift: Size, route: Route, children: Span) {
  var offset = node.offset + shift
  end = offset + node.size
  while @cursor.seek(offset) is some(changed) and changed < end {
    // A change in padding leads to the field after it, where the visit finds nothing new.
    index = node.first_child_ending_after(shift, changed)
    if index >= children.end { break }

    child = node.child(index)
    child_shift = node.child_shift(shift, index)
    @visit(child, child_shift, route.child(index))
    offset = child.offset + child_shift + child.size
  }
}

fn Walk.visit_scalar(edit self, node: Node, scalar: Scalar, shift: Size, route: Route) {
  old_bits = scalar.load(@before, node.offset + shift)
  new_bits = scalar.load(@after, node.offset + shift)
  if not scalar.differs(old_bits, new_bits) { return }

  for listener in route.listeners {
    @events.push(Event {
      subscription: @subscribers[listener].id,
      kind: :changed,
      path: node.path(shift),
      old_value: scalar.decode(old_bits),
      new_value: scalar.decode(new_bits),
    })
  }
}
