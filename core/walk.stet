// Maps changed bytes back to fields. It goes down the layout and the route together, and jumps from
// one changed byte to the next, so its work depends on what changed and not on the block's size.

import ./changes { ChangedLine, Cursor }
import ./event { Event, EventKind }
import ./node { BadCount, Control, Node, Span }
import ./route { Branch, Route }
import ./scalar { Scalar }
import ./subscribers { Receipt, Subscriber, Subscribers }
import ./value { Value }

type Walk {
  before: [u8],
  after: [u8],
  subscribers: [Subscriber],
  cursor: Cursor,
  events: List<Event> = [],
  receipts: List<Receipt> = [],
}

// Why a part became active or inactive, and which of those it did.
type Transition { kind: EventKind, is_arriving: Bool }

const addition = Transition { kind: :added, is_arriving: true }
const removal = Transition { kind: :removed, is_arriving: false }
const switch_out = Transition { kind: :replaced, is_arriving: false }
const switch_in = Transition { kind: :replaced, is_arriving: true }

// It returns receipts and doesn't move the baselines itself, since a bad count further on would
// mean that nothing was reported after all.
pub fn find_events(
  root: Node,
  audience: Subscribers,
  before: [u8],
  after: [u8],
  lines: [ChangedLine],
) -> (List<Event>, List<Receipt>) {
  var walk = Walk { before, after, subscribers: audience.list, cursor: Cursor(lines) }
  walk.visit(root, 0, audience.route)
  (take walk.events, take walk.receipts)
}

// Visits a part that's active in both blocks.
fn Walk.visit(edit self, node: Node, shift: Size, route: Route) fails BadCount {
  // Counts are checked even where nobody watches, since someone may subscribe or read there later.
  if not route.is_watched() and not node.has_counts { return }

  match node.kind {
    :scalar(scalar) => @visit_scalar(node, scalar, shift, route)
    :text | :bytes => @visit_string(node, shift, route)
    :record => @visit_children(node, shift, route, node.active(@after, shift))
    :array(_) => @visit_array(node, shift, route)
    :union(_) => @visit_union(node, shift, route)
  }
}

fn Walk.visit_array(edit self, node: Node, shift: Size, route: Route) {
  node.check_own_count(@after, shift)
  old_count = node.active(@before, shift).end
  new_count = node.active(@after, shift).end
  @visit_children(node, shift, route, Span { start: 0, end: min(old_count, new_count) })

  transition = if new_count > old_count { addition } else { removal }
  element = node.child(0)
  for index in min(old_count, new_count)..max(old_count, new_count) {
    element_shift = node.child_shift(shift, index)
    if transition.is_arriving { element.check_all_counts(@after, element_shift) }
    element_route = route.child(index)
    @announce(element, element_shift, element_route, element_route.listeners, transition)
  }
}

fn Walk.visit_union(edit self, node: Node, shift: Size, route: Route) {
  if node.tag(@before, shift) == node.tag(@after, shift) {
    @visit_each(node, shift, route, node.active(@after, shift))
    return
  }

  node.check_all_counts(@after, shift)
  @report_whole(:replaced, node, shift, route)
  @announce_inside(node, shift, route, switch_out)
  @announce_inside(node, shift, route, switch_in)
}

fn Walk.visit_each(edit self, node: Node, shift: Size, route: Route, children: Span) {
  for index in children.start..children.end {
    @visit(node.child(index), node.child_shift(shift, index), route.child(index))
  }
}

// Visits those of the given children that may have changed.
fn Walk.visit_children(edit self, node: Node, shift: Size, route: Route, children: Span) {
  // The changed bytes can't say which bit field changed, or which child a control has affected.
  if node.has_bit_fields or node.child_controls.any(control => @has_changed(control, shift)) {
    @visit_each(node, shift, route, children)
    return
  }

  var offset = node.offset + shift
  end = offset + node.size
  while @cursor.seek(offset) is some(changed) and changed < end {
    // A change in padding leads to the field after it, where the visit finds nothing new.
    index = node.first_child_ending_after(shift, changed)
    if index >= children.end { break }

    child = node.child(index)
    child_shift = node.child_shift(shift, index)
    @visit(child, child_shift, route.child(index))
    offset = child.offset + child_shift + child.size
  }
}

inline fn Walk.has_changed(self, control: Control, shift: Size) -> Bool {
  control.read(@before, shift) != control.read(@after, shift)
}

fn Walk.visit_scalar(edit self, node: Node, scalar: Scalar, shift: Size, route: Route) {
  old_bits = scalar.load(@before, node.offset + shift)
  new_bits = scalar.load(@after, node.offset + shift)
  if not scalar.differs(old_bits, new_bits) { return }

  for listener in route.listeners {
    var reported = old_bits
    if @subscribers[listener].filter is some(filter) and not node.is_control {
      reported = filter.baseline.load(scalar, node.offset + shift)
      if not filter.threshold.is_reached(scalar, reported, new_bits) { continue }
    }

    @emit(listener, :changed, node, shift, scalar.decode(reported), scalar.decode(new_bits))
  }
}

fn Walk.visit_string(edit self, node: Node, shift: Size, route: Route) {
  if node.active_bytes(@before, shift) != node.active_bytes(@after, shift) {
    @report_whole(:changed, node, shift, route)
  }
}

fn Walk.report_whole(edit self, kind: EventKind, node: Node, shift: Size, route: Route) {
  for listener in route.listeners {
    @emit(listener, kind, node, shift, node.decode(@before, shift), node.decode(@after, shift))
  }
}

// Reports a part that's active in only one of the blocks. The listeners get the whole of it, and
// those who selected something further in get just that.
fn Walk.announce(
  edit self,
  node: Node,
  shift: Size,
  route: Route,
  listeners: [Size],
  transition: Transition,
) {
  for listener in listeners {
    if transition.is_arriving {
      @emit(listener, transition.kind, node, shift, :inactive, node.decode(@after, shift))
    } else {
      @emit(listener, transition.kind, node, shift, node.decode(@before, shift), :inactive)
    }
  }

  @announce_inside(node, shift, route, transition)
}

fn Walk.announce_inside(edit self, node: Node, shift: Size, route: Route, transition: Transition) {
  active = node.active(if transition.is_arriving { @after } else { @before }, shift)
  for Branch { children, route: inner } in route.branches {
    if not inner.is_watched() { continue }
    picked = children.intersection(active)
    for index in picked.start..picked.end {
      child_shift = node.child_shift(shift, index)
      @announce(node.child(index), child_shift, inner, inner.direct_listeners, transition)
    }
  }
}

inline fn Walk.emit(
  edit self,
  listener: Size,
  kind: EventKind,
  node: Node,
  shift: Size,
  take old_value: Value,
  take new_value: Value,
) {
  subscription = @subscribers[listener].id
  @events.push(Event { subscription, kind, path: node.path(shift), old_value, new_value })
  if @subscribers[listener].filter is not none {
    @receipts.push(Receipt { listener, extent: node.extent(shift) })
  }
}
