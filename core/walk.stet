// Maps changed bytes back to fields. It goes down the layout and the route together, and jumps from
// one changed byte to the next, so its work depends on what changed and not on the block's size.
//
// A walk covers one window of the block. A part that lies across an edge is visited by the walks on
// both sides, and what concerns the whole of it is reported by the one that it starts in.

import ./changes { ChangedLine, Cursor }
import ./event { EventKind }
import ./findings { Findings }
import ./news { Presence, Scene }
import ./node { BadCount, Control, Node, Span }
import ./parts { Part }
import ./route { Route }
import ./scalar { Scalar }
import ./shortcuts { Shortcuts }
import ./singles { Single, Singles }
import ./streak { Streak }
import ./subscribers { Subscriber, Subscribers }

// A streak of fewer records wouldn't repay the work of starting it.
const min_streak = 8

type Walk {
  before: [u8],
  after: [u8],
  window: Span,
  subscribers: [Subscriber],
  singles: read Singles,
  cursor: Cursor,
  findings: Findings,
  scene: ProofOnly<Scene>,
}
  claim @scene.before == @before and @scene.after == @after
  // Nothing is found that didn't happen.
  claim @scene.are_true(@findings.notes, @subscribers)

// Who watches a part: those that the route leads to, and those whose single is the part or is
// around it.
type Audience { route: read Route, singles: [Single] }

inline fn Audience.child(self, index: Size) -> Audience {
  Audience { route: @route.child(index), singles: @singles }
}

// Why a part became active or inactive, and which of the blocks it's active in.
type Transition { kind: EventKind, presence: Presence }

const addition = Transition { kind: :added, presence: :after }
const removal = Transition { kind: :removed, presence: :before }
const switch_out = Transition { kind: :replaced, presence: :before }
const switch_in = Transition { kind: :replaced, presence: :after }

pub fn find(
  root: Node,
  subscribers: Subscribers,
  before: [u8],
  after: [u8],
  window: Span,
  lines: [ChangedLine],
  edit findings: Findings,
) fails BadCount {
  spec scene = Scene(root, before, after)
  proved require root.is_root(), before.size == after.size == root.size
  claim scene.are_true(findings.notes, subscribers.list)

  findings.clear()
  var walk = Walk {
    before,
    after,
    window,
    subscribers: subscribers.list,
    singles: subscribers.singles,
    cursor: Cursor(lines),
    findings: replace(edit findings, Findings()),
    scene: proof_only(scene),
  }

  walk.visit(root, 0, Audience { route: subscribers.route, singles: [] })
  findings = take walk.findings
}

inline fn Walk.starts_here(self, node: Node, shift: Size) -> Bool {
  node.offset + shift >= @window.start
}

inline fn Walk.is_across_edge(self, node: Node, shift: Size) -> Bool {
  not @starts_here(node, shift) or node.offset + shift + node.size > @window.end
}

// Calls `visit` with the audience and the node's own singles, which are all that it lacks.
inline fn with_singles<E>(audience: Audience, own: [Single], visit: fn(Audience) fails E) fails E {
  var merged = List<Single>()
  if not own.is_empty() and not audience.singles.is_empty() {
    merged = (audience.singles.list() + own).sorted_by(single => single.listener)
  }

  singles = if own.is_empty() {
    audience.singles
  } else if merged.is_empty() {
    own
  } else {
    merged[..]
  }

  visit(Audience { route: audience.route, singles })
}

// Calls `tell` for each listener in either list, in order, unless it has left.
inline fn each_listener(
  subscribers: [Subscriber],
  routed: [Size],
  singles: [Single],
  tell: fn(Size),
) {
  var i = 0, j = 0
  while i < routed.size or j < singles.size {
    is_routed = j == singles.size or (i < routed.size and routed[i] < singles[j].listener)
    listener = if is_routed { routed[i] } else { singles[j].listener }
    if is_routed { i += 1 } else { j += 1 }
    if not subscribers[listener].has_left { tell(listener) }
  }
}

// Visits a part that's active in both blocks. The audience doesn't have the part's own singles yet.
fn Walk.visit(edit self, node: Node, shift: Size, outer: Audience) fails BadCount {
  proved require @scene.has(Part(node, shift))

  // Counts are checked even where nobody watches, since someone may subscribe or read there later.
  is_watched =
    outer.route.is_watched() or not outer.singles.is_empty() or @singles.may_be_within(node)
  if not is_watched and not node.has_counts { return }

  with_singles(outer, @singles.at(node, shift), audience => match node.kind {
    :scalar(scalar) => if @starts_here(node, shift) { @visit_scalar(node, scalar, shift, audience) }
    :text | :bytes => if @starts_here(node, shift) { @visit_string(node, shift, audience) }
    :record => {
      fields = Span { start: 0, end: node.children.size }
      proof @scene.enter(Part(node, shift), fields)
      @visit_children(node, shift, audience, fields)
    }
    :array(_) => @visit_array(node, shift, audience)
    :union(_) => @visit_union(node, shift, audience)
  })
}

fn Walk.visit_array(edit self, node: Node, shift: Size, audience: Audience) {
  spec part = Part(node, shift)
  proved require @scene.has(part), node.kind is :array(_)

  node.check_own_count(@after, shift)
  old_count = node.active(@before, shift).end
  new_count = node.active(@after, shift).end
  kept = Span { start: 0, end: min(old_count, new_count) }
  proof @scene.enter(part, kept)
  @visit_children(node, shift, audience, kept)

  if new_count == old_count { return }
  transition = if new_count > old_count { addition } else { removal }
  element = node.child(0)
  differing = Span {
    start: min(old_count, new_count),
    end: max(old_count, new_count),
  }.intersection(node.elements_starting_in(shift, @window))

  for index in differing.start..differing.end {
    proof @scene.switch(part, index, transition.kind, transition.presence)
    element_shift = node.child_shift(shift, index)
    if transition.presence is :after { element.check_all_counts(@after, element_shift) }
    with_singles(audience.child(index), @singles.at(element, element_shift), all => {
      @announce(element, element_shift, all.route.listeners, all.singles, transition)
    })

    proof @scene.go_inside(part.child(index), transition.kind, transition.presence)
    @announce_inside(element, element_shift, audience.route.child(index), transition)
  }
}

fn Walk.visit_union(edit self, node: Node, shift: Size, audience: Audience) {
  spec part = Part(node, shift)
  proved require @scene.has(part), node.kind is :union(_)

  if node.tag(@before, shift) == node.tag(@after, shift) {
    active = node.active(@after, shift)
    if active.start < active.end {
      proof @scene.enter(part, active)
      alternative = node.children[active.start]
      reaches_window = alternative.offset + shift + alternative.size > @window.start
      if reaches_window or @starts_here(node, shift) {
        @visit(alternative, shift, audience.child(active.start))
      }
    }

    return
  }

  if not @starts_here(node, shift) { return }
  node.check_all_counts(@after, shift)
  @report_whole(:replaced, node, shift, audience)
  prove every index in 0..part.child_count() {
    if part.uses_child(@before, index) {
      @scene.comes_or_goes(part.child(index), :replaced, :before)
    }
  } by {
    @scene.switch(part, index, :replaced, :before)
  }

  prove every index in 0..part.child_count() {
    if part.uses_child(@after, index) { @scene.comes_or_goes(part.child(index), :replaced, :after) }
  } by {
    @scene.switch(part, index, :replaced, :after)
  }

  @announce_inside(node, shift, audience.route, switch_out)
  @announce_inside(node, shift, audience.route, switch_in)
}

fn Walk.visit_each(edit self, node: Node, shift: Size, audience: Audience, children: Span) {
  proved require @scene.has_children(Part(node, shift), children)

  for index in children.start..children.end {
    child = node.child(index)
    child_shift = node.child_shift(shift, index)
    at = child.offset + child_shift
    prove Part(node, shift).uses_child(@after, index) and @scene.has(Part(node, shift).child(index))
    prove identical(Part(child, child_shift), Part(node, shift).child(index))
    if child.kind is :scalar(scalar) and scalar.load(@before, at) == scalar.load(@after, at) {
      continue
    }

    @visit(child, child_shift, audience.child(index))
  }
}

// Visits those of the given children that are in the window, and may have changed.
fn Walk.visit_children(edit self, node: Node, shift: Size, audience: Audience, active: Span) {
  proved require @scene.has_children(Part(node, shift), active), node.kind is :record | :array(_)

  is_across_edge = @is_across_edge(node, shift)
  children = if is_across_edge {
    active.intersection(node.children_in(shift, @window))
  } else {
    active
  }

  if children.start >= children.end { return }

  // The changed bytes can't say which bit field changed, or which child a control has affected.
  if node.has_bit_fields
      or node.controls_for(children).any(control => @has_changed(control, shift)) {
    @visit_each(node, shift, audience, children)
  } else if is_across_edge {
    // The first and the last may have changed in bytes that are in other windows.
    inner = Span { start: children.start + 1, end: max(children.end - 1, children.start + 1) }
    @visit_each(node, shift, audience, Span { start: children.start, end: inner.start })
    @visit_changed(node, shift, audience, inner)
    @visit_each(node, shift, audience, Span { start: inner.end, end: children.end })
  } else {
    @visit_changed(node, shift, audience, children)
  }
}

// Visits those of the given children that have a changed byte.
fn Walk.visit_changed(edit self, node: Node, shift: Size, audience: Audience, children: Span) {
  spec part = Part(node, shift)
  proved require @scene.has_children(part, children),
    node.kind is :record | :array(_),
    not node.has_bit_fields

  if children.start >= children.end { return }
  prove node.has_own_links() and part.uses_child(@after, children.end - 1)
  if node.child(0).shortcuts is some(shortcuts) {
    @visit_changed_records(node, shift, audience, children, shortcuts)
    return
  }

  var offset = node.child_offset(shift, children.start)
  end = node.child_offset(shift, children.end - 1) + node.child(children.end - 1).size
  while @cursor.seek(offset) is some(changed) and changed < end {
    invariant offset >= part.child(children.start).start()
    decreases max(end - offset, 0)

    // A change in padding leads to the field after it, where the visit finds nothing new.
    index = node.first_child_ending_after(shift, changed)
    prove children.start <= index < children.end and changed < part.child(index).end()
    child = node.child(index)
    child_shift = node.child_shift(shift, index)
    @visit(child, child_shift, audience.child(index))
    offset = child.offset + child_shift + child.size
  }
}

// The same for an array of small records. It goes straight to each changed field, unless something
// else about its record needs a look.
fn Walk.visit_changed_records(
  edit self,
  array: Node,
  shift: Size,
  audience: Audience,
  elements: Span,
  shortcuts: Shortcuts,
) {
  spec part = Part(array, shift)
  proved require @scene.has_children(part, elements),
    array.kind is :array(_),
    elements.start < elements.end
  proved require identical(array.children[0].shortcuts, some(shortcuts))

  record = array.children[0]
  base = array.offset + shift
  end = base + elements.end * record.size
  var offset = base + elements.start * record.size, streak: Streak? = none
  prove record.has_own_links()
  loop {
    invariant offset >= base + elements.start * record.size
    invariant if streak is some(current) {
      current.suits(@scene, @subscribers) and current.start <= offset
    }

    decreases max(end - offset, 0)

    if streak is some(current) and offset < current.end {
      offset = current.follow(
        @scene,
        proof_only(@subscribers),
        @before,
        @after,
        offset,
        edit @cursor,
        edit @findings,
      )
    }

    changed = @cursor.seek(offset) else return
    if changed >= end { return }
    index = (changed - base) / record.size
    start = base + index * record.size
    record_shift = start - record.offset
    prove elements.start <= index < elements.end and start <= changed < start + record.size
    prove @scene.has(part.child(index))
    if shortcuts.may_have_new_controls(@before, @after, start)
        or @singles.may_be_at(record, record_shift) {
      @visit(record, record_shift, audience.child(index))
      offset = start + record.size
      continue
    }

    offset = changed + 1
    position = shortcuts.field_at(changed - start) else continue
    field = record.children[position]
    inner = audience.child(index).child(position)
    proof @scene.enter(part.child(index), Span { start: position, end: position + 1 })
    @visit(field, record_shift, inner)
    offset = field.offset + record_shift + field.size

    if field.kind is :scalar(scalar)
        and inner.route.listeners is [listener]
        and inner.singles.is_empty()
        and (streak?.end else 0) <= offset {
      until = min(audience.route.same_until(index), elements.end)
      if until - index >= min_streak {
        prove every k in 0..until - index {
          @scene.has(Part(field, record_shift + k * record.size))
        } by {
          @scene.enter(part.child(index + k), Span { start: position, end: position + 1 })
        }

        streak = Streak(
          @scene,
          record,
          shortcuts,
          field,
          scalar,
          record_shift,
          until - index,
          listener,
          @subscribers,
          @singles,
        )
      }
    }
  }
}

inline fn Walk.has_changed(self, control: Control, shift: Size) -> Bool {
  control.read(@before, shift) != control.read(@after, shift)
}

fn Walk.visit_scalar(edit self, node: Node, scalar: Scalar, shift: Size, audience: Audience) {
  proved require @scene.has(Part(node, shift)), node.kind == :scalar(scalar)

  old_bits = scalar.load(@before, node.offset + shift)
  new_bits = scalar.load(@after, node.offset + shift)
  if not scalar.differs(old_bits, new_bits) { return }

  each_listener(@subscribers, audience.route.listeners, audience.singles, listener => {
    var reported = old_bits
    if @subscribers[listener].filter is some(filter) and not node.is_control {
      reported = filter.baseline.load(scalar, node.offset + shift)
      if not filter.threshold.is_reached(scalar, reported, new_bits) { return }
    }

    @findings.add_number(listener, node, scalar, shift, reported, new_bits)
  })
}

fn Walk.visit_string(edit self, node: Node, shift: Size, audience: Audience) {
  proved require @scene.has(Part(node, shift)), node.kind is :text | :bytes

  if node.active_bytes(@before, shift) != node.active_bytes(@after, shift) {
    @report_whole(:changed, node, shift, audience)
  }
}

fn Walk.report_whole(edit self, kind: EventKind, node: Node, shift: Size, audience: Audience) {
  spec part = Part(node, shift)
  proved require @scene.has(part), part.differs(@before, @after)
  proved require if kind is :replaced {
    node.kind is :union(_)
  } else {
    kind is :changed and node.kind is :text | :bytes
  }

  each_listener(@subscribers, audience.route.listeners, audience.singles, listener => {
    @findings.add_whole(listener, node, shift, kind, :both)
  })
}

// Reports the whole of a part that's active in only one of the blocks.
fn Walk.announce(
  edit self,
  node: Node,
  shift: Size,
  routed: [Size],
  singles: [Single],
  transition: Transition,
) {
  proved require @scene.comes_or_goes(Part(node, shift), transition.kind, transition.presence)

  each_listener(@subscribers, routed, singles, listener => {
    @findings.add_whole(listener, node, shift, transition.kind, transition.presence)
  })
}

// Those who selected something further inside such a part get just that.
fn Walk.announce_inside(edit self, node: Node, shift: Size, route: Route, transition: Transition) {
  spec part = Part(node, shift)
  proved require @scene.children_come_or_go(part, transition.kind, transition.presence)

  if node.children.is_empty() { return }
  active = node.active(if transition.presence is :after { @after } else { @before }, shift)
  var picked = List<Size>()
  @singles.find_children(node, shift, active, edit picked)
  for branch in route.branches {
    invariant picked.all(index => active.start <= index < active.end)

    if not branch.route.is_watched() { continue }
    span = branch.children.intersection(active)
    for index in span.start..span.end { picked.push(index) }
  }

  picked.sort()
  picked.dedup()
  prove picked.all(index => active.start <= index < active.end)
  for index in picked {
    child = node.child(index)
    child_shift = node.child_shift(shift, index)
    prove part.uses_child(@scene.block_with(transition.presence), index)
    prove identical(Part(child, child_shift), part.child(index))
    inner = route.child(index)
    direct = if route.branches.is_empty() { [] } else { inner.direct_listeners[..] }
    @announce(child, child_shift, direct, @singles.at(child, child_shift), transition)
    proof @scene.go_inside(part.child(index), transition.kind, transition.presence)
    @announce_inside(child, child_shift, inner, transition)
  }
}
