// Facts about parts, which are mostly proved by induction on the layout.

part of parts

// Blocks that are the same where they're active can stand in for each other.

pub proof fn same_is_mutual(part: Part, a: [u8], b: [u8]) {
  decreases part.height()
  require part.is_same(a, b)
  claim part.is_same(b, a)

  prove every index in 0..part.child_count() {
    if part.uses_child(b, index) { part.child(index).is_same(b, a) }
  } by {
    same_is_mutual(part.child(index), a, b)
  }
}

pub proof fn same_holds(part: Part, a: [u8], b: [u8], value: Value) {
  decreases part.height()
  require part.is_same(a, b), part.holds(a, value)
  claim part.holds(b, value)

  if value is :record(fields) {
    prove every index, field in fields { part.child(index).holds(b, field.1) } by {
      same_holds(part.child(index), a, b, field.1)
    }
  }

  if value is :array(items) {
    prove every index, item in items { part.child(index).holds(b, item) } by {
      same_holds(part.child(index), a, b, item)
    }
  }

  if value is :alternative(_, contents) {
    prove every index in 0..part.child_count() {
      if part.uses_child(a, index) { part.child(index).holds(b, contents) }
    } by {
      same_holds(part.child(index), a, b, contents)
    }
  }
}

pub proof fn same_keeps(part: Part, a: [u8], b: [u8], other: [u8], target: Part) {
  decreases part.height()
  require part.is_same(a, b), part.keeps(a, other, target)
  claim part.keeps(b, other, target) and part.uses(b, target) and target.is_same(a, b)

  prove every index in 0..part.child_count() {
    if part.uses_child(a, index)
        and part.uses_child(other, index)
        and part.child(index).keeps(a, other, target) {
      part.keeps(b, other, target) and part.uses(b, target) and target.is_same(a, b)
    }
  } by {
    same_keeps(part.child(index), a, b, other, target)
  }
}

pub proof fn keeps_child(root: Part, a: [u8], b: [u8], part: Part, index: Int) {
  decreases root.height()
  require root.keeps(a, b, part), part.uses_child(a, index), part.uses_child(b, index)
  claim root.keeps(a, b, part.child(index))

  prove every i in 0..root.child_count() {
    if root.uses_child(a, i) and root.uses_child(b, i) and root.child(i).keeps(a, b, part) {
      root.child(i).keeps(a, b, part.child(index))
    }
  } by {
    keeps_child(root.child(i), a, b, part, index)
  }
}

pub proof fn no_counts_fit(part: Part, block: [u8]) {
  decreases part.height()
  require part.node.is_linked()
  claim part.node.has_counts or part.counts_fit(block)

  prove every index in 0..part.child_count() {
    part.node.has_counts or part.child(index).counts_fit(block)
  } by {
    no_counts_fit(part.child(index), block)
  }
}

pub proof fn same_counts_fit(part: Part, a: [u8], b: [u8]) {
  decreases part.height()
  require part.is_same(a, b), part.counts_fit(a)
  claim part.counts_fit(b)

  prove every index in 0..part.child_count() {
    if part.uses_child(b, index) { part.child(index).counts_fit(b) }
  } by {
    same_counts_fit(part.child(index), a, b)
  }
}

pub proof fn kept_counts_fit(root: Part, a: [u8], b: [u8], part: Part) {
  decreases root.height()
  require root.keeps(a, b, part), root.counts_fit(a), root.counts_fit(b)
  claim part.counts_fit(a) and part.counts_fit(b)

  prove every index in 0..root.child_count() {
    if root.uses_child(a, index)
        and root.uses_child(b, index)
        and root.child(index).keeps(a, b, part) {
      part.counts_fit(a) and part.counts_fit(b)
    }
  } by {
    kept_counts_fit(root.child(index), a, b, part)
  }
}

// Where a part and its controls are.

// What's left of a shift once the indexes of these arrays are taken out.
pub spec fn remainder(strides: [Size], shift: Int) -> Int {
  if strides.size == 0 or strides[0] == 0 {
    shift
  } else {
    remainder(strides[1..], shift % strides[0])
  }
}

// The shift is that of an element, of each of the arrays, that has room for this many bytes.
spec fn has_room(strides: [Size], shift: Int, size: Int) -> Bool {
  if strides.size == 0 { return shift == 0 }
  strides[0] > 0
    and shift >= 0
    and shift % strides[0] + size <= strides[0]
    and has_room(strides[1..], shift % strides[0], size)
}

proof fn remainder_moves(strides: [Size], outer: [Size], shift: Int, size: Int, distance: Int) {
  require has_room(strides, shift, size), outer.is_prefix_of(strides), 0 <= distance < size
  claim remainder(outer, shift + distance) == remainder(outer, shift) + distance

  if outer.size > 0 {
    remainder_moves(strides[1..], outer[1..], shift % strides[0], size, distance)
  }
}

proof fn room_for_less(strides: [Size], shift: Int, size: Int, less: Int) {
  require has_room(strides, shift, size), less <= size
  claim has_room(strides, shift, less) and remainder(strides, shift) == 0

  if strides.size > 0 { room_for_less(strides[1..], shift % strides[0], size, less) }
}

proof fn room_for_element(strides: [Size], shift: Int, size: Int, stride: Size, index: Int) {
  require has_room(strides, shift, size), stride > 0, index >= 0, index * stride + stride <= size
  claim has_room(strides + [stride], shift + index * stride, stride)

  if strides.size > 0 {
    room_for_element(strides[1..], shift % strides[0], size, stride, index)
  }
}

// The part and its controls are in a block of this size.
pub spec fn Part.is_in(self, size: Int) -> Bool {
  @node.is_linked()
    and @shift >= 0
    and @end() <= size
    and has_room(@node.strides, @shift, @node.size)
    and every control in @node.outer_controls() { control.is_before(@shift, size) }
}

// A control in the part's list is its own, and lies inside it, or is one of its outer ones.
pub proof fn control_is_placed(part: Part, size: Int, control: Control) {
  require part.is_in(size), part.node.child_controls.has(control)
  claim control.is_before(part.shift, size)
  claim if control.scope_depth < part.node.depth {
    part.node.outer_controls().has(control)
  } else {
    control.position(part.shift) == control.offset + part.shift and control.lies_in(part.node)
  }

  room_for_less(part.node.strides, part.shift, part.node.size, 0)
}

pub proof fn child_is_in(part: Part, size: Int, index: Int) {
  require part.is_in(size), 0 <= index < part.child_count()

  spec child = part.child(index)
  claim child.is_in(size) and part.start() <= child.start() and child.end() <= part.end()
  claim every control in child.node.outer_controls() {
    part.node.child_controls.has(control)
      and control.position(child.shift) == control.position(part.shift)
  }

  spec node = part.node
  if node.kind is :array(capacity) {
    room_for_element(node.strides, part.shift, node.size, child.node.size, index)
  } else {
    room_for_less(node.strides, part.shift, node.size, child.node.size)
  }

  prove every control in child.node.outer_controls() {
    node.child_controls.has(control)
      and control.position(child.shift) == control.position(part.shift)
      and control.is_before(part.shift, size)
  } by {
    node.shares_out(if node.kind is :array(_) { 0 } else { index }, control)
    if node.kind is :array(_) {
      remainder_moves(node.strides, control.strides, part.shift, node.size, index * child.node.size)
    }
  }
}

// All that's active in the part lies before `end`, though the part may go on after it.
pub spec fn Part.ends_by(self, block: [u8], end: Int) -> Bool {
  @end() <= end or (@shift == 0 and @node.strides.is_empty() and @node.active_end_in(block) <= end)
}

pub proof fn child_ends_by(part: Part, block: [u8], end: Int, index: Int) {
  require part.is_in(block.size), part.ends_by(block, end), part.uses_child(block, index)
  claim part.child(index).ends_by(block, end)
}

pub spec fn are_equal(a: [u8], b: [u8], start: Int, end: Int) -> Bool {
  every at in start..end { a.get(at) == b.get(at) }
}

pub spec fn Part.has_same(self, controls: [Control], a: [u8], b: [u8]) -> Bool {
  every control in controls { control.value_in(a, @shift) == control.value_in(b, @shift) }
}

// This is why only the changed bytes and the changed controls need a look, and only up to `end`.
pub proof fn equal_bytes_are_same(part: Part, a: [u8], b: [u8], end: Int) {
  decreases part.height()
  require a.size == b.size, part.is_in(a.size), part.ends_by(a, end)
  require are_equal(a, b, part.start(), min(part.end(), end))
  require part.has_same(part.node.outer_controls(), a, b)
  claim part.is_same(a, b)

  if part.node.kind is :scalar(scalar) { scalar.depends_on_its_word(a, b, part.start()) }

  prove every control in part.node.child_controls {
    control.value_in(a, part.shift) == control.value_in(b, part.shift)
  } by {
    control_is_placed(part, a.size, control)
    if control.scope_depth >= part.node.depth {
      control.scalar.depends_on_its_word(a, b, control.position(part.shift))
    }
  }

  prove every index in 0..part.child_count() {
    if part.uses_child(a, index) { part.child(index).is_same(a, b) }
  } by {
    child_is_in(part, a.size, index)
    equal_bytes_are_same(part.child(index), a, b, end)
  }
}

// Where the children before this one end.
pub spec fn Part.edge(self, index: Int) -> Int {
  last = min(index, @child_count()) - 1
  if last < 0 { @start() } else { @child(last).end() }
}

pub proof fn edges_rise(part: Part, i: Int, j: Int) {
  require part.node.kind is :record | :array(_), i <= j
  claim part.start() <= part.edge(i) <= part.edge(j) <= part.end()
  claim if 0 <= j < part.child_count() and not part.node.has_bit_fields {
    part.edge(j) <= part.child(j).start()
  }
}

// Whether this byte goes with the child. One of no size has the byte after it, or its parent's
// last.
pub spec fn Part.shares_with(self, child: Part, byte: Int) -> Bool {
  if child.node.size > 0 { return child.start() <= byte < child.end() }
  byte == child.start() or (child.start() == @end() and byte == @end() - 1)
}

// Selections

pub spec fn node_after(node: Node, steps: [Span]) -> Node {
  [step, ..] = steps else return node
  child = node.children.get(if node.kind is :array(_) { 0 } else { step.start }) else return node
  node_after(child, steps[1..])
}

pub proof fn one_more_step(node: Node, steps: [Span], step: Span) {
  require are_steps_of(node, steps), are_steps_of(node_after(node, steps), [step])
  claim are_steps_of(node, steps + [step])
  claim identical(node_after(node, steps + [step]), node_after(node_after(node, steps), [step]))

  if steps is [first, ..] {
    one_more_step(
      node.children[if node.kind is :array(_) { 0 } else { first.start }],
      steps[1..],
      step,
    )
    prove (steps + [step])[1..] == steps[1..] + [step]
  }
}

pub proof fn selects_child(root: Part, steps: [Span], part: Part, index: Int) {
  decreases root.height()
  require root.selects(steps, part), 0 <= index < part.child_count()
  claim root.selects(steps, part.child(index))

  prove every i in 0..root.child_count() {
    if root.child(i).selects(steps_from(steps, 1), part) {
      root.child(i).selects(steps_from(steps, 1), part.child(index))
    }
  } by {
    selects_child(root.child(i), steps_from(steps, 1), part, index)
  }
}

pub proof fn selected_is_in(root: Part, size: Int, steps: [Span], part: Part) {
  decreases root.height()
  require root.is_in(size), root.selects(steps, part)
  claim part.is_in(size)
    and root.start() <= part.start()
    and part.end() <= root.end()
    and root.node.contains(part.node)

  prove every i in 0..root.child_count() {
    if root.child(i).selects(steps_from(steps, 1), part) {
      part.is_in(size)
        and root.start() <= part.start()
        and part.end() <= root.end()
        and root.node.contains(part.node)
    }
  } by {
    child_is_in(root, size, i)
    selected_is_in(root.child(i), size, steps_from(steps, 1), part)
  }
}

// Children that aren't picked, or aren't active, add nothing to what's picked.
pub proof fn none_picked(part: Part, block: [u8], steps: [Span], start: Int, end: Int) {
  decreases max(end - start, 0)
  require start <= end
  require every index in start..end { not picks(steps, index) or not part.uses_child(block, index) }
  claim identical(part.picked_before(block, steps, end), part.picked_before(block, steps, start))

  if start < end { none_picked(part, block, steps, start, end - 1) }
}

pub proof fn same_picked(part: Part, a: [u8], b: [u8], steps: [Span], end: Int) {
  decreases (steps.size, max(end, 0))
  require part.is_same(a, b)
  claim identical(part.picked_before(a, steps, end), part.picked_before(b, steps, end))

  if end > 0 and not steps.is_empty() {
    same_picked(part, a, b, steps, end - 1)
    if part.uses_child(a, end - 1) {
      spec child = part.child(end - 1)
      same_picked(child, a, b, steps[1..], child.child_count())
    }
  }
}

pub proof fn picked_are_same(part: Part, a: [u8], b: [u8], steps: [Span], end: Int) {
  decreases (steps.size, max(end, 0))
  require part.is_same(a, b)
  claim every inner in part.picked_before(a, steps, end) { inner.is_same(a, b) }

  if end > 0 and not steps.is_empty() {
    picked_are_same(part, a, b, steps, end - 1)
    if part.uses_child(a, end - 1) {
      spec child = part.child(end - 1)
      picked_are_same(child, a, b, steps[1..], child.child_count())
    }
  }
}

pub proof fn same_readings(readings: [Reading], root: Part, a: [u8], b: [u8], steps: [Span]) {
  require root.is_same(a, b), are_readings_of(readings, root.picked(a, steps), a)
  claim are_readings_of(readings, root.picked(b, steps), b)

  same_picked(root, a, b, steps, root.child_count())
  picked_are_same(root, a, b, steps, root.child_count())
  prove every i, part in root.picked(a, steps) { part.holds(b, readings[i].value) } by {
    same_holds(part, a, b, readings[i].value)
  }
}

// No proof needs this. It checks the spec: whatever is picked is active, so no reading is of
// inactive storage.
pub proof fn picked_are_active(part: Part, block: [u8], steps: [Span]) {
  claim every inner in part.picked(block, steps) { part.uses(block, inner) }

  picked_before_are_active(part, block, steps, part.child_count())
}

proof fn picked_before_are_active(part: Part, block: [u8], steps: [Span], end: Int) {
  decreases (steps.size, max(end, 0))
  claim every inner in part.picked_before(block, steps, end) { part.uses(block, inner) }

  if end > 0 and not steps.is_empty() {
    picked_before_are_active(part, block, steps, end - 1)
    if part.uses_child(block, end - 1) {
      spec child = part.child(end - 1)
      picked_before_are_active(child, block, steps[1..], child.child_count())
    }
  }
}

pub proof fn same_shows(part: Part, a: [u8], b: [u8], steps: [Span], target: Part) {
  decreases part.height()
  require part.is_same(a, b), part.shows(a, steps, target)
  claim part.shows(b, steps, target) and target.bits_in(a) == target.bits_in(b)

  prove every index in 0..part.child_count() {
    if part.uses_child(a, index) and part.child(index).shows(a, steps_from(steps, 1), target) {
      part.child(index).shows(b, steps_from(steps, 1), target)
        and target.bits_in(a) == target.bits_in(b)
    }
  } by {
    same_shows(part.child(index), a, b, steps_from(steps, 1), target)
  }
}

pub proof fn shown_is_selected(part: Part, block: [u8], steps: [Span], target: Part) {
  decreases part.height()
  require part.shows(block, steps, target)
  claim part.selects(steps, target)

  prove every index in 0..part.child_count() {
    if part.child(index).shows(block, steps_from(steps, 1), target) {
      part.child(index).selects(steps_from(steps, 1), target)
    }
  } by {
    shown_is_selected(part.child(index), block, steps_from(steps, 1), target)
  }
}
