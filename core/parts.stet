// What a block means under a layout: which parts are active, and what they hold. None of this runs.
// It's what the claims are stated in, so it's plain, and knows nothing of lines or windows.

part proofs/parts

import ./event { Reading }
import ./node { Control, Node, Span }
import ./path { FieldPath, is_instance }
import ./value { Value }

// One instance of a node.
pub spec data Part { node: Node, shift: Int }

pub spec fn Part.new(node: Node, shift: Int) -> Part { Part { node, shift } }
pub spec fn Part.start(self) -> Int { @node.offset + @shift }
pub spec fn Part.end(self) -> Int { @start() + @node.size }

pub spec fn Part.has_path(self, path: FieldPath) -> Bool {
  is_instance(path, @node.template, @shift)
}

pub spec fn Part.overlaps(self, offset: Int, size: Int) -> Bool {
  @start() < offset + size and offset < @end()
}

pub spec fn Part.child_count(self) -> Int {
  if @node.kind is :array(capacity) { capacity } else { @node.children.size }
}

pub spec fn Part.child(self, index: Int) -> Part {
  require 0 <= index < @child_count()

  if @node.kind is not :array(_) { return Part(@node.children[index], @shift) }
  Part(@node.children[0], @shift + index * @node.children[0].size)
}

pub spec fn Part.height(self) -> Int { height_of(@node) }

spec fn height_of(node: Node) -> Int {
  claim result > 0 and every child in node.children { height_of(child) < result }

  1 + node.children.sum(child => height_of(child))
}

// An array's count or a union's tag.
pub spec fn Part.control_in(self, block: [u8]) -> Int {
  if @node.control is some(control) { control.value_in(block, @shift) } else { @child_count() }
}

pub spec fn Part.has_bad_count(self, block: [u8]) -> Bool {
  @node.kind is :array(capacity) and not 0 <= @control_in(block) <= capacity
}

pub spec fn Part.uses_child(self, block: [u8], index: Int) -> Bool {
  0 <= index < @child_count() and match @node.kind {
    :array(capacity) => index < @control_in(block) <= capacity
    :union(tags) => tags.find_where(tag => tag == @control_in(block)) == index
    else => true
  }
}

pub spec fn Part.bits_in(self, block: [u8]) -> u64 {
  if @node.kind is :scalar(scalar) { scalar.bits_in(block, @start()) } else { 0 }
}

// The active bytes of a text, or all of a field of raw bytes.
pub spec fn Part.string_in(self, block: [u8]) -> [u8] {
  if @node.kind is not (:text | :bytes) or not 0 <= @start() <= @end() <= block.size { return [] }
  bytes = block[@start()..@end()]
  if @node.kind is :text {
    bytes[..bytes.find_where(byte => byte == 0) else bytes.size]
  } else {
    bytes
  }
}

// Whether the part itself differs, leaving aside its children.
pub spec fn Part.differs(self, a: [u8], b: [u8]) -> Bool {
  @bits_in(a) != @bits_in(b) or @string_in(a) != @string_in(b) or @control_in(a) != @control_in(b)
}

// Whether the blocks differ here only in padding and inactive storage, if at all.
pub spec fn Part.is_same(self, a: [u8], b: [u8]) -> Bool {
  decreases @height()

  not @differs(a, b) and every index in 0..@child_count() {
    not @uses_child(a, index) or @child(index).is_same(a, b)
  }
}

// Whether the target is this part, or one inside it that's active in both blocks.
pub spec fn Part.keeps(self, a: [u8], b: [u8], target: Part) -> Bool {
  decreases @height()

  identical(self, target) or any index in 0..@child_count() {
    @uses_child(a, index) and @uses_child(b, index) and @child(index).keeps(a, b, target)
  }
}

pub spec fn Part.uses(self, block: [u8], target: Part) -> Bool { @keeps(block, block, target) }

// Whether every active count in this part fits its array.
pub spec fn Part.counts_fit(self, block: [u8]) -> Bool {
  decreases @height()

  not @has_bad_count(block) and every index in 0..@child_count() {
    not @uses_child(block, index) or @child(index).counts_fit(block)
  }
}

// Whether this is the part's value in the block.
pub spec fn Part.holds(self, block: [u8], value: Value) -> Bool {
  decreases @height()

  match @node.kind {
    :scalar(scalar) => identical(value, scalar.decode(@bits_in(block)))
    :text | :bytes => match value {
      :string(text) => @node.kind is :text and text.bytes == @string_in(block)
      :bytes(bytes) => bytes == @string_in(block) and (@node.kind is :bytes or bytes.utf8() is none)
      else => false
    }
    :record => value is :record(fields)
      and fields.size == @child_count()
      and every index, field in fields {
        field.0 == @child(index).node.name and @child(index).holds(block, field.1)
      }
    :array(capacity) => value is :array(items)
      and items.size == @control_in(block) <= capacity
      and every index, item in items { @child(index).holds(block, item) }
    :union(tags) => match tags.find_where(tag => tag == @control_in(block)) {
      some(index) => value is :alternative(name, contents)
        and name == @child(index).node.name
        and @child(index).holds(block, contents)
      none => value is :unknown_tag(tag) and tag == @control_in(block)
    }
  }
}

// Selections. A selector comes down to a span of children at each level, from the root down.

pub spec fn picks(steps: [Span], index: Int) -> Bool {
  steps.is_empty() or steps[0].start <= index < steps[0].end
}

pub spec fn steps_from(steps: [Span], depth: Int) -> [Span] {
  steps[max(min(depth, steps.size), 0)..]
}

// Whether the steps pick the target, or a part around it.
pub spec fn Part.selects(self, steps: [Span], target: Part) -> Bool {
  decreases @height()

  (steps.is_empty() and identical(self, target)) or any index in 0..@child_count() {
    picks(steps, index) and @child(index).selects(steps_from(steps, 1), target)
  }
}

// Whether they do, and the target is active.
pub spec fn Part.shows(self, block: [u8], steps: [Span], target: Part) -> Bool {
  decreases @height()

  (steps.is_empty() and identical(self, target)) or any index in 0..@child_count() {
    picks(steps, index)
      and @uses_child(block, index)
      and @child(index).shows(block, steps_from(steps, 1), target)
  }
}

// Whether each step has children that the layout has.
pub spec fn are_steps_of(node: Node, steps: [Span]) -> Bool {
  [step, ..] = steps else return true
  if node.kind is :array(capacity) {
    return step.start <= step.end <= capacity and are_steps_of(node.children[0], steps[1..])
  }

  step.end == step.start + 1
    and step.start < node.children.size
    and are_steps_of(node.children[step.start], steps[1..])
}

// The active parts that the steps pick, in order.
pub spec fn Part.picked(self, block: [u8], steps: [Span]) -> [Part] {
  decreases (steps.size, @child_count() + 1)

  if steps.is_empty() { [self] } else { @picked_before(block, steps, @child_count()) }
}

// Those of them that are in the children before `end`.
pub spec fn Part.picked_before(self, block: [u8], steps: [Span], end: Int) -> [Part] {
  decreases (steps.size, max(end, 0))

  if end <= 0 or steps.is_empty() { return [] }
  (last, earlier) = (end - 1, @picked_before(block, steps, end - 1))
  if not picks(steps, last) or not @uses_child(block, last) { return earlier }
  earlier + @child(last).picked(block, steps[1..])
}

// Whether there's one reading for each of the parts, in order, with its path and its value.
pub spec fn are_readings_of(readings: [Reading], all: [Part], block: [u8]) -> Bool {
  readings.size == all.size and every i, part in all {
    part.has_path(readings[i].path) and part.holds(block, readings[i].value)
  }
}
