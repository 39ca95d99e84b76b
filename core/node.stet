// A layout that has been checked, in the form that blocks are read by.
//
// One node stands for a part in every element of the arrays around it, so the tree's size doesn't
// depend on their lengths. A *shift* picks one instance: it's how many bytes that instance lies
// after the first.

// Only compile.stet and link.stet make nodes.
part compile, link, proofs/link

import ./layout { Alternative, BitField, Field, Layout, LayoutError, LayoutProblem }
import ./parts { Part, remainder }
import ./path { FieldPath, Step, Stride, Template, spell }
import ./scalar { ByteOrder, Encoding, Scalar, ScalarSize }
import ./shortcuts { Shortcuts }
import ./value { Value }

pub type Kind =
  | scalar(Scalar)
  | text
  | bytes
  | record                   // Its children are its fields, in order of offset.
  | array(capacity: Size)    // Its one child stands for every element.
  | union(tags: List<i128>)  // Its children are its alternatives, one for each tag.

// Nodes are numbered from 0, each before its children.
pub type NodeId = u32

pub type Node {
  pub readonly name: Text,
  pub readonly template: Frozen<Template>,
  pub readonly offset: Size,  // Where the first instance is in the block.
  pub readonly size: Size,
  pub readonly kind: Kind,
  pub readonly children: List<Node>,
  pub readonly index_by_name: Map<Text, Size>,
  pub readonly depth: Size,            // How many parts are around it.
  pub readonly strides: List<Stride>,  // Those of the arrays around it, outermost first.
  // Whether this is a record whose fields all share one word.
  pub readonly has_bit_fields: Bool = false,
  control_name: Text? = none,

  // The rest are filled in by link.stet.
  pub readonly id: NodeId = 0,
  pub readonly control: Control? = none,
  // The controls that can change what's active in a child without changing any of its bytes.
  pub readonly child_controls: List<Control> = [],
  // Where this node's share of its parent's `child_controls` starts.
  pub readonly first_control: Size = 0,
  pub readonly has_counts: Bool = false,  // Whether this is a counted array, or contains one.
  pub readonly is_control: Bool = false,  // Whether this is some other node's count or tag.
  pub readonly shortcuts: Shortcuts? = none,
}
  claim fit_in(@children, @kind, @offset, @size, @has_bit_fields)
  claim are_nested(@children, @kind, @depth, @strides)
  claim @kind is :array(_) or (@kind is :union(_)) == (@control_name is not none)
  claim every _, index in @index_by_name { index < @children.size and @kind is not :array(_) }
  claim can_all_be_active(@kind, @control)

// For each of a union's alternatives, some bits in its tag field choose it.
spec fn can_all_be_active(kind: Kind, control: Control?) -> Bool {
  opaque

  if kind is :union(tags) and control is some(own) {
    every tag in tags { own.scalar.has_bits_for(tag) }
  } else {
    true
  }
}

// Each child lies inside its parent, and only bit fields and alternatives share bytes.
spec fn fit_in(children: [Node], kind: Kind, offset: Int, size: Int, are_bit_fields: Bool) -> Bool {
  if are_bit_fields {
    return kind is :record and every field in children {
      field.kind is :scalar(_) and field.offset == offset and field.size == size
    }
  }

  match kind {
    :scalar(scalar) => size == scalar.size and children.is_empty()
    :text | :bytes => children.is_empty()
    :record => lie_in_order(children) and every field in children {
      offset <= field.offset and field.offset + field.size <= offset + size
    }
    :array(capacity) => children.size == 1
      and children[0].offset == offset
      and children[0].size > 0
      and size == capacity * children[0].size
    :union(tags) => tags.size == children.size
      and every option in children { option.offset == offset and option.size <= size }
  }
}

spec fn are_nested(children: [Node], kind: Kind, depth: Int, strides: [Size]) -> Bool {
  every child in children {
    child.depth == depth + 1
      and child.strides == if kind is :array(_) { strides + [child.size] } else { strides }
  }
}

pub spec fn lie_in_order(fields: [Node]) -> Bool {
  every j in 0..fields.size {
    every i in 0..j { fields[i].offset + fields[i].size <= fields[j].offset }
  }
}

// The count or tag that says which of a node's children are active.
pub data Control {
  scalar: Scalar,
  offset: Size,
  scope_depth: Size,      // The depth of the record where its name was found.
  descent: List<Size>,    // The child to take at each level, from that record to the field.
  is_shared: Bool,        // Whether there's an array between that record and the node.
  strides: List<Stride>,  // Those of the arrays around that record, outermost first.
}

pub spec fn Control.position(self, shift: Int) -> Int {
  @offset + shift - if @is_shared { remainder(@strides, shift) } else { 0 }
}

pub spec fn Control.is_before(self, shift: Int, end: Int) -> Bool {
  0 <= @position(shift) and @position(shift) + @scalar.size <= end
}

pub spec fn Control.value_in(self, block: [u8], shift: Int) -> Int {
  @scalar.integer(@scalar.bits_in(block, @position(shift)))
}

// The shift can be that of any node from the control's record down to the node that it controls.
pub inline fn Control.read(self, block: [u8], shift: Size) -> i128 {
  proved require @is_before(shift, block.size)
  claim result == @value_in(block, shift)

  // A shared control doesn't move with the elements of the arrays that it's outside of.
  var inner_shift = 0
  if @is_shared {
    inner_shift = shift
    for done, stride in @strides {
      invariant remainder(@strides[done..], inner_shift) == remainder(@strides, shift)

      inner_shift %= stride
    }
  }

  @scalar.integer(@scalar.load(block, @offset + shift - inner_shift))
}

// The count of the array at `path` is negative, or more than its capacity.
pub data BadCount { path: Text, count: i128, capacity: Size }

pub BadCount is Shown {
  fn text(self) -> Text { "{@path} has a count of {@count}, but room for {@capacity}" }
}

// The children from `start` up to, but not including, `end`.
pub data Span { start: Size, end: Size }

pub spec fn Span.has_all(self, indexes: [Size]) -> Bool {
  every index in indexes { @start <= index < @end }
}

// If they have nothing in common, the result ends no later than it starts.
pub fn Span.intersection(self, other: Span) -> Span {
  Span { start: max(@start, other.start), end: min(@end, other.end) }
}

// Returns the node in this subtree that has the id.
pub fn Node.descendant(self, id: NodeId) -> read Node {
  proved require @is_linked(), any target: Node { @contains(target) and target.id == id }
  claim result.id == id and result.is_the_one_in(self)

  var node: read Node = self
  while node.id != id {
    invariant node.is_linked() and every target: Node {
      not @contains(target) or target.id != id or node.contains(target)
    }

    index = node.children.partition_point(child => child.id <= id) - 1
    prove every target: Node {
      if @contains(target) and target.id == id {
        index >= 0 and node.children[index].contains(target)
      }
    } by {
      search_finds_child(node, target)
    }

    node = node.children[index]
  }

  prove every target: Node {
    if node.contains(target) and target.id == id { identical(node, target) }
  } by {
    ids_are_in_range(node, target)
  }

  node
}

// Returns the highest id in this subtree.
pub fn Node.last_id(self) -> NodeId {
  claim result == @highest_id()

  if @children.last() is some(child) { child.last_id() } else { @id }
}

pub fn Node.path(self, shift: Size) -> FieldPath { path.instance(@template, shift) }

pub inline fn Node.child(self, index: Size) -> read Node {
  proved require @kind is :array(_) or index < @children.size

  @children[if @kind is :array(_) { 0 } else { index }]
}

pub inline fn Node.child_shift(self, shift: Size, index: Size) -> Size {
  proved require @kind is not :array(_) or shift + index * @children[0].size <= 1 << 56

  if @kind is :array(_) { shift + index * @children[0].size } else { shift }
}

pub inline fn Node.child_end(self, shift: Size, index: Size) -> Size {
  spec part = Part(self, shift)
  proved require index < part.child_count(), part.child(index).end() <= 1 << 56

  @child(index).offset + @child_shift(shift, index) + @child(index).size
}

// Returns the child that holds the byte at `offset`, or the next child if that byte is padding.
pub inline fn Node.first_child_ending_after(self, shift: Size, offset: Int) -> Size {
  spec part = Part(self, shift)
  proved require @kind is :record | :array(_),
    not @has_bit_fields,
    part.start() <= offset <= 1 << 56
  claim every index in 0..part.child_count() {
    (part.child(index).end() <= offset) == (index < result)
  }

  if @kind is :array(_) { return (offset - shift - @offset) / @children[0].size }
  @children.partition_point(child => child.offset + shift + child.size <= offset)
}

// Returns the fields or elements that have a byte in the window. One of no size goes with the byte
// after it, or with its parent's last if there's none.
pub fn Node.children_in(self, shift: Size, window: Span) -> Span {
  spec part = Part(self, shift)
  proved require @kind is :record | :array(_)
  claim every index in 0..part.child_count() {
    every byte in window.start..window.end {
      not part.shares_with(part.child(index), byte) or result.start <= index < result.end
    }
  }

  // Only the first and the last can lie across an edge.
  claim @has_bit_fields
    or every index in result.start + 1..min(result.end, part.child_count()) - 1 {
      window.start <= part.child(index).start() and part.child(index).end() <= window.end
    }

  if @kind is :array(_) {
    first = max(window.start - shift - @offset, 0) / @children[0].size
    return Span { start: first, end: @elements_starting_in(shift, window).end }
  }

  (low, high) = (window.start - shift, window.end - shift)
  Span {
    start: @children.partition_point(
      field => field.offset < low and field.offset + field.size <= low
    ),
    end: @children.partition_point(field => field.offset < high or @offset + @size <= high),
  }
}

// Returns the part of `child_controls` that concerns these children, of which there has to be one.
pub inline fn Node.controls_for(self, children: Span) -> [Control] {
  proved require @has_own_links(), children.start < children.end <= Part(self, 0).child_count()
  claim every control in result { @child_controls.has(control) }
  claim every index in children.start..children.end {
    every control in Part(self, 0).child(index).node.outer_controls() { result.has(control) }
  }

  if @kind is :array(_) { return @child_controls }
  end = @children.get(children.end)?.first_control else @child_controls.size
  @child_controls[@children[children.start].first_control..end]
}

// The result may run past the array's capacity.
pub fn Node.elements_starting_in(self, shift: Size, window: Span) -> Span {
  spec part = Part(self, shift)
  proved require @kind is :array(_)
  claim every index in 0..part.child_count() {
    (window.start <= part.child(index).start() < window.end) == (result.start <= index < result.end)
  }

  start = @offset + shift
  stride = @children[0].size
  Span {
    start: max(window.start - start, 0).ceil_div(stride),
    end: max(window.end - start, 0).ceil_div(stride),
  }
}

// Returns the children that are in use. The block has to have passed `check_own_count`.
pub inline fn Node.active(self, block: [u8], shift: Size) -> Span {
  spec part = Part(self, shift)
  proved require part.is_in(block.size), not part.has_bad_count(block)
  claim result.start <= result.end <= part.child_count()
  claim every index: Int {
    part.uses_child(block, index) == (result.start <= index < result.end)
  }

  match @kind {
    :scalar(_) | :text | :bytes | :record => Span { start: 0, end: @children.size }
    :array(capacity) => {
      count = if @control is some(control) { Size(control.read(block, shift)) } else { capacity }
      Span { start: 0, end: count }
    }
    :union(tags) => match tags.find(@tag(block, shift)) {
      some(index) => Span { start: index, end: index + 1 }
      none => Span { start: 0, end: 0 }
    }
  }
}

pub spec fn Node.active_end_in(self, block: [u8]) -> Int {
  claim @fixed_end() <= result <= @offset + @size

  if @kind is :record and @children.size > 0 {
    return @children[@children.size - 1].active_end_in(block)
  }

  count = Part(self, 0).control_in(block)
  if @kind is :array(capacity) and 0 <= count <= capacity {
    return @offset + count * @children[0].size
  }

  @offset + @size
}

// Returns an offset after which nothing in this part is active. The part can't be inside an array,
// and its counts needn't have been checked.
pub fn Node.active_end(self, block: [u8]) -> Size {
  spec part = Part(self, 0)
  proved require part.is_in(block.size)
  claim result == @active_end_in(block)

  if @kind is :record and @children.last() is some(field) {
    proof parts.child_is_in(part, block.size, @children.size - 1)
    return field.active_end(block)
  }

  if @kind is :array(capacity) and @control is some(control) {
    count = control.read(block, 0)
    if 0 <= count <= capacity { return @offset + Size(count) * @children[0].size }
  }

  @offset + @size
}

pub inline fn Node.tag(self, block: [u8], shift: Size) -> i128 {
  spec part = Part(self, shift)
  proved require part.is_in(block.size), @kind is :union(_)
  claim result == part.control_in(block)

  control = @control else never
  control.read(block, shift)
}

pub fn Node.check_own_count(self, block: [u8], shift: Size) fails BadCount {
  spec part = Part(self, shift)
  proved require part.is_in(block.size)
  claim fails == part.has_bad_count(block)

  if @kind is :array(capacity) and @control is some(control) {
    count = control.read(block, shift)
    if not 0 <= count <= capacity { fail BadCount { path: "{@path(shift)}", count, capacity } }
  }
}

// Checks every active count in this part.
pub fn Node.check_all_counts(self, block: [u8], shift: Size) fails BadCount {
  spec part = Part(self, shift)
  proved require part.is_in(block.size)
  claim succeeds == part.counts_fit(block)

  proof parts.no_counts_fit(part, block)
  if not @has_counts { return }
  @check_own_count(block, shift)
  prove every index in 0..part.child_count() {
    part.child(index).node.has_counts or part.child(index).counts_fit(block)
  }

  if @kind is :array(_) and not @children[0].has_counts { return }
  active = @active(block, shift)
  for index in active.start..active.end {
    proof parts.child_is_in(part, block.size, index)
    child = @child(index)
    if child.has_counts { child.check_all_counts(block, @child_shift(shift, index)) }
  }
}

pub fn Node.active_bytes(self, block: [u8], shift: Size) -> [u8] {
  from block
  proved require Part(self, shift).end() <= block.size
  claim @kind is not (:text | :bytes) or result == Part(self, shift).string_in(block)

  bytes = block[@offset + shift..@offset + shift + @size]
  if @kind is :text { bytes[..bytes.find_or_end(0)] } else { bytes }
}

pub fn Node.decode(self, block: [u8], shift: Size) -> Value {
  spec part = Part(self, shift)
  require @offset + shift + @size <= block.size
  proved require part.is_in(block.size), part.counts_fit(block)
  claim part.holds(block, result)

  match @kind {
    :scalar(scalar) => scalar.decode(scalar.load(block, @offset + shift))
    :text | :bytes => {
      bytes = @active_bytes(block, shift)
      if @kind is :text and bytes.utf8() is some(text) { :string(text) } else { :bytes(bytes) }
    }
    :record => {
      prove every index, field in @children {
        Part(field, shift).is_in(block.size)
          and Part(field, shift).counts_fit(block)
          and identical(Part(field, shift), part.child(index))
      } by {
        // A field has its record's shift.
        prove identical(Part(field, shift), part.child(index))
        parts.child_is_in(part, block.size, index)
      }

      fields = @children.map(field => (field.name, field.decode(block, shift)))

      // The search is slow without this step.
      prove part.holds(block, :record(fields))
      :record(fields)
    }
    :array(_) => :array(@decode_elements(block, shift))
    :union(tags) => {
      tag = @tag(block, shift)
      index = tags.find(tag) else return :unknown_tag(tag)
      :alternative(@children[index].name, @decode_child(block, shift, index))
    }
  }
}

fn Node.decode_elements(self, block: [u8], shift: Size) -> List<Value> {
  spec part = Part(self, shift)
  proved require part.is_in(block.size), part.counts_fit(block), @kind is :array(_)
  claim result.size == part.control_in(block) <= part.child_count()
  claim every index, item in result { part.child(index).holds(block, item) }

  count = @active(block, shift).end
  var items = List<Value>()
  items.reserve_exact(count)
  for index in 0..count {
    invariant items.size == index and every i, item in items { part.child(i).holds(block, item) }

    items.push(@decode_child(block, shift, index))
  }

  items
}

inline fn Node.decode_child(self, block: [u8], shift: Size, index: Size) -> Value {
  spec part = Part(self, shift)
  proved require part.is_in(block.size), part.counts_fit(block), part.uses_child(block, index)
  claim part.child(index).holds(block, result)

  proof parts.child_is_in(part, block.size, index)
  @child(index).decode(block, @child_shift(shift, index))
}
