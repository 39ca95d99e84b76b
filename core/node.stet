// A layout that has been checked, in the form that blocks are read by.
//
// One node stands for a part in every element of the arrays around it, so the tree's size doesn't
// depend on their lengths. A *shift* picks one instance: it's how many bytes that instance lies
// after the first.

import ./path { FieldPath, Step }
import ./scalar { Scalar }
import ./value { Value }

pub type Kind =
  | scalar(Scalar)
  | record                 // Its children are its fields, in order of offset.
  | array(capacity: Size)  // Its one child stands for every element.

pub data Node {
  name: Text,
  template: Frozen<List<Step>>,
  offset: Size,  // Where the first instance is in the block.
  size: Size,
  kind: Kind,
  children: List<Node> = [],
  index_by_name: Map<Text, Size> = Map(),
}

// The children from `start` up to, but not including, `end`.
pub data Span { start: Size, end: Size }

// If they have nothing in common, the result ends no later than it starts.
pub fn Span.intersection(self, other: Span) -> Span {
  Span { start: max(@start, other.start), end: min(@end, other.end) }
}

pub fn Node.path(self, shift: Size) -> FieldPath { path.instance(@template, shift) }

pub inline fn Node.child(self, index: Size) -> read Node {
  @children[if @kind is :array(_) { 0 } else { index }]
}

pub inline fn Node.child_shift(self, shift: Size, index: Size) -> Size {
  if @kind is :array(_) { shift + index * @children[0].size } else { shift }
}

// Returns the child that holds the byte at `offset`, or the next child if that byte is padding.
pub inline fn Node.first_child_ending_after(self, shift: Size, offset: Int) -> Size {
  if @kind is :array(_) { return (offset - shift - @offset) / @children[0].size }
  @children.partition_point(child => child.offset + shift + child.size <= offset)
}

// Returns the children that are in use.
pub fn Node.active(self) -> Span {
  match @kind {
    :scalar(_) | :record => Span { start: 0, end: @children.size }
    :array(capacity) => Span { start: 0, end: capacity }
  }
}

pub fn Node.decode(self, block: [u8], shift: Size) -> Value {
  match @kind {
    :scalar(scalar) => scalar.decode(scalar.load(block, @offset + shift))
    :record => :record(@children.map(field => (field.name, field.decode(block, shift))))
    :array(_) => {
      count = @active().end
      :array(List.filled_by(count, i => @child(i).decode(block, @child_shift(shift, i))))
    }
  }
}
