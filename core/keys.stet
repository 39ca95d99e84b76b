// The keys of an array's elements, which say which element is which wherever it lies.

import ./node { Node, NodeId }
import ./scalar { Scalar }

// An integer field of an array's element. The offset is that of its first instance.
pub data KeyField { id: NodeId, offset: Size, scalar: Scalar }

// Returns none unless the id is that of an integer in the node, with only records around it.
pub fn KeyField.of(node: Node, id: NodeId) -> KeyField? {
  if node.id == id and node.kind is :scalar(scalar) and scalar.encoding is :unsigned | :signed {
    return KeyField { id, offset: node.offset, scalar }
  }

  if node.kind is not :record { return none }
  KeyField.of(try node.children.get(node.children.partition_point(child => child.id <= id) - 1), id)
}

// Returns the key of the element that has this shift.
pub inline fn KeyField.read(self, block: [u8], shift: Size) -> i128 {
  @scalar.integer(@scalar.load(block, @offset + shift))
}

// Returns the position of the first active element that has the key.
pub fn KeyField.find(self, key: i128, array: Node, block: [u8], shift: Size) -> Size? {
  for index in 0..array.active(block, shift).end {
    if @read(block, array.child_shift(shift, index)) == key { return index }
  }

  none
}

// The keys of one array's active elements, in one block.
pub type Roster { pub readonly keys: List<i128>, firsts: Map<i128, Size> }

pub fn Roster.new(field: KeyField, array: Node, block: [u8], shift: Size) -> Roster {
  count = array.active(block, shift).end
  keys = List.filled_by(count, index => field.read(block, array.child_shift(shift, index)))
  var firsts = Map<i128, Size>()
  for index, key in keys { _ = firsts.get_or_insert(key, index) }
  Roster { keys, firsts }
}

// Returns the position of the first element that has the key.
pub inline fn Roster.find(self, key: i128) -> Size? { @firsts.get(key) }

// If several elements have one key, only the first counts.
pub inline fn Roster.counts(self, index: Size) -> Bool { @find(@keys[index]) == index }
