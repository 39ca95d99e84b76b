// What a key means in one block: which element has it, and which parts a selector picks by it. None
// of this runs.

part proofs/key_parts

import ./event { Reading }
import ./keys { KeyField }
import ./node { Node, Span }
import ./parts { Part, picks }
import ./path { FieldPath, is_keyed_instance }
import ./selector { Key }

// Whether the field is in the node, with only records around it.
pub spec fn lies_in(field: KeyField, node: Node) -> Bool {
  (node.kind == :scalar(field.scalar) and node.offset == field.offset)
    or (node.kind is :record and any child in node.children { lies_in(field, child) })
}

pub spec fn is_key_of(field: KeyField, array: Node) -> Bool {
  array.kind is :array(_) and lies_in(field, array.children[0])
}

// An array, whose elements are known by a field.
pub spec data Keyed { array: Part, field: KeyField }

pub spec fn Keyed.new(array: Part, field: KeyField) -> Keyed { Keyed { array, field } }

pub spec fn Keyed.key_at(self, block: [u8], index: Int) -> u64 {
  if not 0 <= index < @array.child_count() { return 0 }
  @field.scalar.bits_in(block, @field.offset + @array.child(index).shift)
}

// Whether the element is active, and is the first that has its key.
pub spec fn Keyed.is_first(self, block: [u8], index: Int) -> Bool {
  @array.uses_child(block, index)
    and every earlier in 0..index { @key_at(block, earlier) != @key_at(block, index) }
}

// Whether a selector with this key picks the element. None stands for every key.
pub spec fn Keyed.picks(self, block: [u8], key: u64?, index: Int) -> Bool {
  @is_first(block, index) and (key is none or key == @key_at(block, index))
}

pub spec fn Keyed.has(self, block: [u8], key: u64) -> Bool {
  any index in 0..@array.child_count() {
    @array.uses_child(block, index) and @key_at(block, index) == key
  }
}

// Whether these are the keys of its active elements.
pub spec fn Keyed.has_keys(self, block: [u8], keys: [u64]) -> Bool {
  keys.size == @array.control_in(block)
    and every index, key in keys { key == @key_at(block, index) }
}

// A part, and the key of the element that it's in.
pub spec data Pick { part: Part, key: i128 }

pub spec fn Pick.has_path(self, path: FieldPath) -> Bool {
  is_keyed_instance(path, @part.node.template, @part.shift, @key)
}

// The active parts that the steps and then the key pick, in order.
pub spec fn picked(part: Part, block: [u8], steps: [Span], key: Key) -> [Pick] {
  picked_before(part, block, steps, key, part.child_count())
}

// Those of them that are in the children before `end`.
pub spec fn picked_before(part: Part, block: [u8], steps: [Span], key: Key, end: Int) -> [Pick] {
  decreases (steps.size, max(end, 0))

  if end <= 0 { return [] }
  (last, earlier) = (end - 1, picked_before(part, block, steps, key, end - 1))
  if not takes(part, block, steps, key, last) { return earlier }
  if steps.is_empty() { return earlier + picked_in(part, block, key, last) }
  earlier + picked_before(part.child(last), block, steps[1..], key, part.child(last).child_count())
}

pub spec fn takes(part: Part, block: [u8], steps: [Span], key: Key, index: Int) -> Bool {
  if not steps.is_empty() { return picks(steps, index) and part.uses_child(block, index) }
  Keyed(part, key.field).picks(block, key.bits, index)
}

pub spec fn picked_in(array: Part, block: [u8], key: Key, index: Int) -> [Pick] {
  require 0 <= index < array.child_count()

  number = key.field.scalar.integer(Keyed(array, key.field).key_at(block, index))
  array.child(index).picked(block, key.steps).map(part => Pick { part, key: number })
}

// Whether there's one reading for each of the picks, in order, with its path, its key and its
// value.
pub spec fn are_readings_of(readings: [Reading], all: [Pick], block: [u8]) -> Bool {
  readings.size == all.size and every i, pick in all {
    pick.has_path(readings[i].path) and pick.part.holds(block, readings[i].value)
  }
}
