// Reads the parts that a selector picks from a block.

import ./event { Reading }
import ./key_parts { Keyed, Pick, none_taken, picked_before }
import ./node { Node, Span }
import ./parts { Part, are_readings_of }
import ./path { with_key }
import ./selector { Key }

// Returns a reading for each active part that the steps pick, in order.
pub fn read(root: Node, steps: [Span], block: [u8]) -> List<Reading> {
  spec whole = Part(root, 0)
  proved require whole.is_in(block.size), whole.counts_fit(block)
  claim are_readings_of(result, whole.picked(block, steps), block)

  var readings = List<Reading>()
  collect(root, 0, steps, block, edit readings)
  readings
}

// The same for those that the steps and then the key pick.
pub fn read_by_key(root: Node, steps: [Span], key: Key, block: [u8]) -> List<Reading> {
  spec whole = Part(root, 0)
  proved require whole.is_in(block.size), whole.counts_fit(block), key.suits(root, steps)
  claim key_parts.are_readings_of(result, key_parts.picked(whole, block, steps, key), block)

  var readings = List<Reading>()
  collect_by_key(root, 0, steps, key, block, edit readings)
  readings
}

spec fn extends(readings: [Reading], earlier: [Reading]) -> Bool {
  earlier.size <= readings.size and identical(readings[..earlier.size], earlier)
}

// Whether the readings are the earlier ones, and then those of these parts.
spec fn adds(readings: [Reading], earlier: [Reading], added: [Part], block: [u8]) -> Bool {
  extends(readings, earlier) and are_readings_of(readings[earlier.size..], added, block)
}

spec fn adds_by_key(readings: [Reading], earlier: [Reading], added: [Pick], block: [u8]) -> Bool {
  extends(readings, earlier) and key_parts.are_readings_of(readings[earlier.size..], added, block)
}

fn collect(node: Node, shift: Size, steps: [Span], block: [u8], edit readings: List<Reading>) {
  spec part = Part(node, shift)
  proved require part.is_in(block.size), part.counts_fit(block)
  claim adds(readings, old readings, part.picked(block, steps), block)

  [step, ..] = steps else {
    readings.push(Reading { path: node.path(shift), value: node.decode(block, shift) })
    return
  }

  picked = step.intersection(node.active(block, shift))
  proof parts.none_picked(part, block, steps, 0, picked.start)
  for index in picked.start..picked.end {
    invariant adds(readings, old readings, part.picked_before(block, steps, index), block)

    proof parts.child_is_in(part, block.size, index)
    collect(node.child(index), node.child_shift(shift, index), steps[1..], block, edit readings)
  }

  spec end = if picked.start < picked.end { picked.end } else { 0 }
  proof parts.none_picked(part, block, steps, end, part.child_count())
}

fn collect_by_key(
  node: Node,
  shift: Size,
  steps: [Span],
  key: Key,
  block: [u8],
  edit readings: List<Reading>,
) {
  spec part = Part(node, shift)
  proved require part.is_in(block.size), part.counts_fit(block), key.suits(node, steps)
  claim adds_by_key(readings, old readings, key_parts.picked(part, block, steps, key), block)

  [step, ..] = steps else {
    collect_elements(node, shift, key, block, edit readings)
    return
  }

  picked = step.intersection(node.active(block, shift))
  proof none_taken(part, block, steps, key, 0, picked.start)
  for index in picked.start..picked.end {
    invariant adds_by_key(
      readings,
      old readings,
      picked_before(part, block, steps, key, index),
      block,
    )

    proof parts.child_is_in(part, block.size, index)
    child_shift = node.child_shift(shift, index)
    collect_by_key(node.child(index), child_shift, steps[1..], key, block, edit readings)
  }

  spec end = if picked.start < picked.end { picked.end } else { 0 }
  proof none_taken(part, block, steps, key, end, part.child_count())
}

fn collect_elements(array: Node, shift: Size, key: Key, block: [u8], edit readings: List<Reading>) {
  spec part = Part(array, shift)
  proved require Keyed(part, key.field).is_in(block)
  claim adds_by_key(readings, old readings, key_parts.picked(part, block, [], key), block)

  picked = key.field.pick(key.bits, array, block, shift)
  proof none_taken(part, block, [], key, 0, picked.span.start)
  for index in picked.span.start..picked.span.end {
    invariant adds_by_key(readings, old readings, picked_before(part, block, [], key, index), block)

    if picked.has(index) {
      collect_element(array, shift, index, key, block, edit readings)
    }
  }

  proof none_taken(part, block, [], key, picked.span.end, part.child_count())
}

fn collect_element(
  array: Node,
  shift: Size,
  index: Size,
  key: Key,
  block: [u8],
  edit readings: List<Reading>,
) {
  spec part = Part(array, shift)
  proved require Keyed(part, key.field).is_in(block), part.uses_child(block, index)
  claim adds_by_key(readings, old readings, key_parts.picked_in(part, block, key, index), block)

  proof parts.child_is_in(part, block.size, index)
  own = key.in_path(array.depth, key.field.read(array, block, shift, index))
  first = readings.size
  collect(array.child(index), array.child_shift(shift, index), key.steps, block, edit readings)
  for edit reading in readings[first..] { reading.path = with_key(reading.path, own) }
}
