// Reads a selector, which is a path that may have ranges in it, such as "tanks[2..5].level", and
// one key, such as "jobs[id=42].level".

import scan
import ./key_parts { Keyed, is_key_of, none_taken, picked_before }
import ./keys { KeyField, Roster }
import ./node { Node, Span, separators }
import ./parts { Part, are_steps_of }
import ./path { FieldPath, PathKey, with_key }
import ./value { Value }

pub table SelectorProblem | description: Str {
  malformed               | "isn't written as in a.b[2].c[0..4]"
  unknown_name            | "has a name that isn't in the layout at that place"
  not_an_array            | "indexes something that isn't an array"
  out_of_range            | "has an index or a range that doesn't fit its array"
  bad_key                 | "has a key that isn't an integer field of the element, or that's inside an array or a union"
  key_out_of_range        | "has a number that its key field can't hold"
  second_key              | "has a second key, but only one index can be a key"
}

pub data SelectorError { selector: Text, problem: SelectorProblem }

pub SelectorError is Shown {
  fn text(self) -> Text { "\"{@selector}\" {@problem.description}" }
}

// The steps are the children that it picks at each level, from the root down. If it has a key, they
// end at that key's array.
pub data Selector { steps: List<Span>, key: Key? }

pub data Key {
  name: Frozen<Text>,
  field: KeyField,
  bits: u64?,         // None stands for every key.
  steps: List<Span>,  // From the element down.
}

// Whether the steps lead from the node to an array that has the key's field.
pub spec fn Key.suits(self, node: Node, steps: [Span]) -> Bool {
  are_steps_of(node, steps) and is_key_of(@field, parts.node_after(node, steps))
}

pub fn Key.in_path(self, depth: Size, bits: u64) -> PathKey {
  PathKey { depth, name: @name, number: @field.scalar.integer(bits) }
}

pub data Reading { path: FieldPath, value: Value }

// Whether the reading has the path and the value of an active part of the block.
pub spec fn is_true_reading(reading: Reading, root: Part, block: [u8]) -> Bool {
  any part: Part {
    root.uses(block, part) and part.has_path(reading.path) and part.holds(block, reading.value)
  }
}

// Whether there's one reading for each of the parts, in their order.
pub spec fn are_readings_of(readings: [Reading], picked: [Part]) -> Bool {
  readings.size == picked.size and every i, part in picked { part.has_path(readings[i].path) }
}

spec fn have_values_of(readings: [Reading], picked: [Part], block: [u8]) -> Bool {
  readings.size == picked.size and every i, part in picked { part.holds(block, readings[i].value) }
}

pub fn resolve(root: Node, selector: Str) -> Selector fails SelectorError {
  claim if succeeds { are_steps_of(root, result.steps) }
  claim if succeeds and result.key is some(key) { key.suits(root, result.steps) }

  parse(root, selector) catch problem { fail SelectorError { selector, problem } }
}

fn parse(root: Node, selector: Str) -> Selector fails SelectorProblem {
  claim if succeeds { are_steps_of(root, result.steps) }
  claim if succeeds and result.key is some(key) { key.suits(root, result.steps) }

  var input = scan.new(selector)
  (steps, array) = parse_steps(edit input, root)
  text = eat_key(edit input) else return Selector { steps, key: none }
  if array.kind is not :array(_) { fail :not_an_array }

  (name, digits) = text.cut_last('=')
  field = parse_key_field(name, array.child(0))
  bits = if digits == "*" { none } else { parse_key_number(digits else "", field) }
  (inner_steps, _) = parse_steps(edit input, array.child(0))
  if not input.is_at_end() { fail :second_key }
  Selector { steps, key: Key { name: Frozen.of(copy name), field, bits, steps: inner_steps } }
}

// Reads up to the end or a key, and returns the steps and the node that they lead to.
fn parse_steps(edit input: scan.Scanner, root: Node) -> (List<Span>, read Node)
    fails SelectorProblem {
  from root
  claim if succeeds {
    are_steps_of(root, result.0) and identical(result.1, parts.node_after(root, result.0))
  }

  var steps = List<Span>()
  var parent: read Node = root
  while not input.is_at_end() and not is_at_key(input) {
    invariant are_steps_of(root, steps) and identical(parent, parts.node_after(root, steps))

    step = if input.eat("[") {
      parse_elements(edit input, parent)
    } else {
      if input.offset() > 0 and not input.eat(".") { fail :malformed }
      parse_member(edit input, parent)
    }

    proof parts.one_more_step(root, steps, step)
    steps.push(step)
    parent = parent.child(step.start)
  }

  (steps, parent)
}

fn parse_member(edit input: scan.Scanner, parent: Node) -> Span fails SelectorProblem {
  claim if succeeds { are_steps_of(parent, [result]) }

  name = input.eat_until_one_of(separators)
  if name.is_empty() { fail :malformed }
  index = parent.index_by_name.get(name) else fail :unknown_name
  Span { start: index, end: index + 1 }
}

fn parse_elements(edit input: scan.Scanner, parent: Node) -> Span fails SelectorProblem {
  claim if succeeds { are_steps_of(parent, [result]) }

  (first, second) = input.eat_until(']').cut_text("..")
  if not input.eat("]") { fail :malformed }
  :array(capacity) = parent.kind else fail :not_an_array

  start = if first.is_empty() and second is not none { 0 } else { parse_index(first) }
  end = match second {
    none => start + 1
    some("") => capacity
    some(digits) => parse_index(digits)
  }

  if not start <= end <= capacity { fail :out_of_range }
  Span { start, end }
}

fn parse_index(digits: Str) -> Size fails SelectorProblem {
  check_digits(digits)
  index = digits.to_int() else fail :out_of_range
  Size.of(index) else fail :out_of_range
}

fn check_digits(digits: Str) fails SelectorProblem {
  if digits.is_empty() or not digits.bytes.all(byte => byte.is_digit()) { fail :malformed }
}

fn is_at_key(take input: scan.Scanner) -> Bool { eat_key(edit input) is not none }

// If a key comes next, returns what's between its brackets.
fn eat_key(edit input: scan.Scanner) -> Text? {
  if not input.eat("[") { return none }

  // An index inside the key is part of it, so that it's refused for the right reason.
  start = input.offset()
  while input.eat_until(']').has('[') and input.eat("]") {}
  text = copy input.text_since(start)
  if text.has('=') and input.eat("]") { text } else { none }
}

fn parse_key_field(name: Str, element: Node) -> KeyField fails SelectorProblem {
  claim if succeeds { key_parts.lies_in(result, element) }

  var field: read Node = element
  for word in name.split('.') {
    if word.is_empty() { fail :malformed }
    if word.has('[') or field.kind is :array(_) | :union(_) { fail :bad_key }
    field = field.child(field.index_by_name.get(word) else fail :unknown_name)
  }

  KeyField.of(element, field.id) else fail :bad_key
}

// Returns the bits that stand for the number in the field.
fn parse_key_number(text: Str, field: KeyField) -> u64 fails SelectorProblem {
  digits = text.trim_prefix("-")
  check_digits(digits)
  magnitude = i128(digits.to_u64() else fail :key_out_of_range)
  number = if text.starts_with("-") { -magnitude } else { magnitude }
  if not field.scalar.can_equal(number) { fail :key_out_of_range }
  u64(if number < 0 { number + (i128(1) << field.scalar.width) } else { number })
}

// Returns a reading for each active part that the steps and then the key pick, in order.
pub fn read_by_key(node: Node, shift: Size, steps: [Span], key: Key, block: [u8]) -> List<Reading> {
  spec part = Part(node, shift)
  proved require part.is_in(block.size), part.counts_fit(block), key.suits(node, steps)
  claim key_parts.are_readings_of(result, key_parts.picked(part, block, steps, key), block)

  [step, ..] = steps else return read_elements(node, shift, key, block)
  picked = step.intersection(node.active(block, shift))
  var readings = List<Reading>()
  proof none_taken(part, block, steps, key, 0, picked.start)
  for index in picked.start..picked.end {
    invariant key_parts.are_readings_of(
      readings,
      picked_before(part, block, steps, key, index),
      block,
    )

    proof parts.child_is_in(part, block.size, index)
    child_shift = node.child_shift(shift, index)
    readings.append(read_by_key(node.child(index), child_shift, steps[1..], key, block))
  }

  proof none_taken(
    part,
    block,
    steps,
    key,
    if picked.start < picked.end { picked.end } else { 0 },
    part.child_count(),
  )
  readings
}

fn read_elements(array: Node, shift: Size, key: Key, block: [u8]) -> List<Reading> {
  spec part = Part(array, shift)
  proved require Keyed(part, key.field).is_in(block)
  claim key_parts.are_readings_of(result, key_parts.picked(part, block, [], key), block)

  if key.bits is some(bits) {
    found = key.field.find(bits, array, block, shift)
    proof none_taken(part, block, [], key, 0, found else part.child_count())
    index = found else return []
    proof none_taken(part, block, [], key, index + 1, part.child_count())
    return read_element(array, shift, index, key, block)
  }

  roster = Roster(key.field.read_all(array, block, shift))
  var readings = List<Reading>()
  for index in 0..roster.keys.size {
    invariant key_parts.are_readings_of(readings, picked_before(part, block, [], key, index), block)

    prove roster.is_first[index] == key_parts.takes(part, block, [], key, index)
    if roster.is_first[index] {
      readings.append(read_element(array, shift, index, key, block))
    }
  }

  proof none_taken(part, block, [], key, roster.keys.size, part.child_count())
  readings
}

fn read_element(array: Node, shift: Size, index: Size, key: Key, block: [u8]) -> List<Reading> {
  spec part = Part(array, shift)
  proved require Keyed(part, key.field).is_in(block), part.uses_child(block, index)
  claim key_parts.are_readings_of(result, key_parts.picked_in(part, block, key, index), block)

  proof parts.child_is_in(part, block.size, index)
  own = key.in_path(array.depth, key.field.read(array, block, shift, index))
  var readings = read(array.child(index), array.child_shift(shift, index), key.steps, block)
  for edit reading in readings { reading.path = with_key(reading.path, own) }
  readings
}

// Returns a reading for each active part that the steps pick.
pub fn read(node: Node, shift: Size, steps: [Span], block: [u8]) -> List<Reading> {
  spec part = Part(node, shift)
  proved require part.is_in(block.size), part.counts_fit(block)
  claim every reading in result { is_true_reading(reading, part, block) }
  claim are_readings_of(result, part.picked(block, steps))
  claim have_values_of(result, part.picked(block, steps), block)

  var readings = List<Reading>()
  collect(proof_only(part), proof_only([]), node, shift, steps, block, edit readings)
  readings
}

fn collect(
  root: ProofOnly<Part>,
  done: ProofOnly<List<Part>>,
  node: Node,
  shift: Size,
  steps: [Span],
  block: [u8],
  edit readings: List<Reading>,
) {
  spec part = Part(node, shift)
  proved require root.uses(block, part), part.is_in(block.size), part.counts_fit(block)
  proved require every reading in readings { is_true_reading(reading, root, block) }
  claim every reading in readings { is_true_reading(reading, root, block) }
  proved require are_readings_of(readings, done), have_values_of(readings, done, block)
  claim are_readings_of(readings, done + part.picked(block, steps))
  claim have_values_of(readings, done + part.picked(block, steps), block)

  [step, ..] = steps else {
    readings.push(Reading { path: node.path(shift), value: node.decode(block, shift) })
    return
  }

  picked = step.intersection(node.active(block, shift))
  proof parts.none_picked(part, block, steps, 0, picked.start)
  for index in picked.start..picked.end {
    invariant are_readings_of(readings, done + part.picked_before(block, steps, index))
    invariant have_values_of(readings, done + part.picked_before(block, steps, index), block)

    proof parts.keeps_child(root, block, block, part, index)
    proof parts.child_is_in(part, block.size, index)
    collect(
      root,
      proof_only(done + part.picked_before(block, steps, index)),
      node.child(index),
      node.child_shift(shift, index),
      steps[1..],
      block,
      edit readings,
    )
  }

  proof parts.none_picked(
    part,
    block,
    steps,
    if picked.start < picked.end { picked.end } else { 0 },
    part.child_count(),
  )
}

pub proof fn same_reading(reading: Reading, root: Part, a: [u8], b: [u8]) {
  require root.is_same(a, b), is_true_reading(reading, root, a)
  claim is_true_reading(reading, root, b)

  prove every part: Part {
    if root.uses(a, part) and part.holds(a, reading.value) {
      root.uses(b, part) and part.holds(b, reading.value)
    }
  } by {
    parts.same_keeps(root, a, b, a, part)
    parts.same_holds(part, a, b, reading.value)
  }
}
