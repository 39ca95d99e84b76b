// Reads a selector, which is a path that may have ranges in it, such as "tanks[2..5].level".

import scan
import ./node { Node, Span, separators }
import ./parts { Part, are_steps_of }
import ./path { FieldPath }
import ./value { Value }

pub table SelectorProblem | description: Str {
  malformed               | "isn't written as in a.b[2].c[0..4]"
  unknown_name            | "has a name that isn't in the layout at that place"
  not_an_array            | "indexes something that isn't an array"
  out_of_range            | "has an index or a range that doesn't fit its array"
}

pub data SelectorError { selector: Text, problem: SelectorProblem }

pub SelectorError is Shown {
  fn text(self) -> Text { "\"{@selector}\" {@problem.description}" }
}

pub data Reading { path: FieldPath, value: Value }

// Whether the reading has the path and the value of an active part of the block.
pub spec fn is_true_reading(reading: Reading, root: Part, block: [u8]) -> Bool {
  any part: Part {
    root.uses(block, part) and part.has_path(reading.path) and part.holds(block, reading.value)
  }
}

// Whether there's one reading for each of the parts, in their order.
pub spec fn are_readings_of(readings: [Reading], picked: [Part]) -> Bool {
  readings.size == picked.size and every i, part in picked { part.has_path(readings[i].path) }
}

// Returns the children that the selector picks at each level, from the root down.
pub fn resolve(root: Node, selector: Str) -> List<Span> fails SelectorError {
  claim if succeeds { are_steps_of(root, result) }

  parse_steps(root, selector) catch problem { fail SelectorError { selector, problem } }
}

fn parse_steps(root: Node, selector: Str) -> List<Span> fails SelectorProblem {
  claim if succeeds { are_steps_of(root, result) }

  var input = scan.new(selector), steps = List<Span>()
  var parent: read Node = root
  while not input.is_at_end() {
    invariant are_steps_of(root, steps) and identical(parent, parts.node_after(root, steps))

    step = if input.eat("[") {
      parse_elements(edit input, parent)
    } else {
      if not steps.is_empty() and not input.eat(".") { fail :malformed }
      parse_member(edit input, parent)
    }

    proof parts.one_more_step(root, steps, step)
    steps.push(step)
    parent = parent.child(step.start)
  }

  steps
}

fn parse_member(edit input: scan.Scanner, parent: Node) -> Span fails SelectorProblem {
  claim if succeeds { are_steps_of(parent, [result]) }

  name = input.eat_until_one_of(separators)
  if name.is_empty() { fail :malformed }
  index = parent.index_by_name.get(name) else fail :unknown_name
  Span { start: index, end: index + 1 }
}

fn parse_elements(edit input: scan.Scanner, parent: Node) -> Span fails SelectorProblem {
  claim if succeeds { are_steps_of(parent, [result]) }

  (first, second) = input.eat_until(']').cut_text("..")
  if not input.eat("]") { fail :malformed }
  :array(capacity) = parent.kind else fail :not_an_array

  start = if first.is_empty() and second is not none { 0 } else { parse_index(first) }
  end = match second {
    none => start + 1
    some("") => capacity
    some(digits) => parse_index(digits)
  }

  if not start <= end <= capacity { fail :out_of_range }
  Span { start, end }
}

fn parse_index(digits: Str) -> Size fails SelectorProblem {
  if digits.is_empty() or not digits.bytes.all(byte => byte.is_digit()) { fail :malformed }
  index = digits.to_int() else fail :out_of_range
  Size.of(index) else fail :out_of_range
}

// Returns a reading for each active part that the steps pick.
pub fn read(root: Node, steps: [Span], block: [u8]) -> List<Reading> {
  proved require Part(root, 0).is_in(block.size), Part(root, 0).counts_fit(block)
  claim every reading in result { is_true_reading(reading, Part(root, 0), block) }
  claim are_readings_of(result, Part(root, 0).picked(block, steps))

  var readings = List<Reading>()
  collect(proof_only(Part(root, 0)), proof_only([]), root, 0, steps, block, edit readings)
  readings
}

fn collect(
  root: ProofOnly<Part>,
  done: ProofOnly<List<Part>>,
  node: Node,
  shift: Size,
  steps: [Span],
  block: [u8],
  edit readings: List<Reading>,
) {
  spec part = Part(node, shift)
  proved require root.uses(block, part), part.is_in(block.size), part.counts_fit(block)
  proved require every reading in readings { is_true_reading(reading, root, block) }
  claim every reading in readings { is_true_reading(reading, root, block) }
  proved require are_readings_of(readings, done)
  claim are_readings_of(readings, done + part.picked(block, steps))

  [step, ..] = steps else {
    readings.push(Reading { path: node.path(shift), value: node.decode(block, shift) })
    return
  }

  picked = step.intersection(node.active(block, shift))
  proof parts.none_picked(part, block, steps, 0, picked.start)
  for index in picked.start..picked.end {
    invariant are_readings_of(readings, done + part.picked_before(block, steps, index))

    proof parts.keeps_child(root, block, block, part, index)
    proof parts.child_is_in(part, block.size, index)
    collect(
      root,
      proof_only(done + part.picked_before(block, steps, index)),
      node.child(index),
      node.child_shift(shift, index),
      steps[1..],
      block,
      edit readings,
    )
  }

  proof parts.none_picked(
    part,
    block,
    steps,
    if picked.start < picked.end { picked.end } else { 0 },
    part.child_count(),
  )
}

pub proof fn same_reading(reading: Reading, root: Part, a: [u8], b: [u8]) {
  require root.is_same(a, b), is_true_reading(reading, root, a)
  claim is_true_reading(reading, root, b)

  prove every part: Part {
    if root.uses(a, part) and part.holds(a, reading.value) {
      root.uses(b, part) and part.holds(b, reading.value)
    }
  } by {
    parts.same_keeps(root, a, b, a, part)
    parts.same_holds(part, a, b, reading.value)
  }
}
