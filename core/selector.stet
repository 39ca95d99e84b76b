// Parses a selector, which is a path that may have ranges in it, such as "tanks[2..5].level", and
// one key, such as "jobs[id=42].level".

import scan
import ./key_parts { is_key_of }
import ./keys { KeyField }
import ./node { Node, Span, separators }
import ./parts { are_steps_of }
import ./path { PathKey }

pub table SelectorProblem | description: Str {
  malformed               | "isn't written as in a.b[2].c[0..4]"
  unknown_name            | "has a name that isn't in the layout at that place"
  not_an_array            | "indexes something that isn't an array"
  out_of_range            | "has an index or a range that doesn't fit its array"
  bad_key                 | "has a key that isn't an integer field of the element, or that's inside an array or a union"
  key_out_of_range        | "has a number that its key field can't hold"
  second_key              | "has a second key, but only one index can be a key"
}

pub data SelectorError { selector: Text, problem: SelectorProblem }

pub SelectorError is Shown {
  fn text(self) -> Text { "\"{@selector}\" {@problem.description}" }
}

// The steps are the children that it picks at each level, from the root down. If it has a key, they
// end at that key's array.
pub data Selector { steps: List<Span>, key: Key? }

pub data Key {
  name: Frozen<Text>,
  field: KeyField,
  bits: u64?,         // None stands for every key.
  steps: List<Span>,  // From the element down.
}

// Whether the steps lead from the node to an array that has the key's field.
pub spec fn Key.suits(self, node: Node, steps: [Span]) -> Bool {
  are_steps_of(node, steps) and is_key_of(@field, parts.node_after(node, steps))
}

pub fn Key.in_path(self, depth: Size, bits: u64) -> PathKey {
  PathKey { depth, name: @name, number: @field.scalar.integer(bits) }
}

pub fn resolve(root: Node, selector: Str) -> Selector fails SelectorError {
  claim if succeeds { are_steps_of(root, result.steps) }
  claim if succeeds and result.key is some(key) { key.suits(root, result.steps) }

  parse(root, selector) catch problem { fail SelectorError { selector, problem } }
}

fn parse(root: Node, selector: Str) -> Selector fails SelectorProblem {
  claim if succeeds { are_steps_of(root, result.steps) }
  claim if succeeds and result.key is some(key) { key.suits(root, result.steps) }

  var input = scan.new(selector)
  (steps, array) = parse_steps(edit input, root)
  text = eat_key(edit input) else return Selector { steps, key: none }
  if array.kind is not :array(_) { fail :not_an_array }

  (name, digits) = text.cut_last('=')
  field = parse_key_field(name, array.child(0))
  bits = if digits == "*" { none } else { parse_key_number(digits else "", field) }
  (inner_steps, _) = parse_steps(edit input, array.child(0))
  if not input.is_at_end() { fail :second_key }
  Selector { steps, key: Key { name: Frozen.of(copy name), field, bits, steps: inner_steps } }
}

// Reads up to the end or a key, and returns the steps and the node that they lead to.
fn parse_steps(edit input: scan.Scanner, root: Node) -> (List<Span>, read Node)
    fails SelectorProblem {
  from root
  claim if succeeds {
    are_steps_of(root, result.0) and identical(result.1, parts.node_after(root, result.0))
  }

  var steps = List<Span>()
  var parent: read Node = root
  while not input.is_at_end() and not is_at_key(input) {
    invariant are_steps_of(root, steps) and identical(parent, parts.node_after(root, steps))

    step = if input.eat("[") {
      parse_elements(edit input, parent)
    } else {
      if input.offset() > 0 and not input.eat(".") { fail :malformed }
      parse_member(edit input, parent)
    }

    proof parts.one_more_step(root, steps, step)
    steps.push(step)
    parent = parent.child(step.start)
  }

  (steps, parent)
}

fn parse_member(edit input: scan.Scanner, parent: Node) -> Span fails SelectorProblem {
  claim if succeeds { are_steps_of(parent, [result]) }

  name = input.eat_until_one_of(separators)
  if name.is_empty() { fail :malformed }
  index = parent.index_by_name.get(name) else fail :unknown_name
  Span { start: index, end: index + 1 }
}

fn parse_elements(edit input: scan.Scanner, parent: Node) -> Span fails SelectorProblem {
  claim if succeeds { are_steps_of(parent, [result]) }

  (first, second) = input.eat_until(']').cut_text("..")
  if not input.eat("]") { fail :malformed }
  :array(capacity) = parent.kind else fail :not_an_array

  start = if first.is_empty() and second is not none { 0 } else { parse_index(first) }
  end = match second {
    none => start + 1
    some("") => capacity
    some(digits) => parse_index(digits)
  }

  if not start <= end <= capacity { fail :out_of_range }
  Span { start, end }
}

fn parse_index(digits: Str) -> Size fails SelectorProblem {
  check_digits(digits)
  index = digits.to_int() else fail :out_of_range
  Size.of(index) else fail :out_of_range
}

fn check_digits(digits: Str) fails SelectorProblem {
  if digits.is_empty() or not digits.bytes.all(byte => byte.is_digit()) { fail :malformed }
}

fn is_at_key(take input: scan.Scanner) -> Bool { eat_key(edit input) is not none }

// If a key comes next, returns what's between its brackets.
fn eat_key(edit input: scan.Scanner) -> Text? {
  if not input.eat("[") { return none }

  // An index inside the key is part of it, so that it's refused for the right reason.
  start = input.offset()
  while input.eat_until(']').has('[') and input.eat("]") {}
  text = copy input.text_since(start)
  if text.has('=') and input.eat("]") { text } else { none }
}

fn parse_key_field(name: Str, element: Node) -> KeyField fails SelectorProblem {
  claim if succeeds { key_parts.lies_in(result, element) }

  var field: read Node = element
  for word in name.split('.') {
    if word.is_empty() { fail :malformed }
    if word.has('[') or field.kind is :array(_) | :union(_) { fail :bad_key }
    field = field.child(field.index_by_name.get(word) else fail :unknown_name)
  }

  KeyField.of(element, field.id) else fail :bad_key
}

// Returns the bits that stand for the number in the field.
fn parse_key_number(text: Str, field: KeyField) -> u64 fails SelectorProblem {
  digits = text.trim_prefix("-")
  check_digits(digits)
  magnitude = i128(digits.to_u64() else fail :key_out_of_range)
  number = if text.starts_with("-") { -magnitude } else { magnitude }
  if not field.scalar.can_equal(number) { fail :key_out_of_range }
  u64(if number < 0 { number + (i128(1) << field.scalar.width) } else { number })
}
