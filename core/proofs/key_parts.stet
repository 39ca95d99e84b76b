// Facts about keys.

part of key_parts

pub spec fn Keyed.is_in(self, block: [u8]) -> Bool {
  is_key_of(@field, @array.node) and @array.is_in(block.size) and @array.counts_fit(block)
}

pub proof fn key_is_inside(field: KeyField, node: Node) {
  require lies_in(field, node)
  claim node.offset <= field.offset and field.offset + field.scalar.size <= node.offset + node.size

  prove every child in node.children {
    if lies_in(field, child) {
      child.offset <= field.offset and field.offset + field.scalar.size <= child.offset + child.size
    }
  } by {
    key_is_inside(field, child)
  }
}

// A key is active whenever its element is, so it doesn't depend on inactive storage.
proof fn same_key(field: KeyField, part: Part, a: [u8], b: [u8]) {
  decreases part.height()
  require lies_in(field, part.node), part.is_same(a, b)
  claim field.scalar.bits_in(a, field.offset + part.shift)
    == field.scalar.bits_in(b, field.offset + part.shift)

  prove every index, child in part.node.children {
    if part.node.kind is :record and lies_in(field, child) {
      field.scalar.bits_in(a, field.offset + part.shift)
        == field.scalar.bits_in(b, field.offset + part.shift)
    }
  } by {
    same_key(field, part.child(index), a, b)
  }
}

pub proof fn Keyed.same_keys(self, a: [u8], b: [u8]) {
  require is_key_of(@field, @array.node), @array.is_same(a, b)
  claim every index in 0..@array.child_count() {
    not @array.uses_child(a, index) or @key_at(a, index) == @key_at(b, index)
  }

  claim every index: Int { @is_first(a, index) == @is_first(b, index) }

  prove every index in 0..@array.child_count() {
    if @array.uses_child(a, index) { @key_at(a, index) == @key_at(b, index) }
  } by {
    same_key(@field, @array.child(index), a, b)
  }
}

// Children that aren't taken add nothing to what's picked.
pub proof fn none_taken(part: Part, block: [u8], steps: [Span], key: Key, start: Int, end: Int) {
  decreases max(end - start, 0)
  require start <= end, every index in start..end { not takes(part, block, steps, key, index) }
  claim identical(
    picked_before(part, block, steps, key, end),
    picked_before(part, block, steps, key, start),
  )

  if start < end { none_taken(part, block, steps, key, start, end - 1) }
}

proof fn same_picks(part: Part, a: [u8], b: [u8], steps: [Span], key: Key, end: Int) {
  decreases (steps.size, max(end, 0))
  require part.is_same(a, b), key.suits(part.node, steps)
  claim identical(picked_before(part, a, steps, key, end), picked_before(part, b, steps, key, end))
  claim every pick in picked_before(part, a, steps, key, end) { pick.part.is_same(a, b) }

  if end > 0 {
    same_picks(part, a, b, steps, key, end - 1)
    if steps.is_empty() { Keyed(part, key.field).same_keys(a, b) }
    prove takes(part, a, steps, key, end - 1) == takes(part, b, steps, key, end - 1)
    if takes(part, a, steps, key, end - 1) {
      spec child = part.child(end - 1)
      if steps.is_empty() {
        parts.same_picked(child, a, b, key.steps, child.child_count())
        parts.picked_are_same(child, a, b, key.steps, child.child_count())
      } else {
        same_picks(child, a, b, steps[1..], key, child.child_count())
      }
    }
  }
}

pub proof fn same_readings(
  readings: [Reading],
  root: Part,
  a: [u8],
  b: [u8],
  steps: [Span],
  key: Key,
) {
  require root.is_same(a, b), key.suits(root.node, steps)
  require are_readings_of(readings, picked(root, a, steps, key), a)
  claim are_readings_of(readings, picked(root, b, steps, key), b)

  same_picks(root, a, b, steps, key, root.child_count())
  prove every i, pick in picked(root, a, steps, key) { pick.part.holds(b, readings[i].value) } by {
    parts.same_holds(pick.part, a, b, readings[i].value)
  }
}
