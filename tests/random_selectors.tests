// Draws selectors and thresholds for a layout.

import fieldwatch { Layout }
import random
import ./key_model { keys_in }
import ./model { Step }

// Picks any part of the layout, whether or not it's active, with any ranges on the way to it.
pub fn any_selector(edit rng: random.Rng, layout: Layout) -> List<Step> {
  if rng.below(5) == 0 { return [] }
  match layout {
    :big_endian(inner) | :little_endian(inner) => any_selector(edit rng, inner)
    :array(capacity, element) | :counted(_, capacity, element) =>
      [any_range(edit rng, capacity)] + any_selector(edit rng, element)
    :record(_, fields) => any_member(edit rng, fields.map(field => (field.name, field.layout)))
    :union(_, _, options) => any_member(edit rng, options.map(one => (one.name, one.layout)))
    :bit_fields(_, fields) => any_member(edit rng, fields.map(field => (field.name, Layout.u8)))
    else => []
  }
}

fn any_member(edit rng: random.Rng, members: [(Text, Layout)]) -> List<Step> {
  (name, layout) = rng.choice(members) else return []
  [Step.member(name)] + any_selector(edit rng, layout)
}

// The same, but usually with a key, if the layout has a place for one.
pub fn any_keyed_selector(edit rng: random.Rng, layout: Layout) -> List<Step> {
  for _ in 0..rng.below(8) {
    var selector = any_selector(edit rng, layout)
    if add_key(edit rng, layout, edit selector) { return selector }
  }

  any_selector(edit rng, layout)
}

fn add_key(edit rng: random.Rng, layout: Layout, edit selector: [Step]) -> Bool {
  if selector.is_empty() { return false }
  step = copy selector[0]
  match layout {
    :big_endian(inner) | :little_endian(inner) => add_key(edit rng, inner, edit selector)
    :array(_, element) | :counted(_, _, element) => {
      if rng.below(2) == 0 and add_key(edit rng, element, edit selector[1..]) { return true }
      keys = keys_in(element)
      if keys.is_empty() { return false }
      key = keys[rng.below(keys.size) * rng.below(2)]
      selector[0] = :key(key.name, if rng.below(2) == 0 { none } else { rng.choice(key.numbers) })
      true
    }
    :record(_, fields) => fields.any(
      field => step == :member(field.name) and add_key(edit rng, field.layout, edit selector[1..])
    )
    :union(_, _, options) => options.any(
      one => step == :member(one.name) and add_key(edit rng, one.layout, edit selector[1..])
    )
    else => false
  }
}

fn any_range(edit rng: random.Rng, capacity: Size) -> Step {
  (a, b) = (rng.below(capacity + 1), rng.below(capacity + 1))
  match rng.below(3) {
    0 if a < capacity => :range(a, a + 1)
    1 => :range(0, capacity)
    else => :range(min(a, b), max(a, b))
  }
}

const thresholds = [0.0, 0.0, 0.25, 1.0, 1.5, 2.0, 2.001, 3.0, 600.0]

pub fn any_threshold(edit rng: random.Rng) -> F64 { thresholds[rng.below(thresholds.size)] }

// One of those, or now and then one that's refused.
pub fn any_new_threshold(edit rng: random.Rng) -> F64 {
  if rng.below(8) == 0 { return [-1.0, F64.nan(), F64.infinity()][rng.below(3)] }
  any_threshold(edit rng)
}
