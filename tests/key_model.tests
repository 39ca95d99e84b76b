// What the model needs for keys. A subscriber by key sees its array as a record, whose fields have
// labels such as "[id=42]" for names. So the model compares it as it would any other.

import fieldwatch { Layout, Value }
import ./model { Step }

pub fn is_label(name: Str) -> Bool { name.starts_with("[") }

fn label_of(element: Value, key: Str) -> Text {
  var value = copy element
  for word in key.split('.') { value = inside(value, :member(word)) }
  "[{key}={value}]"
}

fn inside(value: Value, step: Step) -> Value {
  found = match (value, step) {
    (:record(fields), :member(name)) => fields.first_where(field => field.0 == name)?.1
    (:alternative(own, contents), :member(name)) if own == name => contents
    (:array(items), :range(index, _)) => items.get(index)
    else => none
  }

  found else :inactive
}

// Returns the value as someone with this selector sees it.
pub fn view(value: Value, selector: [Step]) -> Value {
  [step, ..] = selector else return value
  rest = selector[1..]
  match (value, step) {
    (:array(items), :key(key, _)) => {
      var firsts = Map<Text, Value>()
      for item in items { _ = firsts.get_or_insert(label_of(item, key), item) }
      :record(firsts.into_list())
    }
    (:array(items), _) => :array(items.map(item => view(item, rest)))
    (:record(fields), :member(picked)) => :record(
      fields.map(((name, field)) => (name, if name == picked { view(field, rest) } else { field }))
    )
    (:alternative(name, contents), :member(picked)) if name == picked =>
      :alternative(name, view(contents, rest))
    else => value
  }
}

// Returns the path with its element's position for its label, or none if no element has that key.
pub fn by_position(path: [Step], root: Value) -> List<Step>? {
  var value = copy root
  for depth, step in path {
    if step is :member(label) and is_label(label) {
      :array(items) = value else return none
      index = try items.find_where(item => label_of(item, label[1..].cut('=').0) == label)
      return path[..depth].list() + [Step.range(index, index + 1)] + path[depth + 1..]
    }

    value = inside(value, step)
  }

  path.list()
}

// Returns what events are sorted by, for a path by position. The value is the new block's.
pub fn place_of(path: [Step], layout: Layout, value: Value) -> List<Int> {
  [step, ..] = path else return []
  inner = inside(value, step)
  match (layout, step) {
    (:big_endian(own) | :little_endian(own), _) => place_of(path, own, value)
    (:array(_, element) | :counted(_, _, element), :range(index, _)) =>
      [index].list() + place_of(path[1..], element, inner)
    (:bit_fields(_, fields), :member(name)) =>
      fields.filter(field => field.name == name).map(field => Int(field.low_bit))
    (:record(_, fields), :member(name)) => {
      sorted = fields.sorted_by(field => (field.offset, field.layout.size() != 0))
      index = sorted.find_where(field => field.name == name) else panic("no such field")
      [index].list() + place_of(path[1..], sorted[index].layout, inner)
    }
    (:union(_, _, options), :member(name)) => {
      index = options.find_where(option => option.name == name) else panic("no such alternative")
      [Int(inner is not :inactive), index].list()
        + place_of(path[1..], options[index].layout, inner)
    }
    else => panic("the path isn't in the layout")
  }
}

// A field that can be a key, and a few numbers that it often has.
pub data Candidate { name: Text, numbers: List<i128> }

pub fn keys_in(layout: Layout, name: Str = "") -> List<Candidate> {
  prefix = if name.is_empty() { "" } else { "{name}." }
  match layout {
    :u8 | :u16 | :u32 | :u64 if not name.is_empty() => [
      Candidate { name, numbers: [0, 1, 2, 3, 255] },
    ]
    :i8 | :i16 | :i32 | :i64 if not name.is_empty() => [
      Candidate { name, numbers: [0, 1, 2, 3, -1] },
    ]
    :big_endian(inner) | :little_endian(inner) => keys_in(inner, name)
    :record(_, fields) => fields.flat_map(field => keys_in(field.layout, prefix + field.name))
    :bit_fields(_, fields) => fields
      .filter(field => field.bits is not :flag)
      .map(field => Candidate {
        name: prefix + field.name,
        numbers: [0, if field.bits is :signed(_) { -1 } else { 1 }],
      })
    else => []
  }
}
