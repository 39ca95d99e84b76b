// Decodes a whole block straight from its layout, a bit at a time, with none of the package's code.

import fieldwatch { Bits, Layout, Value }

// The path starts at the part that was being decoded, as in ".rows[2].cells".
pub data CountDoesNotFit { path: Text, count: i128, capacity: Size }

pub CountDoesNotFit is Shown {
  fn text(self) -> Text {
    "{@path.trim_prefix(".")} has a count of {@count}, but room for {@capacity}"
  }
}

// `known` has the integers of the records around this part, by their dotted names.
pub fn decode(layout: Layout, bytes: [u8], is_big: Bool, known: Map<Text, i128>) -> Value
    fails CountDoesNotFit {
  match layout {
    :u8 => number(bytes[..1], is_big, 0, :unsigned(8))
    :u16 => number(bytes[..2], is_big, 0, :unsigned(16))
    :u32 => number(bytes[..4], is_big, 0, :unsigned(32))
    :u64 => number(bytes[..8], is_big, 0, :unsigned(64))
    :i8 => number(bytes[..1], is_big, 0, :signed(8))
    :i16 => number(bytes[..2], is_big, 0, :signed(16))
    :i32 => number(bytes[..4], is_big, 0, :signed(32))
    :i64 => number(bytes[..8], is_big, 0, :signed(64))
    :f32 => :float(F64(F32.from_bits(u32(unsigned(bytes[..4], is_big, 0, 32)))))
    :f64 => :float(F64.from_bits(u64(unsigned(bytes[..8], is_big, 0, 64))))
    :flag => :flag(bytes[0] != 0)
    :bytes(size) => :bytes(bytes[..size])
    :text(size) => {
      used = bytes[..size].cut(0).0
      if used.utf8() is some(text) { :string(text) } else { :bytes(used) }
    }
    :bit_fields(size, fields) => {
      sorted = fields.sorted_by(field => field.low_bit)
      :record(
        sorted.map(field => (field.name, number(bytes[..size], is_big, field.low_bit, field.bits)))
      )
    }
    :record(_, fields) => {
      var inner = copy known
      add_integers(layout, "", bytes, is_big, edit inner)
      sorted = fields.sorted_by(field => (field.offset, field.layout.size() != 0))
      :record(
        sorted.map(
          field => (
            field.name,
            decode_part(".{field.name}", field.layout, bytes[field.offset..], is_big, inner),
          )
        )
      )
    }
    :array(length, element) => {
      stride = element.size() else panic("the layout was accepted")
      :array(
        List.filled_by(
          length,
          i => decode_part("[{i}]", element, bytes[i * stride..], is_big, known),
        )
      )
    }
    :counted(count, capacity, element) => {
      if not 0 <= known[count] <= capacity {
        fail CountDoesNotFit { path: "", count: known[count], capacity }
      }

      decode(:array(Size(known[count]), element), bytes, is_big, known)
    }
    :union(tag, _, alternatives) => {
      chosen =
        alternatives.first_where(one => one.tag == known[tag]) else return :unknown_tag(known[tag])
      :alternative(chosen.name, decode_part(".{chosen.name}", chosen.layout, bytes, is_big, known))
    }
    :big_endian(inner) => decode(inner, bytes, true, known)
    :little_endian(inner) => decode(inner, bytes, false, known)
  }
}

fn decode_part(
  step: Str,
  layout: Layout,
  bytes: [u8],
  is_big: Bool,
  known: Map<Text, i128>,
) -> Value fails CountDoesNotFit {
  decode(layout, bytes, is_big, known) catch error {
    fail CountDoesNotFit { ..error, path: step + error.path }
  }
}

fn add_integers(layout: Layout, name: Str, bytes: [u8], is_big: Bool, edit known: Map<Text, i128>) {
  prefix = if name.is_empty() { "" } else { "{name}." }
  match layout {
    :array(_, _) | :counted(_, _, _) | :union(_, _, _) => {}
    :big_endian(inner) => add_integers(inner, name, bytes, true, edit known)
    :little_endian(inner) => add_integers(inner, name, bytes, false, edit known)
    :record(_, fields) => for field in fields {
      add_integers(field.layout, prefix + field.name, bytes[field.offset..], is_big, edit known)
    }
    :bit_fields(size, fields) => for field in fields {
      add_integer(
        prefix + field.name,
        number(bytes[..size], is_big, field.low_bit, field.bits),
        edit known,
      )
    }
    else => add_integer(name, decode(layout, bytes, is_big, Map()), edit known)
  }
}

fn add_integer(name: Str, value: Value, edit known: Map<Text, i128>) {
  if value is :int(integer) { known[name] = integer }
  if value is :flag(is_set) { known[name] = Int(is_set) }
}

fn number(word: [u8], is_big: Bool, low_bit: Int, bits: Bits) -> Value {
  match bits {
    :flag => :flag(unsigned(word, is_big, low_bit, 1) == 1)
    :unsigned(width) => :int(unsigned(word, is_big, low_bit, width))
    :signed(width) => {
      sign = unsigned(word, is_big, low_bit + width - 1, 1)
      :int(unsigned(word, is_big, low_bit, width) - (sign << width))
    }
  }
}

fn unsigned(word: [u8], is_big: Bool, low_bit: Int, width: Int) -> i128 {
  var total: i128 = 0
  for bit in reverse low_bit..low_bit + width {
    byte = word[if is_big { word.size - 1 - bit / 8 } else { bit / 8 }]
    total = 2 * total + ((byte >> (bit % 8)) & 1)
  }

  total
}

// Returns the paths of the fields that are counts or tags, with no indexes, as in ".rows[].size".
// `scope` has the path of the nearest record that has a field of each name.
pub fn controls_in(layout: Layout, path: Str = "", scope: Map<Text, Text> = Map()) -> List<Text> {
  match layout {
    :record(_, fields) => {
      var inner = copy scope
      for field in fields { inner[field.name] = path }
      fields.flat_map(field => controls_in(field.layout, "{path}.{field.name}", inner))
    }
    :array(_, element) => controls_in(element, "{path}[]", scope)
    :counted(count, _, element) => [look_up(count, scope)] + controls_in(element, "{path}[]", scope)
    :union(tag, _, alternatives) => [look_up(tag, scope)]
      + alternatives.flat_map(one => controls_in(one.layout, "{path}.{one.name}", scope))
    :big_endian(inner) | :little_endian(inner) => controls_in(inner, path, scope)
    else => []
  }
}

fn look_up(name: Str, scope: Map<Text, Text>) -> Text { "{scope[name.cut('.').0]}.{name}" }
