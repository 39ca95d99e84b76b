// Makes valid layouts that mix every feature, and changes to their blocks.

import fieldwatch { Alternative, BitField, Bits, Field, Layout }
import random

pub data Generator { rng: random.Rng }

pub fn Generator.new(seed: u32) -> Generator { Generator { rng: random.new(seed) } }

pub fn size_of(layout: Layout) -> Size { layout.size() else panic("these layouts are small") }

fn Generator.pick<T: Copy>(edit self, items: [T]) -> T { items[@rng.below(items.size)] }

// There are few names, so that an inner field often hides an outer one.
fn Generator.names(edit self, count: Size) -> List<Text> {
  var names: List<Text> = ["a", "b", "c", "d", "e", "f", "g", "h"]
  @rng.shuffle(edit names)
  names[..count]
}

// A field that may be a count or a tag, and some numbers that it can hold.
pub data Control { name: Text, numbers: List<i128> }

fn not_hidden(controls: [Control], names: [Text]) -> List<Control> {
  controls.filter(control => not names.has(control.name.cut('.').0))
}

// These are ones that `disturb` often makes.
fn numbers_for(bits: Bits) -> List<i128> {
  match bits {
    :flag => [0, 1]
    :unsigned(width) => [0, 1, 2, if width == 2 { 3 } else { 255 }]
    :signed(width) => [0, 1, if width == 2 { -2 } else { 2 }, -1]
  }
}

// Each record has a field that anything inside it may use as a count or a tag.
pub fn Generator.record(edit self, depth: Int, outer_controls: [Control]) -> Layout {
  (names, inner_names) = (@names(2 + @rng.below(3)), @names(2))
  is_nested = @rng.below(2) == 0
  is_bit_field = is_nested and @rng.below(2) == 0
  (word, word_bits) = @control()
  bits = if is_bit_field {
    @pick([Bits.unsigned(2), :unsigned(2), :signed(2), :flag])
  } else {
    word_bits
  }

  own = if is_nested { "{names[0]}.{inner_names[0]}" } else { names[0] }
  controls = not_hidden(outer_controls, names) + [Control { name: own, numbers: numbers_for(bits) }]
  first = if is_bit_field {
    @bit_header(inner_names, bits)
  } else if is_nested {
    @header(inner_names, word, depth - 1, controls)
  } else {
    word
  }

  @arrange(
    [Field(names[0], 0, first)]
      + names[1..].map(name => Field(name, 0, @layout(depth - 1, controls)))
  )
}

// A list of records, which may be in a union or an array. The count that it has, the tag around it
// and some of the controls inside its elements are all outside it.
pub fn Generator.with_lists(edit self, depth: Int) -> Layout {
  controls = ["n", "m"].map(name => Control { name, numbers: [0, 1, 2, 3] })
  contents = @arrange([
    Field("id", 0, :u8),
    Field("x", 0, @record(depth, controls)),
    Field("y", 0, @layout(depth, controls)),
  ])
  list = if @rng.below(2) == 0 {
    Layout.counted("n", 4, contents)
  } else {
    Layout.array(2 + @rng.below(5), contents)
  }

  around = match @rng.below(4) {
    0 => Layout.union("m", size_of(list), [Alternative(0, "p", list), Alternative(1, "q", list)])
    1 => Layout.counted("m", 3, list)
    else => list
  }

  record = @arrange([Field("n", 0, :u8), Field("m", 0, :u8), Field("list", 0, around)])
  if @rng.below(4) == 0 { :array(2, record) } else { record }
}

fn Generator.control(edit self) -> (Layout, Bits) {
  match @rng.below(8) {
    0 => (:i8, :signed(8))
    1 => (:flag, :flag)
    2 => (:u16, :unsigned(16))
    3 => (:big_endian(:i16), :signed(16))
    4 => (:u64, :unsigned(64))
    else => (:u8, :unsigned(8))
  }
}

// In both kinds of header, the first of the two names is that of a count or a tag.
fn Generator.bit_header(edit self, names: [Text], bits: Bits) -> Layout {
  :bit_fields(@pick([1, 1, 2]), [
    BitField(names[0], @rng.below(2), bits),
    BitField(names[1], 3, :signed(5)),
  ])
}

fn Generator.header(
  edit self,
  names: [Text],
  word: Layout,
  depth: Int,
  controls: [Control],
) -> Layout {
  other = @layout(depth - 1, not_hidden(controls, names))
  @arrange([Field(names[0], 0, word), Field(names[1], 0, other)])
}

// Puts the fields in any order, with some padding.
fn Generator.arrange(edit self, take fields: List<Field>) -> Layout {
  @rng.shuffle(edit fields)
  var size = @rng.below(2)
  for edit field in fields {
    field.offset = size
    size += size_of(field.layout) + @pick([0, 0, 0, 1, 3])
  }

  @rng.shuffle(edit fields)
  :record(size, fields)
}

fn Generator.layout(edit self, depth: Int, controls: [Control]) -> Layout {
  if depth <= 0 or controls.is_empty() { return @leaf() }
  match @rng.below(10) {
    0 | 1 => @record(depth, controls)
    2 => :array(@pick([0, 1, 1, 2, 2, 3, 4]), @element(depth - 1, controls))
    3 | 4 =>
      :counted(@pick(controls).name, @pick([0, 2, 2, 3, 3, 4, 4]), @element(depth - 1, controls))
    5 | 6 => @union(depth, controls)
    7 => :big_endian(@layout(depth, controls))
    8 => :little_endian(@layout(depth, controls))
    else => @leaf()
  }
}

fn Generator.element(edit self, depth: Int, controls: [Control]) -> Layout {
  layout = @layout(depth, controls)
  if size_of(layout) > 0 { layout } else { @arrange([Field("x", 0, layout), Field("y", 0, :u8)]) }
}

fn Generator.union(edit self, depth: Int, controls: [Control]) -> Layout {
  tag = @pick(controls)
  var alternatives = List<Alternative>(), size = @rng.below(2)
  for position, name in @names(1 + @rng.below(tag.numbers.size)) {
    contents = if @rng.below(5) == 0 { Layout.record(0, []) } else { @layout(depth - 1, controls) }
    size = max(size, size_of(contents))
    alternatives.push(Alternative(tag.numbers[position], name, contents))
  }

  @rng.shuffle(edit alternatives)
  :union(tag.name, size, alternatives)
}

fn Generator.leaf(edit self) -> Layout {
  match @rng.below(8) {
    0 | 1 => @bit_fields()
    2 => @pick([Layout.text(@rng.below(5)), :bytes(@rng.below(3))])
    3 => @pick([Layout.f32, :f64])
    else => @pick([Layout.u8, :u8, :i8, :u16, :i16, :u32, :i32, :u64, :i64, :flag])
  }
}

// Widths around 32 are favored, since that's where a number stops fitting in half a word.
fn Generator.bit_fields(edit self) -> Layout {
  size = @pick([1, 2, 4, 8, 8, 8])
  var fields = List<BitField>(), used = 0
  for name in @names(3) {
    low_bit = used + @pick([0, 0, 1, 5])
    if low_bit >= 8 * size { break }
    width = min(@pick([1, 3, 31, 32, 33, 1 + @rng.below(64), 64]), 8 * size - low_bit)
    bits = if width == 1 { Bits.flag } else { Bits.unsigned(width) }
    fields.push(BitField(name, low_bit, @pick([bits, :signed(width)])))
    used = low_bit + width
  }

  @rng.shuffle(edit fields)
  :bit_fields(size, fields)
}

// Most new bytes are small, so that they make good counts and tags, and drift slowly.
pub fn Generator.disturb(edit self, layout: Layout, edit block: [u8]) {
  for _ in 0..@pick([1, 2, 5, block.size / 4]) {
    offset = @rng.below(block.size)
    block[offset] = @pick([0, 0, 0, 1, 1, 2, 2, 3, 0xff, block[offset] +% 1, u8(@rng.below(256))])
    @set_a_float(layout, false, edit block)
  }
}

// Moves and copies the elements of arrays, and changes the counts and tags of `with_lists`.
pub fn Generator.move_elements(edit self, layout: Layout, edit bytes: [u8]) {
  match layout {
    :array(length, element) | :counted(_, length, element) => if length > 0 {
      (stride, a, b) = (size_of(element), @rng.below(length), @rng.below(length))
      var elements = List.filled_by(length, i => copy bytes[i * stride..(i + 1) * stride])
      match @rng.below(6) {
        0 => elements.swap(a, b)
        1 => elements.push(elements.remove(a))
        2 => elements[a] = copy elements[b]
        3 => @rng.shuffle(edit elements)
        else => {}
      }

      @move_elements(element, edit elements[a])
      bytes[..length * stride].copy_from(elements.join([]))
    }
    :record(_, fields) => for field in fields {
      if field.name is "id" | "n" | "m" and @rng.below(3) == 0 {
        bytes[field.offset] = u8(@rng.below(4))
      }

      @move_elements(field.layout, edit bytes[field.offset..])
    }
    :union(_, _, alternatives) => @move_elements(@pick(alternatives).layout, edit bytes)
    :big_endian(inner) | :little_endian(inner) => @move_elements(inner, edit bytes)
    else => {}
  }
}

// Random bytes seldom make floats that are about a threshold apart, or that aren't numbers.
fn Generator.set_a_float(edit self, layout: Layout, is_big: Bool, edit bytes: [u8]) {
  match layout {
    :f32 | :f64 => {
      odd = @pick([-0.0, F64.infinity(), -F64.infinity(), F64.nan(), -F64.nan()])
      number = if @rng.below(4) == 0 { odd } else { F64(@rng.below(25) - 12) / 8.0 }
      edit word = bytes[..size_of(layout)]
      if layout is :f32 {
        word.store_le32(0, F32(number).bits())
      } else {
        word.store_le64(0, number.bits())
      }

      if is_big { word.reverse() }
    }
    :record(_, fields) => if @rng.choice(fields) is some(field) {
      @set_a_float(field.layout, is_big, edit bytes[field.offset..])
    }
    :array(length, element) | :counted(_, length, element) => if length > 0 {
      @set_a_float(element, is_big, edit bytes[@rng.below(length) * size_of(element)..])
    }
    :union(_, _, alternatives) => @set_a_float(@pick(alternatives).layout, is_big, edit bytes)
    :big_endian(inner) => @set_a_float(inner, true, edit bytes)
    :little_endian(inner) => @set_a_float(inner, false, edit bytes)
    else => {}
  }
}
