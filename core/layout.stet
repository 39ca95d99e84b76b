// How a caller describes a block.

import ./scalar { BitCount, BitNumber, ScalarSize }

pub type Layout =
  | u8
  | u16
  | u32
  | u64
  | i8
  | i16
  | i32
  | i64
  | f32
  | f64
  // One byte, which is true unless it's 0.
  | flag
  // Text that ends at its first zero byte, if it has one. The bytes after that are inactive.
  | text(size: Size)
  // Bytes that are reported as one value.
  | bytes(size: Size)
  // Fields may be listed in any order. The bytes that none of them covers are padding.
  | record(size: Size, fields: List<Field>)
  // A word of 1, 2, 4 or 8 bytes. The bits that no field covers are padding.
  | bit_fields(size: ScalarSize, fields: List<BitField>)
  | array(length: Size, element: Layout)
  // An array of which only the first few elements are active. `count` names the field that says how
  // many, such as "size" or "header.size", in this record or one around it.
  | counted(count: Text, capacity: Size, element: Layout)
  // The alternatives all start at the union's first byte. `tag` names the field that says which one
  // is active, in the same way as a count.
  | union(tag: Text, size: Size, alternatives: List<Alternative>)
  // These set the byte order of every number inside. It's little-endian to begin with.
  | big_endian(Layout)
  | little_endian(Layout)

pub spec fn Layout.exact_size(self) -> Int {
  claim result >= 0

  match self {
    :u8 | :i8 | :flag => 1
    :u16 | :i16 => 2
    :u32 | :i32 | :f32 => 4
    :u64 | :i64 | :f64 => 8
    :text(size) | :bytes(size) | :record(size, _) | :union(_, size, _) => size
    :bit_fields(size, _) => size
    :array(length, element) | :counted(_, length, element) => length * element.exact_size()
    :big_endian(inner) | :little_endian(inner) => inner.exact_size()
  }
}

// Returns the size in bytes, or none if no block could be that large.
pub fn Layout.size(self) -> Size? {
  claim if result is some(size) { size == @exact_size() }

  match self {
    :u8 | :i8 | :flag => 1
    :u16 | :i16 => 2
    :u32 | :i32 | :f32 => 4
    :u64 | :i64 | :f64 => 8
    :text(size) | :bytes(size) | :record(size, _) | :union(_, size, _) => size
    :bit_fields(size, _) => size
    :array(length, element) | :counted(_, length, element) =>
      Size.of(i128(length) * try element.size())
    :big_endian(inner) | :little_endian(inner) => inner.size()
  }
}

// The offset is in bytes, from the start of the field's own record.
pub data Field { name: Text, offset: Size, layout: Layout }

pub fn Field.new(name: Str, offset: Size, take layout: Layout) -> Field {
  Field { name, offset, layout }
}

// Bit 0 is the word's least significant, whatever its byte order.
pub data BitField { name: Text, low_bit: BitNumber, bits: Bits }
pub type Bits = flag | unsigned(width: BitCount) | signed(width: BitCount)

pub fn BitField.new(name: Str, low_bit: BitNumber, bits: Bits) -> BitField {
  BitField { name, low_bit, bits }
}

pub data Alternative { tag: i128, name: Text, layout: Layout }

// The tag has to be a number that the union's tag field can hold. Leave out the layout if the
// alternative holds nothing.
pub fn Alternative.new(tag: i128, name: Str, take layout: Layout = :record(0, [])) -> Alternative {
  Alternative { tag, name, layout }
}

pub table LayoutProblem | description: Str {
  bad_name              | "has a name that's empty, or that contains a dot or a square bracket"
  duplicate_name        | "is declared twice"
  duplicate_tag         | "has the same tag as another alternative"
  outside_parent        | "doesn't fit in its parent"
  overlap               | "overlaps another field"
  empty_element         | "has elements of no size"
  bad_reference         | "has a count or a tag that doesn't name an integer or a flag in a record around it"
  too_large             | "is larger than any block can be"
  tag_out_of_range      | "has a number that its tag field can't hold, so it could never be active"
}

// The path has `[]` for any element of an array, as in "tanks[].level".
pub data LayoutError { path: Text, problem: LayoutProblem }

pub LayoutError is Shown {
  fn text(self) -> Text {
    "{if @path.is_empty() { "the layout" } else { @path }} {@problem.description}"
  }
}
