// How one number or flag is stored in bytes.

import ./value { Value }

pub type ByteOrder = little | big
pub type Encoding = unsigned | signed | float32 | float64 | flag
pub type ScalarSize = Int where it == 1 or it == 2 or it == 4 or it == 8
pub type BitNumber = Int where 0 <= it < 64
pub type BitCount = Int where 1 <= it <= 64

// Some or all of the bits of a word that has `size` bytes.
pub data Scalar {
  encoding: Encoding,
  size: ScalarSize,
  order: ByteOrder,
  low_bit: BitNumber,
  width: BitCount,
}

const plain_f32 = Scalar { encoding: :float32, size: 4, order: :little, low_bit: 0, width: 32 }
const plain_f64 = Scalar { encoding: :float64, size: 8, order: :little, low_bit: 0, width: 64 }

// Calls `run` with this scalar. Floats are what usually drift, so each of the usual kinds gets its
// own copy of `run`, in which the scalar is a constant.
pub inline fn Scalar.specialize<R: Owned>(self, run: fn(Scalar) -> R) -> R {
  if self == plain_f32 {
    run(plain_f32)
  } else if self == plain_f64 {
    run(plain_f64)
  } else {
    run(self)
  }
}

pub fn Scalar.is_float(self) -> Bool { @encoding is :float32 | :float64 }

// Returns the scalar's bits, with zeros above them.
pub inline fn Scalar.load(self, block: [u8], offset: Int) -> u64 {
  (@reorder(@load_word(block, offset)) >> @low_bit) & @value_mask()
}

// Sets the scalar to bits that `load` gave, and leaves the rest of its word alone.
pub inline fn Scalar.store(self, edit block: [u8], offset: Int, bits: u64) {
  others = if @width == 8 * @size { 0 } else { @load_word(block, offset) & ~@stored_mask() }
  word = others | @reorder(bits << @low_bit)
  match @size {
    1 => block[offset] = u8(word)
    2 => block.store_le16(offset, u16(word))
    4 => block.store_le32(offset, u32(word))
    else => block.store_le64(offset, word)
  }
}

inline fn Scalar.load_word(self, block: [u8], offset: Int) -> u64 {
  match @size {
    1 => block[offset]
    2 => block.load_le16(offset)
    4 => block.load_le32(offset)
    else => block.load_le64(offset)
  }
}

// Returns the bits of the word that belong to this scalar, with its first byte in the block lowest.
pub inline fn Scalar.stored_mask(self) -> u64 { @reorder(@value_mask() << @low_bit) }

inline fn Scalar.value_mask(self) -> u64 { u64.max_value() >> (64 - @width) }

// Converts a word between little-endian and this scalar's order.
inline fn Scalar.reorder(self, word: u64) -> u64 {
  if @order is :big { word.swap_bytes() >> (64 - 8 * @size) } else { word }
}

pub inline fn Scalar.decode(self, bits: u64) -> Value {
  match @encoding {
    :unsigned | :signed => :int(@integer(bits))
    :float32 | :float64 => :float(@float(bits))
    :flag => :flag(bits != 0)
  }
}

// Whether the bits stand for different values. All NaNs count as one value, and 0 and -0 as two.
pub inline fn Scalar.differs(self, a: u64, b: u64) -> Bool {
  match @encoding {
    :unsigned | :signed => a != b
    :float32 | :float64 => a != b and not (@float(a).is_nan() and @float(b).is_nan())
    :flag => (a == 0) != (b == 0)
  }
}

pub fn Scalar.integer(self, bits: u64) -> i128 {
  claim if @encoding is :unsigned { result == bits }
  claim if @encoding is :signed and bits < 1 << @width {
    result == if bits < 1 << (@width - 1) { bits } else { bits - (1 << @width) }
  }

  unused = 64 - @width
  match @encoding {
    :signed => Int.wrap(bits <<% unused) >> unused
    :flag => Int(bits != 0)
    else => bits
  }
}

pub inline fn Scalar.float(self, bits: u64) -> F64 {
  if @encoding is :float32 { F64(F32.from_bits(u32.wrap(bits))) } else { F64.from_bits(bits) }
}
