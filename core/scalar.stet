// How one number or flag is stored in bytes.

part proofs/scalar

import ./value { Value }

pub type ByteOrder = little | big
pub type Encoding = unsigned | signed | float32 | float64 | flag
pub type ScalarSize = Int where it == 1 or it == 2 or it == 4 or it == 8
pub type BitNumber = Int where 0 <= it < 64
pub type BitCount = Int where 1 <= it <= 64

// Some or all of the bits of a word that has `size` bytes.
pub data Scalar {
  encoding: Encoding,
  size: ScalarSize,
  order: ByteOrder,
  low_bit: BitNumber,
  width: BitCount,
} where low_bit + width <= 8 * size

const plain_f32 = Scalar { encoding: :float32, size: 4, order: :little, low_bit: 0, width: 32 }
const plain_f64 = Scalar { encoding: :float64, size: 8, order: :little, low_bit: 0, width: 64 }

// Calls `run` with this scalar. Floats are what usually drift, so each of the usual kinds gets its
// own copy of `run`, in which the scalar is a constant.
pub inline fn Scalar.specialize<R: Owned>(self, run: fn(Scalar) -> R) -> R {
  if self == plain_f32 {
    run(plain_f32)
  } else if self == plain_f64 {
    run(plain_f64)
  } else {
    run(self)
  }
}

pub fn Scalar.is_float(self) -> Bool { @encoding is :float32 | :float64 }

// The number that the scalar's bits spell, or 0 if its word isn't in the block.
pub spec fn Scalar.bits_in(self, block: [u8], offset: Int) -> u64 {
  opaque

  if not 0 <= offset <= block.size - @size { return 0 }
  bytes = block[offset..offset + @size]
  word = if @order is :big { big_endian(bytes) } else { little_endian(bytes) }
  (u64.wrap(word) >> @low_bit) & low_bits(@width)
}

// Returns the scalar's bits, with zeros above them.
pub inline fn Scalar.load(self, block: [u8], offset: Int) -> u64 {
  require 0 <= offset <= block.size - @size
  claim result == @bits_in(block, offset) and @can_hold(result)

  proof word_is_its_bytes(self, block, offset)
  (@word_at(block, offset) >> @low_bit) & low_bits(@width)
}

pub spec fn Scalar.can_hold(self, bits: u64) -> Bool { bits <= low_bits(@width) }

// Sets the scalar to bits that `load` gave, and leaves the rest of its word alone.
pub inline fn Scalar.store(self, edit block: [u8], offset: Int, bits: u64) {
  require 0 <= offset <= block.size - @size, bits <= low_bits(@width)
  claim @load(block, offset) == bits
  claim every at in 0..block.size {
    offset <= at < offset + @size or block[at] == (old block)[at]
  }

  claim @width == 8 * @size
    or (@word_at(block, offset) ^ @word_at(old block, offset)) & ~@mask() == 0

  others = if @width == 8 * @size { 0 } else { @word_at(block, offset) }
  merged = merge(others, bits <<% @low_bit, @mask())
  proof merged_word_fits(self, others, bits)
  proof merged_word_has_bits(merged, bits, @low_bit, @width)
  proof reorder_twice(self, merged)
  word = @reorder(merged)
  match @size {
    1 => block[offset] = u8(word)
    2 => block.store_le16(offset, u16(word))
    4 => block.store_le32(offset, u32(word))
    else => block.store_le64(offset, word)
  }

  prove @load_word(block, offset) == word
}

inline fn merge(others: u64, own: u64, mask: u64) -> u64 {
  claim (result ^ others) & ~mask == 0 and result & mask == own & mask

  others & ~mask | own & mask
}

inline fn Scalar.word_at(self, block: [u8], offset: Int) -> u64 {
  require 0 <= offset <= block.size - @size
  claim result <= low_bits(8 * @size)

  @reorder(@load_word(block, offset))
}

inline fn Scalar.load_word(self, block: [u8], offset: Int) -> u64 {
  require 0 <= offset <= block.size - @size

  match @size {
    1 => block[offset]
    2 => block.load_le16(offset)
    4 => block.load_le32(offset)
    else => block.load_le64(offset)
  }
}

// Returns the bits of the word that belong to this scalar, with its first byte in the block lowest.
pub inline fn Scalar.stored_mask(self) -> u64 { @reorder(@mask()) }

inline fn Scalar.mask(self) -> u64 { low_bits(@width) <<% @low_bit }

inline fn low_bits(count: BitCount) -> u64 {
  claim result == (1 << count) - 1

  u64.max_value() >> (64 - count)
}

// Converts a word between little-endian and this scalar's order.
inline fn Scalar.reorder(self, word: u64) -> u64 {
  if @order is :big { word.swap_bytes() >> (64 - 8 * @size) } else { word }
}

pub inline fn Scalar.decode(self, bits: u64) -> Value {
  claim if @encoding is :unsigned | :signed { result == :int(@integer(bits)) }
  claim if @encoding is :flag { result == :flag(bits != 0) }
  claim @is_float() == (result is :float(_))

  match @encoding {
    :unsigned | :signed => :int(@integer(bits))
    :float32 | :float64 => :float(@float(bits))
    :flag => :flag(bits != 0)
  }
}

// Whether the bits stand for different values. All NaNs count as one value, and 0 and -0 as two.
pub inline fn Scalar.differs(self, a: u64, b: u64) -> Bool {
  // No change to a value is mistaken for none, whatever its kind.
  claim if @can_hold(a) and @can_hold(b) and not @is_float() {
    result == (@decode(a) != @decode(b))
  }

  claim if @decode(a) is :float(x) and @decode(b) is :float(y) {
    if x.is_nan() and y.is_nan() { not result } else { result == (a != b) }
  }

  match @encoding {
    :unsigned | :signed => a != b
    :float32 | :float64 => a != b and not (@float(a).is_nan() and @float(b).is_nan())
    :flag => (a == 0) != (b == 0)
  }
}

pub fn Scalar.integer(self, bits: u64) -> i128 {
  claim if @encoding is :unsigned { result == bits }
  claim if @encoding is :signed and bits < 1 << @width {
    result == if bits < 1 << (@width - 1) { bits } else { bits - (1 << @width) }
  }

  unused = 64 - @width
  match @encoding {
    :signed => Int.wrap(bits <<% unused) >> unused
    :flag => Int(bits != 0)
    else => bits
  }
}

// Whether some bits make `integer` return this number.
pub fn Scalar.can_equal(self, number: i128) -> Bool {
  claim result == @has_bits_for(number)

  values = i128(1) << @width
  spec bits = u64.wrap(if number < 0 { number + values } else { number })
  prove if @can_hold(bits) and @integer(bits) == number { @has_bits_for(number) }
  match @encoding {
    :signed => -values / 2 <= number < values / 2
    :flag => 0 <= number <= 1
    else => 0 <= number < values
  }
}

pub spec fn Scalar.has_bits_for(self, number: i128) -> Bool {
  opaque

  any bits: u64 { @can_hold(bits) and @integer(bits) == number }
}

pub inline fn Scalar.float(self, bits: u64) -> F64 {
  if @encoding is :float32 { F64(F32.from_bits(u32.wrap(bits))) } else { F64.from_bits(bits) }
}
