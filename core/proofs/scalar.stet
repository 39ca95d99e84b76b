// Facts about the words that scalars are kept in.

part of scalar

proof fn word_is_its_bytes(scalar: Scalar, block: [u8], offset: Int) {
  require 0 <= offset <= block.size - scalar.size

  spec bytes = block[offset..offset + scalar.size]
  claim scalar.word_at(block, offset)
    == if scalar.order is :big { big_endian(bytes) } else { little_endian(bytes) }

  if scalar.size == 2 { loads_16(block, offset) }
  if scalar.size == 4 { loads_32(block, offset) }
}

proof fn reorder_twice(scalar: Scalar, word: u64) {
  require word <= low_bits(8 * scalar.size)
  claim scalar.reorder(word) <= low_bits(8 * scalar.size) by { cases scalar.size }
  claim scalar.reorder(scalar.reorder(word)) == word by { cases scalar.size }
}

proof fn merged_word_fits(scalar: Scalar, others: u64, bits: u64) {
  require others <= low_bits(8 * scalar.size)
  claim merge(others, bits <<% scalar.low_bit, scalar.mask()) <= low_bits(8 * scalar.size)

  merge_fits(others, bits <<% scalar.low_bit, scalar.mask(), 8 * scalar.size)
}

proof fn merge_fits(others: u64, own: u64, mask: u64, size: BitCount) {
  require others <= low_bits(size), mask <= low_bits(size)
  claim merge(others, own, mask) <= low_bits(size) by bits
}

proof fn merged_word_has_bits(word: u64, bits: u64, low_bit: BitNumber, width: BitCount) {
  spec mask = low_bits(width) <<% low_bit

  require low_bit + width <= 64, bits <= low_bits(width), word & mask == (bits <<% low_bit) & mask

  claim (word >> low_bit) & low_bits(width) == bits by { cases low_bit }
}

pub proof fn Scalar.depends_on_its_word(self, a: [u8], b: [u8], offset: Int) {
  require a.size == b.size, every at in offset..offset + @size { a.get(at) == b.get(at) }
  claim @bits_in(a, offset) == @bits_in(b, offset)
}

// Whether a mask of eight bytes has all the bits of this scalar, which is `distance` bytes in.
pub spec fn Scalar.is_under(self, mask: u64, distance: Int) -> Bool {
  0 <= distance <= 8 - @size and @stored_mask() & ~(mask >> (8 * distance)) == 0
}

pub proof fn Scalar.is_under_its_mask(self, others: u64, distance: Int) {
  require 0 <= distance <= 8 - @size
  claim @is_under(others | @stored_mask() <<% (8 * distance), distance)
  claim others & ~(others | @stored_mask() <<% (8 * distance)) == 0

  shifted_bytes_stay(others, @stored_mask(), @size, distance)
}

proof fn shifted_bytes_stay(others: u64, mask: u64, size: ScalarSize, distance: Int) {
  require 0 <= distance <= 8 - size, mask <= low_bits(8 * size)
  claim mask & ~((others | mask <<% (8 * distance)) >> (8 * distance)) == 0
}

pub proof fn Scalar.stays_under(self, mask: u64, wider: u64, distance: Int) {
  require @is_under(mask, distance), wider == mask or mask & ~wider == 0
  claim @is_under(wider, distance)

  if wider != mask { wider_mask_covers(@stored_mask(), mask, wider, distance) }
}

proof fn wider_mask_covers(own: u64, mask: u64, wider: u64, distance: Int) {
  require 0 <= distance < 8, own & ~(mask >> (8 * distance)) == 0, mask & ~wider == 0
  claim own & ~(wider >> (8 * distance)) == 0 by { cases distance }
}

pub proof fn Scalar.is_same_under_mask(self, a: [u8], b: [u8], at: Int, mask: u64, distance: Int) {
  require a.size == b.size, 0 <= at <= a.size - 8, @is_under(mask, distance)
  require (a.load_le64(at) ^ b.load_le64(at)) & mask == 0
  claim @bits_in(a, at + distance) == @bits_in(b, at + distance)

  spec (x, y) = (@load_word(a, at + distance), @load_word(b, at + distance))
  word_is_part_of_eight(self, a, at, distance)
  word_is_part_of_eight(self, b, at, distance)
  parts_agree(a.load_le64(at), b.load_le64(at), mask, @stored_mask(), low_bits(8 * @size), distance)
  reordered_words_agree(self, x, y, @mask())
  fields_agree(@reorder(x), @reorder(y), @low_bit, @width)
  prove @load(a, at + distance) == @load(b, at + distance)
}

proof fn word_is_part_of_eight(scalar: Scalar, block: [u8], at: Int, distance: Int) {
  require 0 <= at <= block.size - 8, 0 <= distance <= 8 - scalar.size
  claim scalar.load_word(block, at + distance)
      == (block.load_le64(at) >> (8 * distance)) & low_bits(8 * scalar.size) by {
    cases distance
  }

  loaded_word_has_bytes(block, at)
}

proof fn parts_agree(x: u64, y: u64, mask: u64, own: u64, kept: u64, distance: Int) {
  require 0 <= distance < 8, (x ^ y) & mask == 0, own & ~(mask >> (8 * distance)) == 0
  claim (((x >> (8 * distance)) & kept) ^ ((y >> (8 * distance)) & kept)) & own == 0 by {
    cases distance
  }
}

proof fn reordered_words_agree(scalar: Scalar, x: u64, y: u64, mask: u64) {
  require x <= low_bits(8 * scalar.size),
    y <= low_bits(8 * scalar.size),
    mask <= low_bits(8 * scalar.size)
  require (x ^ y) & scalar.reorder(mask) == 0
  claim (scalar.reorder(x) ^ scalar.reorder(y)) & mask == 0

  reorder_twice(scalar, mask)
}

proof fn fields_agree(x: u64, y: u64, low_bit: BitNumber, width: BitCount) {
  require low_bit + width <= 64, (x ^ y) & (low_bits(width) <<% low_bit) == 0
  claim (x >> low_bit) & low_bits(width) == (y >> low_bit) & low_bits(width)
}

// Whether `now` has every bit of the goal that `was` had.
pub spec fn is_closer(now: u64, was: u64, goal: u64) -> Bool {
  (now ^ goal) & (was ^ goal) == now ^ goal
}

spec fn are_closer(now: [u8], was: [u8], at: Int, goal: [u8], offset: Int, size: Int) -> Bool {
  0 <= at <= now.size - size
    and was.size == now.size <= Size.max_items()
    and 0 <= offset <= goal.size - size
    and goal.size <= Size.max_items()
    and every k in 0..size { is_closer(now[at + k], was[at + k], goal[offset + k]) }
}

proof fn closer_by_bytes(now: u64, was: u64, goal: u64) {
  claim is_closer(now, was, goal) == every k in 0..8 {
    is_closer(byte_of(now, k), byte_of(was, k), byte_of(goal, k))
  } by bits
}

proof fn word_has_bytes(scalar: Scalar, block: [u8], at: Int) {
  require 0 <= at <= block.size - scalar.size
  claim every k in 0..8 {
    byte_of(scalar.load_word(block, at), k) == if k < scalar.size { block[at + k] } else { 0 }
  }
}

proof fn closer_when_reordered(scalar: Scalar, now: u64, was: u64, goal: u64) {
  require is_closer(now, was, goal)
  claim is_closer(scalar.reorder(now), scalar.reorder(was), scalar.reorder(goal))
}

proof fn closer_field_matches(now: u64, was: u64, goal: u64, low_bit: BitNumber, kept: u64) {
  require is_closer(now, was, goal), (was >> low_bit) & kept == (goal >> low_bit) & kept
  claim (now >> low_bit) & kept == (goal >> low_bit) & kept by { cases low_bit }
}

proof fn matching_field_is_closer(now: u64, was: u64, goal: u64, low_bit: BitNumber, kept: u64) {
  require (now >> low_bit) & kept == (goal >> low_bit) & kept,
    (now ^ was) & ~(kept <<% low_bit) == 0
  claim is_closer(now, was, goal)
}

// A scalar that matched the goal still does, once its bytes have come closer.
pub proof fn Scalar.still_matches(self, was: [u8], now: [u8], at: Int, goal: [u8], offset: Int) {
  require are_closer(now, was, at, goal, offset, @size), @bits_in(was, at) == @bits_in(goal, offset)
  claim @bits_in(now, at) == @bits_in(goal, offset)

  word_has_bytes(self, now, at)
  word_has_bytes(self, was, at)
  word_has_bytes(self, goal, offset)
  closer_by_bytes(@load_word(now, at), @load_word(was, at), @load_word(goal, offset))
  closer_when_reordered(self, @load_word(now, at), @load_word(was, at), @load_word(goal, offset))
  prove @load(was, at) == @load(goal, offset)
  closer_field_matches(
    @word_at(now, at),
    @word_at(was, at),
    @word_at(goal, offset),
    @low_bit,
    low_bits(@width),
  )
  prove @load(now, at) == @load(goal, offset)
}

// Storing the goal's bits brings the word closer to it.
pub proof fn Scalar.store_comes_closer(
  self,
  was: [u8],
  now: [u8],
  at: Int,
  goal: [u8],
  offset: Int,
) {
  require 0 <= at <= now.size - @size, was.size == now.size, 0 <= offset <= goal.size - @size
  require @load(now, at) == @load(goal, offset)
  require @width == 8 * @size or (@word_at(now, at) ^ @word_at(was, at)) & ~@mask() == 0
  claim every k in 0..@size { is_closer(now[at + k], was[at + k], goal[offset + k]) }

  spec (n, w, g) = (@word_at(now, at), @word_at(was, at), @word_at(goal, offset))
  if @width == 8 * @size {
    prove n == g
  } else {
    matching_field_is_closer(n, w, g, @low_bit, low_bits(@width))
  }

  closer_when_reordered(self, n, w, g)
  reorder_twice(self, @load_word(now, at))
  reorder_twice(self, @load_word(was, at))
  reorder_twice(self, @load_word(goal, offset))
  word_has_bytes(self, now, at)
  word_has_bytes(self, was, at)
  word_has_bytes(self, goal, offset)
  closer_by_bytes(@load_word(now, at), @load_word(was, at), @load_word(goal, offset))
}
