// Facts about the words that scalars are kept in.

part of scalar

proof fn word_is_its_bytes(scalar: Scalar, block: [u8], offset: Int) {
  require 0 <= offset <= block.size - scalar.size

  spec bytes = block[offset..offset + scalar.size]
  claim scalar.word_at(block, offset)
    == if scalar.order is :big { big_endian(bytes) } else { little_endian(bytes) }

  if scalar.size == 2 { loads_16(block, offset) }
  if scalar.size == 4 { loads_32(block, offset) }
  if scalar.size == 8 { loads_64(block, offset) }
}

proof fn reorder_twice(scalar: Scalar, word: u64) {
  require word <= low_bits(8 * scalar.size)
  claim scalar.reorder(word) <= low_bits(8 * scalar.size) by { cases scalar.size }
  claim scalar.reorder(scalar.reorder(word)) == word by { cases scalar.size }
}

proof fn merged_word_fits(scalar: Scalar, others: u64, bits: u64) {
  require others <= low_bits(8 * scalar.size)
  claim merge(others, bits <<% scalar.low_bit, scalar.mask()) <= low_bits(8 * scalar.size)

  mask_fits(scalar.low_bit, scalar.width, 8 * scalar.size)
  merge_fits(others, bits <<% scalar.low_bit, scalar.mask(), 8 * scalar.size)
}

proof fn mask_fits(low_bit: BitNumber, width: BitCount, size: BitCount) {
  require low_bit + width <= size
  claim low_bits(width) <<% low_bit <= low_bits(size) by bits
}

proof fn merge_fits(others: u64, own: u64, mask: u64, size: BitCount) {
  require others <= low_bits(size), mask <= low_bits(size)
  claim merge(others, own, mask) <= low_bits(size) by bits
}

proof fn merged_word_has_bits(word: u64, bits: u64, low_bit: BitNumber, width: BitCount) {
  spec mask = low_bits(width) <<% low_bit

  require low_bit + width <= 64, bits <= low_bits(width), word & mask == (bits <<% low_bit) & mask

  claim (word >> low_bit) & low_bits(width) == bits by { cases low_bit }
}

pub proof fn Scalar.depends_on_its_word(self, a: [u8], b: [u8], offset: Int) {
  require a.size == b.size, every at in offset..offset + @size { a.get(at) == b.get(at) }
  claim @bits_in(a, offset) == @bits_in(b, offset)

  if 0 <= offset <= a.size - @size { prove a[offset..offset + @size] == b[offset..offset + @size] }
}
