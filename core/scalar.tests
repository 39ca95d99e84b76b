fn decoded(encoding: Encoding, order: ByteOrder, bytes: List<u8>) -> Value {
  scalar = Scalar { encoding, size: bytes.size, order, low_bit: 0, width: 8 * bytes.size }
  scalar.decode(scalar.load(bytes, 0))
}

test decoded {
  :unsigned, :little, [0xff]                   => :int(255)
  :signed, :little, [0xff]                     => :int(-1)
  :signed, :big, [0x7f]                        => :int(127)
  :unsigned, :little, [1, 2]                   => :int(0x0201)
  :unsigned, :big, [1, 2]                      => :int(0x0102)
  :signed, :big, [0x80, 0]                     => :int(-32_768)
  :signed, :little, [0xfe, 0xff, 0xff, 0xff]   => :int(-2)
  :unsigned, :big, [1, 2, 3, 4, 5, 6, 7, 8]    => :int(0x0102_0304_0506_0708)
  :unsigned, :big, [0x80, 0, 0, 0, 0, 0, 0, 0] => :int(0x8000_0000_0000_0000)
  :signed, :big, [0x80, 0, 0, 0, 0, 0, 0, 0]   => :int(-0x8000_0000_0000_0000)
  :flag, :little, [0]                          => :flag(false)
  :flag, :little, [2]                          => :flag(true)
}

expect decoded(:float32, :little, [0, 0, 0xc0, 0x3f]) == :float(1.5)
expect decoded(:float64, :big, [0xc0, 4, 0, 0, 0, 0, 0, 0]) == :float(-2.5)

test "storing a scalar sets its own bits and no others" (
  word: u64,
  source: u64,
  a: BitNumber,
  b: BitNumber,
) {
  size: ScalarSize = each(1, 2, 4, 8)
  (low, high) = (min(a % (8 * size), b % (8 * size)), max(a % (8 * size), b % (8 * size)))
  scalar = Scalar {
    encoding: :unsigned,
    size,
    order: each(ByteOrder.all),
    low_bit: low,
    width: high - low + 1,
  }

  var bytes = word.le_bytes()
  bits = scalar.load(source.le_bytes(), 0)
  scalar.store(edit bytes, 0, bits)
  expect scalar.load(bytes, 0) == bits
  expect (bytes.load_le64(0) ^ word) & ~scalar.stored_mask() == 0
}
