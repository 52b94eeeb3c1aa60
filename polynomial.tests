import crc

const castagnoli: Modulus = 0x82f6_3b78
const forward = Shifter.new(castagnoli, :forward)
const backward = Shifter.new(castagnoli, :backward)

test "a shift forward is the same as feeding in zeros" (remainder: u32, size: u16) {
  expect forward.shift(remainder, size) == ~crc.crc32c(~remainder, List.filled(size, u8(0)))
}

test "a shift backward undoes one forward" (remainder: u32, size: Size) {
  expect backward.shift(forward.shift(remainder, size), size) == remainder
}

// With the test against zeros, this reaches the sizes that no buffer could have.
test "each digit in each place shifts one byte further than the size before it" {
  for place in 0..places {
    for digit in 1..radix {
      size = Size.of(digit * radix.pow(place)) else break
      expect forward.shift(0xdead_beef, size)
        == forward.shift(forward.shift(0xdead_beef, size - 1), 1)
      expect backward.shift(forward.shift(0xdead_beef, size), size) == 0xdead_beef
    }
  }
}

test "CRC-32C's shifts repeat with its known period" (remainder: u32, periods: u16) {
  expect forward.shift(remainder, Int(periods) * ((1 << 31) - 1)) == remainder
}
