// Why the identity that derives checksums holds for real data.

part of checksum

// If two of the three checksums are right, so is the other. So a derived checksum is right for
// sound data, and one that's wrong can't be made right by joining or splitting.
pub proof fn two_imply_the_third(
  prefix: Checksum,
  suffix: Checksum,
  whole: Checksum,
  front: [u8],
  back: [u8],
) {
  require are_joined(prefix, suffix, whole)

  claim if prefix.describes(front) { suffix.describes(back) == whole.describes(front + back) }
  claim if suffix.describes(back) { prefix.describes(front) == whole.describes(front + back) }

  algorithm = whole.algorithm
  earlier = algorithm.scan(0, front)
  scan_is_linear(earlier, back, algorithm)
  values_cancel(prefix, suffix, earlier, algorithm.scan(0, back))
}

// If two pairs of values join to give the same one, and agree on one side, they agree on the other.
pub proof fn values_cancel(prefix: Checksum, suffix: Checksum, front: u32, back: u32) {
  spec modulus = prefix.algorithm.modulus()
  spec shifted_prefix = after_zeros(prefix.value, suffix.size, modulus)
  spec shifted_front = after_zeros(front, suffix.size, modulus)

  claim if (shifted_prefix ^ suffix.value) == (shifted_front ^ back) {
    (prefix.value == front) == (suffix.value == back)
  }

  shift_loses_nothing(prefix.value, front, modulus, 8 * suffix.size)
}

// Changing one byte, and so flipping one bit, always breaks a checksum.
pub proof fn a_change_shows(checksum: Checksum, bytes: [u8], at: Int, byte: u8) {
  require checksum.describes(bytes), 0 <= at < bytes.size, byte != bytes[at]

  claim not checksum.describes(bytes.with_item_at(at, byte))
}

proof fn scan_is_linear(earlier: u32, bytes: [u8], algorithm: Algorithm) {
  claim algorithm.scan(earlier, bytes)
    == after_zeros(earlier, bytes.size, algorithm.modulus()) ^ algorithm.scan(0, bytes)

  register_is_linear(earlier, bytes, algorithm.modulus(), bytes.size)
}

proof fn register_is_linear(earlier: u32, bytes: [u8], modulus: u32, size: Int) {
  require 0 <= size <= bytes.size
  decreases size

  claim Crc.register_after(~earlier, modulus, bytes, size)
    == after_zeros(earlier, size, modulus) ^ Crc.register_after(0xffff_ffff, modulus, bytes, size)

  if size == 0 { return }
  register_is_linear(earlier, bytes, modulus, size - 1)
  shifted = after_zeros(earlier, size - 1, modulus)
  fed = Crc.register_after(0xffff_ffff, modulus, bytes, size - 1) ^ u32(bytes[size - 1])
  prove Crc.register_after(~earlier, modulus, bytes, size - 1) ^ u32(bytes[size - 1])
    == shifted ^ fed
  crc.shift_bits_xor(shifted, fed, modulus, 8)
  crc.shift_bits_add(earlier, modulus, 8 * (size - 1), 8)
}

proof fn shift_loses_nothing(first: u32, second: u32, modulus: Modulus, bits: Int) {
  decreases bits

  claim if Crc.shift_bits(first, modulus, bits) == Crc.shift_bits(second, modulus, bits) {
    first == second
  }

  if bits <= 0 { return }
  shift_loses_nothing(first, second, modulus, bits - 1)
  left = Crc.shift_bits(first, modulus, bits - 1)
  right = Crc.shift_bits(second, modulus, bits - 1)
  prove left == right
    or Crc.shift_one_bit(left, modulus) != Crc.shift_one_bit(right, modulus) by bits
}
