// Checksums as plain values, and the algebra that derives one from others.
//
// Everything here follows from one identity, which holds since both CRCs invert the register at the
// start and at the end: crc(a + b) == shift(crc(a), b.size) ^ crc(b).

part proofs/checksum, proofs/period

import crc { Crc }
import ./bits { is_one_flip_from, with_flip }
import ./polynomial { Modulus, Shifter, after_zeros, one, small_power }

// CRC-32C is the checksum of iSCSI and Kafka, and CRC-32 is that of gzip and zip.
pub type Algorithm = crc32c | crc32

const crc32c_modulus: Modulus = 0x82f6_3b78
const crc32c_forward = Shifter.new(crc32c_modulus, :forward)
const crc32c_backward = Shifter.new(crc32c_modulus, :backward)

const crc32_modulus: Modulus = 0xedb8_8320
const crc32_forward = Shifter.new(crc32_modulus, :forward)
const crc32_backward = Shifter.new(crc32_modulus, :backward)

// The CRC of `size` bytes. `value` is the number that any other tool would print for them.
pub data Checksum { value: u32, size: Size, algorithm: Algorithm = :crc32c }

// Computes a checksum from scratch.
pub fn Checksum.of(bytes: [u8], algorithm: Algorithm = :crc32c) -> Checksum {
  claim never panics
  claim terminates
  claim result.describes(bytes) and result.algorithm == algorithm

  Checksum.empty(algorithm).extended(bytes)
}

// The checksum of no bytes.
pub fn Checksum.empty(algorithm: Algorithm = :crc32c) -> Checksum {
  claim result.describes([]) and result.algorithm == algorithm

  Checksum { value: 0, size: 0, algorithm }
}

// The checksum after `bytes` are added at the end. It reads only those.
pub fn Checksum.extended(self, bytes: [u8]) -> Checksum {
  require @size + bytes.size <= Size.largest()

  claim never panics
  claim terminates
  claim result.size == @size + bytes.size and result.algorithm == @algorithm
  claim every front: [u8] {
    if @describes(front) { result.describes(front + bytes) }
  }

  value = match @algorithm {
    :crc32c => crc.crc32c(@value, bytes)
    :crc32 => crc.crc32(@value, bytes)
  }

  Checksum { ..self, value, size: @size + bytes.size }
}

// The checksum of this one's bytes followed by the suffix's.
pub fn Checksum.followed_by(self, suffix: Checksum) -> Checksum {
  require suffix.algorithm == @algorithm, @size + suffix.size <= Size.largest()

  claim never panics
  claim terminates
  claim are_joined(self, suffix, result)
  claim every front: [u8], back: [u8] {
    if @describes(front) and suffix.describes(back) { result.describes(front + back) }
  } by {
    two_imply_the_third(self, suffix, result, front, back)
  }

  value = shift_forward(@algorithm, @value, suffix.size) ^ suffix.value
  Checksum { ..self, value, size: @size + suffix.size }
}

// The checksum of what's left when the prefix's bytes are removed from the start.
pub fn Checksum.without_prefix(self, prefix: Checksum) -> Checksum {
  require prefix.algorithm == @algorithm, prefix.size <= @size

  claim never panics
  claim terminates
  claim are_joined(prefix, result, self)
  claim every front: [u8], back: [u8] {
    if @describes(front + back) and prefix.describes(front) { result.describes(back) }
  } by {
    two_imply_the_third(prefix, result, self, front, back)
  }

  size = @size - prefix.size
  Checksum { ..self, value: @value ^ shift_forward(@algorithm, prefix.value, size), size }
}

// The checksum of what's left when the suffix's bytes are removed from the end.
pub fn Checksum.without_suffix(self, suffix: Checksum) -> Checksum {
  require suffix.algorithm == @algorithm, suffix.size <= @size

  claim never panics
  claim terminates
  claim are_joined(result, suffix, self)
  claim every front: [u8], back: [u8] {
    if @describes(front + back) and suffix.describes(back) { result.describes(front) }
  } by {
    two_imply_the_third(result, suffix, self, front, back)
  }

  value = shift_backward(@algorithm, @value ^ suffix.value, suffix.size)
  Checksum { ..self, value, size: @size - suffix.size }
}

fn shift_forward(algorithm: Algorithm, value: u32, size: Size) -> u32 {
  claim result == after_zeros(value, size, algorithm.modulus())

  match algorithm {
    :crc32c => crc32c_forward.shift(value, size)
    :crc32 => crc32_forward.shift(value, size)
  }
}

fn shift_backward(algorithm: Algorithm, value: u32, size: Size) -> u32 {
  claim value == after_zeros(result, size, algorithm.modulus())

  match algorithm {
    :crc32c => crc32c_backward.shift(value, size)
    :crc32 => crc32_backward.shift(value, size)
  }
}

// Whether this is the checksum of `bytes`, by std's definition, which goes a bit at a time.
pub spec fn Checksum.describes(self, bytes: [u8]) -> Bool {
  @size == bytes.size and @value == @algorithm.scan(0, bytes)
}

// The CRC of some earlier bytes and then these, given the CRC of the earlier ones.
spec fn Algorithm.scan(self, earlier: u32, bytes: [u8]) -> u32 {
  match self {
    :crc32c => crc.crc32c_of(earlier, bytes)
    :crc32 => crc.crc32_of(earlier, bytes)
  }
}

pub spec fn Algorithm.modulus(self) -> u32 {
  match self {
    :crc32c => crc32c_modulus
    :crc32 => crc32_modulus
  }
}

// Whether three checksums satisfy the identity, which they can even if their data is damaged.
pub spec fn are_joined(prefix: Checksum, suffix: Checksum, whole: Checksum) -> Bool {
  prefix.algorithm == whole.algorithm
    and suffix.algorithm == whole.algorithm
    and whole.size == prefix.size + suffix.size
    and whole.value
      == after_zeros(prefix.value, suffix.size, whole.algorithm.modulus()) ^ suffix.value
}
