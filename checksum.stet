// Checksums as plain values, and the algebra that derives one from others.
//
// Everything here follows from one identity, which holds since both CRCs invert the register at the
// start and at the end: crc(a + b) == shift(crc(a), b.size) ^ crc(b).

import crc
import ./polynomial { Modulus, Shifter }

// CRC-32C is the checksum of iSCSI and Kafka, and CRC-32 is that of gzip and zip.
pub type Algorithm = crc32c | crc32

const crc32c_modulus: Modulus = 0x82f6_3b78
const crc32c_forward = Shifter.new(crc32c_modulus, :forward)
const crc32c_backward = Shifter.new(crc32c_modulus, :backward)

const crc32_modulus: Modulus = 0xedb8_8320
const crc32_forward = Shifter.new(crc32_modulus, :forward)
const crc32_backward = Shifter.new(crc32_modulus, :backward)

// The CRC of `size` bytes. `value` is the number that any other tool would print for them.
pub data Checksum { value: u32, size: Size, algorithm: Algorithm = :crc32c }

// Computes a checksum from scratch.
pub fn Checksum.of(bytes: [u8], algorithm: Algorithm = :crc32c) -> Checksum {
  Checksum.empty(algorithm).extended(bytes)
}

// The checksum of no bytes.
pub fn Checksum.empty(algorithm: Algorithm = :crc32c) -> Checksum {
  Checksum { value: 0, size: 0, algorithm }
}

// The checksum after `bytes` are added at the end. It reads only those.
pub fn Checksum.extended(self, bytes: [u8]) -> Checksum {
  value = match @algorithm {
    :crc32c => crc.crc32c(@value, bytes)
    :crc32 => crc.crc32(@value, bytes)
  }

  Checksum { ..self, value, size: @size + bytes.size }
}

// The checksum of this one's bytes followed by the suffix's.
pub fn Checksum.followed_by(self, suffix: Checksum) -> Checksum {
  require suffix.algorithm == @algorithm

  value = shift_forward(@algorithm, @value, suffix.size) ^ suffix.value
  Checksum { ..self, value, size: @size + suffix.size }
}

// The checksum of what's left when the prefix's bytes are removed from the start.
pub fn Checksum.without_prefix(self, prefix: Checksum) -> Checksum {
  require prefix.algorithm == @algorithm, prefix.size <= @size

  size = @size - prefix.size
  Checksum { ..self, value: @value ^ shift_forward(@algorithm, prefix.value, size), size }
}

// The checksum of what's left when the suffix's bytes are removed from the end.
pub fn Checksum.without_suffix(self, suffix: Checksum) -> Checksum {
  require suffix.algorithm == @algorithm, suffix.size <= @size

  value = shift_backward(@algorithm, @value ^ suffix.value, suffix.size)
  Checksum { ..self, value, size: @size - suffix.size }
}

fn shift_forward(algorithm: Algorithm, value: u32, size: Size) -> u32 {
  match algorithm {
    :crc32c => crc32c_forward.shift(value, size)
    :crc32 => crc32_forward.shift(value, size)
  }
}

fn shift_backward(algorithm: Algorithm, value: u32, size: Size) -> u32 {
  match algorithm {
    :crc32c => crc32c_backward.shift(value, size)
    :crc32 => crc32_backward.shift(value, size)
  }
}
