// Defines a flipped bit, and tells whether two runs of bytes are one flip apart.

pub fn differ_in_one_bit(changed: [u8], bytes: [u8]) -> Bool {
  claim never panics
  claim result == is_one_flip_from(changed, bytes)

  at = changed.common_prefix(bytes).size
  if changed.size != bytes.size or at == bytes.size { return false }
  proof first_difference_decides(changed, bytes, at)
  (changed[at] ^ bytes[at]).count_ones() == 1 and changed[at + 1..] == bytes[at + 1..]
}

// The bytes, with one bit of the byte at `at` flipped. Every claim about a flip means this.
pub spec fn with_flip(bytes: [u8], at: Int, bit: Int) -> [u8] {
  require 0 <= at < bytes.size, 0 <= bit < 8

  bytes.with_item_at(at, bytes[at] ^ (u8(1) << bit))
}

pub spec fn is_one_flip_from(changed: [u8], bytes: [u8]) -> Bool {
  any at in 0..bytes.size {
    any bit in 0..8 { changed == with_flip(bytes, at, bit) }
  }
}

proof fn first_difference_decides(changed: [u8], bytes: [u8], at: Int) {
  require 0 <= at < bytes.size == changed.size, changed[at] != bytes[at]
  require every earlier in 0..at { changed[earlier] == bytes[earlier] }

  spec difference = changed[at] ^ bytes[at]

  claim is_one_flip_from(changed, bytes)
    == (difference.count_ones() == 1 and changed[at + 1..] == bytes[at + 1..])

  if difference.count_ones() == 1 and changed[at + 1..] == bytes[at + 1..] {
    bit = difference.trailing_zeros()
    prove 0 <= bit < 8 and changed[at] == bytes[at] ^ (u8(1) << bit) by bits
    a_flip_is_one_flip(changed, bytes, at, bit)
  }
}

pub proof fn a_flip_is_one_flip(changed: [u8], bytes: [u8], at: Int, bit: Int) {
  require 0 <= at < bytes.size, 0 <= bit < 8
  require changed == with_flip(bytes, at, bit)

  claim is_one_flip_from(changed, bytes) and is_one_flip_from(bytes, changed)

  prove bytes == with_flip(changed, at, bit)
}

pub proof fn a_flip_among_others(front: [u8], changed: [u8], bytes: [u8], back: [u8]) {
  claim if is_one_flip_from(changed, bytes) {
    is_one_flip_from(front + changed + back, front + bytes + back)
  }
}
