// Tells whether two runs of bytes are one flipped bit apart.

pub fn differ_in_one_bit(changed: [u8], bytes: [u8]) -> Bool {
  claim never panics
  claim result == is_one_flip_from(changed, bytes)

  at = changed.common_prefix(bytes).size
  if changed.size != bytes.size or at == bytes.size { return false }
  (changed[at] ^ bytes[at]).count_ones() == 1 and changed[at + 1..] == bytes[at + 1..]
}

pub spec fn is_one_flip_from(changed: [u8], bytes: [u8]) -> Bool {
  any at in 0..bytes.size {
    any bit in 0..8 {
      changed == bytes.with_item_at(at, bytes[at] ^ (u8(1) << bit))
    }
  }
}
