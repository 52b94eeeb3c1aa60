// Helpers for the tests that see the package as a caller does.
import handoff { Algorithm, Guarded, Packer, flip_bit, join }
import ../plain { from_scratch }

pub fn adopted(input_id: Int, text: Str, algorithm: Algorithm = :crc32c) -> Guarded {
  Guarded.adopt(input_id, text.bytes, from_scratch(text, algorithm).value, algorithm)
}

// The join of `one;`, `two;` and `six;` as inputs 1, 2 and 3, with bit 0 flipped at these offsets.
pub fn one_two_six(flipped: [Size]) -> Guarded {
  var buffer = join([adopted(1, "one;"), adopted(2, "two;"), adopted(3, "six;")])
  for offset in flipped { flip_bit(edit buffer, offset, 0) }
  buffer
}

pub const sentence = "one,three,eleven"

// The sentence, as inputs 1, 2 and 3, which have four, six and six bytes.
pub fn joined_sentence() -> Guarded {
  join([adopted(1, "one,"), adopted(2, "three,"), adopted(3, "eleven")])
}

// The bytes and then their CRC, low byte first. All such records have the same checksum.
pub fn with_own_crc(bytes: [u8], algorithm: Algorithm = :crc32c) -> List<u8> {
  concat([bytes, from_scratch(bytes, algorithm).value.le_bytes()])
}

expect with_own_crc("H1") == [0x48, 0x31, 0xdc, 0xb8, 0xea, 0x51]
expect with_own_crc("H2") == [0x48, 0x32, 0x28, 0x4b, 0xba, 0x42]
expect with_own_crc("H3") == [0x48, 0x33, 0x2b, 0xc8, 0xd1, 0xb0]
expect with_own_crc("H1", :crc32) == [0x48, 0x31, 0xc8, 0xd7, 0xa7, 0x28]
expect with_own_crc("H2", :crc32) == [0x48, 0x32, 0x72, 0x86, 0xae, 0xb1]

pub fn bytes_of(buffer: Guarded) -> List<u8> { buffer.unverified_front(buffer.size()) }

pub fn text_of(buffer: Guarded) -> Text { bytes_of(buffer).utf8_lossy() }

pub fn passes(buffer: Guarded) -> Bool {
  buffer.verify() catch _ { return false }
  true
}

pub fn expect_holds(buffer: Guarded, bytes: [u8], algorithm: Algorithm = :crc32c) {
  expect buffer.checksum == from_scratch(bytes, algorithm)
  expect buffer.verify() succeeds
  expect buffer.to_bytes() == bytes
}

pub fn add_input(edit packer: Packer, input_id: Int, text: Str) -> List<Guarded> {
  var record = adopted(input_id, text, packer.algorithm())
  packer.add(edit record)
}

// Each block's checked bytes, and its checksum.
pub fn shown(blocks: [Guarded]) -> List<Text> {
  blocks.map(block => "{block.to_bytes().utf8_lossy()} {block.checksum.value.hex(8)}")
}

pub fn flushed(edit packer: Packer) -> List<Guarded> {
  block = packer.flush() else return []
  [block]
}

pub fn other_than(algorithm: Algorithm) -> Algorithm {
  if algorithm is :crc32c { :crc32 } else { :crc32c }
}
