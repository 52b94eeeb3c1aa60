// Helpers for the tests that see the package as a caller does.
import handoff { Algorithm, Guarded, Packer }
import ../plain { from_scratch }

pub fn adopted(input_id: Int, text: Str, algorithm: Algorithm = :crc32c) -> Guarded {
  Guarded.adopt(input_id, text.bytes, from_scratch(text, algorithm).value, algorithm)
}

pub fn text_of(buffer: Guarded) -> Text { buffer.unverified_front(buffer.size()).utf8_lossy() }

pub fn add_input(edit packer: Packer, input_id: Int, text: Str) -> List<Guarded> {
  var record = adopted(input_id, text, packer.algorithm())
  packer.add(edit record)
}

// Each block's checked bytes, and its checksum.
pub fn shown(blocks: [Guarded]) -> List<Text> {
  blocks.map(block => "{block.to_bytes().utf8_lossy()} {block.checksum.value.hex(8)}")
}

pub fn flushed(edit packer: Packer) -> List<Guarded> {
  block = packer.flush() else return []
  [block]
}

pub fn other_than(algorithm: Algorithm) -> Algorithm {
  if algorithm is :crc32c { :crc32 } else { :crc32c }
}
