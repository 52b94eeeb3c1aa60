// Fault injection, for this package's tests and for those of its users.

// Flips one bit of the byte at `offset`, as faulty memory would, and updates no checksum.
pub fn flip_bit(edit buffer: Guarded, offset: Size, bit: Int) {
  require offset < buffer.size(), 0 <= bit < 8

  buffer.flip_bit(offset, bit)
}

// Flips one bit of the byte at `offset` among those that wait in a packer.
pub fn flip_waiting_bit(edit packer: Packer, offset: Size, bit: Int) {
  require offset < packer.waiting_size(), 0 <= bit < 8

  packer.flip_bit(offset, bit)
}

// Flips one bit of the byte at `offset` in an input's own memory, so that every piece which holds
// that byte sees it. Give that input an id that no other has.
pub fn flip_input_bit(edit pieces: [Guarded], input_id: Int, offset: Size, bit: Int) {
  require 0 <= bit < 8

  for edit piece in pieces {
    for edit segment in piece.segments {
      at = offset - segment.start
      if segment.input_id == input_id and 0 <= at < segment.size() {
        segment = segment.with_bit_flipped(at, bit)
      }
    }
  }
}
