// The tests are in tests/, with a file for each subject, and see the package as a caller does.
// These helpers give them the few private things that they need. A user's tests don't get them.

// Flips a bit of the checksum that a buffer keeps for all of its bytes.
pub fn flip_own_checksum(edit buffer: Guarded, bit: Int) { buffer.checksum.value ^= u32(1) << bit }

// Flips a bit of the checksum that's kept for the segment at `index`, which is a whole input.
pub fn flip_kept_checksum(edit buffer: Guarded, index: Size, bit: Int) {
  require buffer.segments[index].start == 0

  input = buffer.segments[index]
  checksum = Checksum { ..input.checksum, value: input.checksum.value ^ (u32(1) << bit) }
  buffer.segments[index] = Segment.new(input.input_id, input.bytes(), checksum)
}

pub fn flip_waiting_checksum(edit packer: Packer, bit: Int) {
  flip_own_checksum(edit packer.waiting, bit)
}

// The input of each segment that a packer keeps.
pub fn waiting_inputs(packer: Packer) -> List<Int> {
  packer.waiting.segments.map(segment => segment.input_id)
}

// The last step of `to_bytes`, so that a test can damage the copy before it's checked.
pub fn checked_copy(buffer: Guarded, take bytes: List<u8>) -> List<u8> fails Damage {
  buffer.checked_copy(bytes)
}
