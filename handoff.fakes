// Fault injection, for this package's tests and for those of its users.

// Flips one bit of the byte at `offset`, as faulty memory would, and updates no checksum.
pub fn flip_bit(edit buffer: Guarded, offset: Size, bit: Int) {
  require offset < buffer.size(), 0 <= bit < 8

  var index = 0, at = offset
  while at >= buffer.segments[index].size() {
    at -= buffer.segments[index].size()
    index += 1
  }

  edit segment = buffer.segments[index]
  at += segment.start
  segment.storage.edit_value(bytes => { bytes[at] ^= u8(1) << bit })
}
