// What faulty memory does to a buffer or a packer. The laws in proved.stet, proved_packer.stet and
// proved_repair.stet call this, and so do `flip_bit` and `flip_waiting_bit` in handoff.fakes. So
// the proofs and the tests mean the same thing by a flipped bit. No program that's built calls it.

part of handoff

// Flips one bit of the byte at `offset`, and updates no checksum.
internal fn Guarded.flip_bit(edit self, offset: Size, bit: Int) {
  require offset < @size(), 0 <= bit < 8

  spec input_id = (old self).addresses()[offset].input_id

  claim never panics
  claim terminates
  claim @contents() == with_flip((old self).contents(), offset, bit)
  claim @checksum == old @checksum and @addresses() == (old self).addresses()
  claim if (old self).faults() == [] { @faults() == [input_id] }

  // The segments keep their sizes, which a packer's own claim needs, and their checksums, which is
  // why a repair can undo the flip.
  claim @is_flip_of(old self, input_id)

  (index, at) = @locate(offset)
  spec front = @segments.items()[..index]
  spec back = @segments.items()[index + 1..]
  original = @segments[index]
  changed = original.with_bit_flipped(at, bit)
  prove identical(@segments.items(), front + [original] + back)
  proof a_change_is_one_fault(front, original, changed, back, at, changed.bytes()[at], @checksum)
  proof a_flip_is_one_flip(changed.bytes(), original.bytes(), at, bit)
  prove original.input_id == input_id
  spec after = front + [changed] + back
  @segments[index] = changed
  prove identical(@segments.items(), after)
}

// Flips one bit of the waiting byte at `offset`.
internal fn Packer.flip_bit(edit self, offset: Size, bit: Int) {
  require offset < @waiting_size(), 0 <= bit < 8

  claim never panics
  claim terminates
  claim @contents() == with_flip((old self).contents(), offset, bit)
  claim @block_size == old @block_size and @algorithm() == (old self).algorithm()
  claim if (old self).faults() == [] { @faults() == [(old self).addresses()[offset].input_id] }

  @waiting.flip_bit(offset, bit)
}

// The index of the segment that holds a byte, and the byte's offset in it.
fn Guarded.locate(self, offset: Size) -> (Size, Size) {
  require offset < @size()

  claim never panics
  claim result.0 < @segments.size and result.1 < @segments[result.0].size()
  claim bytes_of(@segments.items()[..result.0]).size + result.1 == offset

  var at = offset
  for index, segment in @segments {
    invariant bytes_of(@segments.items()[..index]).size + at == offset

    if at < segment.size() { return (index, at) }
    at -= segment.size()
  }

  panic("a buffer's segments add up to its size")
}

// Whether each segment is as it was in the original, or belongs to this input and has one bit
// flipped.
internal spec fn Guarded.is_flip_of(self, original: Guarded, input_id: Int) -> Bool {
  are_flips(@segments.items(), original.segments.items(), input_id)
}
