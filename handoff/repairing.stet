// Mends a buffer's damaged segments from fresh copies of their inputs. No checksum changes.

part of handoff

// Mends the damaged segments of one input, given all of that input's bytes, and then verifies the
// buffer. A segment takes the bytes at its own offsets only if they match the checksum that's kept
// for it, and differ from its own in exactly one bit. It stays repaired even if the check fails. No
// size or checksum changes.
//
// With `:vouched`, a segment takes any bytes that match its checksum. Only vouch for an input that
// has an id of its own, and hasn't changed since it was guarded.
pub fn Guarded.repair(edit self, input_id: Int, input: [u8], trust: Trust = :plain) fails Damage {
  claim never panics
  claim terminates
  claim @is_repair_of(old self, input_id, input, trust)
  claim @checksum == old @checksum and @addresses() == (old self).addresses()
  claim succeeds == (@faults() == [])
  claim if fails Damage(damage) { damage.names(@faults()) }

  // With the right bytes, it mends an input whose checksums are right. Unless they're vouched for,
  // that takes segments with just one wrong bit.
  claim if (old self).fits(input_id, input)
      and (old self).faults().all(id => id == input_id)
      and (trust is :vouched or (old self).is_within_one_flip(input)) {
    succeeds
  } by {
    a_fitting_repair_passes(@segments.items(), old @segments.items(), input_id, input, trust)
  }

  spec original = @segments.items()
  for index in 0..@segments.size {
    invariant every done in 0..index {
      @segments.items()[done].is_repair_of(original[done], input_id, input, trust)
    }

    invariant every later in index..original.size {
      identical(@segments.items()[later], original[later])
    }

    @segments[index].repair(input_id, input, trust)
  }

  proof repairs_keep_the_row(@segments.items(), original, input_id, input, trust)
  @verify()
}

// Repairs from each id and its bytes in the order given, and then verifies the buffer once. Ids may
// repeat, or be missing from the buffer.
pub fn Guarded.repair_all(edit self, inputs: [(Int, List<u8>)], trust: Trust = :plain)
    fails Damage {
  claim never panics
  claim terminates
  claim @is_repair_from_all(old self, inputs, trust)
  claim @checksum == old @checksum and @addresses() == (old self).addresses()
  claim succeeds == (@faults() == [])
  claim if fails Damage(damage) { damage.names(@faults()) }

  // It searches the buffer once, and checks it once. In between, an input only visits its own
  // segments.
  claim never uses Segment.bytes except [Guarded.damaged_segments, Segment.repair, Guarded.verify]
  claim Guarded.damaged_segments.calls.size == 1 and Guarded.verify.calls.size == 1
  claim before Segment.repair(segment, input_id, _, _) { segment.input_id == input_id }

  damaged = @damaged_segments()
  for at, (input_id, input) in inputs {
    invariant @is_repair_from_all(old self, inputs[..at], trust)
    invariant @checksum == old @checksum and @addresses() == (old self).addresses()

    spec earlier = self
    @repair_segments(damaged.get(input_id) else [], input_id, input, trust)
    proof one_more_repair(self, earlier, old self, inputs[..at + 1], trust)
  }

  @verify()
}

// Makes a repair that only visits these segments, which have to include all that it could change.
fn Guarded.repair_segments(edit self, indexes: [Size], input_id: Int, input: [u8], trust: Trust) {
  spec original = old @segments.items()

  proved require every index in indexes {
    index < @segments.size and @segments[index].input_id == input_id
  }

  proved require every index, segment in @segments.items() {
    if segment.faults() == [input_id] { indexes.has(index) }
  }

  claim never panics
  claim @is_repair_of(old self, input_id, input, trust)
  claim @checksum == old @checksum and @addresses() == (old self).addresses()
  claim before Segment.repair(segment, id, _, _) { segment.input_id == id }

  for at, index in indexes {
    invariant @segments.size == original.size and every other in 0..original.size {
      if indexes[..at].has(other) {
        @segments.items()[other].is_repair_of(original[other], input_id, input, trust)
      } else {
        identical(@segments.items()[other], original[other])
      }
    }

    @segments[index].repair(input_id, input, trust)
  }

  proof repairs_keep_the_row(@segments.items(), original, input_id, input, trust)
}

// The indexes of the damaged segments, by input.
fn Guarded.damaged_segments(self) -> Map<Int, List<Size>> {
  claim never panics
  claim lists_the_damage(result, @segments.items())

  var damaged = Map<Int, List<Size>>()
  @visit_damaged((index, segment) => {
    invariant lists_the_damage(damaged, @segments.items()[..index])

    damaged.get_or_insert(segment.input_id, []).push(index)
  })

  damaged
}

// The claims about repairs are written in these terms.

// Whether each damaged segment of the input has taken the bytes at its offsets, if it may, and
// nothing else has changed.
pub spec fn Guarded.is_repair_of(
  self,
  original: Guarded,
  input_id: Int,
  input: [u8],
  trust: Trust,
) -> Bool {
  are_repairs(@segments.items(), original.segments.items(), input_id, input, trust)
}

// Whether each segment is as repairs from these inputs, one after another, should leave it.
pub spec fn Guarded.is_repair_from_all(
  self,
  original: Guarded,
  inputs: [(Int, List<u8>)],
  trust: Trust,
) -> Bool {
  are_repairs_from_all(@segments.items(), original.segments.items(), inputs, trust)
}

// The next three compare a buffer with `right`, which is the bytes that an input should have. A
// flipped bit makes one byte wrong, but the buffer still fits, and is within one flip. An input
// that was adopted with a wrong CRC has no wrong bytes, but doesn't fit.

// How many of its bytes came from this input, but aren't the right ones. It ignores the checksums.
pub spec fn Guarded.wrong_bytes(self, input_id: Int, right: [u8]) -> Int {
  wrong_count(@contents(), @addresses(), input_id, right)
}

// Whether the checksums that it keeps for this input are those of the right bytes. It ignores the
// bytes that it holds.
pub spec fn Guarded.fits(self, input_id: Int, right: [u8]) -> Bool {
  checksums_fit(@segments.items(), input_id, right)
}

// Whether each damaged segment is one flipped bit from the right bytes, and has their checksum, so
// that a plain repair would mend it.
pub spec fn Guarded.is_within_one_flip(self, right: [u8]) -> Bool {
  are_within_one_flip(@segments.items(), right)
}

// Whether each input's list has the indexes of just its damaged segments.
spec fn lists_the_damage(damaged: Map<Int, List<Size>>, row: [Segment]) -> Bool {
  (every input_id, indexes in damaged {
    every index in indexes { index < row.size and row[index].faults() == [input_id] }
  })
    and every index, segment in row {
      segment.faults() == []
        or (damaged.get(segment.input_id) is some(indexes) and indexes.has(index))
    }
}
