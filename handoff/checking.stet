// Checks buffers against their checksums, and names the inputs to blame for a mismatch.

part of handoff

// A check failed. The suspects are the ids of the inputs to fetch again, in ascending order.
pub data Damage { suspects: List<Int> }

Damage is Shown {
  fn text(self) -> Text {
    "checksum mismatch, with these inputs under suspicion: {@suspects}"
  }
}

fn Damage.of(take suspects: List<Int>) -> Damage {
  claim result.names(old suspects)

  suspects.sort()
  suspects.dedup()
  Damage { suspects }
}

// Reads all the bytes, and fails unless each input's match their own checksum. If this is one piece
// of a split, its bytes can only be trusted once the other pieces have passed too.
pub fn Guarded.verify(self) fails Damage {
  claim never panics
  claim terminates
  claim succeeds == (@faults() == [])
  claim if succeeds { @checksum.describes(@contents()) }
  claim if fails Damage(damage) { damage.names(@faults()) }

  proof no_fault_means_sound(self)
  if not @is_intact() { fail Damage.of(@suspects()) }
}

// Verifies every piece, and fails with the suspects of all that are damaged.
pub fn verify_all(pieces: [Guarded]) fails Damage {
  claim never panics
  claim terminates
  claim succeeds == (all_faults(pieces) == [])
  claim if succeeds {
    every piece in pieces { piece.checksum.describes(piece.contents()) }
  }

  claim if fails Damage(damage) { damage.names(all_faults(pieces)) }

  var suspects = List<Int>(), all_intact = true
  for index, piece in pieces {
    invariant suspects == all_faults(pieces[..index]) and all_intact == (suspects == [])
    invariant if all_intact {
      every done in pieces[..index] { done.checksum.describes(done.contents()) }
    }

    proof no_fault_means_sound(piece)
    if piece.is_intact() { continue }
    all_intact = false
    suspects.append(piece.suspects())
  }

  if not all_intact { fail Damage.of(suspects) }
}

// Copies the bytes out, and verifies the copy, so that the copying is guarded too.
pub fn Guarded.to_bytes(self) -> List<u8> fails Damage {
  claim never panics
  claim terminates
  claim succeeds == (@faults() == [])
  claim if succeeds { result == @contents() and @checksum.describes(result) }
  claim if fails Damage(damage) { damage.names(@faults()) }

  // A proof can't tell a copy from its original, so this says which of them is checked.
  claim if succeeds { Guarded.checked_copy returned result }

  var bytes = List<u8>()
  bytes.reserve_exact(@size())
  for index, segment in @segments {
    invariant bytes == bytes_of(@segments.items()[..index])

    bytes.extend(segment.bytes())
  }

  @checked_copy(bytes)
}

// Returns a copy of this buffer's bytes, unless the copy fails the check.
fn Guarded.checked_copy(self, take bytes: List<u8>) -> List<u8> fails Damage {
  require bytes.size == @size()

  claim never panics
  claim if old bytes == @contents() { succeeds == (@faults() == []) }
  claim if succeeds { result == old bytes and @checksum.describes(result) }
  claim if fails Damage(damage) { damage.names(@faults()) }

  // This is the checksum of the copy, as far as it has been checked.
  spec var matched = Checksum.empty(@checksum.algorithm)
  is_sound = @passes_check((index, segment, offset) => {
    spec done = @segments.items()[..index]

    invariant add_up_to(done, matched)
      and offset <= bytes.size
      and matched.describes(bytes[..offset])
    invariant if bytes == @contents() { faults_of(done) == [] }

    spec matched = matched.followed_by(segment.checksum)
    segment.matches(bytes[offset..offset + segment.size()])
  })

  if not is_sound { fail Damage.of(@suspects()) }
  bytes
}

// The check that verifying, copying out and packing all make. They read different memory, so each
// says whether a segment's bytes match its checksum, given the segment with its index and offset.
//
// Each segment is compared with its own checksum, since errors in two of them can cancel out in the
// buffer's. That one is compared too, since a bit can flip there as well.
fn Guarded.passes_check(self, matches: fn(Int, Segment, Int) -> Bool) -> Bool {
  var total = Checksum.empty(@checksum.algorithm)
  for index, segment in @segments {
    invariant add_up_to(@segments.items()[..index], total)

    proof rows_join(@segments.items()[..index + 1], @segments.items()[index + 1..])
    if not matches(index, segment, total.size) { return false }
    total = total.followed_by(segment.checksum)
  }

  total == @checksum
}

// Whether the buffer's own memory passes the check.
fn Guarded.is_intact(self) -> Bool {
  claim never panics
  claim result == (@faults() == [])

  @passes_check((index, segment, _) => {
    invariant faults_of(@segments.items()[..index]) == []

    segment.is_intact()
  })
}

// The inputs to blame for a failed check. If each segment is sound, the fault was in this buffer's
// own checksum or in a copy, and no input is singled out.
fn Guarded.suspects(self) -> List<Int> {
  claim if @faults() != [] { result == @faults() }

  var damaged = List<Int>()
  @visit_damaged((index, segment) => {
    invariant damaged == faults_of(@segments.items()[..index])

    damaged.push(segment.input_id)
  })

  if damaged.is_empty() { @segments.map(segment => segment.input_id) } else { damaged }
}

// Searches the buffer, and gives `visit` each damaged segment and its index, in order.
fn Guarded.visit_damaged(self, visit: fn(Int, Segment)) {
  for index, segment in @segments {
    if not segment.is_intact() { visit(index, segment) }
  }
}

// Whether the suspects are in ascending order, and exactly the inputs that have faults, if any do.
pub spec fn Damage.names(self, faults: [Int]) -> Bool {
  (every index in 1..@suspects.size { @suspects[index - 1] < @suspects[index] })
    and (faults == []
      or ((every id in faults { @suspects.has(id) }) and every id in @suspects { faults.has(id) }))
}

// Whether there are suspects, in ascending order, and all of them have faults.
pub spec fn Damage.names_some_of(self, faults: [Int]) -> Bool {
  @suspects != [] and @names(@suspects) and every id in @suspects { faults.has(id) }
}

pub proof fn no_fault_means_sound(buffer: Guarded) {
  claim if buffer.faults() == [] { buffer.checksum.describes(buffer.contents()) }

  faults_decide(buffer.segments.items(), buffer.checksum)
}
