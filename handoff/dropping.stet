// Discards bytes from either end of a buffer, and keeps the evidence of any damage that they show.

part of handoff

// Discards the first `size` bytes. They're verified as they go, since they may hold the only
// evidence of damage to the bytes that stay. They're gone even if that check fails, but the
// evidence stays at this end of the buffer, so later checks name the damaged inputs too.
pub fn Guarded.drop_front(edit self, size: Int) fails OutOfRange | Damage {
  claim never panics
  claim terminates
  claim (fails OutOfRange(_)) == not (0 <= size <= old @size())
  claim if 0 <= size <= old @size() {
    @contents() == (old self).contents()[size..] and @addresses() == (old self).addresses()[size..]
  } else {
    identical(self, old self)
  }

  claim @faults() == (old self).faults()
  claim if (old self).faults().size == 1 { not @checksum.describes(@contents()) } by {
    one_fault_shows(self)
  }

  claim if (old self).faults() == [] { succeeds == (0 <= size <= old @size()) }
  claim if fails Damage(damage) { damage.names_some_of((old self).faults()) }
  claim @checksum.algorithm == old @checksum.algorithm

  dropped = @split_front(size)
  dropped.verify() catch damage {
    @prepend(dropped.evidence())
    fail damage
  }
}

// Discards the last `size` bytes, and is otherwise like `drop_front`.
pub fn Guarded.drop_back(edit self, size: Int) fails OutOfRange | Damage {
  claim never panics
  claim terminates
  claim (fails OutOfRange(_)) == not (0 <= size <= old @size())
  claim if 0 <= size <= old @size() {
    @contents() == (old self).contents()[..old @size() - size]
      and @addresses() == (old self).addresses()[..old @size() - size]
  } else {
    identical(self, old self)
  }

  claim @faults() == (old self).faults()
  claim if (old self).faults().size == 1 { not @checksum.describes(@contents()) } by {
    one_fault_shows(self)
  }

  claim if (old self).faults() == [] { succeeds == (0 <= size <= old @size()) }
  claim if fails Damage(damage) { damage.names_some_of((old self).faults()) }
  claim @checksum.algorithm == old @checksum.algorithm

  dropped = @split_back(size)
  dropped.verify() catch damage {
    @append(dropped.evidence())
    fail damage
  }
}

// A buffer with no bytes, and all of this one's faults. Each fault keeps a segment of its own,
// since errors that were added together could cancel out.
fn Guarded.evidence(self) -> Guarded {
  claim result.size() == 0 and result.faults() == @faults()
  claim result.checksum.algorithm == @checksum.algorithm

  var evidence = Guarded.empty(@checksum.algorithm)
  for index, segment in @segments {
    invariant evidence.size() == 0 and evidence.faults() == faults_of(@segments.items()[..index])

    if segment.evidence() is some(kept) { evidence.append(Guarded.of(kept)) }
  }

  evidence
}

proof fn one_fault_shows(buffer: Guarded) {
  claim if buffer.faults().size == 1 { not buffer.checksum.describes(buffer.contents()) }

  faults_decide(buffer.segments.items(), buffer.checksum)
}
