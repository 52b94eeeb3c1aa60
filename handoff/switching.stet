// Moves a buffer from one CRC to the other. No algebra relates the two, so this has to scan it.

part of handoff

// Puts the buffer under another CRC, and copies no data. One that would fail its own check is
// refused with the same suspects, and keeps its old checksums, which a repair needs. If it already
// has this CRC, nothing is read or checked.
pub fn Guarded.switch_to(edit self, algorithm: Algorithm) fails Damage {
  spec has_it_already = algorithm == old @checksum.algorithm

  claim never panics
  claim terminates
  claim succeeds == (has_it_already or (old self).faults() == [])
  claim if fails Damage(damage) { damage.names((old self).faults()) }
  claim if fails or has_it_already { identical(self, old self) }
  claim @contents() == (old self).contents() and @addresses() == (old self).addresses()
  claim @faults() == (old self).faults()
  claim if succeeds { @checksum.algorithm == algorithm }
  claim if succeeds and not has_it_already { @checksum.describes(@contents()) } by {
    no_fault_means_sound(self)
  }

  // All that it reads is one scan with the new CRC, and then a check with the old one.
  claim never uses Segment.bytes except [Guarded.rescanned, Guarded.verify]
  claim if has_it_already {
    Guarded.rescanned never called and Guarded.verify never called
  }

  claim Guarded.rescanned.calls.size <= 1 and Guarded.verify.calls.size <= 1
  claim before Guarded.verify(checked) {
    identical(checked, old self) and Guarded.rescanned returned _
  }

  if algorithm == @checksum.algorithm { return }

  // The check comes last. Checking first would bless a bit that flipped between the two scans.
  switched = @rescanned(algorithm)
  @verify()
  self = switched
}

// The same segments, under the checksums that this CRC gives them now, even if they're damaged.
fn Guarded.rescanned(self, algorithm: Algorithm) -> Guarded {
  claim never panics
  claim result.contents() == @contents() and result.addresses() == @addresses()
  claim result.checksum.algorithm == algorithm and result.faults() == []

  var rescanned = Guarded.empty(algorithm)
  for index, segment in @segments {
    spec done = @segments.items()[..index]

    invariant rescanned.contents() == bytes_of(done) and rescanned.addresses() == addresses_of(done)
    invariant rescanned.checksum.algorithm == algorithm and rescanned.faults() == []

    proof rows_join(@segments.items()[..index + 1], @segments.items()[index + 1..])
    rescanned.append(Guarded.of(segment.rescanned(algorithm)))
  }

  rescanned
}
