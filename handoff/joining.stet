// Joins buffers end to end. The new checksum comes from the old ones, so no data is read.

part of handoff

// Adds a buffer at the end. No data is read or copied.
pub fn Guarded.append(edit self, take back: Guarded) {
  require back.checksum.algorithm == @checksum.algorithm, @size() + back.size() <= Size.largest()

  claim never panics
  claim terminates
  claim @is_made_of(old self, old back)
  claim never uses Segment.bytes

  self = joined(replace(edit self, Guarded.empty()), back)
}

// Adds a buffer, such as a header, at the start. No data is read or copied.
pub fn Guarded.prepend(edit self, take front: Guarded) {
  require front.checksum.algorithm == @checksum.algorithm, front.size() + @size() <= Size.largest()

  claim never panics
  claim terminates
  claim @is_made_of(old front, old self)
  claim never uses Segment.bytes

  self = joined(front, replace(edit self, Guarded.empty()))
}

// Joins pieces end to end. They all have to use `algorithm`. No data is read or copied.
pub fn join(take pieces: List<Guarded>, algorithm: Algorithm = :crc32c) -> Guarded {
  claim terminates
  claim result.contents() == all_contents(old pieces) and result.faults() == all_faults(old pieces)
  claim result.addresses() == all_addresses(old pieces)
  claim result.checksum.algorithm == algorithm
  claim never uses Segment.bytes

  var whole = Guarded.empty(algorithm)
  for index, piece in take pieces {
    invariant whole.contents() == all_contents((old pieces)[..index])
    invariant whole.addresses() == all_addresses((old pieces)[..index])
    invariant whole.faults() == all_faults((old pieces)[..index])

    prove whole.size() + piece.size() == all_contents((old pieces)[..index + 1]).size
    prove whole.size() + piece.size() <= all_contents(old pieces).size
    whole.append(piece)
  }

  whole
}

fn joined(take front: Guarded, take back: Guarded) -> Guarded {
  require front.checksum.algorithm == back.checksum.algorithm

  claim result.is_made_of(old front, old back)

  checksum = front.checksum.followed_by(back.checksum)
  proof rows_join(front.segments.items(), back.segments.items())
  proof sums_join(
    front.segments.items(),
    back.segments.items(),
    front.checksum,
    back.checksum,
    checksum,
  )
  Guarded { segments: concatenated(take front.segments, take back.segments), checksum }
}

// The side with fewer segments moves, so a buffer can grow at either end in linear time.
fn concatenated(take front: Deque<Segment>, take back: Deque<Segment>) -> Deque<Segment> {
  spec all = old front.items() + old back.items()

  claim identical(result.items(), all)

  if front.size < back.size {
    while front.pop_back() is some(segment) {
      invariant identical(front.items() + back.items(), all)

      back.push_front(segment)
    }

    back
  } else {
    while back.pop_front() is some(segment) { front.push_back(segment) }

    front
  }
}
