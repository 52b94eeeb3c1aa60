// Splits buffers, and recuts them into blocks. A cut scans the smaller side of the one segment that
// it falls in, and deduces the other side's checksum.

part of handoff

// A buffer was asked for a number of bytes that it doesn't have. It's left as it was. This isn't a
// panic, since the number may have been read from damaged data, which the caller can then verify.
pub data OutOfRange { wanted: Int, available: Size }

OutOfRange is Shown {
  fn text(self) -> Text { "can't take {@wanted} bytes from a buffer of {@available}" }
}

// Removes and returns the first `size` bytes. Verify both pieces, since damage on one side of the
// cut may only show on the other.
pub fn Guarded.split_front(edit self, size: Int) -> Guarded fails OutOfRange {
  claim never panics
  claim terminates
  claim succeeds == (0 <= size <= old @size())
  claim if succeeds {
    result.size() == size and (old self).is_made_of(result, self)
  } else {
    identical(self, old self)
  }

  // It scans at most once, and no more bytes than the smaller side holds.
  claim never uses Segment.bytes except [Segment.split]
  claim Checksum.extended.calls.size <= 1
  claim before Checksum.extended(_, bytes) { bytes.size <= min(size, old @size() - size) }

  @split_before(@checked_size(size))
}

// Removes and returns the last `size` bytes, and is otherwise like `split_front`.
pub fn Guarded.split_back(edit self, size: Int) -> Guarded fails OutOfRange {
  claim never panics
  claim terminates
  claim succeeds == (0 <= size <= old @size())
  claim if succeeds {
    result.size() == size and (old self).is_made_of(self, result)
  } else {
    identical(self, old self)
  }

  claim never uses Segment.bytes except [Segment.split]
  claim Checksum.extended.calls.size <= 1
  claim before Checksum.extended(_, bytes) { bytes.size <= min(size, old @size() - size) }

  front = @split_before(@size() - @checked_size(size))
  replace(edit self, front)
}

// Recuts the pieces' bytes into blocks of `block_size`, of which the last may be shorter. The
// pieces all have to use one algorithm. No byte is read twice. Pieces that are all empty give one
// empty block, since they too have to be verified.
pub fn reblock(take pieces: List<Guarded>, block_size: Size) -> List<Guarded> {
  require block_size >= 1

  claim terminates
  claim all_contents(result) == all_contents(old pieces)
  claim all_addresses(result) == all_addresses(old pieces)
  claim all_faults(result) == all_faults(old pieces)
  claim every index, block in result {
    block.size() == block_size or (index == result.size - 1 and block.size() < block_size)
  }

  claim result.is_empty() == (old pieces).is_empty()
  claim every block in result { block.size() > 0 or result.size == 1 }
  claim every block in result {
    block.checksum.algorithm == (old pieces)[0].checksum.algorithm
  }

  // It scans at most once for each cut, and no more than a block.
  claim never uses Segment.bytes except [Segment.split]
  claim Checksum.extended.calls.size <= max(result.size - 1, 0)
  claim before Checksum.extended(_, bytes) { bytes.size <= block_size }

  if pieces.is_empty() { return [] }
  algorithm = pieces[0].checksum.algorithm

  var blocks = List<Guarded>(), pending = Guarded.empty(algorithm)
  for index, piece in take pieces {
    invariant all_contents(blocks) + pending.contents() == all_contents((old pieces)[..index])
    invariant all_addresses(blocks) + pending.addresses() == all_addresses((old pieces)[..index])

    // The faults are carried along as the bytes are.
    invariant all_faults(blocks) + pending.faults() == all_faults((old pieces)[..index])

    // Each block so far is full, and some bytes are held back so that the last isn't empty.
    invariant (every block in blocks { block.size() == block_size })
      and (blocks.is_empty() or pending.size() > 0)

    // Each block has cost at most one scan.
    invariant Checksum.extended.calls.size <= blocks.size

    // The join can't be too large unless the pieces' total is. Saying so keeps the proof quick.
    proof {
      prove all_contents((old pieces)[..index + 1]).size <= all_contents(old pieces).size
      prove all_contents((old pieces)[..index + 1]).size >= pending.size() + piece.size()
    }

    pending.append(piece)
    while pending.size() > block_size {
      decreases pending.size()
      invariant all_contents(blocks) + pending.contents() == all_contents((old pieces)[..index + 1])
      invariant all_addresses(blocks) + pending.addresses()
        == all_addresses((old pieces)[..index + 1])
      invariant all_faults(blocks) + pending.faults() == all_faults((old pieces)[..index + 1])

      blocks.push(pending.split_before(block_size))
    }
  }

  blocks.push(pending)
  blocks
}

fn Guarded.checked_size(self, wanted: Int) -> Size fails OutOfRange {
  if wanted < 0 or wanted > @size() { fail OutOfRange { wanted, available: @size() } }
  wanted
}

// Removes and returns the bytes before `at`. Only the smaller side's segments are visited.
fn Guarded.split_before(edit self, at: Size) -> Guarded {
  require at <= @size()

  claim result.size() == at and (old self).is_made_of(result, self)

  if at <= @size() - at { return @detach_front(at) }
  back = @detach_back(@size() - at)
  replace(edit self, back)
}

// Whole segments bring their checksums with them, so only one that the cut falls in is scanned.
fn Guarded.detach_front(edit self, size: Size) -> Guarded {
  require size <= @size()

  claim result.size() == size and (old self).is_made_of(result, self)
  claim Checksum.extended.calls.size <= 1

  var segments = Deque<Segment>(), checksum = Checksum.empty(@checksum.algorithm)
  while checksum.size < size {
    decreases size - checksum.size + @segments.size
    invariant is_same_row(segments.items() + @segments.items(), old @segments.items(), @checksum)
    invariant Checksum.extended.calls.size <= if checksum.size < size { 0 } else { 1 }

    var segment = @segments.pop_front() else panic("a buffer's segments add up to its size")
    if segment.size() > size - checksum.size {
      (front, back) = segment.split(size - checksum.size)
      proof a_cut_keeps_row(segments.items(), segment, front, back, @segments.items(), @checksum)
      @segments.push_front(back)
      segment = front
    }

    checksum = checksum.followed_by(segment.checksum)
    segments.push_back(segment)
  }

  @checksum = @checksum.without_prefix(checksum)
  proof rows_join(segments.items(), @segments.items())
  proof sums_join(segments.items(), @segments.items(), checksum, @checksum, old @checksum)
  Guarded { segments, checksum }
}

// The mirror image of `detach_front`.
fn Guarded.detach_back(edit self, size: Size) -> Guarded {
  require size <= @size()

  claim result.size() == size and (old self).is_made_of(self, result)
  claim Checksum.extended.calls.size <= 1

  var segments = Deque<Segment>(), checksum = Checksum.empty(@checksum.algorithm)
  while checksum.size < size {
    decreases size - checksum.size + @segments.size
    invariant is_same_row(@segments.items() + segments.items(), old @segments.items(), @checksum)
    invariant Checksum.extended.calls.size <= if checksum.size < size { 0 } else { 1 }

    var segment = @segments.pop_back() else panic("a buffer's segments add up to its size")
    if segment.size() > size - checksum.size {
      (front, back) = segment.split(segment.size() - (size - checksum.size))
      proof a_cut_keeps_row(@segments.items(), segment, front, back, segments.items(), @checksum)
      @segments.push_back(front)
      segment = back
    }

    // Only this direction needs a step here. A row's checksum is defined from its last segment, so
    // the definition covers a row that grows at its end, but not one that grows at its start.
    proof one_more_in_front(segment, segments.items(), checksum)
    checksum = segment.checksum.followed_by(checksum)
    segments.push_front(segment)
  }

  @checksum = @checksum.without_suffix(checksum)
  proof rows_join(@segments.items(), segments.items())
  proof sums_join(@segments.items(), segments.items(), @checksum, checksum, old @checksum)
  Guarded { segments, checksum }
}
