// Shows a buffer's bytes without checking them.

part of handoff

// The bytes in order, as slices that aren't copied or checked. Use it to find where to split, or to
// write a buffer out before verifying it. No slice is empty.
pub fn Guarded.unverified_chunks(self) -> Chunks {
  claim result.unread() == @contents()

  Chunks { segments: @segments, next_index: 0 }
}

pub type Chunks { segments: read Deque<Segment>, next_index: Size }
  claim @next_index <= @segments.size

// The bytes of the chunks that are still to come.
pub spec fn Chunks.unread(self) -> [u8] { bytes_of(@segments.items()[@next_index..]) }

pub Chunks is Iterator {
  fn next(edit self) -> [u8]? {
    claim never panics
    claim terminates
    claim if result is some(chunk) {
      chunk.size > 0 and (old self).unread() == chunk + @unread()
    } else {
      (old self).unread() == []
    }

    loop {
      decreases @segments.size - @next_index
      invariant @next_index <= @segments.size and @unread() == (old self).unread()

      segment = try @segments.get(@next_index)
      proof rows_join([segment], @segments.items()[@next_index + 1..])
      @next_index += 1
      if segment.size() > 0 { return segment.bytes() }
    }
  }
}

// Copies the first `size` bytes without checking them, as for reading a header.
pub fn Guarded.unverified_front(self, size: Int) -> List<u8> fails OutOfRange {
  claim never panics
  claim succeeds == (0 <= size <= @size())
  claim if succeeds { result == @contents()[..size] }

  wanted = @checked_size(size)
  var bytes = List<u8>()
  for index, segment in @segments {
    invariant bytes == bytes_of(@segments.items()[..index]).first_items(wanted)

    proof rows_join(@segments.items()[..index], @segments.items()[index..])
    if bytes.size == wanted { break }
    bytes.extend(segment.bytes().first_items(wanted - bytes.size))
  }

  bytes
}

// Copies the last `size` bytes without checking them, as for reading a trailer.
pub fn Guarded.unverified_back(self, size: Int) -> List<u8> fails OutOfRange {
  claim never panics
  claim succeeds == (0 <= size <= @size())
  claim if succeeds { result == @contents()[@size() - size..] }

  var missing = @checked_size(size), bytes = List.filled(missing, u8(0))
  for index in reverse 0..@segments.size {
    invariant bytes[missing..] == bytes_of(@segments.items()[index..]).last_items(size)

    proof {
      rows_join(@segments.items()[..index + 1], @segments.items()[index + 1..])
      rows_join([@segments[index]], @segments.items()[index + 1..])
    }

    if missing == 0 { break }
    chunk = @segments[index].bytes().last_items(missing)
    bytes[missing - chunk.size..missing].copy_from(chunk)
    missing -= chunk.size
  }

  bytes
}
