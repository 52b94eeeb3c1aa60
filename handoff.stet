// Carries CRCs through splitting, joining and reblocking. Each new checksum is derived from the old
// ones, so damage that happens between two checks is never written into a fresh one and forgotten.

pub module

import ./checksum as checksums
import ./segment { Segment }

pub type Algorithm = checksums.Algorithm
pub type Checksum = checksums.Checksum

// Bytes, and the checksum that they should have. It can't be copied: copies would share memory, so
// one flipped bit could show up several times in a join and cancel itself out.
pub unique type Guarded { segments: Deque<Segment>, pub readonly checksum: Checksum }

// A check failed. The suspects are the ids of the inputs to fetch again, in ascending order.
pub data Damage { suspects: List<Int> }

Damage is Shown {
  fn text(self) -> Text {
    "checksum mismatch, with these inputs under suspicion: {@suspects}"
  }
}

// A buffer was asked for a number of bytes that it doesn't have. It's left as it was. This isn't a
// panic, since the number may have been read from damaged data, which the caller can then verify.
pub data OutOfRange { wanted: Int, available: Size }

OutOfRange is Shown {
  fn text(self) -> Text { "can't take {@wanted} bytes from a buffer of {@available}" }
}

// Guards bytes that came with a CRC. They aren't read, so a mismatch shows at the next check.
// `input_id` is what a Damage will call them.
pub fn Guarded.adopt(
  input_id: Int,
  take bytes: List<u8>,
  crc: u32,
  algorithm: Algorithm = :crc32c,
) -> Guarded {
  checksum = Checksum { value: crc, size: bytes.size, algorithm }
  whole = Segment { input_id, storage: Frozen.of(bytes), start: 0, checksum }
  Guarded { segments: Deque.of([whole]), checksum }
}

// Guards new bytes, such as a header, which are trusted as they are now. If they already have a
// CRC, use `adopt`.
pub fn Guarded.seal(
  input_id: Int,
  take bytes: List<u8>,
  algorithm: Algorithm = :crc32c,
) -> Guarded {
  crc = Checksum.of(bytes, algorithm).value
  Guarded.adopt(input_id, bytes, crc, algorithm)
}

pub fn Guarded.empty(algorithm: Algorithm = :crc32c) -> Guarded {
  Guarded { segments: Deque(), checksum: Checksum.empty(algorithm) }
}

pub fn Guarded.size(self) -> Size { @checksum.size }

// Adds a buffer at the end. No data is read or copied.
pub fn Guarded.append(edit self, take back: Guarded) {
  require back.checksum.algorithm == @checksum.algorithm

  self = joined(replace(edit self, Guarded.empty()), back)
}

// Adds a buffer, such as a header, at the start. No data is read or copied.
pub fn Guarded.prepend(edit self, take front: Guarded) {
  require front.checksum.algorithm == @checksum.algorithm

  self = joined(front, replace(edit self, Guarded.empty()))
}

// Joins pieces end to end. They all have to use `algorithm`. No data is read or copied.
pub fn join(take pieces: List<Guarded>, algorithm: Algorithm = :crc32c) -> Guarded {
  var whole = Guarded.empty(algorithm)
  for piece in take pieces { whole.append(piece) }
  whole
}

// The side with fewer segments moves, so a buffer can grow at either end in linear time.
fn joined(take front: Guarded, take back: Guarded) -> Guarded {
  require front.checksum.algorithm == back.checksum.algorithm

  checksum = front.checksum.followed_by(back.checksum)
  if front.segments.size < back.segments.size {
    while front.segments.pop_back() is some(segment) { back.segments.push_front(segment) }
    Guarded { segments: take back.segments, checksum }
  } else {
    while back.segments.pop_front() is some(segment) { front.segments.push_back(segment) }
    Guarded { segments: take front.segments, checksum }
  }
}

// Removes and returns the first `size` bytes. Verify both pieces, since damage on one side of the
// cut may only show on the other.
pub fn Guarded.split_front(edit self, size: Int) -> Guarded fails OutOfRange {
  @cut(@checked_size(size))
}

// Removes and returns the last `size` bytes, and is otherwise like `split_front`.
pub fn Guarded.split_back(edit self, size: Int) -> Guarded fails OutOfRange {
  front = @cut(@size() - @checked_size(size))
  replace(edit self, front)
}

// Discards the first `size` bytes. They're verified as they go, since they may hold the only
// evidence of damage to the bytes that stay. They're gone even if that check fails.
pub fn Guarded.drop_front(edit self, size: Int) fails OutOfRange | Damage {
  @split_front(size).verify()
}

// Discards the last `size` bytes, and is otherwise like `drop_front`.
pub fn Guarded.drop_back(edit self, size: Int) fails OutOfRange | Damage {
  @split_back(size).verify()
}

fn Guarded.checked_size(self, wanted: Int) -> Size fails OutOfRange {
  if wanted < 0 or wanted > @size() { fail OutOfRange { wanted, available: @size() } }
  wanted
}

// Removes and returns the bytes before `at`. Only the smaller side's segments are visited.
fn Guarded.cut(edit self, at: Size) -> Guarded {
  require at <= @size()

  if at <= @size() - at { return @detach_front(at) }
  back = @detach_back(@size() - at)
  replace(edit self, back)
}

// Whole segments bring their checksums with them, so only one that the cut falls in is scanned.
fn Guarded.detach_front(edit self, size: Size) -> Guarded {
  require size <= @size()

  var segments = Deque<Segment>(), checksum = Checksum.empty(@checksum.algorithm)
  while checksum.size < size {
    var segment = @segments.pop_front() else panic("a buffer's segments add up to its size")
    if segment.size() > size - checksum.size {
      (front, back) = segment.split(size - checksum.size)
      @segments.push_front(back)
      segment = front
    }

    checksum = checksum.followed_by(segment.checksum)
    segments.push_back(segment)
  }

  @checksum = @checksum.without_prefix(checksum)
  Guarded { segments, checksum }
}

fn Guarded.detach_back(edit self, size: Size) -> Guarded {
  require size <= @size()

  var segments = Deque<Segment>(), checksum = Checksum.empty(@checksum.algorithm)
  while checksum.size < size {
    var segment = @segments.pop_back() else panic("a buffer's segments add up to its size")
    if segment.size() > size - checksum.size {
      (front, back) = segment.split(segment.size() - (size - checksum.size))
      @segments.push_back(front)
      segment = back
    }

    checksum = segment.checksum.followed_by(checksum)
    segments.push_front(segment)
  }

  @checksum = @checksum.without_suffix(checksum)
  Guarded { segments, checksum }
}

// Recuts the pieces' bytes into blocks of `block_size`, of which the last may be shorter. The
// pieces all have to use one algorithm. No byte is read twice. Pieces that are all empty give one
// empty block, since they too have to be verified.
pub fn reblock(take pieces: List<Guarded>, block_size: Size) -> List<Guarded> {
  require block_size >= 1

  if pieces.is_empty() { return [] }
  algorithm = pieces[0].checksum.algorithm

  var blocks = List<Guarded>(), pending = Guarded.empty(algorithm)
  for piece in take pieces {
    pending.append(piece)
    while pending.size() > block_size { blocks.push(pending.cut(block_size)) }
  }

  blocks.push(pending)
  blocks
}

// Reads all the bytes, and fails unless they match the checksum. If this is one piece of a split,
// its bytes can only be trusted once the other pieces have passed too.
pub fn Guarded.verify(self) fails Damage {
  if not @is_intact() { fail Damage.of(@suspects()) }
}

// Verifies every piece, and fails with the suspects of all that are damaged.
pub fn verify_all(pieces: [Guarded]) fails Damage {
  var suspects = List<Int>(), all_intact = true
  for piece in pieces {
    if piece.is_intact() { continue }
    all_intact = false
    suspects.append(piece.suspects())
  }

  if not all_intact { fail Damage.of(suspects) }
}

// Copies the bytes out, and verifies the copy, so that the copying is guarded too.
pub fn Guarded.to_bytes(self) -> List<u8> fails Damage {
  var bytes = List<u8>()
  bytes.reserve_exact(@size())
  for segment in @segments { bytes.extend(segment.bytes()) }
  if Checksum.of(bytes, @checksum.algorithm) != @checksum { fail Damage.of(@suspects()) }
  bytes
}

// The bytes in order, as slices that aren't copied or checked. Use it to find where to split, or to
// write a buffer out before verifying it. No slice is empty.
pub fn Guarded.unverified_chunks(self) -> Chunks { Chunks { segments: @segments, next_index: 0 } }

pub type Chunks { segments: read Deque<Segment>, next_index: Size }

pub Chunks is Iterator {
  fn next(edit self) -> [u8]? {
    loop {
      segment = try @segments.get(@next_index)
      @next_index += 1
      if segment.size() > 0 { return segment.bytes() }
    }
  }
}

// Copies the first `size` bytes without checking them, as for reading a header.
pub fn Guarded.unverified_front(self, size: Int) -> List<u8> fails OutOfRange {
  wanted = @checked_size(size)
  var bytes = List<u8>()
  for segment in @segments {
    if bytes.size == wanted { break }
    bytes.extend(segment.bytes().first_items(wanted - bytes.size))
  }

  bytes
}

// Copies the last `size` bytes without checking them, as for reading a trailer.
pub fn Guarded.unverified_back(self, size: Int) -> List<u8> fails OutOfRange {
  var missing = @checked_size(size), bytes = List.filled(missing, u8(0))
  for index in reverse 0..@segments.size {
    if missing == 0 { break }
    part = @segments[index].bytes().last_items(missing)
    bytes[missing - part.size..missing].copy_from(part)
    missing -= part.size
  }

  bytes
}

fn Guarded.is_intact(self) -> Bool {
  var scanned = Checksum.empty(@checksum.algorithm)
  for segment in @segments { scanned = scanned.extended(segment.bytes()) }
  scanned == @checksum
}

// The inputs to blame for a failed check. If each segment is sound, the fault was in this buffer's
// own checksum or in a copy, and no input is singled out.
fn Guarded.suspects(self) -> List<Int> {
  var damaged = List<Int>()
  for segment in @segments {
    if not segment.is_intact() { damaged.push(segment.input_id) }
  }

  if damaged.is_empty() { @segments.map(segment => segment.input_id) } else { damaged }
}

fn Damage.of(take suspects: List<Int>) -> Damage {
  suspects.sort()
  suspects.dedup()
  Damage { suspects }
}
