// A run of bytes from one input, with a checksum of its own. A guarded buffer is a row of these, so
// rearranging buffers copies no data, and damage can be traced to the input that it's in.

part segment_repair, proofs/segment, proofs/segment_repair

import crc
import ./bits { a_flip_among_others, differ_in_one_bit, is_one_flip_from, with_flip }
import ./checksum {
  Algorithm, Checksum, a_change_shows, are_joined, two_imply_the_third, values_cancel,
}
import ./polynomial { after_zeros }

// The storage is private, so that a claim about calls of `bytes` covers all that other modules
// read.
pub type Segment {
  pub readonly input_id: Int,
  storage: Frozen<Storage>,
  pub readonly start: Size,  // Its offset in the input.
  pub readonly checksum: Checksum,
}
  where storage.start() <= start
    and start + checksum.size <= storage.start() + storage.bytes().size <= Size.largest()

// The bytes that an input's segments share. That's all of them, except that a segment gets a copy
// of just its own when it's repaired, or when a test flips one of its bits. The box keeps a whole
// input's storage as small as a list. An offset in every storage or segment made jobs with millions
// of records slower.
type Storage = whole(List<u8>) | excerpt(Box<Excerpt>)
type Excerpt { start: Size, bytes: List<u8> }

fn Storage.of_excerpt(start: Size, take bytes: List<u8>) -> Storage {
  :excerpt(Box.of(Excerpt { start, bytes }))
}

// The offset in the input of the first byte that's stored.
fn Storage.start(self) -> Size {
  match self {
    :whole(_) => 0
    :excerpt(excerpt) => excerpt.start
  }
}

fn Storage.bytes(self) -> [u8] {
  match self {
    :whole(bytes) => bytes
    :excerpt(excerpt) => excerpt.bytes
  }
}

// Where a byte is in memory: the input that it came in, and its offset there.
pub spec data Address { input_id: Int, offset: Int }

// A whole input.
pub fn Segment.new(input_id: Int, take bytes: List<u8>, checksum: Checksum) -> Segment {
  require checksum.size == bytes.size

  claim result.bytes() == old bytes
  claim result.input_id == input_id and result.start == 0 and result.checksum == checksum

  Segment { input_id, storage: Frozen.of(Storage.whole(bytes)), start: 0, checksum }
}

pub fn Segment.size(self) -> Size { @checksum.size }

pub fn Segment.bytes(self) -> [u8] {
  claim never panics
  claim result.size == @size()

  at = @start - @storage.start()
  @storage.bytes()[at..at + @size()]
}

pub fn Segment.is_intact(self) -> Bool { @matches(@bytes()) }

// Whether these bytes, which may be a copy of the segment's, have its checksum.
pub fn Segment.matches(self, bytes: [u8]) -> Bool {
  claim result == @checksum.describes(bytes)

  Checksum.of(bytes, @checksum.algorithm) == @checksum
}

// Cuts the segment in two. It scans the smaller side, and deduces the other's checksum from the old
// one, so damage on either side leaves the deduced side failing.
pub fn Segment.split(self, at: Size) -> (Segment, Segment) {
  require at <= @size()

  claim result.0.size() == at and result.0.bytes() + result.1.bytes() == @bytes()
  claim result.0.addresses() + result.1.addresses() == @addresses()
  claim are_joined(result.0.checksum, result.1.checksum, @checksum)

  // A cut doesn't add a fault, lose one, or move it to another input.
  claim result.0.faults() + result.1.faults() == @faults()

  // Its callers count what it reads by these calls, so don't read the bytes in any other way.
  claim Checksum.extended.calls.size == 1
  claim before Checksum.extended(_, bytes) { bytes.size == min(at, @size() - at) }

  (front, back) = if at <= @size() - at {
    scanned = Checksum.of(@bytes()[..at], @checksum.algorithm)
    (scanned, @checksum.without_prefix(scanned))
  } else {
    scanned = Checksum.of(@bytes()[at..], @checksum.algorithm)
    (@checksum.without_suffix(scanned), scanned)
  }

  proof two_imply_the_third(front, back, @checksum, @bytes()[..at], @bytes()[at..])
  (Segment { ..self, checksum: front }, Segment { ..self, start: @start + at, checksum: back })
}

// Some of the segment's bytes, under the checksum that they have now, even if they're damaged. So
// it can't be trusted until the checksums of all the slices have added up to the segment's.
pub fn Segment.scanned_slice(self, at: Size, size: Size) -> Segment {
  require at + size <= @size()

  claim result.size() == size and result.checksum.algorithm == @checksum.algorithm
  claim result.bytes() == @bytes()[at..at + size] and result.faults() == []
  claim result.addresses() == @addresses()[at..at + size]

  // Its callers count what it reads by these calls, so don't read the bytes in any other way.
  claim Checksum.extended.calls.size == 1
  claim before Checksum.extended(_, bytes) { bytes == @bytes()[at..at + size] }

  checksum = Checksum.of(@bytes()[at..at + size], @checksum.algorithm)
  Segment { ..self, start: @start + at, checksum }
}

// The same memory, under the checksum that this CRC gives it now, even if it's damaged. So it can't
// be trusted until the segment has passed a later check.
pub fn Segment.rescanned(self, algorithm: Algorithm) -> Segment {
  claim result.bytes() == @bytes() and result.addresses() == @addresses()
  claim result.checksum.algorithm == algorithm and result.faults() == []

  Segment { ..self, checksum: Checksum.of(@bytes(), algorithm) }
}

// What has to be kept if a damaged segment's bytes are discarded, or none if it's sound. That's a
// segment with no bytes, whose checksum is the error in this one's, so it can never pass. It has
// storage of its own, so that the input's can be freed.
pub fn Segment.evidence(self) -> Segment? {
  claim if result is some(kept) {
    kept.size() == 0
      and kept.checksum.algorithm == @checksum.algorithm
      and kept.faults() == @faults()
  } else {
    @faults() == []
  }

  scanned = Checksum.of(@bytes(), @checksum.algorithm)
  error = @checksum.value ^ scanned.value
  prove (error == 0) == (scanned.value == @checksum.value) by bits  // This keeps the proof quick.
  if error == 0 { return none }
  Segment.new(@input_id, [], Checksum { ..@checksum, value: error, size: 0 })
}

// The segment as it would be if faulty memory flipped a bit of its byte at `at`.
pub fn Segment.with_bit_flipped(self, at: Size, bit: Int) -> Segment {
  require at < @size(), 0 <= bit < 8

  claim result.bytes() == with_flip(@bytes(), at, bit)
  claim result.bytes()[at] != @bytes()[at]
  claim result.input_id == @input_id and result.start == @start and result.checksum == @checksum

  // It keeps no copy of the rest of the input.
  claim result.stored_size() == @size()

  var bytes = copy @bytes()
  bytes[at] ^= u8(1) << bit
  Segment { ..self, storage: Frozen.of(Storage.of_excerpt(@start, bytes)) }
}

// The claims about segments, and about rows of them, are written in these terms.

// How many bytes of memory it keeps from being freed.
pub spec fn Segment.stored_size(self) -> Int { @storage.bytes().size }

// The segment's input if its bytes don't match its checksum, and otherwise nothing.
pub spec fn Segment.faults(self) -> [Int] {
  if @checksum.describes(@bytes()) { [] } else { [@input_id] }
}

// Whether it has the other's input, offset and checksum, and so its size too.
pub spec fn Segment.differs_only_in_bytes(self, other: Segment) -> Bool {
  @input_id == other.input_id and @start == other.start and @checksum == other.checksum
}

// The address of each of the segment's bytes.
pub spec fn Segment.addresses(self) -> [Address] {
  claim result.size == @size()

  range_list(@start, @start + @size()).map(offset => Address { input_id: @input_id, offset })
}

pub spec fn bytes_of(segments: [Segment]) -> [u8] {
  last = segments.last() else return []
  bytes_of(segments[..segments.size - 1]) + last.bytes()
}

pub spec fn addresses_of(segments: [Segment]) -> [Address] {
  claim result.size == bytes_of(segments).size

  last = segments.last() else return []
  addresses_of(segments[..segments.size - 1]) + last.addresses()
}

// The input of each damaged segment, in order.
pub spec fn faults_of(segments: [Segment]) -> [Int] {
  last = segments.last() else return []
  faults_of(segments[..segments.size - 1]) + last.faults()
}

// Whether each segment of a row is the original's, or belongs to this input and has one bit
// flipped.
pub spec fn are_flips(row: [Segment], original: [Segment], input_id: Int) -> Bool {
  row.size == original.size and every index in 0..row.size {
    (now, before) = (row[index], original[index])
    now.differs_only_in_bytes(before)
      and (now.bytes() == before.bytes()
        or (now.input_id == input_id and is_one_flip_from(before.bytes(), now.bytes())))
  }
}

// Whether joining the segments' checksums gives this one.
pub spec fn add_up_to(segments: [Segment], checksum: Checksum) -> Bool {
  checksum.size == bytes_of(segments).size
    and checksum.value == joined_value(segments, checksum.algorithm)
    and every segment in segments { segment.checksum.algorithm == checksum.algorithm }
}

spec fn joined_value(segments: [Segment], algorithm: Algorithm) -> u32 {
  last = segments.last() else return 0
  earlier = joined_value(segments[..segments.size - 1], algorithm)
  after_zeros(earlier, last.size(), algorithm.modulus()) ^ last.checksum.value
}
