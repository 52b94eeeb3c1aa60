// A run of bytes from one input, with a checksum of its own. A guarded buffer is a row of these, so
// rearranging buffers copies no data, and damage can be traced to the input that it's in.

part proofs/segment, proofs/segment_repair

import crc
import ./bits { a_flip_among_others, a_flip_is_one_flip, differ_in_one_bit, is_one_flip_from }
import ./checksum {
  Algorithm, Checksum, a_change_shows, are_joined, two_imply_the_third, values_cancel,
}
import ./polynomial { after_zeros }

// The storage is private, so that a claim about calls of `bytes` covers all that other modules
// read.
pub type Segment {
  pub readonly input_id: Int,
  storage: Frozen<Storage>,
  pub readonly start: Size,  // Its offset in the input.
  pub readonly checksum: Checksum,
}
  where storage.start() <= start
    and start + checksum.size <= storage.start() + storage.bytes().size <= Size.largest()

// The bytes that an input's segments share. That's all of them, except that a repaired part gets
// just its own. The box keeps a whole input's storage as small as a list. An offset in every
// storage or segment made jobs with millions of records slower.
type Storage = whole(List<u8>) | excerpt(Box<Excerpt>)
type Excerpt { start: Size, bytes: List<u8> }

fn Storage.of_excerpt(start: Size, take bytes: List<u8>) -> Storage {
  :excerpt(Box.of(Excerpt { start, bytes }))
}

// The offset in the input of the first byte that's stored.
fn Storage.start(self) -> Size {
  match self {
    :whole(_) => 0
    :excerpt(excerpt) => excerpt.start
  }
}

fn Storage.bytes(self) -> [u8] {
  match self {
    :whole(bytes) => bytes
    :excerpt(excerpt) => excerpt.bytes
  }
}

// Where a byte is in memory: the input that it came in, and its offset there.
pub spec data Address { input_id: Int, offset: Int }

// Other bytes can have a part's checksum too. So a plain repair only takes those that are one bit
// from the part's own, and any that match are only taken if the caller has vouched for them.
pub type Trust = plain | vouched

// A whole input.
pub fn Segment.new(input_id: Int, take bytes: List<u8>, checksum: Checksum) -> Segment {
  require checksum.size == bytes.size

  claim result.bytes() == old bytes
  claim result.input_id == input_id and result.start == 0 and result.checksum == checksum

  Segment { input_id, storage: Frozen.of(Storage.whole(bytes)), start: 0, checksum }
}

pub fn Segment.size(self) -> Size { @checksum.size }

pub fn Segment.bytes(self) -> [u8] {
  claim never panics
  claim result.size == @size()

  at = @start - @storage.start()
  @storage.bytes()[at..at + @size()]
}

pub fn Segment.is_intact(self) -> Bool { @matches(@bytes()) }

// Whether these bytes, which may be a copy of the segment's, have its checksum.
pub fn Segment.matches(self, bytes: [u8]) -> Bool {
  claim result == @checksum.describes(bytes)

  Checksum.of(bytes, @checksum.algorithm) == @checksum
}

// Cuts the segment in two. It scans the smaller side, and deduces the other's checksum from the old
// one, so damage on either side leaves the deduced side failing.
pub fn Segment.split(self, at: Size) -> (Segment, Segment) {
  require at <= @size()

  claim result.0.size() == at and result.0.bytes() + result.1.bytes() == @bytes()
  claim result.0.addresses() + result.1.addresses() == @addresses()
  claim are_joined(result.0.checksum, result.1.checksum, @checksum)

  // A cut doesn't add a fault, lose one, or move it to another input.
  claim result.0.faults() + result.1.faults() == @faults()

  // Its callers count what it reads by these calls, so don't read the bytes in any other way.
  claim Checksum.extended.calls.size == 1
  claim before Checksum.extended(_, bytes) { bytes.size == min(at, @size() - at) }

  (front, back) = if at <= @size() - at {
    scanned = Checksum.of(@bytes()[..at], @checksum.algorithm)
    (scanned, @checksum.without_prefix(scanned))
  } else {
    scanned = Checksum.of(@bytes()[at..], @checksum.algorithm)
    (@checksum.without_suffix(scanned), scanned)
  }

  proof two_imply_the_third(front, back, @checksum, @bytes()[..at], @bytes()[at..])
  (Segment { ..self, checksum: front }, Segment { ..self, start: @start + at, checksum: back })
}

// Some of the segment's bytes, under the checksum that they have now, even if they're damaged. So
// it can't be trusted until the checksums of all the parts have added up to the segment's.
pub fn Segment.scanned_part(self, at: Size, size: Size) -> Segment {
  require at + size <= @size()

  claim result.size() == size and result.checksum.algorithm == @checksum.algorithm
  claim result.bytes() == @bytes()[at..at + size] and result.faults() == []
  claim result.addresses() == @addresses()[at..at + size]

  // Its callers count what it reads by these calls, so don't read the bytes in any other way.
  claim Checksum.extended.calls.size == 1
  claim before Checksum.extended(_, bytes) { bytes == @bytes()[at..at + size] }

  checksum = Checksum.of(@bytes()[at..at + size], @checksum.algorithm)
  Segment { ..self, start: @start + at, checksum }
}

// The same memory, under the checksum that this CRC gives it now, even if it's damaged. So it can't
// be trusted until the segment has passed a later check.
pub fn Segment.rescanned(self, algorithm: Algorithm) -> Segment {
  claim result.bytes() == @bytes() and result.addresses() == @addresses()
  claim result.checksum.algorithm == algorithm and result.faults() == []

  Segment { ..self, checksum: Checksum.of(@bytes(), algorithm) }
}

// What has to be kept if a damaged segment's bytes are discarded, or none if it's sound. That's a
// segment with no bytes, whose checksum is the error in this one's, so it can never pass. It has
// storage of its own, so that the input's can be freed.
pub fn Segment.evidence(self) -> Segment? {
  claim if result is some(kept) {
    kept.size() == 0
      and kept.checksum.algorithm == @checksum.algorithm
      and kept.faults() == @faults()
  } else {
    @faults() == []
  }

  scanned = Checksum.of(@bytes(), @checksum.algorithm)
  error = @checksum.value ^ scanned.value
  prove (error == 0) == (scanned.value == @checksum.value) by bits  // This keeps the proof quick.
  if error == 0 { return none }
  Segment.new(@input_id, [], Checksum { ..@checksum, value: error, size: 0 })
}

// If the segment is a damaged part of this input, it takes the bytes at its own offsets, provided
// that they match its checksum, and are vouched for or one bit from its own. It copies them, since
// inputs with one id may have parts at the same offsets, and those mustn't come to share memory.
pub fn Segment.repair(edit self, input_id: Int, input: [u8], trust: Trust) {
  claim never panics
  claim @is_repair_of(old self, input_id, input, trust)

  if @input_id != input_id or @is_intact() { return }
  fresh = input.slice(@start, @start + @size()) else return
  if trust is :plain and not differ_in_one_bit(fresh, @bytes()) { return }
  if @matches(fresh) { @storage = Frozen.of(Storage.of_excerpt(@start, fresh)) }
}

// The segment as it would be if faulty memory flipped a bit of its byte at `at`.
pub fn Segment.with_bit_flipped(self, at: Size, bit: Int) -> Segment {
  require at < @size(), 0 <= bit < 8

  claim result.bytes() == @bytes().with_item_at(at, @bytes()[at] ^ (u8(1) << bit))
  claim result.bytes()[at] != @bytes()[at]
  claim result.input_id == @input_id and result.start == @start and result.checksum == @checksum

  // It keeps no copy of the rest of the input.
  claim result.stored_size() == @size()

  var bytes = copy @bytes()
  bytes[at] ^= u8(1) << bit
  Segment { ..self, storage: Frozen.of(Storage.of_excerpt(@start, bytes)) }
}

// How many bytes of memory it keeps from being freed.
pub spec fn Segment.stored_size(self) -> Int { @storage.bytes().size }

// The segment's input if its bytes don't match its checksum, and otherwise nothing.
pub spec fn Segment.faults(self) -> [Int] {
  if @checksum.describes(@bytes()) { [] } else { [@input_id] }
}

// Whether only the bytes differ from the original's, and they're as a repair should leave them.
pub spec fn Segment.is_repair_of(
  self,
  original: Segment,
  input_id: Int,
  input: [u8],
  trust: Trust,
) -> Bool {
  @is_same_part(original)
    and @bytes()
      == if original.faults() == [input_id] and original.accepts(input, trust) {
        input[@start..@start + @size()]
      } else {
        original.bytes()
      }
}

// The same, for repairs from several inputs.
pub spec fn Segment.is_repair_from_all(
  self,
  original: Segment,
  inputs: [(Int, List<u8>)],
  trust: Trust,
) -> Bool {
  @is_same_part(original) and @bytes() == original.bytes_after(inputs, trust)
}

pub spec fn Segment.is_same_part(self, other: Segment) -> Bool {
  @input_id == other.input_id and @start == other.start and @checksum == other.checksum
}

// A damaged segment takes its bytes from the first copy of its input that it accepts.
spec fn Segment.bytes_after(self, inputs: [(Int, List<u8>)], trust: Trust) -> [u8] {
  claim result == @bytes() or (@faults() != [] and @checksum.describes(result))

  (input_id, input) = inputs.last() else return @bytes()
  earlier = @bytes_after(inputs[..inputs.size - 1], trust)
  if input_id == @input_id and not @checksum.describes(earlier) and @accepts(input, trust) {
    input[@start..@start + @size()]
  } else {
    earlier
  }
}

// Whether a repair may give it the input's bytes at its offsets.
spec fn Segment.accepts(self, input: [u8], trust: Trust) -> Bool {
  @is_matched_in(input)
    and (trust is :vouched or is_one_flip_from(input[@start..@start + @size()], @bytes()))
}

// Whether the input has bytes at the segment's offsets, and they match its checksum.
pub spec fn Segment.is_matched_in(self, input: [u8]) -> Bool {
  @start + @size() <= input.size and @checksum.describes(input[@start..@start + @size()])
}

// Whether each segment of a row is a repair of the original's.
pub spec fn are_repairs(
  row: [Segment],
  original: [Segment],
  input_id: Int,
  input: [u8],
  trust: Trust,
) -> Bool {
  row.size == original.size and every index in 0..row.size {
    row[index].is_repair_of(original[index], input_id, input, trust)
  }
}

pub spec fn are_repairs_from_all(
  row: [Segment],
  original: [Segment],
  inputs: [(Int, List<u8>)],
  trust: Trust,
) -> Bool {
  row.size == original.size and every index in 0..row.size {
    row[index].is_repair_from_all(original[index], inputs, trust)
  }
}

// The address of each of the segment's bytes.
pub spec fn Segment.addresses(self) -> [Address] {
  claim result.size == @size()

  range_list(@start, @start + @size()).map(offset => Address { input_id: @input_id, offset })
}

pub spec fn addresses_of(segments: [Segment]) -> [Address] {
  claim result.size == bytes_of(segments).size

  last = segments.last() else return []
  addresses_of(segments[..segments.size - 1]) + last.addresses()
}

// Whether each segment of this input has the checksum of the right bytes at its offsets.
pub spec fn checksums_fit(row: [Segment], input_id: Int, right: [u8]) -> Bool {
  every segment in row {
    if segment.input_id == input_id {
      segment.is_matched_in(right) or (segment.size() == 0 and segment.checksum.describes([]))
    }
  }
}

// Whether each damaged segment is one flipped bit from the right bytes at its offsets.
pub spec fn are_within_one_flip(row: [Segment], right: [u8]) -> Bool {
  every segment in row { segment.faults() == [] or segment.accepts(right, :plain) }
}

// Whether each byte that's at an address of this input is the right byte for it.
pub spec fn are_right(bytes: [u8], addresses: [Address], input_id: Int, right: [u8]) -> Bool {
  bytes.size == addresses.size and every at in 0..bytes.size {
    if addresses[at].input_id == input_id {
      0 <= addresses[at].offset < right.size and right[addresses[at].offset] == bytes[at]
    }
  }
}

// How many of the bytes are at an address of this input, but aren't the right byte for it.
pub spec fn wrong_count(bytes: [u8], addresses: [Address], input_id: Int, right: [u8]) -> Int {
  claim result >= 0

  address = addresses.last() else return 0
  byte = bytes.last() else return 0
  is_wrong = address.input_id == input_id
    and not (0 <= address.offset < right.size and right[address.offset] == byte)
  wrong_count(bytes[..bytes.size - 1], addresses[..addresses.size - 1], input_id, right)
    + if is_wrong { 1 } else { 0 }
}

// The input of each damaged segment, in order.
pub spec fn faults_of(segments: [Segment]) -> [Int] {
  last = segments.last() else return []
  faults_of(segments[..segments.size - 1]) + last.faults()
}

pub spec fn bytes_of(segments: [Segment]) -> [u8] {
  last = segments.last() else return []
  bytes_of(segments[..segments.size - 1]) + last.bytes()
}

// Whether joining the segments' checksums gives this one.
pub spec fn add_up_to(segments: [Segment], checksum: Checksum) -> Bool {
  checksum.size == bytes_of(segments).size
    and checksum.value == joined_value(segments, checksum.algorithm)
    and every segment in segments { segment.checksum.algorithm == checksum.algorithm }
}

spec fn joined_value(segments: [Segment], algorithm: Algorithm) -> u32 {
  last = segments.last() else return 0
  earlier = joined_value(segments[..segments.size - 1], algorithm)
  after_zeros(earlier, last.size(), algorithm.modulus()) ^ last.checksum.value
}
