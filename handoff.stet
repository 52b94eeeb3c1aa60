// Carries CRCs through splitting, joining and reblocking. Each new checksum is derived from the old
// ones, so damage that happens between two checks is never written into a fresh one and forgotten.

pub module

part handoff/joining, handoff/cutting, handoff/dropping, handoff/checking, handoff/viewing
part handoff/packer, handoff/flip

import ./bits { is_one_flip_from }
import ./checksum as checksums
import ./segment {
  Segment, a_change_is_one_fault, a_fitting_repair_passes, a_flip_can_be_undone, checksums_fit,
  repairs_only_mend, right_bytes_fit, same_parts_make_the_same_row, wrong_count, add_up_to,
  addresses_of, are_repairs, are_repairs_from_all, are_within_one_flip, bytes_of, cutting_recuts,
  faults_decide, faults_of, is_recut, plain_repairs_flip_one_bit, repairs_keep_the_row, row_of_one,
  rows_join, sums_join,
}

pub type Address = segment.Address
pub type Algorithm = checksums.Algorithm
pub type Checksum = checksums.Checksum
pub type Trust = segment.Trust

// Bytes, and the checksum that they should have. It can't be copied, so each byte of memory has one
// holder, and one flipped bit is one fault. test/unique.sh checks that.
pub unique type Guarded { segments: Deque<Segment>, pub readonly checksum: Checksum }
  claim add_up_to(@segments.items(), @checksum)

// Guards bytes that came with a CRC. They aren't read, so a mismatch shows at the next check.
// `input_id` is what a Damage will call them.
pub fn Guarded.adopt(
  input_id: Int,
  take bytes: List<u8>,
  crc: u32,
  algorithm: Algorithm = :crc32c,
) -> Guarded {
  claim never panics
  claim terminates
  claim result.contents() == old bytes
  claim result.addresses() == addresses_in(input_id, old bytes.size)
  claim result.checksum.value == crc and result.checksum.algorithm == algorithm
  claim result.faults() == if result.checksum.describes(old bytes) { [] } else { [input_id] }

  checksum = Checksum { value: crc, size: bytes.size, algorithm }
  Guarded.of(Segment.new(input_id, bytes, checksum))
}

fn Guarded.of(take segment: Segment) -> Guarded {
  checksum = segment.checksum
  proof row_of_one(segment)
  Guarded { segments: Deque.of([segment]), checksum }
}

// Guards new bytes, such as a header, which are trusted as they are now. If they already have a
// CRC, use `adopt`.
pub fn Guarded.seal(
  input_id: Int,
  take bytes: List<u8>,
  algorithm: Algorithm = :crc32c,
) -> Guarded {
  claim never panics
  claim terminates
  claim result.contents() == old bytes and result.faults() == []
  claim result.addresses() == addresses_in(input_id, old bytes.size)
  claim result.checksum.algorithm == algorithm

  crc = Checksum.of(bytes, algorithm).value
  Guarded.adopt(input_id, bytes, crc, algorithm)
}

pub fn Guarded.empty(algorithm: Algorithm = :crc32c) -> Guarded {
  claim never panics
  claim terminates
  claim result.contents() == [] and result.addresses() == [] and result.faults() == []
  claim result.checksum.algorithm == algorithm

  Guarded { segments: Deque(), checksum: Checksum.empty(algorithm) }
}

pub fn Guarded.size(self) -> Size { @checksum.size }

// Mends the damaged parts of one input, given all of that input's bytes, and then verifies the
// buffer. A part takes the bytes at its own offsets only if they match the checksum that's kept for
// it, and differ from its own in exactly one bit. It stays repaired even if the check fails. No
// size or checksum changes.
//
// With `:vouched`, a part takes any bytes that match its checksum. Only vouch for an input that has
// an id of its own, and hasn't changed since it was guarded.
pub fn Guarded.repair(edit self, input_id: Int, input: [u8], trust: Trust = :plain) fails Damage {
  claim never panics
  claim terminates
  claim @is_repair_of(old self, input_id, input, trust)
  claim @checksum == old @checksum and @addresses() == (old self).addresses()
  claim succeeds == (@faults() == [])
  claim if fails Damage(damage) { damage.names(@faults()) }

  // With the right bytes, it mends an input whose checksums are right. Unless they're vouched for,
  // that takes parts with just one wrong bit.
  claim if (old self).fits(input_id, input)
      and (old self).faults().all(id => id == input_id)
      and (trust is :vouched or (old self).is_within_one_flip(input)) {
    succeeds
  } by {
    a_fitting_repair_passes(@segments.items(), old @segments.items(), input_id, input, trust)
  }

  spec original = @segments.items()
  for index in 0..@segments.size {
    invariant every done in 0..index {
      @segments.items()[done].is_repair_of(original[done], input_id, input, trust)
    }

    invariant every later in index..original.size {
      identical(@segments.items()[later], original[later])
    }

    @segments[index].repair(input_id, input, trust)
  }

  proof repairs_keep_the_row(@segments.items(), original, input_id, input, trust)
  @verify()
}

// Repairs from each id and its bytes in the order given, and then verifies the buffer once. Ids may
// repeat, or be missing from the buffer.
pub fn Guarded.repair_all(edit self, inputs: [(Int, List<u8>)], trust: Trust = :plain)
    fails Damage {
  claim never panics
  claim terminates
  claim @is_repair_from_all(old self, inputs, trust)
  claim @checksum == old @checksum and @addresses() == (old self).addresses()
  claim succeeds == (@faults() == [])
  claim if fails Damage(damage) { damage.names(@faults()) }

  // It searches the buffer once, and checks it once. In between, an input only visits its own
  // parts.
  claim never uses Segment.bytes except [Guarded.damaged_parts, Segment.repair, Guarded.verify]
  claim Guarded.damaged_parts.calls.size == 1 and Guarded.verify.calls.size == 1
  claim before Segment.repair(part, input_id, _, _) { part.input_id == input_id }

  damaged = @damaged_parts()
  for at, (input_id, input) in inputs {
    invariant @is_repair_from_all(old self, inputs[..at], trust)
    invariant @checksum == old @checksum and @addresses() == (old self).addresses()

    spec earlier = self
    @repair_parts(damaged.get(input_id) else [], input_id, input, trust)
    proof one_more_repair(self, earlier, old self, inputs[..at + 1], trust)
  }

  @verify()
}

// Makes a repair that only visits these segments, which have to include all that it could change.
fn Guarded.repair_parts(edit self, indexes: [Size], input_id: Int, input: [u8], trust: Trust) {
  spec original = old @segments.items()

  proved require every index in indexes {
    index < @segments.size and @segments[index].input_id == input_id
  }

  proved require every index, segment in @segments.items() {
    if segment.faults() == [input_id] { indexes.has(index) }
  }

  claim never panics
  claim @is_repair_of(old self, input_id, input, trust)
  claim @checksum == old @checksum and @addresses() == (old self).addresses()
  claim before Segment.repair(part, id, _, _) { part.input_id == id }

  for at, index in indexes {
    invariant @segments.size == original.size and every other in 0..original.size {
      if indexes[..at].has(other) {
        @segments.items()[other].is_repair_of(original[other], input_id, input, trust)
      } else {
        identical(@segments.items()[other], original[other])
      }
    }

    @segments[index].repair(input_id, input, trust)
  }

  proof repairs_keep_the_row(@segments.items(), original, input_id, input, trust)
}

// The indexes of the damaged segments, by input.
fn Guarded.damaged_parts(self) -> Map<Int, List<Size>> {
  claim never panics
  claim lists_the_damage(result, @segments.items())

  var damaged = Map<Int, List<Size>>()
  for index, segment in @segments {
    invariant lists_the_damage(damaged, @segments.items()[..index])

    if not segment.is_intact() { damaged.get_or_insert(segment.input_id, []).push(index) }
  }

  damaged
}

// Puts the buffer under another CRC, and copies no data. One that would fail its own check is
// refused with the same suspects, and keeps its old checksums, which a repair needs. If it already
// has this CRC, nothing is read or checked.
pub fn Guarded.switch_to(edit self, algorithm: Algorithm) fails Damage {
  spec has_it_already = algorithm == old @checksum.algorithm

  claim never panics
  claim terminates
  claim succeeds == (has_it_already or (old self).faults() == [])
  claim if fails Damage(damage) { damage.names((old self).faults()) }
  claim if fails or has_it_already { identical(self, old self) }
  claim @contents() == (old self).contents() and @addresses() == (old self).addresses()
  claim @faults() == (old self).faults()
  claim if succeeds { @checksum.algorithm == algorithm }
  claim if succeeds and not has_it_already { @checksum.describes(@contents()) } by {
    no_fault_means_sound(self)
  }

  // All that it reads is one scan with the new CRC, and then a check with the old one.
  claim never uses Segment.bytes except [Guarded.rescanned, Guarded.verify]
  claim if has_it_already {
    Guarded.rescanned never called and Guarded.verify never called
  }

  claim Guarded.rescanned.calls.size <= 1 and Guarded.verify.calls.size <= 1
  claim before Guarded.verify(checked) {
    identical(checked, old self) and Guarded.rescanned returned _
  }

  if algorithm == @checksum.algorithm { return }

  // The check comes last. Checking first would bless a bit that flipped between the two scans.
  switched = @rescanned(algorithm)
  @verify()
  self = switched
}

// The same segments, under the checksums that this CRC gives them now, even if they're damaged.
fn Guarded.rescanned(self, algorithm: Algorithm) -> Guarded {
  claim never panics
  claim result.contents() == @contents() and result.addresses() == @addresses()
  claim result.checksum.algorithm == algorithm and result.faults() == []

  var rescanned = Guarded.empty(algorithm)
  for index, segment in @segments {
    spec done = @segments.items()[..index]

    invariant rescanned.contents() == bytes_of(done) and rescanned.addresses() == addresses_of(done)
    invariant rescanned.checksum.algorithm == algorithm and rescanned.faults() == []

    proof rows_join(@segments.items()[..index + 1], @segments.items()[index + 1..])
    rescanned.append(Guarded.of(segment.rescanned(algorithm)))
  }

  rescanned
}

// The claims above are written in these terms, which are never compiled.

// The bytes as they are in memory, damaged or not.
pub spec fn Guarded.contents(self) -> [u8] { bytes_of(@segments.items()) }

// Where each byte is in memory. Two pieces would share a byte if they had its address in common.
pub spec fn Guarded.addresses(self) -> [Address] { addresses_of(@segments.items()) }

// The input of each segment that doesn't match its checksum. One flipped bit makes one fault.
pub spec fn Guarded.faults(self) -> [Int] { faults_of(@segments.items()) }

// Whether this buffer has exactly the bytes, the addresses and the faults of the other two.
pub spec fn Guarded.is_made_of(self, front: Guarded, back: Guarded) -> Bool {
  @contents() == front.contents() + back.contents()
    and @addresses() == front.addresses() + back.addresses()
    and @faults() == front.faults() + back.faults()
    and checksums.are_joined(front.checksum, back.checksum, @checksum)
}

// Whether each damaged part of the input has taken the bytes at its offsets, if it may, and
// nothing else has changed.
pub spec fn Guarded.is_repair_of(
  self,
  original: Guarded,
  input_id: Int,
  input: [u8],
  trust: Trust,
) -> Bool {
  are_repairs(@segments.items(), original.segments.items(), input_id, input, trust)
}

// Whether each part is as repairs from these inputs, one after another, should leave it.
pub spec fn Guarded.is_repair_from_all(
  self,
  original: Guarded,
  inputs: [(Int, List<u8>)],
  trust: Trust,
) -> Bool {
  are_repairs_from_all(@segments.items(), original.segments.items(), inputs, trust)
}

// How many of its bytes came from this input, but aren't the input's right bytes.
pub spec fn Guarded.wrong_bytes(self, input_id: Int, right: [u8]) -> Int {
  wrong_count(@contents(), @addresses(), input_id, right)
}

// Whether the checksums that it keeps for this input are those of the right bytes.
pub spec fn Guarded.fits(self, input_id: Int, right: [u8]) -> Bool {
  checksums_fit(@segments.items(), input_id, right)
}

// Whether each damaged part is one flipped bit from the right bytes, and has their checksum.
pub spec fn Guarded.is_within_one_flip(self, right: [u8]) -> Bool {
  are_within_one_flip(@segments.items(), right)
}

pub spec fn all_contents(pieces: [Guarded]) -> [u8] { pieces.flat_map(piece => piece.contents()) }

pub spec fn all_addresses(pieces: [Guarded]) -> [Address] {
  pieces.flat_map(piece => piece.addresses())
}

// The addresses of a whole input.
pub spec fn addresses_in(input_id: Int, size: Int) -> [Address] {
  range_list(0, size).map(offset => Address { input_id, offset })
}

pub spec fn all_faults(pieces: [Guarded]) -> [Int] { pieces.flat_map(piece => piece.faults()) }

// Whether each input's list has the indexes of just its damaged segments.
spec fn lists_the_damage(damaged: Map<Int, List<Size>>, row: [Segment]) -> Bool {
  (every input_id, indexes in damaged {
    every index in indexes { index < row.size and row[index].faults() == [input_id] }
  })
    and every index, segment in row {
      segment.faults() == []
        or (damaged.get(segment.input_id) is some(indexes) and indexes.has(index))
    }
}

pub proof fn one_more_repair(
  buffer: Guarded,
  earlier: Guarded,
  original: Guarded,
  inputs: [(Int, List<u8>)],
  trust: Trust,
) {
  require inputs.size > 0, earlier.is_repair_from_all(original, inputs[..inputs.size - 1], trust)
  require buffer.is_repair_of(earlier, inputs[inputs.size - 1].0, inputs[inputs.size - 1].1, trust)

  claim buffer.is_repair_from_all(original, inputs, trust)
}

pub proof fn repairs_have_one_result(
  first: Guarded,
  second: Guarded,
  original: Guarded,
  inputs: [(Int, List<u8>)],
  trust: Trust,
) {
  require first.is_repair_from_all(original, inputs, trust),
    second.is_repair_from_all(original, inputs, trust)

  claim first.contents() == second.contents() and first.faults() == second.faults()

  same_parts_make_the_same_row(first.segments.items(), second.segments.items())
}

pub proof fn a_repair_only_mends(
  buffer: Guarded,
  original: Guarded,
  input_id: Int,
  input: [u8],
  trust: Trust,
  watched: Int,
  right: [u8],
) {
  require buffer.is_repair_of(original, input_id, input, trust),
    input_id != watched or input == right

  claim buffer.wrong_bytes(watched, right) <= original.wrong_bytes(watched, right)
  claim if buffer.wrong_bytes(watched, right) == original.wrong_bytes(watched, right)
      and original.faults().has(watched) {
    buffer.faults().has(watched)
  }

  repairs_only_mend(
    buffer.segments.items(),
    original.segments.items(),
    input_id,
    input,
    trust,
    watched,
    right,
  )
}

pub proof fn a_plain_repair_flips_one_bit(
  buffer: Guarded,
  original: Guarded,
  input_id: Int,
  input: [u8],
) {
  require buffer.is_repair_of(original, input_id, input, :plain), original.faults().size <= 1

  claim (buffer.contents() == original.contents() and buffer.faults() == original.faults())
    or (original.faults().size == 1
      and buffer.faults() == []
      and is_one_flip_from(buffer.contents(), original.contents()))

  plain_repairs_flip_one_bit(buffer.segments.items(), original.segments.items(), input_id, input)
}

pub proof fn a_right_buffer_fits(buffer: Guarded, input_id: Int, right: [u8]) {
  require buffer.faults() == [], buffer.wrong_bytes(input_id, right) == 0

  claim buffer.fits(input_id, right)

  right_bytes_fit(buffer.segments.items(), input_id, right)
}
