// Carries CRCs through splitting, joining and reblocking. Each new checksum is derived from the old
// ones, so damage that happens between two checks is never written into a fresh one and forgotten.
//
// This file has the buffer, the ways to guard bytes, and the terms that all the claims use. Each
// other job has a file in handoff/. A buffer is a row of the segments that segment.stet defines,
// and checksum.stet has the algebra.

pub module

part handoff/joining, handoff/cutting, handoff/dropping, handoff/checking, handoff/viewing
part handoff/packer, handoff/repairing, handoff/switching, handoff/flip, proofs/repairing

import ./bits { a_flip_is_one_flip, is_one_flip_from, with_flip }
import ./checksum as checksums
import ./segment {
  Segment, a_change_is_one_fault, a_cut_keeps_row, a_fitting_repair_passes, add_up_to, addresses_of,
  are_flips, are_repairs, are_repairs_from_all, are_within_one_flip, bytes_of, checksums_fit,
  equal_segments_make_equal_rows, faults_decide, faults_of, flips_can_be_undone, is_same_row,
  one_more_in_front, plain_repairs_flip_one_bit, repairs_keep_the_row, repairs_only_mend,
  right_bytes_fit, row_of_one, rows_join, sums_join, wrong_count,
}

pub type Address = segment.Address
pub type Algorithm = checksums.Algorithm
pub type Checksum = checksums.Checksum
pub type Trust = segment.Trust

// Bytes, and the checksum that they should have. It can't be copied, so each byte of memory has one
// holder, and one flipped bit is one fault. test/unique.sh checks that.
pub unique type Guarded { segments: Deque<Segment>, pub readonly checksum: Checksum }
  claim add_up_to(@segments.items(), @checksum)

// Guards bytes that came with a CRC. They aren't read, so a mismatch shows at the next check.
// `input_id` is what a Damage will call them.
pub fn Guarded.adopt(
  input_id: Int,
  take bytes: List<u8>,
  crc: u32,
  algorithm: Algorithm = :crc32c,
) -> Guarded {
  claim never panics
  claim terminates
  claim result.contents() == old bytes
  claim result.addresses() == addresses_in(input_id, old bytes.size)
  claim result.checksum.value == crc and result.checksum.algorithm == algorithm
  claim result.faults() == if result.checksum.describes(old bytes) { [] } else { [input_id] }

  checksum = Checksum { value: crc, size: bytes.size, algorithm }
  Guarded.of(Segment.new(input_id, bytes, checksum))
}

fn Guarded.of(take segment: Segment) -> Guarded {
  checksum = segment.checksum
  proof row_of_one(segment)
  Guarded { segments: Deque.of([segment]), checksum }
}

// Guards new bytes, such as a header, which are trusted as they are now. If they already have a
// CRC, use `adopt`.
pub fn Guarded.seal(
  input_id: Int,
  take bytes: List<u8>,
  algorithm: Algorithm = :crc32c,
) -> Guarded {
  claim never panics
  claim terminates
  claim result.contents() == old bytes and result.faults() == []
  claim result.addresses() == addresses_in(input_id, old bytes.size)
  claim result.checksum.algorithm == algorithm

  crc = Checksum.of(bytes, algorithm).value
  Guarded.adopt(input_id, bytes, crc, algorithm)
}

pub fn Guarded.empty(algorithm: Algorithm = :crc32c) -> Guarded {
  claim never panics
  claim terminates
  claim result.contents() == [] and result.addresses() == [] and result.faults() == []
  claim result.checksum.algorithm == algorithm

  Guarded { segments: Deque(), checksum: Checksum.empty(algorithm) }
}

pub fn Guarded.size(self) -> Size { @checksum.size }

// This module's claims are written in these terms, which are never compiled.

// The bytes as they are in memory, damaged or not.
pub spec fn Guarded.contents(self) -> [u8] { bytes_of(@segments.items()) }

// Where each byte is in memory. Two pieces would share a byte if they had its address in common.
pub spec fn Guarded.addresses(self) -> [Address] { addresses_of(@segments.items()) }

// The input of each segment that doesn't match its checksum. One flipped bit makes one fault.
pub spec fn Guarded.faults(self) -> [Int] { faults_of(@segments.items()) }

// Whether this buffer has exactly the bytes, the addresses and the faults of the other two.
pub spec fn Guarded.is_made_of(self, front: Guarded, back: Guarded) -> Bool {
  @contents() == front.contents() + back.contents()
    and @addresses() == front.addresses() + back.addresses()
    and @faults() == front.faults() + back.faults()
    and checksums.are_joined(front.checksum, back.checksum, @checksum)
}

pub spec fn all_contents(pieces: [Guarded]) -> [u8] { pieces.flat_map(piece => piece.contents()) }

pub spec fn all_addresses(pieces: [Guarded]) -> [Address] {
  pieces.flat_map(piece => piece.addresses())
}

pub spec fn all_faults(pieces: [Guarded]) -> [Int] { pieces.flat_map(piece => piece.faults()) }

// The addresses of a whole input.
pub spec fn addresses_in(input_id: Int, size: Int) -> [Address] {
  range_list(0, size).map(offset => Address { input_id, offset })
}
