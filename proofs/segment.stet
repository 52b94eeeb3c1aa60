// How the bytes, faults and checksum of a row follow from those of its segments.

part of segment

pub proof fn rows_join(front: [Segment], back: [Segment]) {
  decreases back.size

  claim bytes_of(front + back) == bytes_of(front) + bytes_of(back)
  claim faults_of(front + back) == faults_of(front) + faults_of(back)
  claim addresses_of(front + back) == addresses_of(front) + addresses_of(back)

  if back.size == 0 { return }
  rows_join(front, back[..back.size - 1])
}

pub proof fn row_of_one(segment: Segment) {
  claim bytes_of([segment]) == segment.bytes() and faults_of([segment]) == segment.faults()
  claim addresses_of([segment]) == segment.addresses()
  claim add_up_to([segment], segment.checksum)

  crc.shift_bits_zero(segment.checksum.algorithm.modulus(), 8 * segment.size())
}

proof fn values_join(front: [Segment], back: [Segment], algorithm: Algorithm) {
  decreases back.size

  claim joined_value(front + back, algorithm)
    == after_zeros(joined_value(front, algorithm), bytes_of(back).size, algorithm.modulus())
      ^ joined_value(back, algorithm)

  if back.size == 0 { return }
  middle = back[..back.size - 1]
  last = back[back.size - 1]
  values_join(front, middle, algorithm)
  joins_regroup(
    joined_value(front, algorithm),
    joined_value(middle, algorithm),
    bytes_of(middle).size,
    last.checksum,
    algorithm.modulus(),
  )
}

proof fn joins_regroup(first: u32, middle: u32, middle_size: Int, last: Checksum, modulus: u32) {
  require middle_size >= 0

  claim after_zeros(after_zeros(first, middle_size, modulus) ^ middle, last.size, modulus)
      ^ last.value
    == after_zeros(first, middle_size + last.size, modulus)
      ^ (after_zeros(middle, last.size, modulus) ^ last.value)

  crc.shift_bits_xor(after_zeros(first, middle_size, modulus), middle, modulus, 8 * last.size)
  crc.shift_bits_add(first, modulus, 8 * middle_size, 8 * last.size)
}

// If two of three joined checksums are those of their rows, so is the other.
pub proof fn sums_join(
  front: [Segment],
  back: [Segment],
  prefix: Checksum,
  suffix: Checksum,
  whole: Checksum,
) {
  require are_joined(prefix, suffix, whole)

  claim if add_up_to(front, prefix) { add_up_to(back, suffix) == add_up_to(front + back, whole) }
  claim if add_up_to(back, suffix) { add_up_to(front, prefix) == add_up_to(front + back, whole) }

  algorithm = whole.algorithm
  rows_join(front, back)
  values_join(front, back, algorithm)
  values_cancel(prefix, suffix, joined_value(front, algorithm), joined_value(back, algorithm))
}

pub proof fn one_more_in_front(first: Segment, row: [Segment], checksum: Checksum) {
  require add_up_to(row, checksum)

  claim every whole: Checksum {
    if are_joined(first.checksum, checksum, whole) { add_up_to([first] + row, whole) }
  } by {
    row_of_one(first)
    sums_join([first], row, first.checksum, checksum, whole)
  }
}

// Whether a row has the bytes, the addresses, the faults and the checksum of the original.
pub spec fn is_same_row(row: [Segment], original: [Segment], checksum: Checksum) -> Bool {
  bytes_of(row) == bytes_of(original)
    and addresses_of(row) == addresses_of(original)
    and faults_of(row) == faults_of(original)
    and add_up_to(row, checksum)
}

pub proof fn a_cut_keeps_row(
  before: [Segment],
  whole: Segment,
  front: Segment,
  back: Segment,
  after: [Segment],
  checksum: Checksum,
) {
  require add_up_to(before + [whole] + after, checksum)
  require are_joined(front.checksum, back.checksum, whole.checksum)
  require front.bytes() + back.bytes() == whole.bytes()
  require front.addresses() + back.addresses() == whole.addresses()
  require front.faults() + back.faults() == whole.faults()

  spec cut = before + [front, back] + after

  claim is_same_row(cut, before + [whole] + after, checksum)

  // Its callers hold the row in two halves, which meet at the cut.
  claim identical(cut, (before + [front]) + ([back] + after))

  row_of_one(whole)
  row_of_one(front)
  prove is_same_row([front, back], [whole], whole.checksum)
  three_rows_join(before, [whole], after, checksum.algorithm)
  three_rows_join(before, [front, back], after, checksum.algorithm)
}

// A row with no fault matches its checksum, and a row with one doesn't.
pub proof fn faults_decide(segments: [Segment], checksum: Checksum) {
  require add_up_to(segments, checksum)
  decreases segments.size

  claim if faults_of(segments).size == 0 { checksum.describes(bytes_of(segments)) }
  claim if faults_of(segments).size == 1 { not checksum.describes(bytes_of(segments)) }

  if segments.size == 0 { return }
  earlier = segments[..segments.size - 1]
  last = segments[segments.size - 1]
  prefix = Checksum {
    ..checksum,
    value: joined_value(earlier, checksum.algorithm),
    size: bytes_of(earlier).size,
  }

  faults_decide(earlier, prefix)
  two_imply_the_third(prefix, last.checksum, checksum, bytes_of(earlier), last.bytes())
}

// Changing one byte of a sound row, as a flipped bit does, gives it exactly one fault, which is in
// the input that the byte came from.
pub proof fn a_change_is_one_fault(
  front: [Segment],
  original: Segment,
  changed: Segment,
  back: [Segment],
  at: Int,
  byte: u8,
  checksum: Checksum,
) {
  require add_up_to(front + [original] + back, checksum)
  require changed.input_id == original.input_id, changed.start == original.start
  require changed.checksum == original.checksum
  require 0 <= at < original.size(), byte != original.bytes()[at]
  require changed.bytes() == original.bytes().with_item_at(at, byte)

  spec before = front + [original] + back
  spec after = front + [changed] + back
  spec offset = bytes_of(front).size + at

  claim offset < bytes_of(before).size and bytes_of(before)[offset] == original.bytes()[at]
  claim bytes_of(after) == bytes_of(before).with_item_at(offset, byte)
  claim addresses_of(after) == addresses_of(before) and add_up_to(after, checksum)
  claim if faults_of(before).size == 0 {
    faults_of(after) == [addresses_of(before)[offset].input_id]
  }

  row_of_one(original)
  row_of_one(changed)
  three_rows_join(front, [original], back, checksum.algorithm)
  three_rows_join(front, [changed], back, checksum.algorithm)
  if original.faults().size == 0 {
    a_change_shows(original.checksum, original.bytes(), at, byte)
  }
}

proof fn three_rows_join(
  front: [Segment],
  middle: [Segment],
  back: [Segment],
  algorithm: Algorithm,
) {
  spec modulus = algorithm.modulus()
  spec first_two = after_zeros(joined_value(front, algorithm), bytes_of(middle).size, modulus)
    ^ joined_value(middle, algorithm)

  claim bytes_of(front + middle + back) == bytes_of(front) + bytes_of(middle) + bytes_of(back)
  claim addresses_of(front + middle + back)
    == addresses_of(front) + addresses_of(middle) + addresses_of(back)
  claim faults_of(front + middle + back) == faults_of(front) + faults_of(middle) + faults_of(back)
  claim joined_value(front + middle + back, algorithm)
    == after_zeros(first_two, bytes_of(back).size, modulus) ^ joined_value(back, algorithm)

  rows_join(front, middle)
  values_join(front, middle, algorithm)
  values_join(front + middle, back, algorithm)
}
