// What a repair does to a row of segments, and to the count of its wrong bytes.

part of segment

// A repair moves no byte, and changes no checksum.
pub proof fn repairs_keep_the_row(
  row: [Segment],
  original: [Segment],
  input_id: Int,
  input: [u8],
  trust: Trust,
) {
  require are_repairs(row, original, input_id, input, trust)
  decreases row.size

  claim addresses_of(row) == addresses_of(original)
  claim every algorithm: Algorithm {
    joined_value(row, algorithm) == joined_value(original, algorithm)
  }

  if row.size == 0 { return }
  repairs_keep_the_row(row[..row.size - 1], original[..row.size - 1], input_id, input, trust)
}

pub proof fn wrong_counts_add(
  front: [u8],
  front_addresses: [Address],
  back: [u8],
  back_addresses: [Address],
  input_id: Int,
  right: [u8],
) {
  require front.size == front_addresses.size, back.size == back_addresses.size
  decreases back.size

  claim wrong_count(front + back, front_addresses + back_addresses, input_id, right)
    == wrong_count(front, front_addresses, input_id, right)
      + wrong_count(back, back_addresses, input_id, right)

  if back.size == 0 { return }
  wrong_counts_add(
    front,
    front_addresses,
    back[..back.size - 1],
    back_addresses[..back.size - 1],
    input_id,
    right,
  )
}

// A count of 0 means what it should.
pub proof fn none_wrong_means_right(bytes: [u8], addresses: [Address], input_id: Int, right: [u8]) {
  require bytes.size == addresses.size
  decreases bytes.size

  claim (wrong_count(bytes, addresses, input_id, right) == 0)
    == has_right_bytes(bytes, addresses, input_id, right)

  if bytes.size == 0 { return }
  none_wrong_means_right(bytes[..bytes.size - 1], addresses[..bytes.size - 1], input_id, right)
}

// Changing one byte makes at most that one wrong.
pub proof fn one_change_counts_once(
  bytes: [u8],
  addresses: [Address],
  at: Int,
  byte: u8,
  input_id: Int,
  right: [u8],
) {
  require bytes.size == addresses.size, 0 <= at < bytes.size
  decreases bytes.size

  claim wrong_count(bytes.with_item_at(at, byte), addresses, input_id, right)
    <= wrong_count(bytes, addresses, input_id, right)
      + if addresses[at].input_id == input_id { 1 } else { 0 }

  last = bytes.size - 1
  if at == last { return }

  one_change_counts_once(bytes[..last], addresses[..last], at, byte, input_id, right)
}

// A segment has no wrong byte if it's of another input, or has the right bytes at its offsets.
proof fn a_right_segment(segment: Segment, input_id: Int, right: [u8]) {
  spec end = segment.start + segment.size()

  claim (wrong_count(segment.bytes(), segment.addresses(), input_id, right) == 0)
    == (segment.input_id != input_id
      or segment.size() == 0
      or (end <= right.size and segment.bytes() == right[segment.start..end]))

  none_wrong_means_right(segment.bytes(), segment.addresses(), input_id, right)
}

proof fn last_segment_apart(row: [Segment], input_id: Int, right: [u8]) {
  require row.size > 0

  spec earlier = row[..row.size - 1]
  spec last = row[row.size - 1]

  claim wrong_count_of(row, input_id, right)
    == wrong_count_of(earlier, input_id, right)
      + wrong_count(last.bytes(), last.addresses(), input_id, right)

  wrong_counts_add(
    bytes_of(earlier),
    addresses_of(earlier),
    last.bytes(),
    last.addresses(),
    input_id,
    right,
  )
}

// A repair from the right bytes, or of another input, makes none of the watched input's bytes
// wrong. It can only clear that input's faults by putting a wrong byte right.
pub proof fn repairs_only_mend(
  row: [Segment],
  original: [Segment],
  input_id: Int,
  input: [u8],
  trust: Trust,
  watched: Int,
  right: [u8],
) {
  require are_repairs(row, original, input_id, input, trust), input_id != watched or input == right
  decreases row.size

  spec before = wrong_count_of(original, watched, right)
  spec after = wrong_count_of(row, watched, right)

  claim after <= before
  claim if after == before and faults_of(original).has(watched) { faults_of(row).has(watched) }

  if row.size == 0 { return }
  last = row.size - 1
  repairs_only_mend(row[..last], original[..last], input_id, input, trust, watched, right)
  last_segment_apart(row, watched, right)
  last_segment_apart(original, watched, right)
  a_right_segment(row[last], watched, right)
  a_right_segment(original[last], watched, right)
}

// A sound row that has an input's right bytes has their checksums too.
pub proof fn right_bytes_fit(row: [Segment], input_id: Int, right: [u8]) {
  require faults_of(row) == [], wrong_count_of(row, input_id, right) == 0
  decreases row.size

  claim checksums_fit(row, input_id, right)
  claim every segment in row {
    segment.faults() == []
      and wrong_count(segment.bytes(), segment.addresses(), input_id, right) == 0
  }

  if row.size == 0 { return }
  last_segment_apart(row, input_id, right)
  a_right_segment(row[row.size - 1], input_id, right)
  right_bytes_fit(row[..row.size - 1], input_id, right)
}

// Flipping a bit in such a row leaves the damaged segment one flip from the right bytes.
pub proof fn flips_can_be_undone(row: [Segment], original: [Segment], input_id: Int, right: [u8]) {
  require are_flips(row, original, input_id), faults_of(original) == []
  require wrong_count_of(original, input_id, right) == 0

  claim are_within_one_flip(row, right)

  right_bytes_fit(original, input_id, right)
  prove every index in 0..row.size {
    row[index].faults() == [] or row[index].may_take_bytes_from(right, :plain)
  } by {
    a_right_segment(original[index], input_id, right)
  }
}

// If the checksums fit an input, and no other is damaged, a repair from it leaves no fault. A plain
// one needs each segment to be within one flip.
pub proof fn a_fitting_repair_passes(
  row: [Segment],
  original: [Segment],
  input_id: Int,
  right: [u8],
  trust: Trust,
) {
  require are_repairs(row, original, input_id, right, trust),
    checksums_fit(original, input_id, right)
  require trust is :vouched or are_within_one_flip(original, right)
  require every id in faults_of(original) { id == input_id }
  decreases row.size

  claim faults_of(row) == []

  if row.size == 0 { return }
  a_fitting_repair_passes(row[..row.size - 1], original[..row.size - 1], input_id, right, trust)
}

// A plain repair of a row with at most one fault changes nothing, or clears it by flipping one bit.
pub proof fn plain_repairs_flip_one_bit(
  row: [Segment],
  original: [Segment],
  input_id: Int,
  input: [u8],
) {
  require are_repairs(row, original, input_id, input, :plain), faults_of(original).size <= 1
  decreases row.size

  claim (bytes_of(row) == bytes_of(original) and faults_of(row) == faults_of(original))
    or (faults_of(original).size == 1
      and faults_of(row) == []
      and is_one_flip_from(bytes_of(row), bytes_of(original)))

  if row.size == 0 { return }
  last = row.size - 1
  plain_repairs_flip_one_bit(row[..last], original[..last], input_id, input)
  a_flip_among_others([], bytes_of(row[..last]), bytes_of(original[..last]), row[last].bytes())
  a_flip_among_others(bytes_of(row[..last]), row[last].bytes(), original[last].bytes(), [])
}

pub proof fn equal_segments_make_equal_rows(row: [Segment], other: [Segment]) {
  require row.size == other.size,
    every index in 0..row.size {
      row[index].differs_only_in_bytes(other[index]) and row[index].bytes() == other[index].bytes()
    }

  decreases row.size

  claim bytes_of(row) == bytes_of(other) and faults_of(row) == faults_of(other)

  if row.size == 0 { return }
  equal_segments_make_equal_rows(row[..row.size - 1], other[..row.size - 1])
}
