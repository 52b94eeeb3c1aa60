// Repairs one segment from a fresh copy of its input, and defines what a repair should do to a row.

part of segment

// Other bytes can have a segment's checksum too. So a plain repair only takes those that are one
// bit from the segment's own, and any that match are only taken if the caller has vouched for them.
pub type Trust = plain | vouched

// If the segment is damaged and belongs to this input, it takes the bytes at its own offsets,
// provided that they match its checksum, and are vouched for or one bit from its own. It copies
// them, since inputs with one id may have segments at the same offsets, and those mustn't come to
// share memory.
pub fn Segment.repair(edit self, input_id: Int, input: [u8], trust: Trust) {
  claim never panics
  claim @is_repair_of(old self, input_id, input, trust)

  if @input_id != input_id or @is_intact() { return }
  fresh = input.slice(@start, @start + @size()) else return
  if trust is :plain and not differ_in_one_bit(fresh, @bytes()) { return }
  if @matches(fresh) { @storage = Frozen.of(Storage.of_excerpt(@start, fresh)) }
}

// These terms say what a repair may change.

// Whether only the bytes differ from the original's, and they're as a repair should leave them.
pub spec fn Segment.is_repair_of(
  self,
  original: Segment,
  input_id: Int,
  input: [u8],
  trust: Trust,
) -> Bool {
  @differs_only_in_bytes(original)
    and @bytes()
      == if original.faults() == [input_id] and original.may_take_bytes_from(input, trust) {
        input[@start..@start + @size()]
      } else {
        original.bytes()
      }
}

// The same, for repairs from several inputs.
pub spec fn Segment.is_repair_from_all(
  self,
  original: Segment,
  inputs: [(Int, List<u8>)],
  trust: Trust,
) -> Bool {
  @differs_only_in_bytes(original) and @bytes() == original.bytes_after(inputs, trust)
}

// Whether each segment of a row is a repair of the original's.
pub spec fn are_repairs(
  row: [Segment],
  original: [Segment],
  input_id: Int,
  input: [u8],
  trust: Trust,
) -> Bool {
  row.size == original.size and every index in 0..row.size {
    row[index].is_repair_of(original[index], input_id, input, trust)
  }
}

pub spec fn are_repairs_from_all(
  row: [Segment],
  original: [Segment],
  inputs: [(Int, List<u8>)],
  trust: Trust,
) -> Bool {
  row.size == original.size and every index in 0..row.size {
    row[index].is_repair_from_all(original[index], inputs, trust)
  }
}

// A damaged segment takes its bytes from the first copy of its input that it may.
spec fn Segment.bytes_after(self, inputs: [(Int, List<u8>)], trust: Trust) -> [u8] {
  claim result == @bytes() or (@faults() != [] and @checksum.describes(result))

  (input_id, input) = inputs.last() else return @bytes()
  earlier = @bytes_after(inputs[..inputs.size - 1], trust)
  if input_id == @input_id
      and not @checksum.describes(earlier)
      and @may_take_bytes_from(input, trust) {
    input[@start..@start + @size()]
  } else {
    earlier
  }
}

// Whether a repair may give it the input's bytes at its offsets.
spec fn Segment.may_take_bytes_from(self, input: [u8], trust: Trust) -> Bool {
  @has_checksum_of(input)
    and (trust is :vouched or is_one_flip_from(input[@start..@start + @size()], @bytes()))
}

// Whether the input has bytes at the segment's offsets, and they match its checksum.
spec fn Segment.has_checksum_of(self, input: [u8]) -> Bool {
  @start + @size() <= input.size and @checksum.describes(input[@start..@start + @size()])
}

// These compare a row with `right`, which is the bytes that an input should have. The first is only
// about the row's checksums, the second is about both, and the rest are only about its bytes.

// This is `Guarded.fits` for a row: each segment of this input has the checksum of the right bytes
// at its offsets.
pub spec fn checksums_fit(row: [Segment], input_id: Int, right: [u8]) -> Bool {
  every segment in row {
    if segment.input_id == input_id {
      segment.has_checksum_of(right) or (segment.size() == 0 and segment.checksum.describes([]))
    }
  }
}

// This is `Guarded.is_within_one_flip` for a row: a plain repair from the right bytes would mend
// each damaged segment.
pub spec fn are_within_one_flip(row: [Segment], right: [u8]) -> Bool {
  every segment in row {
    segment.faults() == [] or segment.may_take_bytes_from(right, :plain)
  }
}

// Whether each byte that's at an address of this input is the right byte for it.
pub spec fn has_right_bytes(bytes: [u8], addresses: [Address], input_id: Int, right: [u8]) -> Bool {
  bytes.size == addresses.size and every at in 0..bytes.size {
    if addresses[at].input_id == input_id {
      0 <= addresses[at].offset < right.size and right[addresses[at].offset] == bytes[at]
    }
  }
}

// How many of the bytes are at an address of this input, but aren't the right byte for it.
pub spec fn wrong_count(bytes: [u8], addresses: [Address], input_id: Int, right: [u8]) -> Int {
  claim result >= 0

  address = addresses.last() else return 0
  byte = bytes.last() else return 0
  is_wrong = address.input_id == input_id
    and not (0 <= address.offset < right.size and right[address.offset] == byte)
  wrong_count(bytes[..bytes.size - 1], addresses[..addresses.size - 1], input_id, right)
    + if is_wrong { 1 } else { 0 }
}

// The same count, for the bytes of a row.
spec fn wrong_count_of(row: [Segment], input_id: Int, right: [u8]) -> Int {
  wrong_count(bytes_of(row), addresses_of(row), input_id, right)
}
