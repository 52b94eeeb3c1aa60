// What a repair does to a buffer. The laws in proved_repair.stet can't see a buffer's segments, so
// these lemmas pass on to them what proofs/segment_repair.stet shows of those.

part of handoff

pub proof fn one_more_repair(
  buffer: Guarded,
  earlier: Guarded,
  original: Guarded,
  inputs: [(Int, List<u8>)],
  trust: Trust,
) {
  require inputs.size > 0, earlier.is_repair_from_all(original, inputs[..inputs.size - 1], trust)
  require buffer.is_repair_of(earlier, inputs[inputs.size - 1].0, inputs[inputs.size - 1].1, trust)

  claim buffer.is_repair_from_all(original, inputs, trust)
}

pub proof fn repairs_have_one_result(
  first: Guarded,
  second: Guarded,
  original: Guarded,
  inputs: [(Int, List<u8>)],
  trust: Trust,
) {
  require first.is_repair_from_all(original, inputs, trust),
    second.is_repair_from_all(original, inputs, trust)

  claim first.contents() == second.contents() and first.faults() == second.faults()

  equal_segments_make_equal_rows(first.segments.items(), second.segments.items())
}

pub proof fn a_repair_only_mends(
  buffer: Guarded,
  original: Guarded,
  input_id: Int,
  input: [u8],
  trust: Trust,
  watched: Int,
  right: [u8],
) {
  require buffer.is_repair_of(original, input_id, input, trust),
    input_id != watched or input == right

  claim buffer.wrong_bytes(watched, right) <= original.wrong_bytes(watched, right)
  claim if buffer.wrong_bytes(watched, right) == original.wrong_bytes(watched, right)
      and original.faults().has(watched) {
    buffer.faults().has(watched)
  }

  repairs_only_mend(
    buffer.segments.items(),
    original.segments.items(),
    input_id,
    input,
    trust,
    watched,
    right,
  )
}

pub proof fn a_plain_repair_flips_one_bit(
  buffer: Guarded,
  original: Guarded,
  input_id: Int,
  input: [u8],
) {
  require buffer.is_repair_of(original, input_id, input, :plain), original.faults().size <= 1

  claim (buffer.contents() == original.contents() and buffer.faults() == original.faults())
    or (original.faults().size == 1
      and buffer.faults() == []
      and is_one_flip_from(buffer.contents(), original.contents()))

  plain_repairs_flip_one_bit(buffer.segments.items(), original.segments.items(), input_id, input)
}

pub proof fn a_right_buffer_fits(buffer: Guarded, input_id: Int, right: [u8]) {
  require buffer.faults() == [], buffer.wrong_bytes(input_id, right) == 0

  claim buffer.fits(input_id, right)

  right_bytes_fit(buffer.segments.items(), input_id, right)
}

// A flip in a sound buffer that has an input's right bytes leaves just what a plain repair can
// mend.
internal proof fn a_flip_can_be_undone(
  buffer: Guarded,
  original: Guarded,
  input_id: Int,
  right: [u8],
) {
  require buffer.is_flip_of(original, input_id)

  claim every id: Int, bytes: [u8] {
    if original.fits(id, bytes) { buffer.fits(id, bytes) }
  }

  claim if original.faults() == [] and original.wrong_bytes(input_id, right) == 0 {
    buffer.is_within_one_flip(right)
  } by {
    flips_can_be_undone(buffer.segments.items(), original.segments.items(), input_id, right)
  }
}
