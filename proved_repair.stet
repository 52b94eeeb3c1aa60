// The laws about repairs.

part of proved

// Repair one of two equal buffers from all the inputs at once, and the other from each in turn.
// They end up with the same bytes, and the same inputs damaged.
pub fn repairing_at_once_is_repairing_in_turn(
  edit at_once: Guarded,
  edit in_turn: Guarded,
  inputs: [(Int, List<u8>)],
  trust: Trust,
) {
  proved require identical(at_once, in_turn)

  claim never panics
  claim terminates
  claim at_once.contents() == in_turn.contents() and at_once.faults() == in_turn.faults()

  at_once.repair_all(inputs, trust) catch _ {}
  for at, (input_id, input) in inputs {
    // So far, it's as `repair_all` would have left it.
    invariant in_turn.is_repair_from_all(old in_turn, inputs[..at], trust)

    spec earlier = in_turn
    in_turn.repair(input_id, input, trust) catch _ {}
    proof handoff.one_more_repair(in_turn, earlier, old in_turn, inputs[..at + 1], trust)
  }

  proof handoff.repairs_have_one_result(at_once, in_turn, old in_turn, inputs, trust)
}

// A plain repair of the piece that's left when some bytes are split off each end of a buffer.
pub data Attempt { front_size: Int, back_size: Int, input_id: Int, input: List<u8> }

// Flip any bit of a sound buffer of under 256 MiB, whose inputs may share ids. Then split it
// anywhere, repair a piece from any bytes and join it again, as often as you like. If it then
// passes, it holds the bytes that it had at first.
pub fn no_plain_repair_lets_wrong_bytes_pass(
  edit buffer: Guarded,
  offset: Size,
  bit: Int,
  attempts: [Attempt],
) fails Damage {
  require offset < buffer.size() < 1 << 28, 0 <= bit < 8
  proved require buffer.faults() == []

  claim never panics
  claim terminates
  claim if succeeds { buffer.contents() == (old buffer).contents() }

  spec right = buffer.contents()
  proof handoff.no_fault_means_sound(buffer)
  buffer.flip_bit(offset, bit)
  spec flipped = buffer
  proof a_flip_is_one_flip(flipped.contents(), right, offset, bit)
  for attempt in attempts {
    // Once one repair has changed a bit there's no fault left, so no other changes anything.
    invariant is_at_most_one_mend_of(buffer, flipped)

    run_attempt(edit buffer, attempt)
  }

  buffer.verify()
  proof only_one_flip_matches(buffer.checksum, flipped.contents(), buffer.contents(), right)
}

// A size that the buffer doesn't have splits nothing off.
fn run_attempt(edit buffer: Guarded, attempt: Attempt) {
  proved require buffer.faults().size <= 1

  claim never panics
  claim is_at_most_one_mend_of(buffer, old buffer)

  algorithm = buffer.checksum.algorithm
  front = buffer.split_front(attempt.front_size) catch _ { Guarded.empty(algorithm) }
  back = buffer.split_back(attempt.back_size) catch _ { Guarded.empty(algorithm) }
  spec piece = buffer
  buffer.repair(attempt.input_id, attempt.input) catch _ {}
  proof handoff.a_plain_repair_flips_one_bit(buffer, piece, attempt.input_id, attempt.input)
  proof a_flip_among_others(front.contents(), buffer.contents(), piece.contents(), back.contents())
  buffer.append(back)
  buffer.prepend(front)
}

// Whether the buffer is as it was, or else one bit has changed and that cleared its one fault.
spec fn is_at_most_one_mend_of(buffer: Guarded, earlier: Guarded) -> Bool {
  buffer.checksum == earlier.checksum
    and ((buffer.contents() == earlier.contents() and buffer.faults() == earlier.faults())
      or (earlier.faults().size == 1
        and buffer.faults() == []
        and is_one_flip_from(buffer.contents(), earlier.contents())))
}

// Each of the next two laws is about one input, which has an id of its own and whose right bytes
// are `right`. They hold for any such input, and so for all of them.

// Flip any bit of that input in a sound buffer, such as a packer's block. A plain repair then
// passes, and puts the bit right.
pub fn a_flipped_bit_can_be_repaired(
  edit block: Guarded,
  offset: Size,
  bit: Int,
  input_id: Int,
  right: [u8],
) fails Damage {
  require offset < block.size(), 0 <= bit < 8
  proved require block.faults() == [] and block.addresses()[offset].input_id == input_id
  proved require has_right_bytes(block.contents(), block.addresses(), input_id, right)

  claim never panics
  claim terminates
  claim succeeds and block.addresses() == (old block).addresses()
  claim has_right_bytes(block.contents(), block.addresses(), input_id, right)

  proof none_wrong_means_right(block.contents(), block.addresses(), input_id, right)
  proof handoff.a_right_buffer_fits(block, input_id, right)
  spec sound = block
  block.flip_bit(offset, bit)
  spec flipped = block
  proof handoff.a_flip_can_be_undone(flipped, sound, input_id, right)
  proof a_flip_spoils_one_byte(flipped, sound, offset, bit, input_id, right)
  block.repair(input_id, right)
  proof handoff.a_repair_only_mends(block, flipped, input_id, right, :plain, input_id, right)
}

// A repair works on the last piece, as the other steps do.
pub type Action = step(Step) | repair(Int, List<u8>, Trust)

// Whether it leaves the input its own id, and only repairs that input from its right bytes.
pub spec fn Action.is_true_to(self, input_id: Int, right: [u8]) -> Bool {
  match self {
    :step(step) => not step.seals(input_id)
    :repair(id, bytes, _) => id != input_id or bytes == right
  }
}

// Flip any bit of any sound piece, and run any steps and repairs. If all the pieces then pass, they
// hold the input's right bytes.
pub fn a_repair_hides_nothing(
  edit pieces: List<Guarded>,
  index: Size,
  offset: Size,
  bit: Int,
  actions: [Action],
  input_id: Int,
  right: [u8],
) fails Damage {
  require index < pieces.size, offset < pieces[index].size(), 0 <= bit < 8
  proved require all_faults(pieces) == []
  proved require has_right_bytes(all_contents(pieces), all_addresses(pieces), input_id, right)
  proved require every action in actions { action.is_true_to(input_id, right) }

  claim never panics
  claim terminates
  claim if succeeds {
    has_right_bytes(all_contents(pieces), all_addresses(pieces), input_id, right)
  }

  proof wrong_bytes_of_all(pieces, input_id, right)
  proof none_wrong_means_right(all_contents(pieces), all_addresses(pieces), input_id, right)
  var damaged = pieces.remove(index)
  spec sound = damaged
  damaged.flip_bit(offset, bit)
  proof a_flip_spoils_one_byte(damaged, sound, offset, bit, input_id, right)
  pieces.push(damaged)

  for action in actions {
    // Only a repair clears a fault, and only by putting the one wrong byte right.
    invariant is_accounted_for(pieces, input_id, right)

    match action {
      :step(step) => run_step(edit pieces, step) catch _ {}
      :repair(id, bytes, trust) => repair_last(edit pieces, id, bytes, trust, input_id, right)
    }
  }

  handoff.verify_all(pieces)
  proof wrong_bytes_of_all(pieces, input_id, right)
}

// It carries on if the repair's check fails.
fn repair_last(
  edit pieces: List<Guarded>,
  id: Int,
  bytes: [u8],
  trust: Trust,
  input_id: Int,
  right: [u8],
) {
  proved require is_accounted_for(pieces, input_id, right) and (id != input_id or bytes == right)

  claim is_accounted_for(pieces, input_id, right)

  var last = pieces.pop() else return
  spec original = last
  last.repair(id, bytes, trust) catch _ {}
  proof handoff.a_repair_only_mends(last, original, id, bytes, trust, input_id, right)
  pieces.push(last)
}

// Whether at most one of the input's bytes is wrong, and then only if the input has a fault.
spec fn is_accounted_for(pieces: [Guarded], input_id: Int, right: [u8]) -> Bool {
  wrong_bytes(pieces, input_id, right) <= if all_faults(pieces).has(input_id) { 1 } else { 0 }
}

spec fn wrong_bytes(pieces: [Guarded], input_id: Int, right: [u8]) -> Int {
  claim result >= 0

  pieces.sum(piece => piece.wrong_bytes(input_id, right))
}

spec fn has_no_new_wrong_byte(pieces: [Guarded], earlier: [Guarded]) -> Bool {
  every input_id: Int, right: [u8] {
    wrong_bytes(pieces, input_id, right) <= wrong_bytes(earlier, input_id, right)
  }
}

// A flip makes at most one more of an input's bytes wrong, and none if it's in another input.
proof fn a_flip_spoils_one_byte(
  flipped: Guarded,
  original: Guarded,
  offset: Int,
  bit: Int,
  input_id: Int,
  right: [u8],
) {
  spec (bytes, addresses) = (original.contents(), original.addresses())

  require 0 <= offset < original.size(), 0 <= bit < 8
  require flipped.contents() == with_flip(bytes, offset, bit), flipped.addresses() == addresses

  claim flipped.wrong_bytes(input_id, right)
    <= original.wrong_bytes(input_id, right)
      + if addresses[offset].input_id == input_id { 1 } else { 0 }

  one_change_counts_once(bytes, addresses, offset, flipped.contents()[offset], input_id, right)
}

proof fn wrong_bytes_of_all(pieces: [Guarded], input_id: Int, right: [u8]) {
  decreases pieces.size

  claim all_contents(pieces).size == all_addresses(pieces).size
  claim wrong_bytes(pieces, input_id, right)
    == wrong_count(all_contents(pieces), all_addresses(pieces), input_id, right)

  if pieces.size == 0 { return }
  others = pieces[..pieces.size - 1]
  last = pieces[pieces.size - 1]
  wrong_bytes_of_all(others, input_id, right)
  wrong_counts_add(
    all_contents(others),
    all_addresses(others),
    last.contents(),
    last.addresses(),
    input_id,
    right,
  )
}

// What's left after a drop has no more wrong bytes than the whole piece had.
proof fn either_end_has_fewer(piece: Guarded, size: Int, input_id: Int, right: [u8]) {
  require 0 <= size <= piece.size()

  spec bytes = piece.contents()
  spec addresses = piece.addresses()
  spec at = piece.size() - size

  claim wrong_count(bytes[..size], addresses[..size], input_id, right)
    <= piece.wrong_bytes(input_id, right)
  claim wrong_count(bytes[at..], addresses[at..], input_id, right)
    <= piece.wrong_bytes(input_id, right)
}
