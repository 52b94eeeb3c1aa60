// SPEC.md's two promises, as laws about any series of calls, and the laws that they rest on. This
// file is only here for its proofs.

part proved_packer, proved_repair

import ./bits { a_flip_among_others, a_flip_is_one_flip, is_one_flip_from, with_flip }
import ./checksum { only_one_flip_matches }
import ./handoff {
  Address, Algorithm, Damage, Guarded, OutOfRange, Packer, Trust, all_addresses, all_contents,
  all_faults,
}
import ./segment {
  has_right_bytes, none_wrong_means_right, one_change_counts_once, wrong_count, wrong_counts_add,
}

pub type BlockSize = Size where it >= 1

// The steps work on the last pieces of a list. `pick` moves any piece there, so between them they
// can split, join, pack, switch and drop in any order. A header is sealed, and then joined on.
pub type Step = seal(Int, List<u8>, Algorithm) | pick(Size) | drop(Drop) | recut(Recut)
pub type Drop = front(Int) | back(Int)

pub type Recut =
  | split_front(Int)
  | split_back(Int)
  | append
  | prepend
  | join
  | reblock(BlockSize)
  | pack(BlockSize)
  | switch(Algorithm)

spec fn Step.seals(self, input_id: Int) -> Bool { self is :seal(id, _, _) and id == input_id }

// For undamaged data, no check fails, and every derived checksum equals one computed from scratch.
pub fn sound_data_stays_sound(edit pieces: List<Guarded>, steps: [Step]) -> List<Damage>
    fails Damage {
  proved require all_faults(pieces) == []

  claim never panics
  claim terminates
  claim succeeds and result.is_empty() and all_faults(pieces) == []
  claim every piece in pieces { piece.checksum.describes(piece.contents()) }

  failed_drops = run(edit pieces, steps)
  handoff.verify_all(pieces)
  failed_drops
}

// Flip any bit of any sound piece, such as those that the law above leaves. After any steps,
// verifying all the pieces fails, and its only suspect is the input that the bit came from.
pub fn a_flipped_bit_is_caught(
  edit pieces: List<Guarded>,
  index: Size,
  offset: Size,
  bit: Int,
  steps: [Step],
) fails Damage {
  require index < pieces.size, offset < pieces[index].size(), 0 <= bit < 8
  proved require all_faults(pieces) == []

  spec input_id = (old pieces)[index].addresses()[offset].input_id

  claim never panics
  claim terminates
  claim fails Damage(damage) and damage.names([input_id])

  proof one_piece_apart(pieces, index)
  var damaged = pieces.remove(index)
  damaged.flip_bit(offset, bit)
  pieces.push(damaged)
  damage_is_caught(edit pieces, steps)
}

// However many inputs are damaged, verifying all the pieces after any steps names every one of them
// and no other, even if drops failed on the way.
pub fn damage_is_caught(edit pieces: List<Guarded>, steps: [Step]) fails Damage {
  proved require all_faults(pieces) != []

  claim never panics
  claim terminates
  claim fails Damage(damage) and damage.names(all_faults(old pieces))

  _ = run(edit pieces, steps)
  handoff.verify_all(pieces)
}

// Each drop that fails on the way names some of the damaged inputs, and no other.
pub fn no_drop_blames_a_sound_input(edit pieces: List<Guarded>, steps: [Step]) -> List<Damage> {
  claim every damage in result { damage.names_some_of(all_faults(old pieces)) }

  run(edit pieces, steps)
}

// No step gives a byte of memory a second holder, so a bit that flips there changes the pieces in
// at most one place. Inputs that share an id have the same addresses, but each has its own memory.
pub fn no_byte_is_shared(edit pieces: List<Guarded>, steps: [Step]) {
  claim never panics
  claim terminates
  claim every address: Address {
    holders(pieces, address)
      <= holders(old pieces, address) + steps.count(step => step.seals(address.input_id))
  }

  _ = run(edit pieces, steps)
}

// `adopt` and `seal` start an input off with one holder for each byte.
pub proof fn a_new_input_shares_nothing(input_id: Int, size: Int) {
  claim every address: Address {
    handoff.addresses_in(input_id, size).count(held => held == address)
      <= if address.input_id == input_id { 1 } else { 0 }
  }
}

// Switch any buffer, and switch it back. The second switch passes even if the first was refused,
// and the buffer shows the checksum that it had at first.
pub fn switching_back_restores_the_checksum(edit buffer: Guarded, algorithm: Algorithm)
    fails Damage {
  claim never panics
  claim terminates
  claim succeeds and buffer.checksum == (old buffer).checksum

  original = buffer.checksum.algorithm
  buffer.switch_to(algorithm) catch _ {}
  buffer.switch_to(original)
}

// How many times a byte of memory appears in the pieces.
pub spec fn holders(pieces: [Guarded], address: Address) -> Int {
  all_addresses(pieces).count(held => held == address)
}

// Whether the pieces use one algorithm, and their total is a Size. `join` and `reblock` don't
// `require` this, since that would cost every call a second pass over the list.
pub spec fn can_join(pieces: [Guarded], algorithm: Algorithm) -> Bool {
  all_contents(pieces).size <= Size.largest()
    and every piece in pieces { piece.checksum.algorithm == algorithm }
}

pub fn a_valid_join_returns(take pieces: List<Guarded>, algorithm: Algorithm) -> Guarded {
  proved require can_join(pieces, algorithm)

  claim never panics
  claim terminates

  handoff.join(pieces, algorithm)
}

pub fn a_valid_reblocking_returns(
  take pieces: List<Guarded>,
  block_size: BlockSize,
  algorithm: Algorithm,
) -> List<Guarded> {
  proved require can_join(pieces, algorithm)

  claim never panics
  claim terminates

  handoff.reblock(pieces, block_size)
}

// It carries on after a drop whose check fails, as a job may, and returns those failures.
fn run(edit pieces: List<Guarded>, steps: [Step]) -> List<Damage> {
  claim has_same_faults(pieces, old pieces)
  claim every damage in result { damage.names_some_of(all_faults(old pieces)) }
  claim every address: Address {
    holders(pieces, address)
      <= holders(old pieces, address) + steps.count(step => step.seals(address.input_id))
  }

  var failed_drops = List<Damage>()
  for step in steps {
    run_step(edit pieces, step) catch damage { failed_drops.push(damage) }
  }

  failed_drops
}

// A step that doesn't fit the pieces does nothing.
fn run_step(edit pieces: List<Guarded>, step: Step) fails Damage {
  claim has_same_faults(pieces, old pieces)
  claim if fails Damage(damage) { damage.names_some_of(all_faults(old pieces)) }
  claim every address: Address {
    holders(pieces, address)
      <= holders(old pieces, address) + if step.seals(address.input_id) { 1 } else { 0 }
  }

  claim every input_id: Int, right: [u8] {
    if not step.seals(input_id) {
      wrong_bytes(pieces, input_id, right) <= wrong_bytes(old pieces, input_id, right)
    }
  }

  match step {
    :seal(input_id, bytes, algorithm) => {
      proof a_new_input_shares_nothing(input_id, bytes.size)
      header = Guarded.seal(input_id, bytes, algorithm)
      prove every other: Int, right: [u8] {
        if other != input_id { header.wrong_bytes(other, right) == 0 }
      }

      pieces.push(header)
    }
    :pick(index) => if index < pieces.size { pick(edit pieces, index) }
    :drop(drop) => run_drop(edit pieces, drop)
    :recut(recut) => {
      run_recut(edit pieces, recut)
      prove every input_id: Int, right: [u8] {
        wrong_bytes(pieces, input_id, right) == wrong_bytes(old pieces, input_id, right)
      } by {
        wrong_bytes_of_all(pieces, input_id, right)
        wrong_bytes_of_all(old pieces, input_id, right)
      }
    }
  }
}

fn pick(edit pieces: List<Guarded>, index: Size) {
  require index < pieces.size

  claim every address: Address { holders(pieces, address) <= holders(old pieces, address) }
  claim has_same_faults(pieces, old pieces)
  claim has_no_new_wrong_byte(pieces, old pieces)

  proof one_piece_apart(pieces, index)
  picked = pieces.remove(index)

  // The same bytes are held, in another order.
  prove every address: Address {
    holders(old pieces, address)
      == holders(pieces, address) + picked.addresses().count(held => held == address)
  }

  proof one_more_piece(pieces, picked)  // This keeps the proof quick.
  pieces.push(picked)
}

fn run_drop(edit pieces: List<Guarded>, drop: Drop) fails Damage {
  claim every address: Address { holders(pieces, address) <= holders(old pieces, address) }
  claim has_same_faults(pieces, old pieces)
  claim if fails Damage(damage) { damage.names_some_of(all_faults(old pieces)) }
  claim has_no_new_wrong_byte(pieces, old pieces)

  var last = pieces.pop() else return
  proof one_more_piece(pieces, last)  // The other pieces don't change, so only this one matters.
  drop_from(edit last, drop) catch damage {
    proof one_more_piece(pieces, last)
    pieces.push(last)
    fail damage
  }

  proof one_more_piece(pieces, last)
  pieces.push(last)
}

fn drop_from(edit piece: Guarded, drop: Drop) fails Damage {
  claim every address: Address {
    piece.addresses().count(held => held == address)
      <= (old piece).addresses().count(held => held == address)
  }

  claim piece.faults() == (old piece).faults()
  claim if fails Damage(damage) { damage.names_some_of((old piece).faults()) }
  claim every input_id: Int, right: [u8] {
    piece.wrong_bytes(input_id, right) <= (old piece).wrong_bytes(input_id, right)
  } by {
    either_end_has_fewer(old piece, piece.size(), input_id, right)
  }

  match drop {
    :front(size) => piece.drop_front(size) catch OutOfRange(_) {}
    :back(size) => piece.drop_back(size) catch OutOfRange(_) {}
  }
}

fn run_recut(edit pieces: List<Guarded>, recut: Recut) {
  claim never panics
  claim is_recut(pieces, old pieces)

  match recut {
    :split_front(size) | :split_back(size) =>
      split_last(edit pieces, size, recut is :split_front(_))
    :append | :prepend => join_last_two(edit pieces, recut is :append)
    :join => if joining_algorithm(pieces) is some(algorithm) {
      pieces = [a_valid_join_returns(pieces.take(), algorithm)]
    }
    :reblock(block_size) => if joining_algorithm(pieces) is some(algorithm) {
      pieces = a_valid_reblocking_returns(pieces.take(), block_size, algorithm)
    }
    :pack(block_size) => pack_last(edit pieces, block_size)
    :switch(algorithm) => switch_last(edit pieces, algorithm)
  }
}

// It carries on if the switch is refused.
fn switch_last(edit pieces: List<Guarded>, algorithm: Algorithm) {
  claim never panics
  claim is_recut(pieces, old pieces)

  var last = pieces.pop() else return
  last.switch_to(algorithm) catch _ {}
  pieces.push(last)
}

// Replaces the last piece with a new packer's blocks, unless the packer refuses it.
fn pack_last(edit pieces: List<Guarded>, block_size: BlockSize) {
  claim never panics
  claim is_recut(pieces, old pieces)

  var record = pieces.pop() else return
  var packer = Packer.new(block_size, record.checksum.algorithm)
  var blocks = packer.add(edit record) catch _ {
    pieces.push(record)
    return
  }

  prove every block in blocks { block.faults() == [] }
  if packer.flush() is some(last) { blocks.push(last) }
  prove all_faults(blocks) == []
  pieces.append(blocks)
}

fn split_last(edit pieces: List<Guarded>, size: Int, from_front: Bool) {
  claim never panics
  claim is_recut(pieces, old pieces)

  if pieces.is_empty() or size < 0 or size > pieces[pieces.size - 1].size() { return }
  var rest = pieces.pop() else return
  spec whole = rest
  if from_front {
    front = rest.split_front(size) catch _ { panic("the size is in range") }
    proof two_for_one(pieces, front, rest, whole)
    pieces.push(front)
    pieces.push(rest)
  } else {
    back = rest.split_back(size) catch _ { panic("the size is in range") }
    proof two_for_one(pieces, rest, back, whole)  // As above, with the sides swapped.
    pieces.push(rest)
    pieces.push(back)
  }
}

fn join_last_two(edit pieces: List<Guarded>, by_appending: Bool) {
  claim never panics
  claim is_recut(pieces, old pieces)

  [.., first, second] = pieces else return
  if first.checksum.algorithm != second.checksum.algorithm { return }
  if first.size() + second.size() > Size.largest() { return }

  var back = pieces.pop() else return
  var front = pieces.pop() else return
  spec (left, right) = (front, back)
  if by_appending {
    front.append(back)
    proof two_for_one(pieces, left, right, front)
    pieces.push(front)
  } else {
    back.prepend(front)
    proof two_for_one(pieces, left, right, back)
    pieces.push(back)
  }
}

// The algorithm that the pieces can be joined under, if there is one.
fn joining_algorithm(pieces: [Guarded]) -> Algorithm? {
  claim never panics
  claim if result is some(algorithm) {
    can_join(pieces, algorithm)
  } else {
    every algorithm: Algorithm { not can_join(pieces, algorithm) }
  }

  algorithm = pieces.first()?.checksum.algorithm else :crc32c
  var total: Size = 0
  for index, piece in pieces {
    invariant total == all_contents(pieces[..index]).size and can_join(pieces[..index], algorithm)

    if piece.checksum.algorithm != algorithm { return none }
    total = try Size.of(total + piece.size())
  }

  algorithm
}

// Whether the pieces have the bytes, the addresses and the faults of the earlier ones, in order.
spec fn is_recut(pieces: [Guarded], earlier: [Guarded]) -> Bool {
  all_contents(pieces) == all_contents(earlier)
    and all_addresses(pieces) == all_addresses(earlier)
    and all_faults(pieces) == all_faults(earlier)
}

// Whether the same inputs have faults, in any order.
spec fn has_same_faults(pieces: [Guarded], earlier: [Guarded]) -> Bool {
  all_faults(pieces).size == all_faults(earlier).size
    and every id: Int { all_faults(pieces).has(id) == all_faults(earlier).has(id) }
}

proof fn one_more_piece(others: [Guarded], last: Guarded) {
  claim all_faults(others + [last]) == all_faults(others) + last.faults()
  claim every address: Address {
    holders(others + [last], address)
      == holders(others, address) + last.addresses().count(held => held == address)
  }
}

proof fn two_for_one(others: [Guarded], front: Guarded, back: Guarded, whole: Guarded) {
  require whole.is_made_of(front, back)

  claim is_recut(others + [front] + [back], others + [whole])
}

proof fn one_piece_apart(pieces: [Guarded], index: Int) {
  require 0 <= index < pieces.size

  spec front = pieces[..index]
  spec back = pieces[index + 1..]
  spec others = pieces.without(index)

  claim all_faults(pieces) == all_faults(front) + pieces[index].faults() + all_faults(back)
  claim all_faults(others) == all_faults(front) + all_faults(back)
  claim all_addresses(pieces)
    == all_addresses(front) + pieces[index].addresses() + all_addresses(back)
  claim all_addresses(others) == all_addresses(front) + all_addresses(back)
}
