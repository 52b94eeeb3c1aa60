// SPEC.md's two promises, as laws about any series of calls. This file is only here for its proofs.
import ./handoff {
  Address, Algorithm, Damage, Guarded, OutOfRange, all_addresses, all_contents, all_faults,
}

pub type BlockSize = Size where it >= 1

// The steps work on the last pieces of a list. `pick` moves any piece there, so between them they
// can split, join and drop in any order. A header is sealed, and then joined to a piece.
pub type Step = seal(Int, List<u8>) | pick(Size) | drop(Drop) | recut(Recut)
pub type Drop = front(Int) | back(Int)
pub type Recut = split_front(Int) | split_back(Int) | append | prepend | join | reblock(BlockSize)

spec fn Step.added_size(self) -> Int {
  if self is :seal(_, bytes) { bytes.size } else { 0 }
}

spec fn Step.seals(self, input_id: Int) -> Bool { self is :seal(id, _) and id == input_id }

// For undamaged data, no check fails, and every derived checksum equals one computed from scratch.
pub fn sound_data_stays_sound(edit pieces: List<Guarded>, steps: [Step], algorithm: Algorithm)
    fails Damage {
  proved require all_faults(pieces) == []

  claim succeeds and all_faults(pieces) == []
  claim every piece in pieces { piece.checksum.describes(piece.contents()) } by {
    handoff.no_fault_means_sound(piece)
  }

  run(edit pieces, steps, algorithm)
  handoff.verify_all(pieces)
}

// Flip any bit of any sound piece, such as those that the law above leaves. After any steps a check
// fails, and its only suspect is the input that the bit came from.
pub fn a_flipped_bit_is_caught(
  edit pieces: List<Guarded>,
  index: Size,
  offset: Size,
  bit: Int,
  steps: [Step],
  algorithm: Algorithm,
) fails Damage {
  require index < pieces.size, offset < pieces[index].size(), 0 <= bit < 8
  proved require all_faults(pieces) == []

  spec input_id = (old pieces)[index].addresses()[offset].input_id

  claim fails Damage(damage) and damage.names([input_id])

  proof one_piece_apart(pieces, index)
  var damaged = pieces.remove(index)
  damaged.flip_bit(offset, bit)
  pieces.push(damaged)
  one_fault_is_caught(edit pieces, steps, algorithm, proof_only(input_id))
}

// One fault fails a drop's check or the last one, after any steps, and only its input is blamed.
pub fn one_fault_is_caught(
  edit pieces: List<Guarded>,
  steps: [Step],
  algorithm: Algorithm,
  input_id: ProofOnly<Int>,
) fails Damage {
  proved require all_faults(pieces) == [input_id]

  claim fails Damage(damage) and damage.names([input_id])

  run(edit pieces, steps, algorithm)
  handoff.verify_all(pieces)
}

// No step gives a byte of memory a second holder, so a bit that flips there changes the pieces in
// at most one place. Inputs that share an id have the same addresses, but each has its own memory.
pub fn no_byte_is_shared(edit pieces: List<Guarded>, steps: [Step], algorithm: Algorithm)
    fails Damage {
  proved require all_faults(pieces).size <= 1

  claim every address: Address {
    holders(pieces, address)
      <= holders(old pieces, address) + steps.count(step => step.seals(address.input_id))
  }

  run(edit pieces, steps, algorithm)
}

// `adopt` and `seal` start an input off with one holder for each byte.
pub proof fn a_new_input_shares_nothing(input_id: Int, size: Int) {
  claim every address: Address {
    handoff.addresses_in(input_id, size).count(held => held == address)
      <= if address.input_id == input_id { 1 } else { 0 }
  }
}

// How many times a byte of memory appears in the pieces.
pub spec fn holders(pieces: [Guarded], address: Address) -> Int {
  all_addresses(pieces).count(held => held == address)
}

// Whether the pieces use one algorithm, and their total is a Size. `join` and `reblock` don't
// `require` this, since that would cost every call a second pass over the list.
pub spec fn can_join(pieces: [Guarded], algorithm: Algorithm) -> Bool {
  all_contents(pieces).size <= Size.largest() and all_use(pieces, algorithm)
}

pub spec fn all_use(pieces: [Guarded], algorithm: Algorithm) -> Bool {
  every piece in pieces { piece.checksum.algorithm == algorithm }
}

pub fn a_valid_join_returns(take pieces: List<Guarded>, algorithm: Algorithm) -> Guarded {
  proved require can_join(pieces, algorithm)

  claim never panics
  claim terminates

  handoff.join(pieces, algorithm)
}

pub fn a_valid_reblocking_returns(
  take pieces: List<Guarded>,
  block_size: BlockSize,
  algorithm: Algorithm,
) -> List<Guarded> {
  proved require can_join(pieces, algorithm)

  claim never panics
  claim terminates

  handoff.reblock(pieces, block_size)
}

// The laws about a series are for calls that return. This one says that each step does, and that it
// leaves pieces which are fit for the next.
pub fn a_valid_step_returns(edit pieces: List<Guarded>, step: Step, algorithm: Algorithm)
    fails Damage {
  proved require all_faults(pieces).size <= 1 and all_use(pieces, algorithm)
  proved require all_contents(pieces).size + step.added_size() <= Size.largest()

  claim never panics
  claim terminates
  claim can_join(pieces, algorithm)

  run_step(edit pieces, step, algorithm)
}

// It stops at a drop whose check fails.
fn run(edit pieces: List<Guarded>, steps: [Step], algorithm: Algorithm) fails Damage {
  proved require all_faults(pieces).size <= 1

  claim if succeeds { all_faults(pieces) == all_faults(old pieces) }
  claim if fails Damage(damage) { blames(damage, old pieces) }
  claim every address: Address {
    holders(pieces, address)
      <= holders(old pieces, address) + steps.count(step => step.seals(address.input_id))
  }

  for index, step in steps {
    invariant every address: Address {
      holders(pieces, address)
        <= holders(old pieces, address) + steps[..index].count(done => done.seals(address.input_id))
    }

    run_step(edit pieces, step, algorithm)
  }
}

// A step that doesn't fit the pieces leaves their bytes as they are.
fn run_step(edit pieces: List<Guarded>, step: Step, algorithm: Algorithm) fails Damage {
  proved require all_faults(pieces).size <= 1

  claim if succeeds { all_faults(pieces) == all_faults(old pieces) }
  claim if fails Damage(damage) { blames(damage, old pieces) }
  claim all_contents(pieces).size <= all_contents(old pieces).size + step.added_size()
  claim if all_use(old pieces, algorithm) { all_use(pieces, algorithm) }
  claim every address: Address {
    holders(pieces, address)
      <= holders(old pieces, address) + if step.seals(address.input_id) { 1 } else { 0 }
  }

  match step {
    :seal(input_id, bytes) => {
      proof a_new_input_shares_nothing(input_id, bytes.size)
      pieces.push(Guarded.seal(input_id, bytes, algorithm))
    }
    :pick(index) => if index < pieces.size { pick(edit pieces, index) }
    :drop(drop) => run_drop(edit pieces, drop)
    :recut(recut) => run_recut(edit pieces, recut, algorithm)
  }
}

fn pick(edit pieces: List<Guarded>, index: Size) {
  require index < pieces.size

  claim adds_nothing(pieces, old pieces)
  claim if all_faults(old pieces).size <= 1 { all_faults(pieces) == all_faults(old pieces) }

  proof one_piece_apart(pieces, index)
  picked = pieces.remove(index)
  pieces.push(picked)
}

fn run_drop(edit pieces: List<Guarded>, drop: Drop) fails Damage {
  proved require all_faults(pieces).size <= 1

  claim adds_nothing(pieces, old pieces)
  claim if succeeds { all_faults(pieces) == all_faults(old pieces) }
  claim if fails Damage(damage) { blames(damage, old pieces) }

  var last = pieces.pop() else return
  match drop {
    :front(size) => last.drop_front(size) catch OutOfRange(_) {}
    :back(size) => last.drop_back(size) catch OutOfRange(_) {}
  }

  pieces.push(last)
}

fn run_recut(edit pieces: List<Guarded>, recut: Recut, algorithm: Algorithm) {
  claim all_contents(pieces) == all_contents(old pieces)
  claim all_addresses(pieces) == all_addresses(old pieces)
  claim all_faults(pieces) == all_faults(old pieces)
  claim if all_use(old pieces, algorithm) { all_use(pieces, algorithm) }

  var last = pieces.pop() else return
  match recut {
    :split_front(size) => pieces.push(last.split_front(size)) catch _ {}
    :split_back(size) => {
      back = last.split_back(size) catch _ { Guarded.empty(algorithm) }
      pieces.push(replace(edit last, back))
    }
    :append => if pieces.pop() is some(front) {
      back = replace(edit last, front)
      last.append(back)
    }
    :prepend => if pieces.pop() is some(front) { last.prepend(front) }
    :join => {
      pieces.push(last)
      last = handoff.join(pieces.take(), algorithm)
    }
    :reblock(block_size) => {
      pieces.push(last)
      pieces = handoff.reblock(pieces.take(), block_size)
      return
    }
  }

  pieces.push(last)
}

// Whether the pieces have no bytes, holders or algorithm that the earlier ones didn't.
spec fn adds_nothing(pieces: [Guarded], earlier: [Guarded]) -> Bool {
  all_contents(pieces).size <= all_contents(earlier).size
    and (every address: Address { holders(pieces, address) <= holders(earlier, address) })
    and every algorithm: Algorithm {
      if all_use(earlier, algorithm) { all_use(pieces, algorithm) }
    }
}

spec fn blames(damage: Damage, pieces: [Guarded]) -> Bool {
  all_faults(pieces) != [] and damage.names(all_faults(pieces))
}

proof fn one_piece_apart(pieces: [Guarded], index: Int) {
  require 0 <= index < pieces.size

  spec front = pieces[..index]
  spec back = pieces[index + 1..]
  spec others = pieces.without(index)

  claim all_faults(pieces) == all_faults(front) + pieces[index].faults() + all_faults(back)
  claim all_faults(others) == all_faults(front) + all_faults(back)
  claim all_addresses(pieces)
    == all_addresses(front) + pieces[index].addresses() + all_addresses(back)
  claim all_addresses(others) == all_addresses(front) + all_addresses(back)
  claim all_contents(pieces).size == all_contents(others).size + pieces[index].size()
}
