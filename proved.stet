// SPEC.md's two promises, as laws about any series of calls. This file is only here for its proofs.
import ./handoff { Algorithm, Damage, Guarded, OutOfRange, all_contents, all_faults }

pub type BlockSize = Size where it >= 1

// The steps work on the last pieces of a list. `pick` moves any piece there, so between them they
// can split, join and drop in any order. A header is added by `seal` and then `prepend`.
pub type Step =
  | seal(Int, List<u8>)
  | pick(Size)
  | split_front(Int)
  | split_back(Int)
  | drop_front(Int)
  | drop_back(Int)
  | append
  | prepend
  | join
  | reblock(BlockSize)

spec fn Step.added_size(self) -> Int {
  if self is :seal(_, bytes) { bytes.size } else { 0 }
}

// For undamaged data, no check fails, and every derived checksum equals one computed from scratch.
pub fn sound_data_stays_sound(edit pieces: List<Guarded>, steps: [Step], algorithm: Algorithm)
    fails Damage {
  proved require all_faults(pieces) == []

  claim succeeds and all_faults(pieces) == []
  claim every piece in pieces { piece.checksum.describes(piece.contents()) } by {
    handoff.no_fault_means_sound(piece)
  }

  run(edit pieces, steps, algorithm)
  handoff.verify_all(pieces)
}

// One fault fails a drop's check or the last one, after any steps, and only its input is blamed.
pub fn one_fault_is_caught(
  edit pieces: List<Guarded>,
  steps: [Step],
  algorithm: Algorithm,
  input_id: Int,
) fails Damage {
  proved require all_faults(pieces) == [input_id]

  claim fails Damage(damage) and damage.names([input_id])

  run(edit pieces, steps, algorithm)
  handoff.verify_all(pieces)
}

// Whether the pieces use one algorithm, and their total is a Size. `join` and `reblock` don't
// `require` this, since that would cost every call a second pass over the list.
pub spec fn can_join(pieces: [Guarded], algorithm: Algorithm) -> Bool {
  all_contents(pieces).size <= Size.largest() and all_use(pieces, algorithm)
}

pub spec fn all_use(pieces: [Guarded], algorithm: Algorithm) -> Bool {
  every piece in pieces { piece.checksum.algorithm == algorithm }
}

pub fn a_valid_join_returns(take pieces: List<Guarded>, algorithm: Algorithm) -> Guarded {
  proved require can_join(pieces, algorithm)

  claim never panics
  claim terminates

  handoff.join(pieces, algorithm)
}

pub fn a_valid_reblocking_returns(
  take pieces: List<Guarded>,
  block_size: BlockSize,
  algorithm: Algorithm,
) -> List<Guarded> {
  proved require can_join(pieces, algorithm)

  claim never panics
  claim terminates

  handoff.reblock(pieces, block_size)
}

// The laws about a series are for calls that return. This one says that each step does, and that it
// leaves pieces which are fit for the next.
pub fn a_valid_step_returns(edit pieces: List<Guarded>, step: Step, algorithm: Algorithm)
    fails Damage {
  proved require all_faults(pieces).size <= 1 and all_use(pieces, algorithm)
  proved require all_contents(pieces).size + step.added_size() <= Size.largest()

  claim never panics
  claim terminates
  claim can_join(pieces, algorithm)

  run_step(edit pieces, step, algorithm)
}

// It stops at a drop whose check fails.
fn run(edit pieces: List<Guarded>, steps: [Step], algorithm: Algorithm) fails Damage {
  proved require all_faults(pieces).size <= 1

  claim if succeeds { all_faults(pieces) == all_faults(old pieces) }
  claim if fails Damage(damage) { blames(damage, old pieces) }

  for step in steps { run_step(edit pieces, step, algorithm) }
}

// A step that doesn't fit the pieces does nothing.
fn run_step(edit pieces: List<Guarded>, step: Step, algorithm: Algorithm) fails Damage {
  proved require all_faults(pieces).size <= 1

  claim if succeeds { all_faults(pieces) == all_faults(old pieces) }
  claim if fails Damage(damage) { blames(damage, old pieces) }
  claim all_contents(pieces).size <= all_contents(old pieces).size + step.added_size()
  claim if all_use(old pieces, algorithm) { all_use(pieces, algorithm) }

  var last = pieces.pop() else Guarded.empty(algorithm)
  prove all_faults(old pieces) == all_faults(pieces) + last.faults()
  prove all_contents(old pieces).size == all_contents(pieces).size + last.size()
  prove if all_use(old pieces, algorithm) {
    all_use(pieces, algorithm) and last.checksum.algorithm == algorithm
  }

  match step {
    :seal(input_id, bytes) =>
      pieces.push(replace(edit last, Guarded.seal(input_id, bytes, algorithm)))
    :pick(index) => if index < pieces.size {
      proof one_piece_apart(pieces, index)
      picked = pieces.remove(index)
      pieces.push(replace(edit last, picked))
    }
    :split_front(size) => pieces.push(last.split_front(size)) catch _ {}
    :split_back(size) => pieces.push(last.split_back(size)) catch _ {}
    :drop_front(size) => last.drop_front(size) catch OutOfRange(_) {}
    :drop_back(size) => last.drop_back(size) catch OutOfRange(_) {}
    :append => if pieces.pop() is some(other) { last.append(other) }
    :prepend => if pieces.pop() is some(other) { last.prepend(other) }
    :join => last.prepend(handoff.join(pieces.take(), last.checksum.algorithm))
    :reblock(block_size) => {
      pieces.push(last)
      pieces = handoff.reblock(pieces.take(), block_size)
      return
    }
  }

  prove all_faults(old pieces) == all_faults(pieces) + last.faults()
  pieces.push(last)
}

spec fn blames(damage: Damage, pieces: [Guarded]) -> Bool {
  all_faults(pieces) != [] and damage.names(all_faults(pieces))
}

proof fn one_piece_apart(pieces: [Guarded], index: Int) {
  require 0 <= index < pieces.size

  spec front = all_faults(pieces[..index])
  spec back = all_faults(pieces[index + 1..])

  claim all_faults(pieces) == front + pieces[index].faults() + back
  claim all_faults(pieces.without(index)) == front + back
  claim all_contents(pieces).size == all_contents(pieces.without(index)).size + pieces[index].size()
}
