// SPEC.md's two promises, as laws about any series of calls. This file is only here for its proofs.
import ./handoff { Algorithm, Damage, Guarded, all_contents, all_faults }

pub type BlockSize = Size where it >= 1

// The steps work on the last pieces of a list. `pick` moves any piece there, so between them they
// can split and join in any order.
pub type Step =
  | pick(Size)
  | split_front(Int)
  | split_back(Int)
  | append
  | prepend
  | join
  | reblock(BlockSize)

// For undamaged data, every derived checksum equals one computed from scratch.
pub fn sound_data_stays_sound(edit pieces: List<Guarded>, steps: [Step]) {
  proved require all_faults(pieces) == []

  claim every piece in pieces { piece.checksum.describes(piece.contents()) } by {
    handoff.no_fault_means_sound(piece)
  }

  run(edit pieces, steps)
}

// A flipped bit makes one fault, which fails a check after any steps, and only its input is blamed.
pub fn one_fault_is_caught(edit pieces: List<Guarded>, steps: [Step], input_id: Int) fails Damage {
  proved require all_faults(pieces) == [input_id]

  claim fails Damage(damage) and damage.names([input_id])

  run(edit pieces, steps)
  handoff.verify_all(pieces)
}

// Whether the pieces use one algorithm, and their total is a Size. `join` and `reblock` don't
// `require` this, since that would cost every call a second pass over the list.
pub spec fn can_join(pieces: [Guarded], algorithm: Algorithm) -> Bool {
  all_contents(pieces).size <= Size.largest()
    and every piece in pieces { piece.checksum.algorithm == algorithm }
}

pub fn a_valid_join_returns(take pieces: List<Guarded>, algorithm: Algorithm) -> Guarded {
  proved require can_join(pieces, algorithm)

  claim never panics
  claim terminates

  handoff.join(pieces, algorithm)
}

pub fn a_valid_reblocking_returns(
  take pieces: List<Guarded>,
  block_size: BlockSize,
  algorithm: Algorithm,
) -> List<Guarded> {
  proved require can_join(pieces, algorithm)

  claim never panics
  claim terminates

  handoff.reblock(pieces, block_size)
}

fn run(edit pieces: List<Guarded>, steps: [Step]) {
  proved require all_faults(pieces).size <= 1

  claim all_faults(pieces) == all_faults(old pieces)

  for step in steps { run_step(edit pieces, step) }
}

// A step that doesn't fit the pieces does nothing.
fn run_step(edit pieces: List<Guarded>, step: Step) {
  proved require all_faults(pieces).size <= 1

  claim all_faults(pieces) == all_faults(old pieces)

  var last = pieces.pop() else return
  match step {
    :pick(index) => if index < pieces.size {
      proof faults_around(pieces, index)
      picked = pieces.remove(index)
      pieces.push(replace(edit last, picked))
    }
    :split_front(size) => pieces.push(last.split_front(size)) catch _ {}
    :split_back(size) => pieces.push(last.split_back(size)) catch _ {}
    :append => if pieces.pop() is some(other) { last.append(other) }
    :prepend => if pieces.pop() is some(other) { last.prepend(other) }
    :join => last.prepend(handoff.join(pieces.take(), last.checksum.algorithm))
    :reblock(block_size) => {
      pieces.push(last)
      pieces = handoff.reblock(pieces.take(), block_size)
      return
    }
  }

  pieces.push(last)
}

proof fn faults_around(pieces: [Guarded], index: Int) {
  require 0 <= index < pieces.size

  spec front = all_faults(pieces[..index])
  spec back = all_faults(pieces[index + 1..])

  claim all_faults(pieces) == front + pieces[index].faults() + back
  claim all_faults(pieces.without(index)) == front + back
}
