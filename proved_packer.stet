// The laws about any series of adds and flushes.

part of proved

pub type PackerStep = add(Guarded) | flush

// The blocks hold the bytes that were waiting, and then those of each sound record, once and in
// order. They hold nothing of a damaged record, and they all pass.
pub fn a_packer_keeps_just_the_sound_records(
  take packer: Packer,
  take steps: List<PackerStep>,
) -> List<Guarded> {
  proved require packer.faults() == [] and all_use(steps, packer.algorithm())

  claim never panics
  claim terminates
  claim all_contents(result) == (old packer).contents() + sound_bytes(old steps)
  claim every block in result { block.faults() == [] }

  pack_all(packer, steps)
}

// A bit that flips before an add has the record refused, with its input as the only suspect.
pub fn a_flipped_record_is_refused(
  edit packer: Packer,
  edit record: Guarded,
  offset: Size,
  bit: Int,
) -> List<Guarded> fails Damage {
  require offset < record.size(), 0 <= bit < 8, record.checksum.algorithm == packer.algorithm()
  proved require record.faults() == []

  claim fails Damage(damage) and damage.names([(old record).addresses()[offset].input_id])
  claim identical(packer, old packer)

  record.flip_bit(offset, bit)
  packer.add(edit record)
}

// Flip any waiting bit, and go on with any steps. The first block holds that bit and fails, naming
// its input. Every other block passes, and no other bit differs from what was guarded.
pub fn a_waiting_flip_fails_only_its_block(
  take packer: Packer,
  offset: Size,
  bit: Int,
  take steps: List<PackerStep>,
) -> List<Guarded> {
  require offset < packer.waiting_size(), 0 <= bit < 8
  proved require packer.faults() == [] and all_use(steps, packer.algorithm())

  spec guarded = (old packer).contents() + sound_bytes(old steps)

  claim never panics
  claim terminates
  claim all_contents(result) == with_flip(guarded, offset, bit)
  claim result.size > 0 and offset < result[0].size()
  claim result[0].faults() == [(old packer).addresses()[offset].input_id]
  claim every index in 1..result.size { result[index].faults() == [] }

  packer.flip_bit(offset, bit)
  pack_all(packer, steps)
}

// Whether every record uses this algorithm.
pub spec fn all_use(steps: [PackerStep], algorithm: Algorithm) -> Bool {
  every step in steps {
    if step is :add(record) { record.checksum.algorithm == algorithm }
  }
}

// The bytes of the records that would pass a check, in order.
pub spec fn sound_bytes(steps: [PackerStep]) -> [u8] { steps.flat_map(step => step.sound_bytes()) }

pub spec fn PackerStep.sound_bytes(self) -> [u8] {
  if self is :add(record) and record.faults() == [] { record.contents() } else { [] }
}

// Runs the steps and a last flush, and returns all the blocks. It carries on after a refusal.
fn pack_all(take packer: Packer, take steps: List<PackerStep>) -> List<Guarded> {
  proved require all_use(steps, packer.algorithm())

  spec size = (old packer).contents().size
  spec faults = (old packer).faults()

  claim never panics
  claim terminates
  claim all_contents(result) == (old packer).contents() + sound_bytes(old steps)
  claim if result.is_empty() {
    size == 0 and faults == []
  } else {
    only_the_first_holds(result, size, faults)
  }

  var blocks = List<Guarded>()
  for index, step in take steps {
    invariant all_contents(blocks) + packer.contents()
      == (old packer).contents() + sound_bytes((old steps)[..index])
    invariant is_held(blocks, packer, size, faults)

    more = run_packer_step(edit packer, step)
    blocks.append(more)
  }

  blocks.append(run_packer_step(edit packer, :flush))
  blocks
}

fn run_packer_step(edit packer: Packer, take step: PackerStep) -> List<Guarded> {
  proved require if step is :add(record) { record.checksum.algorithm == packer.algorithm() }

  claim never panics
  claim terminates
  claim packer.algorithm() == (old packer).algorithm()
  claim all_contents(result) + packer.contents()
    == (old packer).contents() + (old step).sound_bytes()
  claim is_held(result, packer, (old packer).contents().size, (old packer).faults())
  claim if (old step) is :flush { packer.contents() == [] and packer.faults() == [] }

  match take step {
    :add(added) => {
      var record = added
      packer.add(edit record) catch _ { [] }
    }
    :flush => {
      block = packer.flush() else return []
      [block]
    }
  }
}

// Whether some bytes that were waiting, and their faults, are all still waiting or all in the first
// block, and there's no other fault.
spec fn is_held(blocks: [Guarded], packer: Packer, size: Int, faults: [Int]) -> Bool {
  if blocks.is_empty() {
    packer.contents().size >= size and packer.faults() == faults
  } else {
    only_the_first_holds(blocks, size, faults) and packer.faults() == []
  }
}

spec fn only_the_first_holds(blocks: [Guarded], size: Int, faults: [Int]) -> Bool {
  blocks.size > 0
    and blocks[0].size() >= size
    and blocks[0].faults() == faults
    and every index in 1..blocks.size { blocks[index].faults() == [] }
}
