// Runs generated records through a packer, beside a model made of plain lists.
import handoff { Algorithm, Damage, Guarded, Packer, flip_bit, flip_waiting_bit }
import random
import ../plain { from_scratch }

// A record is a join of whole inputs. A damaged one has a bit flipped before it's added.
type Step = add(List<List<u8>>) | add_damaged(List<u8>, u16) | flush

data TracedByte { value: u8, input_id: Int }

// `model` has the bytes that each block should hold, and an input's id is its index in `inputs`.
data Job {
  packer: Packer,
  blocks: List<Guarded> = [],
  inputs: List<List<u8>> = [],
  model: List<List<TracedByte>> = [],
  waiting: List<TracedByte> = [],
}

fn Job.adopt(edit self, bytes: [u8]) -> Guarded {
  algorithm = @packer.algorithm()
  @inputs.push(bytes)
  Guarded.adopt(@inputs.size - 1, bytes, from_scratch(bytes, algorithm).value, algorithm)
}

fn Job.run(edit self, step: Step) {
  match step {
    :add(inputs) => {
      var record = Guarded.empty(@packer.algorithm())
      for bytes in inputs {
        record.append(@adopt(bytes))
        for value in bytes {
          @waiting.push(TracedByte { value, input_id: @inputs.size - 1 })
          if @waiting.size == @packer.block_size { @model.push(@waiting.take()) }
        }
      }

      @blocks.append(@packer.add(edit record))
    }
    :add_damaged(bytes, bit) => {
      var record = @adopt(concat([bytes, ";"]))
      flip_bit(edit record, bit / 8 % record.size(), bit % 8)
      expect @packer.add(edit record) fails Damage { suspects: [id] } and id == @inputs.size - 1
    }
    :flush => {
      if @packer.flush() is some(block) { @blocks.push(block) }
      if not @waiting.is_empty() { @model.push(@waiting.take()) }
    }
  }

  expect @blocks.size == @model.size and @packer.waiting_size() == @waiting.size
}

// Flips a bit of any byte that was accepted, and returns its block's index and its input's id.
fn Job.flip(edit self, bit: Size) -> (Size, Int) {
  var offset = bit / 8 % (@model.sum(block => block.size) + @waiting.size)
  for index, block in @model {
    if offset < block.size {
      flip_bit(edit @blocks[index], offset, bit % 8)
      return (index, block[offset].input_id)
    }

    offset -= block.size
  }

  flip_waiting_bit(edit @packer, offset, bit % 8)
  (@model.size, @waiting[offset].input_id)
}

// Flips one bit between the two lists of steps. Only its block may fail, and that can be repaired.
fn expect_one_bad_block(take packer: Packer, before: [Step], bit: Size, after: [Step]) {
  var job = Job { packer }
  for step in before { job.run(step) }
  job.run(:add(["so that there's a byte to damage".bytes]))
  (damaged, input_id) = job.flip(bit)
  for step in after { job.run(step) }
  job.run(:flush)

  for index, model in job.model {
    edit block = job.blocks[index]
    if index == damaged {
      expect block.verify() fails Damage { suspects: [id] } and id == input_id
      expect block.repair(input_id, job.inputs[input_id]) succeeds
    }

    bytes = model.map(byte => byte.value)
    expect block.to_bytes() == bytes
    expect block.checksum == from_scratch(bytes, job.packer.algorithm())
  }
}

test "the blocks hold the accepted bytes, and one flip spoils one block until it's repaired" (
  block_size: u8,
  before: List<Step>,
  bit: u16,
  after: List<Step>,
  algorithm: Algorithm,
) {
  expect_one_bad_block(Packer.new(1 + block_size % 40, algorithm), before, bit, after)
}

fn random_bytes(edit rng: random.Rng, size: Size) -> List<u8> {
  List.filled_by(size, _ => u8(rng.below(256)))
}

// Generated lists are short, and their numbers lean toward 0, so these jobs are drawn evenly.
test "one flip spoils just one of a packer's blocks, in long jobs" (
  seed: u32,
  algorithm: Algorithm,
) {
  var rng = random.new(seed)
  steps = List.filled_by(40, _ => match rng.below(6) {
    0 => Step.flush
    1 => :add_damaged(random_bytes(edit rng, rng.below(60)), u16(rng.below(1 << 16)))
    else => :add(List.filled_by(rng.below(3), _ => random_bytes(edit rng, rng.below(60))))
  })

  (packer, at) = (Packer.new(1 + rng.below(100), algorithm), rng.below(10))
  expect_one_bad_block(packer, steps[..at], rng.below(1 << 20), steps[at..])
}

test "one flip spoils just one block, with records of 6,000 bytes in blocks of 4,096" {
  var rng = random.new(1)
  steps = List.filled_by(3, _ => Step.add([random_bytes(edit rng, 6000)]))
  offset = each(0, 4095, 4096, 5999, 6000, 8191, 8192, 11_999)
  expect_one_bad_block(Packer.new(4096), steps[..2], 8 * offset, steps[2..])
}
