// Runs generated jobs through the package's public calls, beside a model made of plain lists.
import handoff { Algorithm, Checksum, Damage, Guarded, Packer, Trust, flip_bit, flip_input_bit }
import random
import ../plain { from_scratch }
import ./buffers { bytes_of, other_than, with_own_crc }

// A step's numbers are reduced to fit the pieces that there are.
type Step =
  | add(List<u8>)
  | split_front(u8, u8)
  | split_back(u8, u8)
  | drop_front(u8, u8)
  | drop_back(u8, u8)
  | append(u8, u8)
  | prepend(u8, u8)
  | reblock(u8)
  | pack(u8)
  | switch

data TracedByte { value: u8, input_id: Int, offset: Size }

// There's always at least one piece, and `model` has the bytes that each should hold. The model
// tells the inputs apart even if the pieces know them all by `shared_id`.
data Job {
  algorithm: Algorithm,
  shared_id: Int? = none,
  pieces: List<Guarded> = [],
  model: List<List<TracedByte>> = [],
  input_count: Int = 0,
  inputs: Map<Int, List<u8>> = Map(),
  failed_drops: List<Damage> = [],
}

fn Job.new(first_input: [u8], algorithm: Algorithm) -> Job {
  var job = Job { algorithm }
  job.add(first_input)
  job
}

fn Job.add(edit self, bytes: [u8]) { @adopt(bytes, from_scratch(bytes, @algorithm).value) }

fn Job.adopt(edit self, bytes: [u8], crc: u32) {
  @input_count += 1
  @inputs[@input_count] = bytes
  @pieces.push(Guarded.adopt(@shared_id else @input_count, bytes, crc, @algorithm))
  @model.push(List.filled_by(bytes.size, offset => TracedByte {
    value: bytes[offset],
    input_id: @input_count,
    offset,
  }))
}

// Picks a piece, and a position in it.
fn Job.position(self, piece: u8, offset: u8) -> (Int, Int) {
  index = Int(piece) % @model.size
  (index, Int(offset) % (@model[index].size + 1))
}

fn Job.run(edit self, step: Step) {
  match step {
    :add(bytes) => @add(bytes)
    :split_front(piece, offset) | :drop_front(piece, offset) => {
      (index, at) = @position(piece, offset)
      if step is :split_front(_, _) {
        @pieces.push(@pieces[index].split_front(at))
        @model.push(copy @model[index][..at])
      } else {
        @pieces[index].drop_front(at) catch Damage(damage) { @failed_drops.push(damage) }
      }

      @model[index].remove_range(0, at)
    }
    :split_back(piece, offset) | :drop_back(piece, offset) => {
      (index, at) = @position(piece, offset)
      back = @model[index].split_off(at)
      if step is :split_back(_, _) {
        @pieces.push(@pieces[index].split_back(back.size))
        @model.push(back)
      } else {
        @pieces[index].drop_back(back.size) catch Damage(damage) { @failed_drops.push(damage) }
      }
    }
    :append(moved, target) | :prepend(moved, target) => if @model.size >= 2 {
      source = Int(moved) % @model.size
      piece = @pieces.remove(source)
      bytes = @model.remove(source)
      index = Int(target) % @model.size
      if step is :append(_, _) {
        @pieces[index].append(piece)
        @model[index] += bytes
      } else {
        @pieces[index].prepend(piece)
        @model[index] = bytes + @model[index]
      }
    }
    :reblock(size) => {
      block_size = 1 + Int(size) % 40
      @pieces = handoff.reblock(@pieces.take(), block_size)
      bytes = @model.flat_map(piece => piece)
      @model = if bytes.is_empty() {
        [[]]
      } else {
        bytes.chunks(block_size).map(block => copy block)
      }
    }
    :pack(size) => @pack(1 + Int(size) % 40)
    :switch => @switch()
  }
}

// Adds each piece to a packer, and keeps those that it refuses. An empty piece goes last, in case
// no other is left.
fn Job.pack(edit self, block_size: Size) {
  var packer = Packer.new(block_size, @algorithm), blocks = List<Guarded>()
  var accepted = List<TracedByte>(), records = @pieces.take(), models = @model.take()
  while not records.is_empty() {
    var record = records.remove(0)
    bytes = models.remove(0)
    record.verify() catch expected {
      expect packer.add(edit record) fails Damage(damage) and damage == expected
      @pieces.push(record)
      @model.push(bytes)
      continue
    }

    blocks.append(packer.add(edit record))
    accepted += bytes
  }

  if packer.flush() is some(block) { blocks.push(block) }
  blocks.push(Guarded.empty(@algorithm))
  @pieces.append(blocks)
  @model += accepted.chunks(block_size).map(block => copy block)
  @model.push([])
}

// Switches each piece to the other CRC. If any is refused, the rest are switched back, so that
// later steps can join them.
fn Job.switch(edit self) {
  (checksums, failures) = (@pieces.map(piece => piece.checksum), @failed_checks())
  var refusals = List<Damage>()
  for index in 0..@pieces.size {
    @pieces[index].switch_to(other_than(@algorithm)) catch damage {
      refusals.push(damage)
      continue
    }

    bytes = @model[index].map(byte => byte.value)
    expect @pieces[index].checksum == from_scratch(bytes, other_than(@algorithm))
  }

  expect refusals == failures and @failed_checks() == failures
  if refusals.is_empty() {
    @algorithm = other_than(@algorithm)
  } else {
    for edit piece in @pieces { piece.switch_to(@algorithm) }
    expect @pieces.map(piece => piece.checksum) == checksums
  }
}

// Verifies each piece, and returns the failures.
fn Job.failed_checks(self) -> List<Damage> {
  var failures = List<Damage>()
  for piece in @pieces {
    piece.verify() catch damage { failures.push(damage) }
  }

  failures
}

// The pieces have to name each damaged input once, whatever the drops have reported.
fn Job.expect_damage(self, damaged: [Int]) {
  expect @failed_checks().flat_map(damage => damage.suspects).sorted() == damaged
  for damage in @failed_drops {
    expect not damage.suspects.is_empty() and damage.suspects.all(id => damaged.has(id))
  }
}

fn expect_exact_checksums(first_input: [u8], steps: [Step], algorithm: Algorithm) {
  var job = Job(first_input, algorithm)
  for step in steps {
    job.run(step)
    expect job.pieces.size == job.model.size and job.failed_drops.is_empty()
    expect handoff.verify_all(job.pieces) succeeds
    for index, piece in job.pieces {
      bytes = job.model[index].map(byte => byte.value)
      expect piece.checksum == from_scratch(bytes, job.algorithm)
      expect piece.to_bytes() == bytes
    }
  }
}

// A bit can be flipped as just one piece sees it, or in the memory that an input's pieces share.
type Memory = one_piece | whole_input

// Flips a bit of any byte, and returns that byte as it was.
fn Job.flip(edit self, bit: u16, memory: Memory) -> TracedByte {
  var index = 0, offset = Int(bit) / 8 % @model.sum(piece => piece.size)
  while offset >= @model[index].size {
    offset -= @model[index].size
    index += 1
  }

  culprit = @model[index][offset]
  match memory {
    :one_piece => flip_bit(edit @pieces[index], offset, bit % 8)
    :whole_input => flip_input_bit(edit @pieces, culprit.input_id, culprit.offset, bit % 8)
  }

  @model[index][offset].value ^= u8(1) << (bit % 8)
  culprit
}

// Runs a job that has one bit flipped between the two lists of steps. Returns it, and the id of the
// input that the bit came from.
fn run_with_one_flip(
  before: [Step],
  bit: u16,
  memory: Memory,
  after: [Step],
  algorithm: Algorithm,
) -> (Job, Int) {
  var job = Job("policy 1047, claim 88, paid 1250.00", algorithm)
  for step in before { job.run(step) }
  job.add("so that there's a byte to damage")

  culprit = job.flip(bit, memory)
  for step in after { job.run(step) }
  (job, culprit.input_id)
}

// Exactly one piece has to fail its check, and name just the damaged input. Exactly one has to show
// a checksum that doesn't match.
fn Job.expect_flip_is_caught(self, damaged: Int) {
  @expect_damage([damaged])

  var mismatches = 0
  for at, piece in @pieces {
    bytes = @model[at].map(byte => byte.value)
    expect piece.unverified_front(piece.size()) == bytes
    if piece.checksum != from_scratch(bytes, @algorithm) { mismatches += 1 }
  }

  expect mismatches == 1
}

// Repairs each piece from each input's right bytes. Then either all the pieces pass and hold the
// right bytes, or nothing has changed and the damaged input is still named.
fn Job.expect_repairs_hide_nothing(edit self, damaged: Int, trust: Trust) {
  checksums = @pieces.map(piece => piece.checksum)
  for edit piece in @pieces {
    for input_id, bytes in @inputs {
      piece.repair(input_id, bytes, trust) catch Damage(_) {}
    }
  }

  expect @pieces.map(piece => piece.checksum) == checksums
  is_repaired = @failed_checks().is_empty()
  if not is_repaired { @expect_damage([damaged]) }
  for at, piece in @pieces {
    expect piece.unverified_front(piece.size()) == @model[at].map(byte => {
      if is_repaired { @inputs[byte.input_id][byte.offset] } else { byte.value }
    })
  }
}

// Repairs each piece from any bytes. If all the pieces then pass, they have to hold the right ones.
fn Job.expect_no_wrong_byte_passes(edit self, input_id: Int, input: [u8]) {
  for index in 0..@pieces.size {
    @pieces[index].repair(input_id, input) catch Damage(_) {}
    for at, value in bytes_of(@pieces[index]) { @model[index][at].value = value }
  }

  if not @failed_checks().is_empty() { return }
  for piece in @model {
    expect piece.map(byte => byte.value) == piece.map(byte => @inputs[byte.input_id][byte.offset])
  }
}

test "every derived checksum equals one from scratch" (
  first_input: List<u8>,
  steps: List<Step>,
  algorithm: Algorithm,
) {
  expect_exact_checksums(first_input, steps, algorithm)
}

test "one flipped bit is caught and traced" (
  before: List<Step>,
  bit: u16,
  after: List<Step>,
  algorithm: Algorithm,
) {
  for memory in Memory.all {
    (job, damaged) = run_with_one_flip(before, bit, memory, after, algorithm)
    job.expect_flip_is_caught(damaged)
  }
}

test "after one flipped bit, repairs from the right bytes hide nothing" (
  before: List<Step>,
  bit: u16,
  after: List<Step>,
  algorithm: Algorithm,
) {
  for memory in Memory.all {
    var (job, damaged) = run_with_one_flip(before, bit, memory, after, algorithm)
    job.expect_repairs_hide_nothing(damaged, each(Trust.all))
  }
}

// Inputs 1 and 3 have wrong CRCs, which are chosen so that the join of all three has the right one.
test "each damaged input is named, even if their errors cancel in a join" (
  first: List<u8>,
  middle: List<u8>,
  last: List<u8>,
  error: u32,
  steps: List<Step>,
  algorithm: Algorithm,
) {
  whole = from_scratch(concat([first, middle, last]), algorithm)
  right = from_scratch(first, algorithm)
  wrong = Checksum { ..right, value: right.value ^ max(error, 1) }

  var job = Job { algorithm }
  job.adopt(first, wrong.value)
  job.add(middle)
  job.adopt(last, whole.without_prefix(wrong.extended(middle)).value)
  for _ in 0..2 { job.run(:append(1, 0)) }
  expect job.pieces[0].checksum == whole
  expect job.pieces[0].to_bytes() fails Damage { suspects: [1, 3] }
  expect handoff.verify_all(job.pieces) fails Damage { suspects: [1, 3] }

  for step in steps { job.run(step) }
  job.expect_damage([1, 3])
}

// Each input has a flipped bit or none. They're all alike, so that their errors are often equal.
test "each damaged input is named, however many drops fail" (
  flips: List<u8?>,
  seed: u32,
  algorithm: Algorithm,
) {
  var job = Job("sound", algorithm), damaged = List<Int>(), rng = random.new(seed)
  for flip in flips {
    job.add("paid 100;")
    if flip is some(bit) {
      flip_input_bit(edit job.pieces, job.input_count, bit / 8 % 9, bit % 8)
      job.model[job.model.size - 1][bit / 8 % 9].value ^= u8(1) << (bit % 8)
      damaged.push(job.input_count)
    }
  }

  for _ in 0..40 { job.run(random_step(edit rng)) }
  job.expect_damage(damaged)
}

test "every derived checksum equals one from scratch, in long jobs" (
  seed: u32,
  algorithm: Algorithm,
) {
  var rng = random.new(seed)
  expect_exact_checksums("first", long_job(edit rng), algorithm)
}

test "one flipped bit is caught and traced, in long jobs" (seed: u32, algorithm: Algorithm) {
  var rng = random.new(seed)
  (steps, bit) = (long_job(edit rng), u16(rng.below(1 << 16)))
  for memory in Memory.all {
    (job, damaged) = run_with_one_flip(steps[..20], bit, memory, steps[20..], algorithm)
    job.expect_flip_is_caught(damaged)
  }
}

test "repairs from the right bytes hide nothing, in long jobs" (seed: u32, algorithm: Algorithm) {
  var rng = random.new(seed)
  (steps, bit) = (long_job(edit rng), u16(rng.below(1 << 16)))
  for memory in Memory.all {
    var (job, damaged) = run_with_one_flip(steps[..20], bit, memory, steps[20..], algorithm)
    job.expect_repairs_hide_nothing(damaged, each(Trust.all))
  }
}

// The records have one size and end in their own CRC, so a checksum can't tell them apart. A copy
// is any of them, with a bit changed or none, and then with its CRC made to fit again or not.
test "after one flipped bit, no plain repair lets wrong bytes pass" (
  seed: u32,
  shares_id: Bool,
  algorithm: Algorithm,
) {
  var rng = random.new(seed)
  for _ in 0..20 {
    var job = Job { algorithm, shared_id: if shares_id { 0 } else { none } }
    for name in ["H1", "H2"] { job.add(with_own_crc(name, algorithm)) }
    for _ in 0..rng.below(4) { job.run(random_step(edit rng)) }
    job.add(with_own_crc("H3", algorithm))
    culprit = job.flip(u16(rng.below(1 << 16)), :one_piece)

    for _ in 0..10 {
      if rng.below(2) == 0 { job.run(random_step(edit rng)) }
      var input = copy job.inputs[1 + rng.below(job.input_count)]
      if input.size < 4 { continue }
      if rng.below(2) == 0 { input[rng.below(input.size)] ^= u8(1) << rng.below(8) }
      if rng.below(2) == 0 { input = with_own_crc(input[..input.size - 4], job.algorithm) }
      job.expect_no_wrong_byte_passes(job.shared_id else culprit.input_id, input)
    }
  }
}

// Generated lists are short, and their numbers lean toward 0, so these steps are drawn evenly.
fn long_job(edit rng: random.Rng) -> List<Step> { List.filled_by(60, _ => random_step(edit rng)) }

fn random_step(edit rng: random.Rng) -> Step {
  (first, second) = (u8(rng.below(256)), u8(rng.below(256)))
  match rng.below(11) {
    0 => :split_front(first, second)
    1 => :split_back(first, second)
    2 => :drop_front(first, second)
    3 => :drop_back(first, second)
    4 => :append(first, second)
    5 => :prepend(first, second)
    6 => :reblock(first)
    7 => :pack(first)
    8 => :switch
    else => :add(List.filled_by(first % 64, _ => u8(rng.below(256))))
  }
}
