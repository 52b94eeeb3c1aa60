import sim
import tasks
import ./plain { from_scratch }
import ./tests/buffers { adopted, expect_holds, joined_sentence, passes, sentence }

// Flips a bit of the checksum that a buffer keeps for all of its bytes.
pub fn flip_own_checksum(edit buffer: Guarded, bit: Int) { buffer.checksum.value ^= u32(1) << bit }

// Flips a bit of the checksum that's kept for the segment at `index`, which is a whole input.
pub fn flip_kept_checksum(edit buffer: Guarded, index: Size, bit: Int) {
  require buffer.segments[index].start == 0

  input = buffer.segments[index]
  checksum = Checksum { ..input.checksum, value: input.checksum.value ^ (u32(1) << bit) }
  buffer.segments[index] = Segment.new(input.input_id, input.bytes(), checksum)
}

pub fn flip_waiting_checksum(edit packer: Packer, bit: Int) {
  flip_own_checksum(edit packer.waiting, bit)
}

// The input of each segment that a packer keeps.
pub fn waiting_inputs(packer: Packer) -> List<Int> {
  packer.waiting.segments.map(segment => segment.input_id)
}

test "sealed and adopted bytes come back out" (bytes: List<u8>, algorithm: Algorithm) {
  crc = from_scratch(bytes, algorithm).value
  expect_holds(Guarded.seal(1, bytes, algorithm), bytes, algorithm)
  expect_holds(Guarded.adopt(1, bytes, crc, algorithm), bytes, algorithm)
}

test "bytes that were damaged before they were adopted fail their check" {
  buffer = Guarded.adopt(7, copy "123456780".bytes, 0xe306_9283)
  expect buffer.verify() fails Damage { suspects: [7] }
}

test "a flipped bit fails both kinds of check" {
  var buffer = adopted(7, "claim")
  flip_bit(edit buffer, each(0..5), each(0..8))
  expect buffer.verify() fails Damage { suspects: [7] }
  expect buffer.to_bytes() fails Damage { suspects: [7] }
}

expect "{Damage.of([9, 2, 9])}" == "checksum mismatch, with these inputs under suspicion: [2, 9]"

test "a join has the checksum of all its bytes" (inputs: List<List<u8>>, algorithm: Algorithm) {
  pieces = inputs.map(bytes => Guarded.seal(1, bytes, algorithm))
  expect_holds(join(pieces, algorithm), inputs.flat_map(bytes => bytes), algorithm)
}

test "a header and a trailer go around the body" {
  var buffer = join([adopted(1, "one,"), adopted(2, "two")])
  buffer.prepend(adopted(0, "<"))
  buffer.append(adopted(0, ">"))
  expect_holds(buffer, "<one,two>")
}

test "only the damaged input of a join is suspected" {
  var buffer = join([adopted(1, "one"), adopted(2, "two"), adopted(3, "six")])
  offset = each(0..9)
  flip_bit(edit buffer, offset, 0)
  expect buffer.verify() fails Damage { suspects: [id] } and id == 1 + offset / 3
}

test "an input that lost all its bytes still fails after a join" {
  buffer = join([adopted(1, "one"), Guarded.adopt(2, [], 0xe306_9283), adopted(3, "six")])
  expect buffer.verify() fails Damage { suspects: [2] }
}

test "two like records that both lost their bytes still fail after a join" {
  algorithm = each(Algorithm.all)
  crc = from_scratch("paid 100;", algorithm).value
  var buffer = Guarded.seal(1, "one;".bytes, algorithm)
  for input_id in [2, 3] { buffer.append(Guarded.adopt(input_id, [], crc, algorithm)) }
  expect buffer.verify() fails Damage { suspects: [2, 3] }
  expect buffer.to_bytes() fails Damage { suspects: [2, 3] }
  expect verify_all(reblock([buffer], 3)) fails Damage { suspects: [2, 3] }
}

test "a flip in one record's CRC doesn't hide the same flip in the next record's bytes" {
  first = Guarded.adopt(1, "paid ".bytes, Checksum.of("paid ").value ^ 0x08)
  second = Guarded.adopt(2, "9250.00".bytes, Checksum.of("1250.00").value)
  expect join([first, second]).to_bytes() fails Damage { suspects: [1, 2] }
}

test "a bit that flips in the checksum that's kept for one input fails a check" {
  var buffer = join([adopted(1, "one"), adopted(2, "two")])
  flip_kept_checksum(edit buffer, 1, each(0..32))
  expect buffer.verify() fails Damage { suspects: [2] }
  expect buffer.to_bytes() fails Damage { suspects: [2] }
}

test "a bit that flips in the buffer's own checksum puts all its inputs under suspicion" {
  var buffer = join([adopted(2, "two"), adopted(1, "one")])
  flip_own_checksum(edit buffer, each(0..32))
  expect buffer.verify() fails Damage { suspects: [1, 2] }
  expect buffer.to_bytes() fails Damage { suspects: [1, 2] }
  expect verify_all([buffer]) fails Damage { suspects: [1, 2] }
}

test "a bit that flips in the outgoing copy is caught, though the buffer is sound" {
  buffer = join([adopted(2, "two"), adopted(1, "one")])
  var outgoing = buffer.to_bytes()
  outgoing[each(0..6)] ^= u8(1) << each(0..8)
  expect buffer.checked_copy(outgoing) fails Damage { suspects: [1, 2] }
  expect buffer.verify() succeeds
}

test "verify_all reports every damaged piece" {
  var pieces: List<Guarded> = [adopted(3, "six"), adopted(2, "two"), adopted(1, "one")]
  expect verify_all(pieces) succeeds
  flip_bit(edit pieces[0], 1, 1)
  flip_bit(edit pieces[2], 1, 1)
  expect verify_all(pieces) fails Damage { suspects: [1, 3] }
}

test "verify_all names each damaged input once, however many faults it has" {
  var blocks = reblock([adopted(9, "first"), adopted(4, "sound"), adopted(2, "third")], 3)
  for index in [0, 1, 4] { flip_bit(edit blocks[index], 0, 5) }
  expect verify_all(blocks) fails Damage { suspects: [2, 9] }
}

test "a split anywhere, from either end, gives two sound pieces" {
  at = each(0..=sentence.size)
  var back = joined_sentence(), front = joined_sentence()
  expect_holds(back.split_front(at), sentence[..at])
  expect_holds(back, sentence[at..])
  expect_holds(front.split_back(sentence.size - at), sentence[at..])
  expect_holds(front, sentence[..at])
}

test "a size that's out of range is refused, and changes nothing" {
  wanted = each(Int.min_value(), -1, sentence.size + 1, Int.max_value())
  var buffer = joined_sentence()
  expect buffer.split_front(wanted) fails OutOfRange { available: 16, .. }
  expect buffer.split_back(wanted) fails OutOfRange { available: 16, .. }
  expect buffer.drop_front(wanted) fails OutOfRange { available: 16, .. }
  expect buffer.drop_back(wanted) fails OutOfRange { available: 16, .. }
  expect_holds(buffer, sentence)
}

test "a size that's out of range is shown with the size that there is" {
  var buffer = adopted(7, "1250.00;")
  expect buffer.split_back(9) fails OutOfRange(large)
    and "{large}" == "can't take 9 bytes from a buffer of 8"
  expect buffer.split_back(-1) fails OutOfRange(negative)
    and "{negative}" == "can't take -1 bytes from a buffer of 8"
}

test "the smaller side is scanned, so the larger one answers for earlier damage" {
  var back = adopted(1, "policy 42")
  flip_bit(edit back, each(0..9), 3)
  front = back.split_front(each(0..=9))
  expect passes(front) == (front.size() < back.size())
  expect passes(back) == (back.size() < front.size())
}

test "a split between inputs scans nothing, so damage stays on its own side" {
  var back = joined_sentence()
  offset = each(0..sentence.size)
  flip_bit(edit back, offset, 3)
  front = back.split_front(4)
  expect passes(front) == (offset >= 4) and passes(back) == (offset < 4)
}

test "a flip in the memory that pieces share changes one byte, and is caught" {
  (offset, bit) = (each(0..sentence.size), each(0, 7))
  var blocks = reblock([adopted(1, sentence)], each(1, 5, 15))
  flip_input_bit(edit blocks, 1, offset, bit)
  expect blocks.count(block => not passes(block)) == 1

  var damaged = copy sentence.bytes
  damaged[offset] ^= u8(1) << bit
  whole = join(blocks)
  expect whole.unverified_front(whole.size()) == damaged
  expect whole.verify() fails Damage { suspects: [1] }
}

test "a flip in an input's memory reaches just the piece that holds that byte, if any does" {
  var blocks = reblock([adopted(7, "1250.00;")], 4)
  flip_input_bit(edit blocks, 9, 0, 0)
  flip_input_bit(edit blocks, 7, 8, 0)
  expect_holds(blocks[0], "1250")
  expect_holds(blocks[1], ".00;")

  flip_input_bit(edit blocks, 7, 5, 0)
  expect_holds(blocks[0], "1250")
  expect blocks[1].unverified_front(4) == ".10;".bytes
  expect blocks[1].verify() fails Damage { suspects: [7] }

  flip_bit(edit blocks[1], 1, 0)
  expect_holds(blocks[0], "1250")
  expect_holds(blocks[1], ".00;")
}

test "a flip in the buffer's own checksum still fails a check after splits and joins" {
  var buffer = joined_sentence()
  flip_own_checksum(edit buffer, each(0, 13, 31))
  front = buffer.split_front(each(0..=sentence.size))
  blocks = reblock([buffer, front], each(1, 5, 16))
  expect blocks.count(block => not passes(block)) == 1
  expect join(blocks).verify() fails Damage { suspects: [1, 2, 3] }
}

test "reblocking gives full blocks, and then what's left" {
  block_size = each(1..=sentence.size + 1)
  pieces: List<Guarded> = [adopted(0, ""), joined_sentence(), adopted(4, "")]
  blocks = reblock(pieces, block_size)
  expect blocks.size == sentence.size.ceil_div(block_size)
  for index, block in blocks {
    expect_holds(block, sentence.bytes[index * block_size..].first_items(block_size))
  }
}

expect reblock([], 8).is_empty()

test "reblocking at a block size of 0 panics" {
  sim.allow_panics(1)
  expect tasks.isolated(() => reblock([adopted(1, "one;")], 1).size) == 4
  expect tasks.isolated(() => reblock([adopted(1, "one;")], 0).size) fails tasks.StopReport(_)
}

test "reblocking keeps the evidence against an input that lost all its bytes" {
  var pieces = List.filled_by(each(0..3), _ => adopted(1, "full"))
  pieces.push(Guarded.adopt(2, [], 0xe306_9283))
  expect verify_all(reblock(pieces, 4)) fails Damage { suspects: [2] }
}

test "either end can be read without a check" {
  size = each(0..=sentence.size)
  buffer = joined_sentence()
  expect buffer.unverified_front(size) == sentence.bytes.first_items(size)
  expect buffer.unverified_back(size) == sentence.bytes.last_items(size)
}

expect joined_sentence().unverified_front(17) fails OutOfRange { wanted: 17, available: 16 }
expect joined_sentence().unverified_back(-1) fails OutOfRange { wanted: -1, available: 16 }

test "the chunks are the bytes in order, and none is empty" {
  var buffer = join([joined_sentence(), adopted(4, ""), adopted(5, "!")]), seen = ""
  buffer.drop_front(2)
  for chunk in buffer.unverified_chunks() { seen.add("[{chunk.utf8_lossy()}]") }
  expect seen == "[e,][three,][eleven][!]"
}

test "a bit can be flipped in each block of a large input" {
  var blocks = reblock([Guarded.seal(7, List.filled(4 << 20, u8(0)))], 4096)
  expect blocks.size == 1024
  for edit block in blocks { flip_bit(edit block, 0, 0) }
  for block in blocks { expect block.verify() fails Damage { suspects: [7] } }
}
