// What a caller sees who splits buffers, or reblocks them.
import handoff {
  Damage, Guarded, OutOfRange, flip_bit, flip_own_checksum, join, reblock, verify_all,
}
import sim
import tasks
import ./buffers { adopted, expect_holds, joined_sentence, passes, sentence }

test "a split anywhere, from either end, gives two sound pieces" {
  at = each(0..=sentence.size)
  var back = joined_sentence(), front = joined_sentence()
  expect_holds(back.split_front(at), sentence[..at])
  expect_holds(back, sentence[at..])
  expect_holds(front.split_back(sentence.size - at), sentence[at..])
  expect_holds(front, sentence[..at])
}

test "a size that's out of range is refused, and changes nothing" {
  wanted = each(Int.min_value(), -1, sentence.size + 1, Int.max_value())
  var buffer = joined_sentence()
  expect buffer.split_front(wanted) fails OutOfRange { available: 16, .. }
  expect buffer.split_back(wanted) fails OutOfRange { available: 16, .. }
  expect buffer.drop_front(wanted) fails OutOfRange { available: 16, .. }
  expect buffer.drop_back(wanted) fails OutOfRange { available: 16, .. }
  expect_holds(buffer, sentence)
}

test "a size that's out of range is shown with the size that there is" {
  var buffer = adopted(7, "1250.00;")
  expect buffer.split_back(9) fails OutOfRange(large)
    and "{large}" == "can't take 9 bytes from a buffer of 8"
  expect buffer.split_back(-1) fails OutOfRange(negative)
    and "{negative}" == "can't take -1 bytes from a buffer of 8"
}

test "the smaller side is scanned, so the larger one answers for earlier damage" {
  var back = adopted(1, "policy 42")
  flip_bit(edit back, each(0..9), 3)
  front = back.split_front(each(0..=9))
  expect passes(front) == (front.size() < back.size())
  expect passes(back) == (back.size() < front.size())
}

test "a split between inputs scans nothing, so damage stays on its own side" {
  var back = joined_sentence()
  offset = each(0..sentence.size)
  flip_bit(edit back, offset, 3)
  front = back.split_front(4)
  expect passes(front) == (offset >= 4) and passes(back) == (offset < 4)
}

test "a flip in the buffer's own checksum still fails a check after splits and joins" {
  var buffer = joined_sentence()
  flip_own_checksum(edit buffer, each(0, 13, 31))
  front = buffer.split_front(each(0..=sentence.size))
  blocks = reblock([buffer, front], each(1, 5, 16))
  expect blocks.count(block => not passes(block)) == 1
  expect join(blocks).verify() fails Damage { suspects: [1, 2, 3] }
}

test "reblocking gives full blocks, and then what's left" {
  block_size = each(1..=sentence.size + 1)
  pieces: List<Guarded> = [adopted(0, ""), joined_sentence(), adopted(4, "")]
  blocks = reblock(pieces, block_size)
  expect blocks.size == sentence.size.ceil_div(block_size)
  for index, block in blocks {
    expect_holds(block, sentence.bytes[index * block_size..].first_items(block_size))
  }
}

expect reblock([], 8).is_empty()

test "reblocking at a block size of 0 panics" {
  sim.allow_panics(1)
  expect tasks.isolated(() => reblock([adopted(1, "one;")], 1).size) == 4
  expect tasks.isolated(() => reblock([adopted(1, "one;")], 0).size) fails tasks.StopReport(_)
}

test "reblocking keeps the evidence against an input that lost all its bytes" {
  var pieces = List.filled_by(each(0..3), _ => adopted(1, "full"))
  pieces.push(Guarded.adopt(2, [], 0xe306_9283))
  expect verify_all(reblock(pieces, 4)) fails Damage { suspects: [2] }
}
