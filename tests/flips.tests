// What a user's tests see when they flip bits with the helpers in handoff.fakes.
import handoff { Damage, Guarded, flip_bit, flip_input_bit, join, reblock }
import ./buffers { adopted, expect_holds, passes, sentence }

test "a flip in the memory that pieces share changes one byte, and is caught" {
  (offset, bit) = (each(0..sentence.size), each(0, 7))
  var blocks = reblock([adopted(1, sentence)], each(1, 5, 15))
  flip_input_bit(edit blocks, 1, offset, bit)
  expect blocks.count(block => not passes(block)) == 1

  var damaged = copy sentence.bytes
  damaged[offset] ^= u8(1) << bit
  whole = join(blocks)
  expect whole.unverified_front(whole.size()) == damaged
  expect whole.verify() fails Damage { suspects: [1] }
}

test "a flip in an input's memory reaches just the piece that holds that byte, if any does" {
  var blocks = reblock([adopted(7, "1250.00;")], 4)
  flip_input_bit(edit blocks, 9, 0, 0)
  flip_input_bit(edit blocks, 7, 8, 0)
  expect_holds(blocks[0], "1250")
  expect_holds(blocks[1], ".00;")

  flip_input_bit(edit blocks, 7, 5, 0)
  expect_holds(blocks[0], "1250")
  expect blocks[1].unverified_front(4) == ".10;".bytes
  expect blocks[1].verify() fails Damage { suspects: [7] }

  flip_bit(edit blocks[1], 1, 0)
  expect_holds(blocks[0], "1250")
  expect_holds(blocks[1], ".00;")
}

test "a bit can be flipped in each block of a large input" {
  var blocks = reblock([Guarded.seal(7, List.filled(4 << 20, u8(0)))], 4096)
  expect blocks.size == 1024
  for edit block in blocks { flip_bit(edit block, 0, 0) }
  for block in blocks { expect block.verify() fails Damage { suspects: [7] } }
}
