// What a caller sees who switches a buffer to the other CRC.
import handoff {
  Algorithm, Damage, Guarded, Packer, flip_bit, flip_kept_checksum, flip_own_checksum, join,
  reblock, verify_all,
}
import sim
import tasks
import ../plain { from_scratch }
import ./buffers { add_input, adopted, flushed, joined_sentence, other_than, shown, text_of }

test "an input can be switched, and switched back" {
  var buffer = Guarded.adopt(1, "123456789".bytes, 0xcbf4_3926, :crc32)
  for _ in 0..2 {
    buffer.switch_to(:crc32c)
    expect buffer.checksum.value == 0xe306_9283 and buffer.checksum.algorithm == :crc32c
    expect buffer.verify() succeeds
    expect buffer.to_bytes() == "123456789".bytes
  }

  buffer.switch_to(:crc32)
  expect shown([buffer]) == ["123456789 cbf43926"]
}

test "a switched input can be joined and reblocked" {
  var second = Guarded.adopt(2, "1250.00;".bytes, 0xece4_f423, :crc32)
  second.switch_to(:crc32c)
  expect second.checksum.value == 0x2c35_3eda

  whole = join([adopted(1, "one;"), second])
  expect text_of(whole) == "one;1250.00;" and whole.checksum.value == 0x296c_0efe
  expect shown(reblock([whole], 8)) == ["one;1250 808effc7", ".00; d581584f"]
}

test "a switched input can be packed" {
  var packer = Packer.new(4, :crc32), record = Guarded.adopt(3, "abcdef".bytes, 0x53bc_eff1)
  record.switch_to(:crc32)
  expect shown(packer.add(edit record)) == ["abcd ed82cd11"]
  expect shown(flushed(edit packer)) == ["ef fd824970"]
}

test "a piece is switched alone, and keeps its inputs and offsets" {
  right = "1250.00;a long trailer"
  var rest = adopted(7, right, :crc32)
  amount = rest.split_front(8)
  rest.prepend(Guarded.seal(0, "H:".bytes, :crc32))
  expect rest.checksum.value == 0x0301_2132
  rest.switch_to(:crc32c)
  expect rest.checksum.value == 0xaf50_a5a9 and amount.checksum.value == 0xece4_f423

  var pieces: List<Guarded> = [amount, rest]
  expect verify_all(pieces) succeeds

  flip_bit(edit pieces[1], 4, 0)
  expect text_of(pieces[1]) == "H:a mong trailer"
  expect pieces[1].verify() fails Damage { suspects: [7] }
  expect pieces[1].repair(7, right) succeeds
  expect shown(pieces[1..]) == ["H:a long trailer af50a5a9"]
}

test "an empty buffer can be switched" {
  var buffer = Guarded.empty(:crc32c)
  buffer.switch_to(:crc32)
  expect buffer.checksum.value == 0
  buffer.append(Guarded.adopt(1, "123456789".bytes, 0xcbf4_3926, :crc32))
  expect shown([buffer]) == ["123456789 cbf43926"]
}

test "a damaged block isn't switched until it's repaired" {
  (algorithm, offset) = (each(Algorithm.all), each(0..8))
  (input_id, right) = if offset < 4 { (1, "one;") } else { (2, "1250.00;") }
  var packer = Packer.new(8, algorithm)
  _ = add_input(edit packer, 1, "one;")
  var blocks = add_input(edit packer, 2, "1250.00;"), block = blocks.remove(0)
  flip_bit(edit block, offset, each(0, 7))

  expect block.switch_to(other_than(algorithm)) fails Damage { suspects: [id] } and id == input_id
  expect block.checksum == from_scratch("one;1250", algorithm)
  expect block.verify() fails Damage { suspects: [id] } and id == input_id

  expect block.repair(input_id, right) succeeds
  block.switch_to(other_than(algorithm))
  expect block.checksum == from_scratch("one;1250", other_than(algorithm))
  expect block.to_bytes() == "one;1250".bytes
}

test "a switch clears neither damage that a split moved nor a failed drop's evidence" {
  var rest = adopted(7, "1250.00;a long trailer", :crc32)
  flip_bit(edit rest, 0, 3)
  var amount = rest.split_front(8)
  expect amount.switch_to(:crc32c) succeeds
  expect rest.switch_to(:crc32c) fails Damage { suspects: [7] }
  expect rest.drop_front(14) fails Damage { suspects: [7] }
  expect rest.switch_to(:crc32c) fails Damage { suspects: [7] }
  expect verify_all([amount, rest]) fails Damage { suspects: [7] }
}

test "the rest of a buffer can be switched once a failed drop's evidence is split off" {
  var buffer = join([adopted(1, "HEADER:one;"), adopted(2, "two;")])
  flip_bit(edit buffer, 0, 0)
  expect buffer.drop_front(7) fails Damage { suspects: [1] }
  expect buffer.switch_to(:crc32) fails Damage { suspects: [1] }
  reject = buffer.split_front(4)
  expect buffer.switch_to(:crc32) succeeds
  expect buffer.checksum == from_scratch("two;", :crc32)
  expect verify_all([reject, buffer]) fails Damage { suspects: [1] }
}

test "two wrong CRCs that cancel in a join still have it refused" {
  var buffer = join([adopted(1, "one;"), Guarded.adopt(2, [], 5), Guarded.adopt(3, [], 5)])
  expect buffer.checksum == from_scratch("one;", :crc32c)
  expect buffer.switch_to(:crc32) fails Damage { suspects: [2, 3] }
}

test "a switch refuses a buffer whose own checksum has flipped, as its check would" {
  var buffer = joined_sentence()
  flip_own_checksum(edit buffer, each(0, 13, 31))
  expect buffer.switch_to(:crc32) fails Damage { suspects: [1, 2, 3] }
  expect buffer.verify() fails Damage { suspects: [1, 2, 3] }
}

test "a switch refuses a buffer if the checksum that's kept for an input has flipped" {
  var buffer = joined_sentence()
  flip_kept_checksum(edit buffer, 1, each(0, 13, 31))
  expect buffer.switch_to(:crc32) fails Damage { suspects: [2] }
  expect buffer.verify() fails Damage { suspects: [2] }
}

test "naming the CRC that a damaged buffer has neither finds the damage nor hides it" {
  algorithm = each(Algorithm.all)
  var buffer = adopted(7, "1250.00;", algorithm)
  flip_bit(edit buffer, 0, 3)
  expect buffer.switch_to(algorithm) succeeds
  expect buffer.checksum == from_scratch("1250.00;", algorithm)
  expect buffer.verify() fails Damage { suspects: [7] }
}

test "a repaired segment keeps its offsets through a switch" {
  right = "one;two;six;"
  var buffer = adopted(1, right)
  buffer.drop_front(4)
  for algorithm in [Algorithm.crc32, Algorithm.crc32c] {
    flip_bit(edit buffer, 5, 0)
    buffer.repair(1, right)
    buffer.switch_to(algorithm)
    expect buffer.to_bytes() == "two;six;".bytes
  }
}

type Combining = join | reblock

// Combines a CRC-32C input with one that's been switched, and returns the total size.
fn combine_after_switch(combining: Combining, algorithm: Algorithm) -> Size {
  var second = adopted(2, "two;", other_than(algorithm))
  second.switch_to(algorithm) catch _ { panic("the input is sound") }
  pieces: List<Guarded> = [adopted(1, "one;"), second]
  if combining is :join { join(pieces).size() } else { reblock(pieces, 8)[0].size() }
}

test "joining or reblocking buffers with different CRCs panics" {
  combining = each(Combining.all)
  sim.allow_panics(1)
  expect tasks.isolated(() => combine_after_switch(combining, :crc32c)) == 8
  expect tasks.isolated(() => combine_after_switch(combining, :crc32)) fails tasks.StopReport(_)
}
