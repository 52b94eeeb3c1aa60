// What a caller sees who repairs a buffer from an input that was fetched again.
import handoff {
  Algorithm, Damage, Guarded, Packer, Trust, flip_bit, flip_own_checksum, flip_waiting_bit, join,
  reblock,
}
import random
import ./buffers {
  add_input, adopted, bytes_of, flushed, joined_sentence, one_two_six, sentence, shown, text_of,
  with_own_crc,
}

test "a refused record can be repaired, and then added" {
  var packer = Packer.new(4), record = adopted(7, "1250.00;")
  _ = add_input(edit packer, 1, "ab")
  flip_bit(edit record, 0, 3)
  expect packer.add(edit record) fails Damage { suspects: [7] }
  expect packer.waiting_size() == 2
  expect text_of(record) == "9250.00;" and record.checksum.value == 0x2c35_3eda
  expect record.verify() fails Damage { suspects: [7] }

  expect record.repair(7, "1250.00;") succeeds
  expect shown(packer.add(edit record)) == ["ab12 02db3061", "50.0 fa14cb9d"]
  expect shown(flushed(edit packer)) == ["0; 184587db"]
}

test "a block is repaired only by its own input's right bytes, and can be repaired again" {
  var packer = Packer.new(8)
  _ = add_input(edit packer, 1, "one;1250.00;")
  flip_waiting_bit(edit packer, 1, 0)
  var blocks = add_input(edit packer, 2, "two;six;ten;"), block = blocks.remove(0)
  block.prepend(Guarded.seal(0, "H:".bytes))

  for (input_id, text) in [(1, "one;1250.99;"), (1, "one;1250"), (2, "two;six;ten;")] {
    expect block.repair(input_id, text, each(Trust.all)) fails Damage { suspects: [1] }
    expect text_of(block) == "H:.10;two;" and block.checksum.value == 0x51b7_7fb4
  }

  expect block.repair(1, "one;1250.00;") succeeds
  expect text_of(block) == "H:.00;two;" and block.checksum.value == 0x51b7_7fb4

  flip_bit(edit block, 2, 0)
  expect text_of(block) == "H:/00;two;"
  expect block.repair(1, "one;1250.00;") succeeds
  expect text_of(block) == "H:.00;two;" and block.checksum.value == 0x51b7_7fb4
}

test "a repair clears neither damage that a split moved nor a failed drop's evidence" {
  (right, trust) = ("1250.00;a long trailer", each(Trust.all))
  var rest = adopted(7, right), packer = Packer.new(4)
  flip_bit(edit rest, 0, 3)
  var amount = rest.split_front(8)
  expect rest.repair(7, right, trust) fails Damage { suspects: [7] }
  expect rest.drop_front(14) fails Damage { suspects: [7] }
  expect rest.size() == 0
  expect packer.add(edit rest) fails Damage { suspects: [7] }
  expect rest.repair(7, right, trust) fails Damage { suspects: [7] }

  // The piece that holds the flipped bit matches its own checksum, so it isn't touched either.
  expect amount.repair(7, right, trust) succeeds
  expect text_of(amount) == "9250.00;"
}

test "inputs that share an id are each repaired by their own bytes" {
  var buffer = join([Guarded.seal(0, "H1".bytes), adopted(5, "abc"), Guarded.seal(0, "H2".bytes)])
  for offset in [0, 5] { flip_bit(edit buffer, offset, 0) }
  expect buffer.repair(0, "H1") fails Damage { suspects: [0] }
  expect text_of(buffer) == "H1abcI2"
  expect buffer.repair(0, "H2") succeeds
  expect shown([buffer]) == ["H1abcH2 8db48212"]
}

test "a repair leaves another input alone, even one with the same bytes" {
  var buffer = join([adopted(1, "paid;"), adopted(2, "paid;")])
  for offset in [0, 5] { flip_bit(edit buffer, offset, 0) }
  expect buffer.repair(2, "paid;", each(Trust.all)) fails Damage { suspects: [1] }
  expect text_of(buffer) == "qaid;paid;"
}

test "a copy repairs each segment that it has right, whatever its size" {
  var buffer = join(reblock([adopted(1, "one;two;six;")], 4))
  for offset in [0, 4, 8] { flip_bit(edit buffer, offset, 0) }
  expect buffer.repair(1, "") fails Damage { suspects: [1] }
  expect buffer.repair(1, "ONE;two;six") fails Damage { suspects: [1] }
  expect text_of(buffer) == "nne;two;rix;"
  expect buffer.repair(1, "one;TWO;six;and more") succeeds
  expect text_of(buffer) == "one;two;six;"
}

test "a sound segment stays as it is, even for other bytes with the same checksum" {
  var buffer = Guarded.seal(1, [0, 0, 0, 0, 0])
  twin: List<u8> = [0xf1, 0x76, 0xec, 0x05, 0x01]  // This is CRC-32C's polynomial.
  expect Guarded.seal(1, twin).checksum == buffer.checksum
  expect buffer.repair(1, twin, each(Trust.all)) succeeds
  expect buffer.to_bytes() == [0, 0, 0, 0, 0]
}

test "a repair doesn't mend a checksum, and fails as a check would" {
  var buffer = joined_sentence()
  flip_bit(edit buffer, 5, 0)
  flip_own_checksum(edit buffer, each(0, 13, 31))
  expect buffer.repair(2, "three,") fails Damage { suspects: [1, 2, 3] }
  expect buffer.unverified_front(buffer.size()) == sentence.bytes
}

test "an input that was adopted with a wrong CRC isn't repaired" {
  var buffer = Guarded.adopt(1, "123456789".bytes, 0xe306_9282)
  expect buffer.repair(1, "123456789", each(Trust.all)) fails Damage { suspects: [1] }
}

test "an input that was adopted too short isn't repaired, even if it's vouched for" {
  var buffer = Guarded.adopt(7, "1250.0".bytes, 0x2c35_3eda)
  expect buffer.repair(7, "1250.00;", :vouched) fails Damage { suspects: [7] }
  expect text_of(buffer) == "1250.0" and buffer.checksum.value == 0x2c35_3eda
}

test "a repaired segment keeps its offsets through splits and packing" {
  (algorithm, right) = (each(Algorithm.all), "one;two;six;")
  var buffer = adopted(1, right, algorithm), packer = Packer.new(3, algorithm)
  buffer.drop_front(2)
  flip_bit(edit buffer, 9, 7)
  buffer.repair(1, right)
  buffer.drop_front(1)

  var blocks = packer.add(edit buffer)
  (index, offset) = (each(0..3), each(0..3))
  flip_bit(edit blocks[index], offset, 7)
  expect blocks[index].repair(1, right) succeeds
  expect join(blocks, algorithm).to_bytes() == ";two;six;".bytes
}

test "a header isn't put in the place of another that has its id and its checksum" {
  (algorithm, crc) = each((Algorithm.crc32c, 0x166c_ffa8), (Algorithm.crc32, 0xfc7a_5c64))
  (first, second) = (with_own_crc("H1", algorithm), with_own_crc("H2", algorithm))
  var buffer = Guarded.seal(0, first, algorithm)
  buffer.append(adopted(5, "abc", algorithm))
  buffer.append(Guarded.seal(0, second, algorithm))
  flip_bit(edit buffer, 9, 0)
  damaged = bytes_of(buffer)

  expect buffer.repair(0, first) fails Damage { suspects: [0] }
  expect bytes_of(buffer) == damaged and buffer.checksum.value == crc
  expect buffer.repair(0, second) succeeds
  expect buffer.to_bytes() == concat([first, "abc", second]) and buffer.checksum.value == crc
}

test "a record that was amended at its source doesn't get in" {
  right = concat(["1250.00;", [0xda, 0x3e, 0x35, 0x2c]])
  amended = concat(["1250.99;", [0xae, 0xc9, 0x93, 0x3f]])
  var packer = Packer.new(64), record = Guarded.seal(7, right)
  _ = packer.add(edit record)
  flip_waiting_bit(edit packer, 0, 3)
  var block = packer.flush() else panic("the record should be waiting")

  expect block.repair(7, amended) fails Damage { suspects: [7] }
  expect bytes_of(block) == concat(["9250.00;", right[8..]]) and block.checksum.value == 0x4867_4bc7
  expect block.repair(7, right) succeeds
  expect block.to_bytes() == right and block.checksum.value == 0x4867_4bc7
}

test "damage that a split moved isn't cleared by the header that the flip spells" {
  var rest = Guarded.seal(0, with_own_crc("H2"))
  flip_bit(edit rest, 1, 0)
  expect rest.split_front(2).to_bytes() == "H3".bytes
  for name in ["H3", "H2"] {
    expect rest.repair(0, with_own_crc(name)) fails Damage { suspects: [0] }
    expect bytes_of(rest) == [0x28, 0x4b, 0xba, 0x42]
  }
}

test "heavier damage is only repaired from bytes that are vouched for, and match" {
  var buffer = Guarded.adopt(7, "12XX.00;".bytes, 0x2c35_3eda)
  expect buffer.repair(7, "1250.00;") fails Damage { suspects: [7] }
  expect buffer.repair(7, "1250.99;", :vouched) fails Damage { suspects: [7] }
  expect text_of(buffer) == "12XX.00;"
  expect buffer.repair(7, "1250.00;", :vouched) succeeds
  expect shown([buffer]) == ["1250.00; 2c353eda"]
}

test "a plain repair mends one bit in each segment" {
  var buffer = Guarded.seal(7, "1250.00;".bytes)
  buffer.prepend(buffer.split_front(4))
  for offset in [0, 4] { flip_bit(edit buffer, offset, 0) }
  expect text_of(buffer) == "0250/00;"
  expect buffer.repair(7, "1250.00;") succeeds
  expect text_of(buffer) == "1250.00;"
}

test "a plain repair mends any one bit of a segment, and no two" {
  var buffer = adopted(7, "paid")
  (first, second) = (each(0..32), each(0..32))
  flip_bit(edit buffer, first / 8, first % 8)
  if second != first { flip_bit(edit buffer, second / 8, second % 8) }
  damaged = bytes_of(buffer)
  buffer.repair(7, "paid") catch Damage(_) {}
  expect bytes_of(buffer) == if second == first { "paid".bytes } else { damaged }
}

test "a buffer is repaired from many inputs at once, whose ids may repeat or be missing" {
  var buffer = one_two_six([0, 4, 8])
  expect buffer.repair_all([(3, "six;".bytes), (1, "one;".bytes)]) fails Damage { suspects: [2] }
  expect text_of(buffer) == "one;uwo;six;" and buffer.checksum.value == 0x4efa_feaa
  expect buffer.repair_all([]) fails Damage { suspects: [2] }
  expect buffer.repair_all([(2, "ten;".bytes), (9, "two;".bytes), (2, "two;".bytes)]) succeeds
  expect buffer.repair_all([]) succeeds
  expect shown([buffer]) == ["one;two;six; 4efafeaa"]
}

test "of two copies that are vouched for and match, a segment takes the first" {
  (first, second) = (with_own_crc("H1"), with_own_crc("H2"))
  var buffer = Guarded.adopt(0, "ruined".bytes, 0x4867_4bc7)
  expect buffer.repair_all([(0, first), (0, second)]) fails Damage { suspects: [0] }
  expect buffer.repair_all([(0, first), (0, second)], :vouched) succeeds
  expect buffer.to_bytes() == first
}

test "a packer's block with two wrong bits in one segment needs a repair that's vouched for" {
  var packer = Packer.new(8)
  _ = add_input(edit packer, 1, "one;")
  var blocks = add_input(edit packer, 2, "1250.00;"), block = blocks.remove(0)
  for offset in [0, 4, 5] { flip_bit(edit block, offset, 0) }
  expect text_of(block) == "nne;0350"

  inputs: List<(Int, List<u8>)> = [(1, "one;".bytes), (2, "1250.00;".bytes)]
  expect block.repair_all(inputs) fails Damage { suspects: [2] }
  expect text_of(block) == "one;0350"
  expect block.repair_all(inputs, :vouched) succeeds
  expect block.to_bytes() == "one;1250".bytes and block.checksum.value == 0x808e_ffc7
  block.switch_to(:crc32)
  expect shown([block]) == ["one;1250 d2381198"]
}

test "repairing at once mends the other inputs, and leaves a failed drop's evidence" {
  var buffer = one_two_six([0, 8])
  expect buffer.drop_front(4) fails Damage { suspects: [1] }
  expect buffer.repair_all([(1, "one;".bytes), (3, "six;".bytes)], each(Trust.all)) fails Damage {
    suspects: [1],
  }

  expect text_of(buffer) == "two;six;"
  expect buffer.split_front(4).verify() fails Damage { suspects: [1] }
  expect shown([buffer]) == ["six; 8fb41a6c"]
}

test "the lowest and highest ids are named in order, and can be repaired at once" {
  (lowest, highest) = (Int.min_value(), Int.max_value())
  var buffer = join([adopted(highest, "one;"), adopted(-1, "two;"), adopted(lowest, "six;")])
  for offset in [0, 4, 8] { flip_bit(edit buffer, offset, 0) }
  expect buffer.verify() fails Damage { suspects } and suspects == [lowest, -1, highest]
  expect buffer.repair_all([(lowest, "six;".bytes), (highest, "one;".bytes)]) fails Damage {
    suspects: [-1],
  }

  expect text_of(buffer) == "one;uwo;six;"
}

// There are few ids and few records, which all have one checksum, so that they often meet.
fn any_record(edit rng: random.Rng, algorithm: Algorithm) -> (Int, List<u8>) {
  (rng.below(4) - 1, with_own_crc("H{rng.below(3)}", algorithm))
}

// One seed always gives the same buffer, whose segments have any number of flipped bits.
fn random_damaged_buffer(seed: u32, algorithm: Algorithm) -> Guarded {
  var rng = random.new(seed)
  records = List.filled_by(1 + rng.below(6), _ => {
    (input_id, bytes) = any_record(edit rng, algorithm)
    Guarded.seal(input_id, bytes, algorithm)
  })

  var buffer = join(reblock(records, 1 + rng.below(20)), algorithm)
  for _ in 0..rng.below(6) {
    flip_bit(edit buffer, rng.below(buffer.size()), rng.below(8))
  }

  buffer
}

test "repairing at once leaves what repairing in turn does" (
  seed: u32,
  trust: Trust,
  algorithm: Algorithm,
) {
  var at_once = random_damaged_buffer(seed, algorithm)
  var in_turn = random_damaged_buffer(seed, algorithm)
  var rng = random.new(~seed)
  inputs = List.filled_by(rng.below(12), _ => any_record(edit rng, algorithm))
  for (input_id, input) in inputs {
    in_turn.repair(input_id, input, trust) catch Damage(_) {}
  }

  var expected: Damage? = none, failure: Damage? = none
  in_turn.verify() catch damage { expected = damage }
  at_once.repair_all(inputs, trust) catch damage { failure = damage }
  expect failure == expected
  expect bytes_of(at_once) == bytes_of(in_turn) and at_once.checksum == in_turn.checksum
}
