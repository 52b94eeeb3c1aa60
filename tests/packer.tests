// What a caller sees who packs records into blocks.
import handoff {
  Algorithm, Damage, Guarded, Packer, flip_bit, flip_kept_checksum, flip_own_checksum,
  flip_waiting_bit, flip_waiting_checksum, join, verify_all, waiting_inputs,
}
import sim
import tasks
import ../plain { from_scratch }
import ./buffers {
  add_input, adopted, expect_holds, flushed, joined_sentence, one_two_six, passes, shown, text_of,
}

test "an add gives the blocks that it fills, and a flush gives the rest" {
  algorithm = each(Algorithm.all)
  crcs = match algorithm {
    :crc32c => ["f63af4ee", "100fcf0b", "0b08bbe2", "da06ef2c"]
    :crc32 => ["9be3e0a3", "7e525607", "6602f0e7", "8fe62899"]
  }

  var packer = Packer.new(4, algorithm)
  expect shown(add_input(edit packer, 1, "123456789")) == ["1234 {crcs[0]}", "5678 {crcs[1]}"]
  expect packer.waiting_size() == 1
  expect shown(add_input(edit packer, 2, "abc")) == ["9abc {crcs[2]}"]
  expect packer.waiting_size() == 0
  expect packer.flush() is none
  expect add_input(edit packer, 4, "").is_empty()
  expect add_input(edit packer, 3, "xy").is_empty()
  expect shown(flushed(edit packer)) == ["xy {crcs[3]}"]
  expect packer.waiting_size() == 0
}

expect Packer.new(4).algorithm() == :crc32c

test "a block size of 0 panics" {
  sim.allow_panics(1)
  expect tasks.isolated(() => Packer.new(1).block_size) == 1
  expect tasks.isolated(() => Packer.new(0).block_size) fails tasks.StopReport(_)
}

fn add_to_default_packer(text: Str, algorithm: Algorithm) -> Size {
  var packer = Packer.new(4), record = adopted(1, text, algorithm)
  packer.add(edit record).size
}

test "a record with the other CRC panics, even if it's empty" {
  text = each("", "one;")
  sim.allow_panics(1)
  expect tasks.isolated(() => add_to_default_packer(text, :crc32c)) succeeds
  expect tasks.isolated(() => add_to_default_packer(text, :crc32)) fails tasks.StopReport(_)
}

fn is_damaged_record_refused(algorithm: Algorithm) -> Bool {
  var packer = Packer.new(4), record = adopted(1, "one;", algorithm)
  flip_bit(edit record, 0, 0)
  _ = packer.add(edit record) catch Damage(_) { return true }
  false
}

test "a damaged record with the other CRC panics, and isn't just refused" {
  sim.allow_panics(1)
  expect tasks.isolated(() => is_damaged_record_refused(:crc32c))
  expect tasks.isolated(() => is_damaged_record_refused(:crc32)) fails tasks.StopReport(_)
}

test "an accepted record is left empty, so adding it again adds nothing" {
  var packer = Packer.new(4), record = adopted(1, "one;two")
  expect packer.add(edit record).size == 1
  expect record.to_bytes() == []
  expect packer.add(edit record).is_empty() and packer.waiting_size() == 3
}

test "a packer keeps only the inputs that have bytes waiting" {
  var packer = Packer.new(10)
  for input_id, text in ["", "one,", "", "three,", "", "eleven", "", "!"] {
    var record = join([adopted(input_id, text), adopted(9, "")])
    _ = packer.add(edit record)
  }

  expect waiting_inputs(packer) == [5, 7]
}

test "a refused record stays as it was, and so does the packer" {
  (offset, block_size) = (each(0..12), each(3, 5, 14, 15))
  var packer = Packer.new(block_size), record = one_two_six([offset])
  _ = add_input(edit packer, 9, "ab")
  damaged = text_of(record)

  expect packer.add(edit record) fails Damage { suspects: [id] } and id == 1 + offset / 4
  expect text_of(record) == damaged and record.checksum == from_scratch("one;two;six;", :crc32c)
  expect record.verify() fails Damage { suspects: [id] } and id == 1 + offset / 4
  expect flushed(edit packer).map(block => block.to_bytes().utf8_lossy()) == ["ab"]
}

test "a record is refused for every damaged input, even if their errors cancel in the join" {
  var packer = Packer.new(4), record = adopted(1, "one;")
  for input_id in [3, 2] { record.append(Guarded.adopt(input_id, [], 0xe306_9283)) }
  expect record.checksum == from_scratch("one;", :crc32c)
  expect packer.add(edit record) fails Damage { suspects: [2, 3] }
}

test "a packer refuses a record whose own checksum has flipped, as its check would" {
  var packer = Packer.new(5), record = joined_sentence()
  flip_own_checksum(edit record, each(0, 13, 31))
  expect packer.add(edit record) fails Damage { suspects: [1, 2, 3] }
  expect record.verify() fails Damage { suspects: [1, 2, 3] }
  expect packer.waiting_size() == 0
}

test "a packer refuses a record if the checksum that's kept for an input has flipped" {
  var packer = Packer.new(5), record = joined_sentence()
  flip_kept_checksum(edit record, 1, each(0, 13, 31))
  expect packer.add(edit record) fails Damage { suspects: [2] }
}

test "a piece of a split is taken on its own check, and the other piece keeps the evidence" {
  var packer = Packer.new(8), rest = adopted(7, "1250.00;a long trailer")
  flip_bit(edit rest, 0, 3)
  var amount = rest.split_front(8)
  expect shown(packer.add(edit amount)) == ["9250.00; 6e0e3a00"]
  expect packer.add(edit rest) fails Damage { suspects: [7] }
  expect rest.verify() fails Damage { suspects: [7] }
}

test "a flip in a waiting byte fails only the block that holds it" {
  var packer = Packer.new(8)
  earlier = add_input(edit packer, 1, "one;1250.00;")
  flip_waiting_bit(edit packer, 1, 0)
  blocks = add_input(edit packer, 2, "two;six;ten;")
  expect blocks.map(block => text_of(block)) == [".10;two;", "six;ten;"]
  expect blocks[0].checksum.value == 0x8f69_ff5e
  expect blocks[0].verify() fails Damage { suspects: [1] }
  expect blocks[1].to_bytes() == "six;ten;".bytes
  expect earlier.map(block => block.to_bytes().utf8_lossy()) == ["one;1250"]
}

test "a flip in the waiting bytes' checksum fails only their block" {
  var packer = Packer.new(5), first = adopted(9, "ab"), second = joined_sentence()
  _ = packer.add(edit first)
  flip_waiting_checksum(edit packer, each(0, 13, 31))
  blocks = packer.add(edit second)
  expect blocks.map(block => passes(block)) == [false, true, true]
  expect_holds(flushed(edit packer)[0], "ven")
}

test "a flush hands a flipped bit on, and later blocks are sound" {
  var packer = Packer.new(4)
  _ = add_input(edit packer, 1, "ab")
  flip_waiting_bit(edit packer, each(0, 1), each(0..8))
  expect verify_all(flushed(edit packer)) fails Damage { suspects: [1] }
  expect shown(add_input(edit packer, 2, "1234")) == ["1234 f63af4ee"]
}
