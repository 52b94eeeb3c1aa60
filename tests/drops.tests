// What a caller sees who drops bytes, and who catches a failed drop and carries on.
import handoff {
  Algorithm, Damage, Guarded, OutOfRange, flip_bit, flip_kept_checksum, flip_own_checksum, join,
  reblock, verify_all,
}
import ../plain { from_scratch }
import ./buffers { adopted, expect_holds, joined_sentence, one_two_six, sentence, text_of }

type End = front | back

fn drop_at(edit buffer: Guarded, end: End, size: Int) {
  if end is :front { buffer.drop_front(size) } else { buffer.drop_back(size) }
}

fn split_at(edit buffer: Guarded, end: End, size: Int) -> Guarded {
  if end is :front { buffer.split_front(size) } else { buffer.split_back(size) }
}

test "a header and a trailer can be dropped" {
  var buffer = joined_sentence()
  buffer.drop_front(5)
  buffer.drop_back(7)
  expect_holds(buffer, "hree")
}

test "dropping bytes never hides damage" {
  var buffer = adopted(1, "policy 42")
  flip_bit(edit buffer, each(0..9), 3)
  drop_at(edit buffer, each(End.all), each(0..=9)) catch Damage(damage) {
    expect damage.suspects == [1]
  }

  expect buffer.verify() fails Damage { suspects: [1] }
}

test "a wrong amount still fails its checks after its trailer's drop has failed" {
  algorithm = each(Algorithm.all)
  var buffer = adopted(7, "1250.00;a long trailer", algorithm)
  flip_bit(edit buffer, 0, 3)
  expect buffer.drop_back(14) fails Damage { suspects: [7] }
  expect text_of(buffer) == "9250.00;"
  expect buffer.verify() fails Damage { suspects: [7] }
  expect buffer.to_bytes() fails Damage { suspects: [7] }
  expect buffer.checksum != from_scratch("9250.00;", algorithm)
}

expect from_scratch("9250.00;", :crc32c).value == 0x6e0e_3a00

test "a failed drop's evidence goes through a join and a reblocking" {
  var buffer = adopted(7, "a long leader;1250.00;")
  flip_bit(edit buffer, 14, 3)
  expect buffer.drop_front(14) fails Damage { suspects: [7] }
  buffer.prepend(Guarded.seal(0, "H:".bytes))
  blocks = reblock([buffer], 3)
  expect blocks.map(block => text_of(block)) == ["H:9", "250", ".00", ";"]
  expect verify_all(blocks) fails Damage { suspects: [7] }
}

test "a buffer with no bytes left keeps the evidence against another piece" {
  var rest = adopted(7, "1250.00;a long trailer")
  flip_bit(edit rest, 0, 3)
  amount = rest.split_front(8)
  expect amount.verify() succeeds
  expect rest.drop_front(14) fails Damage { suspects: [7] }
  expect rest.size() == 0

  pieces: List<Guarded> = [amount, rest]
  expect verify_all(pieces) fails Damage { suspects: [7] }
  expect join(pieces).verify() fails Damage { suspects: [7] }
}

test "a loop gets past a damaged record, and the records after it pass" {
  var buffer =
    join([adopted(1, "HEADER:one;"), adopted(2, "HEADER:two;"), adopted(3, "HEADER:six;")])
  flip_bit(edit buffer, 18, 0)

  expect buffer.drop_front(7) succeeds
  first = buffer.split_front(4)
  expect buffer.drop_front(7) fails Damage { suspects: [2] }
  second = buffer.split_front(4)
  expect buffer.drop_front(7) succeeds
  third = buffer.split_front(4)

  expect first.to_bytes() == "one;".bytes
  expect second.to_bytes() fails Damage { suspects: [2] }
  expect third.to_bytes() == "six;".bytes
  expect buffer.size() == 0
  expect buffer.verify() succeeds
}

test "a buffer keeps the evidence from both of its ends" {
  var buffer = one_two_six([0, 8])
  expect buffer.drop_front(4) fails Damage { suspects: [1] }
  expect buffer.drop_back(4) fails Damage { suspects: [3] }
  expect text_of(buffer) == "two;"
  expect buffer.verify() fails Damage { suspects: [1, 3] }
}

test "a drop that passes or is out of range leaves a sound buffer" {
  var buffer = adopted(7, "1250.00;a long trailer")
  expect buffer.drop_back(14) succeeds
  expect buffer.drop_back(9) fails OutOfRange { wanted: 9, available: 8 }
  expect buffer.to_bytes() == "1250.00;".bytes
  expect buffer.checksum.value == 0x2c35_3eda
}

test "a drop fails as a check of its bytes would, and leaves the evidence at its own end" {
  (offset, end, size) = (each(0..12), each(End.all), each(0..=12))
  var buffer = one_two_six([offset]), twin = one_two_six([offset])
  split_at(edit twin, end, size).verify() catch Damage(expected) {
    expect drop_at(edit buffer, end, size) fails Damage(damage) and damage == expected
    expect text_of(buffer) == text_of(twin)
    if buffer.size() < 2 { return }

    near = split_at(edit buffer, end, each(1..buffer.size()))
    expect near.verify() fails Damage(kept) and kept == expected
    expect buffer.verify() succeeds
    return
  }

  expect drop_at(edit buffer, end, size) succeeds
  expect text_of(buffer) == text_of(twin) and buffer.checksum == twin.checksum
}

test "a loop that drops a byte at a time ends, and still has the evidence" {
  (offset, end) = (each(0..12), each(End.all))
  var buffer = one_two_six([offset])
  for left in reverse 0..12 {
    drop_at(edit buffer, end, 1) catch Damage(_) {}
    expect buffer.size() == left
    expect buffer.checksum != from_scratch(text_of(buffer), :crc32c)
  }

  expect buffer.verify() fails Damage { suspects: [id] } and id == 1 + offset / 4
}

test "two like headers with one id and the same flip don't cancel when they're dropped" {
  var buffer = join([adopted(0, "H:"), adopted(0, "H:")])
  for offset in [0, 2] { flip_bit(edit buffer, offset, 0) }
  expect drop_at(edit buffer, each(End.all), 4) fails Damage { suspects: [0] }
  expect buffer.verify() fails Damage { suspects: [0] }
}

test "a drop that fails only for the buffer's own checksum keeps nothing" {
  var buffer = joined_sentence()
  flip_own_checksum(edit buffer, each(0, 13, 31))
  expect buffer.drop_front(10) fails Damage { suspects: [1, 2] }
  expect_holds(buffer, "eleven")
}

test "a drop keeps just the damaged input, if the buffer's own checksum is wrong too" {
  var buffer = joined_sentence()
  flip_bit(edit buffer, 5, 0)
  flip_own_checksum(edit buffer, each(0, 13, 31))
  expect buffer.drop_front(10) fails Damage { suspects: [2] }
  expect buffer.verify() fails Damage { suspects: [2] }
}

test "a drop keeps the evidence of a flip in the checksum that's kept for an input" {
  var buffer = joined_sentence()
  flip_kept_checksum(edit buffer, 0, each(0, 13, 31))
  expect buffer.drop_front(each(4..=sentence.size)) fails Damage { suspects: [1] }
  expect buffer.verify() fails Damage { suspects: [1] }
}
