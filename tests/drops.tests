// What a caller sees who catches a failed drop and carries on.
import handoff { Algorithm, Damage, Guarded, OutOfRange, flip_bit, join, reblock, verify_all }
import ../plain { from_scratch }

fn adopted(input_id: Int, text: Str, algorithm: Algorithm = :crc32c) -> Guarded {
  Guarded.adopt(input_id, text.bytes, from_scratch(text, algorithm).value, algorithm)
}

fn text_of(buffer: Guarded) -> Text { buffer.unverified_front(buffer.size()).utf8_lossy() }

test "a wrong amount still fails its checks after its trailer's drop has failed" {
  algorithm = each(Algorithm.all)
  var buffer = adopted(7, "1250.00;a long trailer", algorithm)
  flip_bit(edit buffer, 0, 3)
  expect buffer.drop_back(14) fails Damage { suspects: [7] }
  expect text_of(buffer) == "9250.00;"
  expect buffer.verify() fails Damage { suspects: [7] }
  expect buffer.to_bytes() fails Damage { suspects: [7] }
  expect buffer.checksum != from_scratch("9250.00;", algorithm)
}

expect from_scratch("9250.00;", :crc32c).value == 0x6e0e_3a00

test "a failed drop's evidence goes through a join and a reblocking" {
  var buffer = adopted(7, "a long leader;1250.00;")
  flip_bit(edit buffer, 14, 3)
  expect buffer.drop_front(14) fails Damage { suspects: [7] }
  buffer.prepend(Guarded.seal(0, "H:".bytes))
  blocks = reblock([buffer], 3)
  expect blocks.map(block => text_of(block)) == ["H:9", "250", ".00", ";"]
  expect verify_all(blocks) fails Damage { suspects: [7] }
}

test "a buffer with no bytes left keeps the evidence against another piece" {
  var rest = adopted(7, "1250.00;a long trailer")
  flip_bit(edit rest, 0, 3)
  amount = rest.split_front(8)
  expect amount.verify() succeeds
  expect rest.drop_front(14) fails Damage { suspects: [7] }
  expect rest.size() == 0

  pieces: List<Guarded> = [amount, rest]
  expect verify_all(pieces) fails Damage { suspects: [7] }
  expect join(pieces).verify() fails Damage { suspects: [7] }
}

test "a loop gets past a damaged record, and the records after it pass" {
  var buffer =
    join([adopted(1, "HEADER:one;"), adopted(2, "HEADER:two;"), adopted(3, "HEADER:six;")])
  flip_bit(edit buffer, 18, 0)

  expect buffer.drop_front(7) succeeds
  first = buffer.split_front(4)
  expect buffer.drop_front(7) fails Damage { suspects: [2] }
  second = buffer.split_front(4)
  expect buffer.drop_front(7) succeeds
  third = buffer.split_front(4)

  expect first.to_bytes() == "one;".bytes
  expect second.to_bytes() fails Damage { suspects: [2] }
  expect third.to_bytes() == "six;".bytes
  expect buffer.size() == 0
  expect buffer.verify() succeeds
}

test "a buffer keeps the evidence from both of its ends" {
  var buffer = join([adopted(1, "one;"), adopted(2, "two;"), adopted(3, "six;")])
  for offset in [0, 8] { flip_bit(edit buffer, offset, 0) }
  expect buffer.drop_front(4) fails Damage { suspects: [1] }
  expect buffer.drop_back(4) fails Damage { suspects: [3] }
  expect text_of(buffer) == "two;"
  expect buffer.verify() fails Damage { suspects: [1, 3] }
}

test "a drop that passes or is out of range leaves a sound buffer" {
  var buffer = adopted(7, "1250.00;a long trailer")
  expect buffer.drop_back(14) succeeds
  expect buffer.drop_back(9) fails OutOfRange { wanted: 9, available: 8 }
  expect buffer.to_bytes() == "1250.00;".bytes
  expect buffer.checksum.value == 0x2c35_3eda
}
