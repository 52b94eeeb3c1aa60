// What a caller sees who joins buffers.
import handoff { Algorithm, Checksum, Damage, Guarded, flip_bit, join, reblock, verify_all }
import ../plain { from_scratch }
import ./buffers { adopted, expect_holds }

test "a join has the checksum of all its bytes" (inputs: List<List<u8>>, algorithm: Algorithm) {
  pieces = inputs.map(bytes => Guarded.seal(1, bytes, algorithm))
  expect_holds(join(pieces, algorithm), inputs.flat_map(bytes => bytes), algorithm)
}

test "a header and a trailer go around the body" {
  var buffer = join([adopted(1, "one,"), adopted(2, "two")])
  buffer.prepend(adopted(0, "<"))
  buffer.append(adopted(0, ">"))
  expect_holds(buffer, "<one,two>")
}

test "only the damaged input of a join is suspected" {
  var buffer = join([adopted(1, "one"), adopted(2, "two"), adopted(3, "six")])
  offset = each(0..9)
  flip_bit(edit buffer, offset, 0)
  expect buffer.verify() fails Damage { suspects: [id] } and id == 1 + offset / 3
}

test "an input that lost all its bytes still fails after a join" {
  buffer = join([adopted(1, "one"), Guarded.adopt(2, [], 0xe306_9283), adopted(3, "six")])
  expect buffer.verify() fails Damage { suspects: [2] }
}

test "two like records that both lost their bytes still fail after a join" {
  algorithm = each(Algorithm.all)
  crc = from_scratch("paid 100;", algorithm).value
  var buffer = Guarded.seal(1, "one;".bytes, algorithm)
  for input_id in [2, 3] { buffer.append(Guarded.adopt(input_id, [], crc, algorithm)) }
  expect buffer.verify() fails Damage { suspects: [2, 3] }
  expect buffer.to_bytes() fails Damage { suspects: [2, 3] }
  expect verify_all(reblock([buffer], 3)) fails Damage { suspects: [2, 3] }
}

test "a flip in one record's CRC doesn't hide the same flip in the next record's bytes" {
  first = Guarded.adopt(1, "paid ".bytes, Checksum.of("paid ").value ^ 0x08)
  second = Guarded.adopt(2, "9250.00".bytes, Checksum.of("1250.00").value)
  expect join([first, second]).to_bytes() fails Damage { suspects: [1, 2] }
}
