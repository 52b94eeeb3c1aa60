// What a caller sees who guards bytes, and then verifies them or copies them out.
import handoff {
  Algorithm, Damage, Guarded, checked_copy, flip_bit, flip_kept_checksum, flip_own_checksum, join,
  reblock, verify_all,
}
import ../plain { from_scratch }
import ./buffers { adopted, expect_holds }

test "sealed and adopted bytes come back out" (bytes: List<u8>, algorithm: Algorithm) {
  crc = from_scratch(bytes, algorithm).value
  expect_holds(Guarded.seal(1, bytes, algorithm), bytes, algorithm)
  expect_holds(Guarded.adopt(1, bytes, crc, algorithm), bytes, algorithm)
}

test "bytes that were damaged before they were adopted fail their check" {
  buffer = Guarded.adopt(7, copy "123456780".bytes, 0xe306_9283)
  expect buffer.verify() fails Damage { suspects: [7] }
}

test "a flipped bit fails both kinds of check" {
  var buffer = adopted(7, "claim")
  flip_bit(edit buffer, each(0..5), each(0..8))
  expect buffer.verify() fails Damage { suspects: [7] }
  expect buffer.to_bytes() fails Damage { suspects: [7] }
}

test "a failed check is shown with each suspect once, in order" {
  buffer = join([9, 2, 9].map(id => Guarded.adopt(id, "123456780".bytes, 0xe306_9283)))
  expect buffer.verify() fails Damage(damage)
    and "{damage}" == "checksum mismatch, with these inputs under suspicion: [2, 9]"
}

test "a bit that flips in the checksum that's kept for one input fails a check" {
  var buffer = join([adopted(1, "one"), adopted(2, "two")])
  flip_kept_checksum(edit buffer, 1, each(0..32))
  expect buffer.verify() fails Damage { suspects: [2] }
  expect buffer.to_bytes() fails Damage { suspects: [2] }
}

test "a bit that flips in the buffer's own checksum puts all its inputs under suspicion" {
  var buffer = join([adopted(2, "two"), adopted(1, "one")])
  flip_own_checksum(edit buffer, each(0..32))
  expect buffer.verify() fails Damage { suspects: [1, 2] }
  expect buffer.to_bytes() fails Damage { suspects: [1, 2] }
  expect verify_all([buffer]) fails Damage { suspects: [1, 2] }
}

test "a bit that flips in the outgoing copy is caught, though the buffer is sound" {
  buffer = join([adopted(2, "two"), adopted(1, "one")])
  var outgoing = buffer.to_bytes()
  outgoing[each(0..6)] ^= u8(1) << each(0..8)
  expect checked_copy(buffer, outgoing) fails Damage { suspects: [1, 2] }
  expect buffer.verify() succeeds
}

test "verify_all reports every damaged piece" {
  var pieces: List<Guarded> = [adopted(3, "six"), adopted(2, "two"), adopted(1, "one")]
  expect verify_all(pieces) succeeds
  flip_bit(edit pieces[0], 1, 1)
  flip_bit(edit pieces[2], 1, 1)
  expect verify_all(pieces) fails Damage { suspects: [1, 3] }
}

test "verify_all names each damaged input once, however many faults it has" {
  var blocks = reblock([adopted(9, "first"), adopted(4, "sound"), adopted(2, "third")], 3)
  for index in [0, 1, 4] { flip_bit(edit blocks[index], 0, 5) }
  expect verify_all(blocks) fails Damage { suspects: [2, 9] }
}
