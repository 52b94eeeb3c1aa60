import ./plain { from_scratch }

fn sealed(input_id: Int, text: Str) -> Guarded { Guarded.seal(input_id, copy text.bytes) }

fn expect_holds(buffer: Guarded, bytes: [u8], algorithm: Algorithm = :crc32c) {
  expect buffer.checksum == from_scratch(bytes, algorithm)
  expect buffer.verify() succeeds
  expect buffer.to_bytes() == bytes
}

test "sealed and adopted bytes come back out" (bytes: List<u8>, algorithm: Algorithm) {
  crc = from_scratch(bytes, algorithm).value
  expect_holds(Guarded.seal(1, bytes, algorithm), bytes, algorithm)
  expect_holds(Guarded.adopt(1, bytes, crc, algorithm), bytes, algorithm)
}

test "bytes that were damaged before they were adopted fail their check" {
  buffer = Guarded.adopt(7, copy "123456780".bytes, 0xe306_9283)
  expect buffer.verify() fails Damage { suspects: [7] }
}

test "a flipped bit fails both kinds of check" {
  var buffer = sealed(7, "claim")
  flip_bit(edit buffer, each(0..5), each(0..8))
  expect buffer.verify() fails Damage { suspects: [7] }
  expect buffer.to_bytes() fails Damage { suspects: [7] }
}

expect "{Damage.of([9, 2, 9])}" == "checksum mismatch, with these inputs under suspicion: [2, 9]"
