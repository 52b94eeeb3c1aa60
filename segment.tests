test "a flip in one block of a large input keeps no second copy of the rest" {
  bytes = List.filled(4 << 20, u8(7))
  input = Segment.new(1, bytes, Checksum.of(bytes))
  block = input.scanned_slice(each(0, 4096, bytes.size - 4096), 4096)
  expect block.with_bit_flipped(0, 0).storage.bytes().size == 4096
}
