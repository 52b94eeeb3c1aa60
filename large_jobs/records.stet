// The records that the large jobs pack, switch and mend.
import handoff { Algorithm, Checksum, Guarded }

// An input's right bytes. The last term keeps a large one from repeating every 256 bytes.
pub fn fetch(id: Int, size: Size) -> List<u8> {
  List.filled_by(size, at => u8.wrap(id + at + at / 251))
}

// An input under the CRC of its right bytes. A damaged one has a bit flipped in its middle.
pub fn record(id: Int, size: Size, algorithm: Algorithm, is_damaged: Bool = false) -> Guarded {
  var bytes = fetch(id, size)
  crc = Checksum.of(bytes, algorithm).value
  if is_damaged { bytes[size / 2] ^= 1 }
  Guarded.adopt(id, bytes, crc, algorithm)
}

// The CRC-32C of the right bytes of the first `count` inputs, computed from scratch.
pub fn checksum_of_records(count: Size, size: Size) -> Checksum {
  var checksum = Checksum.empty()
  for id in 0..count { checksum = checksum.extended(fetch(id, size)) }

  checksum
}
