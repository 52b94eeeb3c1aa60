// test/switching.sh runs this, and says how long it may take.
import handoff { Checksum, Guarded }

// Joins records that have CRC-32, and switches them to CRC-32C and back.
fn switch_join(record_count: Size, record_size: Size) {
  var buffer = Guarded.empty(:crc32), expected = Checksum.empty(:crc32c)
  for id in 0..record_count {
    bytes = List.filled_by(record_size, at => u8.wrap(id + at / 251))
    expected = expected.extended(bytes)
    buffer.append(Guarded.seal(id, bytes, :crc32))
  }

  (original, started) = (buffer.checksum, Clock.monotonic())
  buffer.switch_to(:crc32c)
  Log.line("switched {record_count} of {record_size} bytes in {Clock.monotonic() - started}")
  for _ in 0..100_000 { buffer.switch_to(:crc32c) }
  if buffer.checksum != expected { panic("it should show the CRC-32C of its bytes") }

  buffer.switch_to(:crc32)
  if buffer.checksum != original { panic("it should show the checksum that it had at first") }
  buffer.verify()
}

fn main() {
  switch_join(1, 1 << 30)
  switch_join(1_000_000, 200)
}
