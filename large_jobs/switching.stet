// test/switching.sh runs this, and says how long it may take.
import handoff
import ./records

// Joins records that have CRC-32, and switches them to CRC-32C and back.
fn switch_join(record_count: Size, record_size: Size) {
  expected = records.checksum_of_records(record_count, record_size)
  inputs = List.filled_by(record_count, id => records.record(id, record_size, :crc32))
  var buffer = handoff.join(inputs, :crc32)

  (original, started) = (buffer.checksum, Clock.monotonic())
  buffer.switch_to(:crc32c)
  Log.line("switched {record_count} of {record_size} bytes in {Clock.monotonic() - started}")
  for _ in 0..100_000 { buffer.switch_to(:crc32c) }
  if buffer.checksum != expected { panic("it should show the CRC-32C of its bytes") }

  buffer.switch_to(:crc32)
  if buffer.checksum != original { panic("it should show the checksum that it had at first") }
  buffer.verify()
}

fn main() {
  switch_join(1, 1 << 30)
  switch_join(1_000_000, 200)
}
