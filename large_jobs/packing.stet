// test/packing.sh runs this, and says how long it may take.
import handoff { Checksum, Packer }
import ./records

// Packs records of 200 bytes, copying out and discarding each block as it comes.
fn pack(record_count: Size, block_size: Size) {
  var packer = Packer.new(block_size), full = 0, written = Checksum.empty()
  for id in 0..record_count {
    var record = records.record(id, 200, :crc32c)
    for block in packer.add(edit record) {
      written = written.extended(block.to_bytes())
      full += 1
    }
  }

  last = packer.flush() else panic("some bytes should be waiting")
  added = records.checksum_of_records(record_count, 200)
  if written.extended(last.to_bytes()) != added { panic("the blocks should hold the records") }
  Console.print("{full} full blocks and {last.size()} bytes")
}

fn main() {
  pack(5_000_000, 4096)
  pack(1_000_000, 70_000_001)
}
