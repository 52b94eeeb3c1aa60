// test/packing.sh runs this, and says how long it may take.
import handoff { Checksum, Guarded, Packer }

// Packs records of 200 bytes, copying out and discarding each block as it comes.
fn pack(record_count: Size, block_size: Size) {
  var packer = Packer.new(block_size), full = 0
  var added = Checksum.empty(), written = Checksum.empty()
  for id in 0..record_count {
    bytes = List.filled_by(200, at => u8.wrap(id + at))
    checksum = Checksum.of(bytes)
    added = added.followed_by(checksum)
    var record = Guarded.adopt(id, bytes, checksum.value)
    for block in packer.add(edit record) {
      written = written.extended(block.to_bytes())
      full += 1
    }
  }

  last = packer.flush() else panic("some bytes should be waiting")
  if written.extended(last.to_bytes()) != added { panic("the blocks should hold the records") }
  Console.print("{full} full blocks and {last.size()} bytes")
}

// Joins damaged copies of one input, which a packer refuses until they're repaired.
fn repair(count: Size, size: Size) {
  right = List.filled_by(size, at => u8.wrap(at / 251))
  crc = Checksum.of(right).value
  var wrong = copy right, packer = Packer.new(4096)
  wrong[size / 2] ^= 1
  var record = handoff.join(List.filled_by(count, _ => Guarded.adopt(1, wrong, crc)))
  blocks = packer.add(edit record) catch damage {
    Console.print("repairing {damage.suspects}")
    record.repair(1, right)
    packer.add(edit record)
  }

  handoff.verify_all(blocks)
  Console.print("{blocks.size} blocks pass")
}

fn main() {
  pack(5_000_000, 4096)
  pack(1_000_000, 70_000_001)
  repair(1, 1 << 28)
  repair(1_000_000, 64)
}
