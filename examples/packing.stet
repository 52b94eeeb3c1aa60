// A job that writes each block as soon as it's full, and repairs what's damaged on the way. Here a
// list stands in for the system that holds the claims, and printing stands in for writing.
import handoff { Checksum, Damage, Guarded, Packer }

const block_size = 32

const claims: List<Text> = [
  "Okafor,hail,1250.00;",
  "Lindqvist,flood,18400.00;",
  "Marsh,theft,640.50;",
  "Ito,fire,7300.00;",
]

fn fetch(id: Int) -> List<u8> { claims[id].bytes }

fn crc_of(id: Int) -> u32 { Checksum.of(claims[id]).value }

// Nothing of a refused record is in the packer, so a new copy can replace it, whatever its damage.
fn add(edit packer: Packer, id: Int, take bytes: List<u8>) -> List<Guarded> {
  var record = Guarded.adopt(id, bytes, crc_of(id))
  packer.add(edit record) catch _ {
    Console.print("Fetching claim {id} again")
    record = Guarded.adopt(id, fetch(id), crc_of(id))
    packer.add(edit record)
  }
}

fn mend(edit buffer: Guarded, damage: Damage) {
  // However many suspects there are, the buffer is checked once.
  claim Guarded.verify.calls.size <= 1

  Console.print("Fetching these claims again: {damage.suspects}")
  buffer.repair_all(damage.suspects.map(id => (id, fetch(id))))
}

fn write(take block: Guarded) {
  bytes = block.to_bytes() catch damage {
    mend(edit block, damage)
    block.to_bytes()
  }

  Console.print("{block.checksum.value.hex(8)} {bytes.utf8_lossy()}")
}

fn main() {
  var packer = Packer.new(block_size)
  for id in 0..claims.size {
    var bytes = fetch(id)
    if id == 1 { bytes[16] ^= 0x08 }  // Faulty memory turns 18400.00 into 98400.00.

    blocks = add(edit packer, id, bytes)
    for block in take blocks { write(block) }
  }

  if packer.flush() is some(block) { write(block) }
}
