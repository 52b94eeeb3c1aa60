// A nightly job. It cuts claims into blocks, puts a header on each block, and joins them into one
// file. Then it runs again with one bit flipped in a claim.
import handoff { Checksum, Guarded }

const block_size = 32

// Headers are inputs too. No claim has this id.
const header_id = 0

// A record as it arrives, with the CRC that its sender computed.
data Record { id: Int, bytes: List<u8>, crc: u32 }

fn Record.new(id: Int, text: Str) -> Record {
  Record { id, bytes: text.bytes, crc: Checksum.of(text).value }
}

fn pack(take records: List<Record>) -> Guarded {
  var inputs = List<Guarded>()
  for record in take records {
    inputs.push(Guarded.adopt(record.id, record.bytes, record.crc))
  }

  var blocks = handoff.reblock(inputs, block_size)
  for edit block in blocks {
    header = "[{block.size()} {block.checksum.value.hex(8)}]"
    block.prepend(Guarded.seal(header_id, header.into_bytes()))
  }

  handoff.join(blocks)
}

fn run_job(take records: List<Record>) {
  file = pack(records)

  // Every piece went into the file, so this one check covers the whole job.
  bytes = file.to_bytes() catch damage {
    Console.print("Nothing was written. Fetch these claims again: {damage.suspects}")
    return
  }

  Console.print("Wrote {bytes.size} bytes with CRC-32C {file.checksum.value.hex(8)}:")
  Console.print(bytes.utf8_lossy())
}

fn main() {
  var records: List<Record> = [
    Record(101, "Okafor,hail,1250.00;"),
    Record(102, "Lindqvist,flood,18400.00;"),
    Record(103, "Marsh,theft,640.50;"),
  ]

  run_job(records)

  records[1].bytes[16] ^= 0x08  // Faulty memory turns 18400.00 into 98400.00.
  run_job(records)
}
