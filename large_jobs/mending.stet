// test/mending.sh runs this, and says how long it may take.
import handoff { Guarded, Packer }
import ./records { fetch, record }

// Joins CRC-32 records of 200 bytes, with a bit wrong in those that `is_damaged` picks.
fn joined_records(count: Size, is_damaged: fn(Int) -> Bool) -> Guarded {
  handoff.join(List.filled_by(count, id => record(id, 200, :crc32, is_damaged(id))), :crc32)
}

fn mend(edit buffer: Guarded, suspects: [Int]) {
  buffer.repair_all(suspects.map(id => (id, fetch(id, 200))))
}

fn mend_a_refused_switch() {
  started = Clock.monotonic()
  var buffer = joined_records(1_000_000, id => id % 1000 == 0)
  buffer.switch_to(:crc32c) catch damage {
    if damage.suspects != List.filled_by(1000, n => n * 1000) { panic("those are the damaged") }
    mend(edit buffer, damage.suspects)
    buffer.switch_to(:crc32c)
    Log.line("made, mended and switched a million records in {Clock.monotonic() - started}")
    return
  }

  panic("the switch should be refused")
}

// A flip in a block's outgoing copy names all of its inputs.
fn mend_a_sound_block() {
  var block = joined_records(83_887, _ => false)
  block.drop_back(block.size() - (16 << 20))
  (before, started) = (block.to_bytes(), Clock.monotonic())
  mend(edit block, List.filled_by(83_887, id => id))
  Log.line("mended a sound block in {Clock.monotonic() - started}")
  if block.to_bytes() != before { panic("nothing should change") }
}

// Joins damaged copies of one input, which a packer refuses until one repair has mended them all.
fn mend_a_refused_record(count: Size, size: Size, block_count: Size) {
  var packer = Packer.new(4096)
  var copies = handoff.join(List.filled_by(count, _ => record(1, size, :crc32c, is_damaged: true)))
  _ = packer.add(edit copies) catch damage {
    if damage.suspects != [1] { panic("that input alone is damaged") }
    copies.repair(1, fetch(1, size))
    blocks = packer.add(edit copies)
    handoff.verify_all(blocks)
    if blocks.size != block_count { panic("every byte should be packed") }
    return
  }

  panic("the record should be refused")
}

fn main() {
  mend_a_refused_switch()
  mend_a_sound_block()
  mend_a_refused_record(1, 1 << 28, 65_536)
  mend_a_refused_record(1_000_000, 64, 15_625)
}
