// test/mending.sh runs this, and says how long it may take.
import handoff { Checksum, Damage, Guarded }

fn fetch(id: Int) -> List<u8> { List.filled_by(200, at => u8.wrap(id + at)) }

// Joins CRC-32 records, with a bit wrong in those that `is_damaged` picks.
fn records(count: Size, is_damaged: fn(Int) -> Bool) -> Guarded {
  var buffer = Guarded.empty(:crc32)
  for id in 0..count {
    var bytes = fetch(id)
    crc = Checksum.of(bytes, :crc32).value
    if is_damaged(id) { bytes[0] ^= 1 }
    buffer.append(Guarded.adopt(id, bytes, crc, :crc32))
  }

  buffer
}

fn mend(edit buffer: Guarded, suspects: [Int]) {
  buffer.repair_all(suspects.map(id => (id, fetch(id))))
}

fn mend_a_refused_switch() {
  started = Clock.monotonic()
  var buffer = records(1_000_000, id => id % 1000 == 0)
  buffer.switch_to(:crc32c) catch damage {
    if damage.suspects != List.filled_by(1000, n => n * 1000) { panic("those are the damaged") }
    mend(edit buffer, damage.suspects)
    buffer.switch_to(:crc32c)
    Log.line("made, mended and switched a million records in {Clock.monotonic() - started}")
    return
  }

  panic("the switch should be refused")
}

// A flip in a block's outgoing copy names all of its inputs.
fn mend_a_sound_block() {
  var block = records(83_887, _ => false)
  block.drop_back(block.size() - (16 << 20))
  (before, started) = (block.to_bytes(), Clock.monotonic())
  mend(edit block, List.filled_by(83_887, id => id))
  Log.line("mended a sound block in {Clock.monotonic() - started}")
  if block.to_bytes() != before { panic("nothing should change") }
}

fn main() {
  mend_a_refused_switch()
  mend_a_sound_block()
}
