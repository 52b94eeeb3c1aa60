// test/failed_drops.sh runs this, and says how long it may take.
import handoff { Checksum, Damage, Guarded }

const count = 1_000_000

// Records of 22 bytes, of which the first few have a wrong CRC.
fn records(damaged_count: Int) -> Guarded {
  text = "a long leader;1250.00;"
  crc = Checksum.of(text).value
  handoff.join(List.filled_by(count, id => {
    Guarded.adopt(id, text.bytes, if id < damaged_count { crc ^ 1 } else { crc })
  }))
}

fn suspects_of(buffer: Guarded) -> List<Int> {
  buffer.verify() catch damage { return damage.suspects }
  []
}

fn main() {
  var skipped = records(1)
  while skipped.size() > 0 {
    skipped.drop_front(22) catch Damage(_) {}
  }

  if suspects_of(skipped) != [0] { panic("the first record alone should be named") }

  var file = records(count), amounts = Guarded.empty()
  while file.size() > 0 {
    file.drop_front(14) catch Damage(_) {}
    amounts.append(file.split_front(8))
  }

  if suspects_of(amounts).size != count { panic("every record should be named") }
}
