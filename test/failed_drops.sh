#!/bin/sh
# Carries on past a million failed drops. It takes about a second, and would take hours if the
# evidence grew with each drop that fails for it again, or if a split left it behind.
set -e

mkdir -p tmp
folder=$(mktemp -d tmp/failed_drops.XXXXXX)
trap 'rm -rf "$folder"' EXIT

cat > "$folder/job.stet" <<'END'
import handoff { Checksum, Damage, Guarded }

const count = 1_000_000

// Records of 22 bytes, of which the first few have a wrong CRC.
fn records(damaged_count: Int) -> Guarded {
  text = "a long leader;1250.00;"
  crc = Checksum.of(text).value
  handoff.join(List.filled_by(count, id => {
    Guarded.adopt(id, text.bytes, if id < damaged_count { crc ^ 1 } else { crc })
  }))
}

fn suspects_of(buffer: Guarded) -> List<Int> {
  buffer.verify() catch damage { return damage.suspects }
  []
}

fn main() {
  var skipped = records(1)
  while skipped.size() > 0 { skipped.drop_front(22) catch Damage(_) {} }
  if suspects_of(skipped) != [0] { panic("the first record alone should be named") }

  var file = records(count), amounts = Guarded.empty()
  while file.size() > 0 {
    file.drop_front(14) catch Damage(_) {}
    amounts.append(file.split_front(8))
  }

  if suspects_of(amounts).size != count { panic("every record should be named") }
}
END
stet build "$folder/job.stet" -o "$folder/job"
timeout 60 "$folder/job"
