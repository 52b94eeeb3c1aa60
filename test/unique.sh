#!/bin/sh
# A copy of a guarded buffer would share its memory, and the laws rely on each byte having one
# holder. This checks that a user's program can't make one.
. test/common.sh

# Checks a program that joins a buffer with whatever the argument gives.
check_join_with() {
  cat > "$folder/user.stet" <<END
import handoff { Guarded }

fn main() {
  var buffer = Guarded.seal(1, "claim".bytes)
  other = $1
  buffer.append(other)
  buffer.verify()
}
END
  stet check "$folder/user.stet" > "$folder/report" 2>&1
}

expect_refused() {
  if check_join_with "$1" || ! grep -q "$2" "$folder/report"; then
    echo "This should have been refused with \"$2\": $1"
    cat "$folder/report"
    exit 1
  fi
}

# The program is fine with a piece that has its own bytes.
check_join_with 'buffer.split_front(2)' || { cat "$folder/report"; exit 1; }

expect_refused 'copy buffer' 'error: unmet-trait'
expect_refused 'handoff.join([buffer])' 'error: use-after-move'
expect_refused 'handoff.join(List.filled(2, Guarded.seal(2, [7])))' 'error: unmet-trait'
