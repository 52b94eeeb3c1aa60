#!/bin/sh
# Packs and repairs large batches through an optimized build. It takes a few seconds, and would take
# hours if an add did work for each waiting input, or a repair checked the buffer for each segment.
. test/common.sh

build test/programs/packing.stet
run_within 60 > "$folder/output"
diff - "$folder/output" <<'END'
244140 full blocks and 2560 bytes
2 full blocks and 59999998 bytes
repairing [1]
65536 blocks pass
repairing [1]
15625 blocks pass
END
