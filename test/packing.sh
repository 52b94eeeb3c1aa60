#!/bin/sh
# Packs large batches. It takes a few seconds, and would take hours if an add did work for each
# waiting input.
. test/common.sh

build large_jobs/packing.stet
run_within 60 > "$folder/output"
diff - "$folder/output" <<'END'
244140 full blocks and 2560 bytes
2 full blocks and 59999998 bytes
END
