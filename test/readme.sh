#!/bin/sh
# Runs each program in README.md, and compares what it prints with the text that's shown after it.
. test/common.sh

# This saves them as 1.stet, 1.text, 2.stet and so on.
awk -v folder="$folder" '
  /^```stet$/ { count += 1; file = folder "/" count ".stet"; next }
  /^```text$/ { file = folder "/" count ".text"; next }
  /^```$/ { file = "" }
  file { sub("^import jobs/handoff", "import handoff"); print > file }
' README.md

for example in "$folder"/*.stet; do
  stet run "$example" > "$folder/output"
  diff "${example%.stet}.text" "$folder/output"
done
