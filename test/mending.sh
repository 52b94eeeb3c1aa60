#!/bin/sh
# Mends buffers of many inputs as README.md does, through an optimized build. Each takes about as
# long as a few checks, and would take a minute or more if each input cost a pass over the buffer.
. test/common.sh

build test/programs/mending.stet
run_within 20
