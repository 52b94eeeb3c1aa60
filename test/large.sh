#!/bin/sh
# Runs large jobs through an optimized build, which uses the vector code. Each takes about a second,
# and would take minutes if a split or a join did work in proportion to its larger side.
. test/common.sh

build examples/benchmark.stet
run_within 60 1 268435456 1000     # One large record, in many blocks.
run_within 60 1000000 80 1000      # Many small records, in many blocks.
run_within 60 1000000 80 70000001  # Many small records, in two blocks.
