#!/bin/sh
# Runs large jobs through an optimized build, which uses the vector code. Each takes about a second,
# and would take minutes if a split or a join did work in proportion to its larger side.
set -e

folder=$(mktemp -d)
trap 'rm -rf "$folder"' EXIT
stet build examples/benchmark.stet -o "$folder/benchmark"

timeout 60 "$folder/benchmark" 1 268435456 1000   # One large record, in many blocks.
timeout 60 "$folder/benchmark" 1000000 80 1000    # Many small records, in many blocks.
timeout 60 "$folder/benchmark" 1000000 80 70000001  # Many small records, in two blocks.
