#!/bin/sh
# Repairs large buffers. Each takes about as long as a few checks, and would take a minute or more
# if each input or each segment cost a pass over the buffer.
. test/common.sh

build large_jobs/mending.stet
run_within 20
