#!/bin/sh
# Switches large buffers. It takes a few seconds, and would take hours if a switch did work on the
# whole buffer for each segment, or read it when its CRC is already right.
. test/common.sh

build large_jobs/switching.stet
run_within 60
