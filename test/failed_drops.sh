#!/bin/sh
# Carries on past a million failed drops. It takes about a second, and would take hours if the
# evidence grew with each drop that fails for it again, or if a split left it behind.
. test/common.sh

build large_jobs/failed_drops.stet
run_within 60
