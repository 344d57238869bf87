#!/bin/sh
# Runs the loads that test/memory.sh leaves out.
set -e
mkdir -p tmp
stet build test/optimized/memory.stet -o tmp/slow_memory
tmp/slow_memory slow
