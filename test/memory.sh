#!/bin/sh
# Runs test/optimized/memory.stet, which checks the peaks of many loads.
# A .stet script would get a development build, which is slower and takes more memory than a user's.
set -e
mkdir -p tmp
stet build test/optimized/memory.stet -o tmp/memory
tmp/memory
