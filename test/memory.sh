#!/bin/sh
# A .stet script would get a development build, which is slower and takes more memory than a user's.
set -e
mkdir -p tmp
stet build test/optimized/memory.stet -o tmp/memory
tmp/memory
