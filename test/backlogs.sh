#!/bin/sh
# Runs test/optimized/backlogs.stet, which times long loads in front of backlogs.
# A .stet script would get a development build, whose costs aren't those that a user sees.
set -e
mkdir -p tmp
stet build test/optimized/backlogs.stet -o tmp/backlogs
tmp/backlogs
