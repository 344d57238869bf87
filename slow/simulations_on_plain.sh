#!/bin/sh
# Runs test/simulations.stet on the plain queue, which shows that its checksums are the right ones.
# If a simulation changes, this prints its new checksum.
set -e
work=tmp/simulations_on_plain
rm -rf "$work"
mkdir -p "$work"
trap 'rm -rf "$work"' EXIT
sed -e 's|^import calendar_queue { CalendarQueue, \(.*\)|import calendar_queue { \1\nimport /test/plain/queue { PlainQueue }|' \
  -e 's/CalendarQueue/PlainQueue/g' bench/simulations.stet > "$work/simulations.stet"
sed 's|\.\./bench/|./|' test/simulations.stet > "$work/main.stet"
stet build "$work/main.stet" -o "$work/run"
"$work/run"
