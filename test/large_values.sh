#!/bin/sh
# Checks README.md's figure for large values, in a program that imports only the package.
set -e
if ! /usr/bin/time -f %M true 2> /dev/null; then
  echo "reading a peak of memory takes GNU time" > "${SKIP_FILE:-/dev/stderr}"
  exit 0
fi

work=tmp/large_values
mkdir -p "$work"
trap 'rm -rf "$work"' EXIT
for ints in 32 512; do
  sed "s/^const ints_in_a_value = .*/const ints_in_a_value = $ints/" \
    test/optimized/large_values.stet > "$work/main.stet"
  stet build "$work/main.stet" -o "$work/run"
  /usr/bin/time -f %M -o "$work/kibibytes" "$work/run"

  # Allow six times the size of the 4,000 values, and 40 MB.
  peak=$(($(cat "$work/kibibytes") * 1024))
  limit=$((6 * 4000 * 8 * ints + 40000000))
  echo "values of $ints Ints took $peak bytes, and may take $limit"
  [ "$peak" -le "$limit" ]
done
