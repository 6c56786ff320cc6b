#!/bin/sh
# The answers are the same on any number of cores. `stet test` runs parallel loops in order, so only
# a built program can show that.
set -eu

work=$(mktemp -d)
trap 'rm -r "$work"' EXIT

stet build tests/checksums.stet -o "$work/checksums"
STET_CORES=1 "$work/checksums" > "$work/expected"
test -s "$work/expected"

for cores in 2 3 4 16; do
  echo "$cores cores"
  STET_CORES=$cores "$work/checksums" > "$work/actual"
  diff "$work/expected" "$work/actual"
done
