#!/bin/sh
# Checks that `blend_in_parallel` doesn't allocate on every call when it has real threads, which no
# claim and no Stet test can see. A heap log gets a line for about each 128 KB that's allocated, so
# this compares its growth with that of a run which allocates 16 bytes a blend on purpose.
set -eu

work=$(mktemp -d)
trap 'rm -rf "$work"' EXIT
stet build tests/programs/heap_load.stet --debug heap -o "$work/load" > /dev/null

log_size() {
  rm -f "$work"/*.heap
  "$work/load" "$1" "$2" > /dev/null 2>&1 || exit 1
  cat "$work"/*.heap | wc -c
}

start=$(log_size 10 0)
blending=$(log_size 300000 0)
wasting=$(log_size 300000 2)
echo "the log has $start bytes after 10 blends, $blending after 300,000, and $wasting with waste"
[ $((wasting - start)) -gt 2000 ]
[ $((3 * (blending - start))) -lt $((wasting - start)) ]
