#!/bin/sh
# Runs the checks that need the code as a caller ships it, with vector instructions and real threads.
# `stet test` runs parallel loops in order, and optimizes neither a test nor a .stet script.
set -eu

work=$(mktemp -d)
trap 'rm -rf "$work"' EXIT

for check in real_size cores skipping_saves_time many_faint_shapes cone soft_brushes; do
  stet build "tests/programs/$check.stet" -o "$work/$check" > /dev/null
  "$work/$check"
done
