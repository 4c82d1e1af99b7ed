#!/bin/sh
# Checks that the benchmark's scene gives its known answer, by either way of blending.
set -eu

work=$(mktemp -d)
trap 'rm -rf "$work"' EXIT
stet build bench/scene/main.stet -o "$work/scene" > /dev/null

expect_known_answer() {
  answer=$("$work/scene" "$@")
  echo "$answer"
  [ "$answer" = "2845942 shapes added, 2846107 skipped, checksum 17570306.068065166" ]
}

expect_known_answer
expect_known_answer one-core

# Seams and given normals change the checksum, but not which shapes are skipped.
plain=$("$work/scene" 50)
seamed=$("$work/scene" seams 50)
echo "$seamed"
[ "$seamed" != "$plain" ]
[ "${seamed%checksum*}" = "${plain%checksum*}" ]
[ "$("$work/scene" one-core seams 50)" = "$seamed" ]
