#!/bin/sh
# Checks that the benchmark's scene gives its known answer, by either way of blending.
set -eu

work=$(mktemp -d)
trap 'rm -rf "$work"' EXIT
stet build bench/scene/main.stet -o "$work/scene" > /dev/null

expect_known_answer() {
  answer=$("$work/scene" "$@")
  echo "$answer"
  [ "$answer" = "2845942 shapes added, 2846107 skipped, checksum 17570306.068065166" ]
}

expect_known_answer
expect_known_answer one-core
