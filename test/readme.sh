#!/bin/sh
# Checks that the example in README.md prints what README.md says.
set -eu

# The example has to be inside the project to import the package without adding it.
mkdir -p tmp
work=$(mktemp -d tmp/readme_XXXXXX)
trap 'rm -rf "$work"' EXIT

block() { sed -n "/^\`\`\`$1\$/,/^\`\`\`\$/p" README.md | sed '/^```/d'; }

block stet | sed 's|^import faces/blendshapes|import blendshapes|' > "$work/main.stet"
stet build "$work/main.stet" -o "$work/example" > /dev/null
"$work/example" > "$work/printed"
block text | diff - "$work/printed"
