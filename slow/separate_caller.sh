#!/bin/sh
# Proves the claims of tests/callers/own_claims.stet in a separate program that has added this
# package. Run it from the project's top. Adding the package takes a minute or more, so it isn't in
# test/.
set -eu

package=$(pwd)
work=$(mktemp -d)
trap 'rm -rf "$work"' EXIT

mkdir "$work/src"
cp package.stet "$work"
sed 's|^import blendshapes|import faces/blendshapes|' tests/callers/own_claims.stet > "$work/src/main.stet"
cd "$work"
stet add "$package" faces/blendshapes
stet prove
