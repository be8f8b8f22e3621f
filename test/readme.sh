#!/bin/sh
# Runs each of README.md's programs, in a new project that adds the package as README.md says.
set -eu

package=$PWD
work=$(mktemp -d)
trap 'rm -rf "$work"' EXIT
cd "$work"

awk '/^```/ { file = ($0 == "```stet") ? "example" (++count) : ""; next } file { print > file }' \
  "$package/README.md"

stet new app tool empty
cd app
stet add "$package" dsp/stepping
for example in ../example*; do
  cp "$example" src/main.stet
  stet run src/main.stet
done
