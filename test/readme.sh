#!/bin/sh
# Runs each of README.md's programs, in a new project that adds the package as README.md says.
# Each has to print just what the `text` block after it shows.
set -eu

package=$PWD
work=$(mktemp -d)
trap 'rm -rf "$work"' EXIT
cd "$work"

awk '
  $0 == "```stet" { file = "example" (++count) ".stet"; next }
  $0 == "```text" { file = "example" count ".shown"; next }
  /^```/ { file = "" }
  file { print > file }
' "$package/README.md"

stet new app tool empty
cd app
stet add "$package" dsp/stepping
for example in ../example*.stet; do
  cp "$example" src/main.stet
  stet run src/main.stet > ../printed
  diff -u "${example%.stet}.shown" ../printed
done
