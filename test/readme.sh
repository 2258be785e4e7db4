#!/bin/sh
# Runs each of README.md's examples in a new project that has added this package as README.md says,
# and checks that it prints what's shown.
set -eu

package=$PWD
scratch=$(mktemp -d)
trap 'rm -rf "$scratch"' EXIT
cd "$scratch"

awk '
  /^```stet$/ { file = "example" (++count) ".stet"; next }
  /^```text$/ { file = "example" count ".txt"; next }
  /^```$/ { file = ""; next }
  file { print > file }
' "$package/README.md"

stet new user tool empty
cd user
stet add "$package" stats/distfit
for example in ../example*.stet; do
  cp "$example" src/main.stet
  stet run src/main.stet > ../printed.txt
  diff "${example%.stet}.txt" ../printed.txt
done
