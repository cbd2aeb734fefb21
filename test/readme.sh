#!/bin/sh
# Runs each example in README.md as a user would, and compares what it prints with the block below it.
set -eu

package=$PWD
folder=$(mktemp -d)
trap 'rm -rf "$folder"' EXIT
cd "$folder"

awk '
  /^```stet$/ { count += 1; file = count ".stet"; next }
  /^```text$/ { file = count ".txt"; next }
  /^```$/ { file = "" }
  file { print > file }
' "$package/README.md"

stet new reader tool empty
cd reader
stet add "$package" me/permgroups
rm -f src/*.tests

for example in ../*.stet; do
  cp "$example" src/main.stet
  stet run src/main.stet > ../printed
  diff "${example%.stet}.txt" ../printed
done
