#!/bin/sh
# The demo samples with a fixed seed, so each run has to print the same samples and the same answers.
# Unlike a test, a new process has new hash keys and addresses.
set -eu

stet build demo/main.stet -o tmp/demo
first=$(tmp/demo)
for _ in 1 2 3 4 5; do
  [ "$(tmp/demo)" = "$first" ]
done
