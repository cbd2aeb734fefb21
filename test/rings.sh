#!/bin/sh
# Holds puzzles of two crossing rings to their limits on time and turns, in an optimized build.
set -eu

stet build bench/rings.stet -o tmp/rings
timeout 300 tmp/rings
