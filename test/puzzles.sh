#!/bin/sh
# Holds large puzzles to their limits on time and turns, in an optimized build.
set -eu

stet build bench/puzzles.stet -o tmp/puzzles
timeout 120 tmp/puzzles
