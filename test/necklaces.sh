#!/bin/sh
# Holds stabilisers and narrowings of large necklaces to their time limits, in an optimized build.
set -eu

stet build bench/necklaces.stet -o tmp/necklaces
timeout 150 tmp/necklaces
