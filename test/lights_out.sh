#!/bin/sh
# Holds the largest boards of Lights Out to their limits on turns, in an optimized build.
set -eu

stet build bench/lights_out.stet -o tmp/lights_out
timeout 300 tmp/lights_out
