#!/bin/sh
# Runs large groups through an optimized build. The timeout is for a build that never finishes.
set -eu

stet build bench/large.stet -o tmp/large
timeout 120 tmp/large
