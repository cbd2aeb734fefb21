#!/bin/sh
# Holds groups with very many generators to their time limit, in an optimized build.
set -eu

stet build bench/many_generators.stet -o tmp/many_generators
timeout 150 tmp/many_generators
