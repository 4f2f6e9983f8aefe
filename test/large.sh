#!/bin/sh
# Runs the benchmark, which also checks its answers. It's built here so that it's optimized.
set -e
mkdir -p tmp
stet build bench/main.stet -o tmp/large
tmp/large
