#!/bin/sh
# Measures how much of a drawn surface a blend covers. It's built here so that it's optimized.
set -e
mkdir -p tmp
stet build test/drawn/honesty.stet -o tmp/honesty
tmp/honesty
