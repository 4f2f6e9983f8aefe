#!/bin/sh
# Looks for absurd blends of exact values. It's built here so that it's optimized.
set -e
mkdir -p tmp
stet build test/drawn/exact.stet -o tmp/exact
tmp/exact
