#!/bin/sh
# Counts how often a fit ends on a wrong period. It's built here so that it's optimized.
set -e
mkdir -p tmp
stet build test/drawn/periods.stet -o tmp/periods
tmp/periods
