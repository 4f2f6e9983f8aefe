#!/bin/sh
# Counts how often a change of units spoils a fit. It's built here so that it's optimized.
set -e
mkdir -p tmp
stet build test/drawn/units.stet -o tmp/units
tmp/units
