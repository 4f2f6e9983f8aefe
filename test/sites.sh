#!/bin/sh
# Counts how often distant readings hide a site. It's built here so that it's optimized.
set -e
mkdir -p tmp
stet build test/drawn/sites.stet -o tmp/sites
tmp/sites
