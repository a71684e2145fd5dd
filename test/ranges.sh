#!/bin/sh
# Checks how often ranges hold the truth. That takes 100,000 comparisons, so it's an optimized build.
set -e
stet build tests/ranges.stet -o tmp/ranges
tmp/ranges > tmp/ranges.txt || { grep FAILED tmp/ranges.txt; exit 1; }
