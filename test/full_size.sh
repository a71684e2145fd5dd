#!/bin/sh
# Runs the spec's hundred million sightings through an optimized build, which checks its answers.
set -e
stet build bench/main.stet -o tmp/bench
tmp/bench
