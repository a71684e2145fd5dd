#!/bin/sh
# Runs the spec's hundred million sightings through an optimized build, which checks its answers.
set -e
stet build bench/main.stet -o tmp/bench

# The loads run in two halves, side by side, to stay well under a minute.
status=0
tmp/bench add_id &
tmp/bench add_sightings || status=1
wait $! || status=1
exit $status
