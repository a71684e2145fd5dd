#!/bin/sh
# Runs full-size surveys through an optimized build, which checks its answers.
set -e
stet build bench/surveys.stet -o tmp/surveys
tmp/surveys
