#!/bin/sh
# Runs the README's examples against this folder. slow/installed.sh runs them in a user's project.
set -e
. tests/readme_examples.sh
trap 'rm -f tmp/example.stet' EXIT

build_here() {
  sed 's|^import testing/|import |' > tmp/example.stet
  stet build tmp/example.stet -o tmp/example
}

check_readme_examples README.md build_here
