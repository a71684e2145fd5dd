#!/bin/sh
# Runs the README's examples against this folder, and checks that they print what their comments
# show. slow/installed.sh runs them in a user's project.
set -e
mkdir -p tmp
trap 'rm -f tmp/example.stet' EXIT
for wanted in $(seq "$(grep -c '^```stet' README.md)"); do
  awk -v wanted="$wanted" '/^```/ { inside = /stet/ && ++count == wanted; next } inside' README.md |
    sed 's|^import testing/|import |' > tmp/example.stet
  stet build tmp/example.stet -o tmp/example
  tmp/example > tmp/example.txt
  sed -n 's|.*Console.print(.*  // ||p; s|.*show(.*  // ||p' tmp/example.stet | diff - tmp/example.txt
done
