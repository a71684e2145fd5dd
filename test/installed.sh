#!/bin/sh
# Adds the package to a new project, as a user would. The compiler treats a caller there differently
# from one in this folder.
set -e
package=$PWD
project=$(mktemp -d)
trap 'rm -rf "$project"' EXIT
cd "$project"
stet new . tool empty > /dev/null
stet add "$package" testing/situations

# Builds the program on standard input, and fails if the compiler warns about it.
build_without_warnings() {
  cat > src/main.stet
  stet check > check.txt 2>&1 || { cat check.txt; exit 1; }
  if grep -i warning check.txt; then exit 1; fi
  stet build
}

build_without_warnings <<'END'
import testing/situations { Counter, Sighting }

// Each argument is a sighting, for the counter at the position that its length gives.
fn main() {
  var counters = List.filled(3, Counter.new())
  batch = Env.args().map(word => Sighting { counter: word.size, id: 7 })
  situations.add_sightings(edit counters, batch)
  Console.print("{counters.map(counter => counter.estimate())}")
}
END
test "$(tmp/main a bb a)" = "[0, 1, 1]"

# A position that isn't in the list stops the program.
status=0
tmp/main a ccc 2> stopped.txt || status=$?
test $status = 101
grep -q "stopped: Requires" stopped.txt
