#!/bin/sh
# Adds the package to a new project, as a user would. The compiler treats a caller there differently
# from one in this folder.
set -e
. tests/readme_examples.sh
package=$PWD
project=$(mktemp -d)
trap 'rm -rf "$project"' EXIT
cd "$project"
stet new . tool empty > /dev/null
stet add "$package" testing/situations

# Builds the program on standard input as tmp/example, and fails if the compiler warns about it.
build_without_warnings() {
  cat > src/main.stet
  stet check > check.txt 2>&1 || { cat check.txt; exit 1; }
  if grep -i warning check.txt; then exit 1; fi
  stet build -o tmp/example
}

check_readme_examples "$package/README.md" build_without_warnings

# This makes every public call, on input that the compiler knows nothing about. Its one allow
# note is the one that the README gives.
build_without_warnings <<'END'
import testing/situations { Counter, Sighting, Survey }

// Each argument is a situation, for the counter at the position that its length gives.
fn main() {
  var counters = List.filled(3, Counter.new()), swarm = Counter.new()
  batch = Env.args().map(word => Sighting { counter: word.size, id: 7 })
  // allow(slow-guard): one pass over the batch.
  situations.add_sightings(edit counters, batch)
  for counter in counters { swarm.merge(Counter.from_bytes(counter.to_bytes())) }
  for word in Env.args() {
    swarm.add(word)
    swarm.add_id(u64(word.size))
  }

  Console.print("{counters.map(counter => counter.estimate())} {swarm.estimate()}")
  Console.print("{swarm.is_sparse()} {swarm.heap_bytes()} {swarm.registers().count(r => r > 0)}")

  var run = Survey.new(), baseline = Survey.new()
  baseline.merge_counter("hall", swarm)
  run.merge(Survey.from_bytes(baseline.to_bytes()))
  for word in Env.args() {
    run.add("attic", word)
    run.add_id("hall", u64(word.size))
  }

  hall = run.counter("hall")
  Console.print("{run.levels().join(" ")} {run.compare(baseline).map(((_, found)) => found.new.low)}")
  Console.print("{hall.reached().low} {hall.compare(counters[1]).new.low}")

  step = Env.args().size
  Console.print("{hall.reached().rounded(step).low} {hall.compare(swarm).rounded(step).run.high}")
}
END
tmp/example a bb a > printed.txt
diff - printed.txt <<END
[0, 1, 1] 5
true 32 5
attic hall [2, 0]
5 4
3 9
END

expect_refusal() {
  status=0
  tmp/example "$@" > /dev/null 2> stopped.txt || status=$?
  test $status = 101
  grep -q "stopped: Requires" stopped.txt
}

# A position that isn't in the list stops the program.
expect_refusal a ccc
# So does a step of 0, which is what no arguments give.
expect_refusal
