// Times a hundred million sightings in one session, in mixed levels and in huge ones. Unlike
// night.stet, it then checks the answers against the truth, and exits with 1 if any is off.
// Given words as arguments, it runs only the loads that have them all in their names.

import situations { Counter }
import ./swarm { Session, counter_count, level_count, level_of }
import ./timing { timed }

const sighting_count = 100_000_000

// This is just one of `add_sightings`'s blocks.
const batch_size = 1024

// `smallest` and `stay` are as in a Session.
data Load { name: Text, smallest: F64, stay: Int = 1, is_batched: Bool = false }

const loads: List<Load> = [
  Load { name: "mixed levels, staying, add_id", smallest: 10.0, stay: 5000 },
  Load { name: "mixed levels, hopping, add_sightings", smallest: 10.0, is_batched: true },
  // In these two, every counter fills its list and grows, and nearly every sighting misses the
  // cache.
  Load { name: "huge levels, hopping, add_id", smallest: 1e6 },
  Load { name: "huge levels, hopping, add_sightings", smallest: 1e6, is_batched: true },
]

// Levels get different ids for their situations, so that their errors are independent. The level
// is in the high bits here, and in the low ones in night.stet, so that both patterns are tried.
inline fn id_of(counter: Int, situation: u64) -> u64 { (u64(level_of(counter)) << 32) | situation }

// Without `simd`, whether this gets a version for AVX2 turns on small changes, and skews the times.
simd fn absorb(session: Session, is_batched: Bool) -> List<Counter> {
  var counters = List.filled(counter_count, Counter.new())
  if is_batched {
    session.add_in_batches(edit counters, batch_size, id_of)
  } else {
    session.play((at, situation) => counters[at].add_id(id_of(at, situation)))
  }

  counters
}

fn merge_by_level(counters: [Counter]) -> List<Counter> {
  var levels = List.filled(level_count, Counter.new())
  for at, counter in counters { levels[level_of(at)].merge(counter) }
  levels
}

// Plays the sightings again, into one counter for each level and a bit for each situation.
fn matches_the_truth(session: Session, levels: [Counter]) -> Bool {
  var single = List.filled(level_count, Counter.new())
  var seen =
    List.filled_by(level_count, level => List.filled(session.level_size(level) / 64 + 1, u64(0)))
  session.play((at, situation) => {
    level = level_of(at)
    single[level].add_id(id_of(at, situation))
    seen[level][Int(situation / 64)] |= u64(1) << Int(situation % 64)
  })

  errors = List
    .filled_by(level_count, level => {
      truth = seen[level].sum(word => word.count_ones())
      100.0 * F64((levels[level].estimate() - truth).abs()) / F64(truth)
    })
    .sorted_by(error => error)

  (median, worst) = (errors[level_count / 2], errors[level_count - 1])
  is_same = single == levels
  Console.print("  error: median {median.to_fixed(2)}%, worst {worst.to_fixed(2)}%")
  Console.print("  merged counters equal single ones that saw everything: {is_same}")
  is_same and median < 1.0 and worst < 3.0
}

fn run(load: Load) -> Bool {
  Console.print(load.name)
  session = Session { sighting_count, smallest: load.smallest, stay: load.stay }
  (counters, _) = timed(
    "  absorbed {sighting_count.with_commas()} sightings",
    () => absorb(session, load.is_batched),
  )
  (levels, _) =
    timed("  merged {counter_count.with_commas()} counters", () => merge_by_level(counters))
  (estimates, _) = timed("  estimated them all", () => counters.map(counter => counter.estimate()))
  sizes = counters.map(counter => counter.heap_bytes()).sorted()
  (smallest, largest) = (sizes[0], sizes[counter_count - 1])
  Console.print("  a counter has seen {(estimates.sum() / counter_count).with_commas()} on average")
  Console.print("  {counters.count(counter => counter.is_sparse()).with_commas()} are still sparse")
  Console.print("  heap: {smallest} to {largest} bytes each, {sizes.sum().with_commas()} in all")
  matches_the_truth(session, levels) and largest <= 12_288
}

fn main() -> u8 {
  words = Env.args()
  chosen = loads.filter(load => words.all(word => load.name.contains(word)))
  if chosen.is_empty() {
    Log.line("no load has all of those words in its name")
    return 2
  }

  failures = chosen.count(load => not run(load))
  if failures == 0 { 0 } else { 1 }
}
