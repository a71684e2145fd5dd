// Times a hundred million made-up sightings across 4,096 counters, one for each of 64 bots in each
// of 64 levels. Then it checks the answers against the truth, and exits with 1 if any is off.
// Given words as arguments, it runs only the loads that have them all in their names.

import situations { Counter, Sighting }
import splitmix

const sighting_count = 100_000_000
const bot_count = 64
const level_count = 64
const counter_count = bot_count * level_count

// The levels' sizes rise evenly in scale from `smallest` to `largest`. A bot reports `stay`
// sightings in one level, and then the turn passes to any bot in any level.
data Load { name: Text, smallest: F64, largest: F64 = 4e6, stay: Int = 1, is_batched: Bool = false }

const loads: List<Load> = [
  Load { name: "mixed levels, staying, add_id", smallest: 10.0, stay: 5000 },
  Load { name: "mixed levels, hopping, add_sightings", smallest: 10.0, is_batched: true },
  // In these two, every counter fills its list and grows, and nearly every sighting misses the
  // cache.
  Load { name: "huge levels, hopping, add_id", smallest: 1e6 },
  Load { name: "huge levels, hopping, add_sightings", smallest: 1e6, is_batched: true },
]

fn Load.level_size(self, level: Int) -> Int {
  size = @smallest * (@largest / @smallest).pow(F64(level) / F64(level_count - 1))
  size.round().to_int() else panic("a level's size is a small number")
}

// Makes up the sightings, the same ones on every call. Counter c belongs to level c % level_count.
inline fn Load.play(self, meet: fn(Int, u64)) {
  sizes = List.filled_by(level_count, level => u64(@level_size(level)))
  var state = u64(0)
  for _ in 0..sighting_count / @stay {
    counter = Int(splitmix.next(edit state) % counter_count)
    size = sizes[counter % level_count]
    for _ in 0..@stay { meet(counter, splitmix.next(edit state).mul_high(size)) }
  }
}

// Levels get different ids for their situations, so that their errors are independent.
inline fn id_of(level: Int, situation: u64) -> u64 { (u64(level) << 32) | situation }

fn timed<T>(label: Str, work: fn() -> T) -> T {
  start = Clock.monotonic()
  answer = work()
  Console.print("  {label} in {((Clock.monotonic() - start).float_seconds()).to_fixed(3)} s")
  answer
}

fn absorb(load: Load) -> List<Counter> {
  var counters = List.filled(counter_count, Counter.new())
  if not load.is_batched {
    load.play((at, situation) => counters[at].add_id(id_of(at % level_count, situation)))
    return counters
  }

  var batch = List<Sighting>()
  load.play((at, situation) => {
    batch.push(Sighting { counter: at, id: id_of(at % level_count, situation) })
    if batch.size == 1024 {
      situations.add_sightings(edit counters, batch)
      batch.clear()
    }
  })

  situations.add_sightings(edit counters, batch)
  counters
}

fn merge_by_level(counters: [Counter]) -> List<Counter> {
  var swarm = List.filled(level_count, Counter.new())
  for at, counter in counters { swarm[at % level_count].merge(counter) }
  swarm
}

// Plays the sightings again, into one counter for each level and a bit for each situation.
fn matches_the_truth(load: Load, swarm: [Counter]) -> Bool {
  var single = List.filled(level_count, Counter.new())
  var seen =
    List.filled_by(level_count, level => List.filled(load.level_size(level) / 64 + 1, u64(0)))
  load.play((at, situation) => {
    level = at % level_count
    single[level].add_id(id_of(level, situation))
    seen[level][Int(situation / 64)] |= u64(1) << Int(situation % 64)
  })

  errors = List
    .filled_by(level_count, level => {
      truth = seen[level].sum(word => word.count_ones())
      100.0 * F64((swarm[level].estimate() - truth).abs()) / F64(truth)
    })
    .sorted_by(error => error)

  (median, worst) = (errors[level_count / 2], errors[level_count - 1])
  is_same = single == swarm
  Console.print("  error: median {median.to_fixed(2)}%, worst {worst.to_fixed(2)}%")
  Console.print("  merged counters equal single ones that saw everything: {is_same}")
  is_same and median < 1.0 and worst < 3.0
}

fn run(load: Load) -> Bool {
  Console.print(load.name)
  counters = timed("absorbed {sighting_count.with_commas()} sightings", () => absorb(load))
  swarm = timed("merged {counter_count.with_commas()} counters", () => merge_by_level(counters))
  estimates = timed("estimated them all", () => counters.map(counter => counter.estimate()))
  sizes = counters.map(counter => counter.heap_bytes()).sorted()
  (smallest, largest) = (sizes[0], sizes[counter_count - 1])
  Console.print("  a counter has seen {(estimates.sum() / counter_count).with_commas()} on average")
  Console.print("  {counters.count(counter => counter.is_sparse()).with_commas()} are still sparse")
  Console.print("  heap: {smallest} to {largest} bytes each, {sizes.sum().with_commas()} in all")
  matches_the_truth(load, swarm) and largest <= 12_288
}

fn main() -> u8 {
  words = Env.args()
  chosen = loads.filter(load => words.all(word => load.name.contains(word)))
  if chosen.is_empty() {
    Log.line("no load has all of those words in its name")
    return 2
  }

  failures = chosen.count(load => not run(load))
  if failures == 0 { 0 } else { 1 }
}
