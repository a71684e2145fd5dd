import random
import situations { Comparison, Counter, Figure, Survey }
import ./helpers { bytes_of_registers, counter_of_ids, holds, merged, width }

const all_zeros = Figure { low: 0, estimate: 0, high: 0 }

test "what a counter has reached is a narrow range around its estimate" {
  expect Counter.new().reached() == all_zeros
  for count in [1, 48, 3072, 3073, 3200, 20_000, 100_000] {
    counter = counter_of_ids(count)
    reached = counter.reached()
    expect reached.estimate == counter.estimate() and holds(reached, count)
    if count <= 3072 {
      expect width(reached) <= 3
    } else {
      expect reached.low >= 3073 and width(reached) * 25 <= reached.estimate
    }
  }
}

test "a range stops at the largest Int" {
  reached = Counter.from_bytes(bytes_of_registers([], 51)).reached()
  expect reached.low < reached.estimate and reached.high == Int.max_value()
}

fn is_nothing_certain(figure: Figure) -> Bool { figure.low == 0 and figure.estimate == 0 }

test "two lists are compared exactly, even if together they'd outgrow a list" {
  found = counter_of_ids(2500, from: 1000).compare(counter_of_ids(2000))
  for (figure, truth) in [
    (found.run, 2500),
    (found.baseline, 2000),
    (found.new, 1500),
    (found.missed, 1000),
  ] {
    expect figure.estimate == truth and holds(figure, truth) and width(figure) <= 3
  }
}

test "a thousand new situations stand out against a hundred thousand" {
  found = counter_of_ids(101_000).compare(counter_of_ids(100_000))
  expect found.run.estimate == 102_426 and found.baseline.estimate == 101_356
  expect holds(found.new, 1000) and width(found.new) < 500
  expect is_nothing_certain(found.missed) and found.missed.high > 0
}

test "the same million situations show nothing new, but may hide some" {
  million = counter_of_ids(1_000_000)
  found = million.compare(million)
  expect found.new == found.missed and is_nothing_certain(found.new) and 1 <= found.new.high <= 1000
}

test "the one situation that makes a run outgrow its baseline is new" {
  found = counter_of_ids(3073).compare(counter_of_ids(3072))
  expect found.run.low == 3073 and found.run.estimate == 3079
  expect found.new.low == 1 and is_nothing_certain(found.missed)
}

test "that situation is new even if it raises no register" {
  baseline = counter_of_ids(3072)
  var hidden_count = 0
  for id in u64(3072)..3122 {
    var run = copy baseline
    run.add_id(id)
    hidden_count += Int(run.registers() == baseline.registers())
    expect run.compare(baseline).new.low == 1
  }

  expect hidden_count > 0
}

fn swapped(found: Comparison) -> Comparison {
  Comparison { run: found.baseline, baseline: found.run, new: found.missed, missed: found.new }
}

// Checks each rule that holds for any two counters.
fn expect_sound_comparison(run: Counter, baseline: Counter) {
  found = run.compare(baseline)
  expect found.run == run.reached() and found.baseline == baseline.reached()
  expect baseline.compare(run) == swapped(found)
  for figure in [found.run, found.baseline, found.new, found.missed] {
    expect 0 <= figure.low <= figure.estimate <= figure.high
  }

  both = merged(baseline, run)
  expect if both == baseline { is_nothing_certain(found.new) } else { found.new.low >= 1 }
  expect found.new.estimate <= run.estimate() and found.new.high <= found.run.high
  if baseline == Counter.new() { expect found.new == found.run }
  expect if run == Counter.new() { found.new == all_zeros } else { found.new.high > 0 }
  if run.is_sparse() and baseline.is_sparse() { expect width(found.new) <= 3 }

  // A rounded comparison is read like any other.
  for step in [7, 1000, Int.max_value() / 3, Int.max_value()] {
    rounded = found.rounded(step)
    expect if both == baseline { is_nothing_certain(rounded.new) } else { rounded.new.low >= 1 }
    expect rounded.new.estimate <= rounded.run.estimate and rounded.new.high <= rounded.run.high
    expect (rounded.new.high == 0) == (run == Counter.new())
    expect swapped(found).rounded(step) == swapped(rounded)
  }
}

test "the fullest and the emptiest counters that are accepted can be compared with any other" {
  crafted = [
    bytes_of_registers([], 51),
    bytes_of_registers([(0, 0)], 51),
    bytes_of_registers([], 50),
    bytes_of_registers([], 1),
    bytes_of_registers([(0, 3)]),
    bytes_of_registers([(16_383, 51)]),
  ]

  counters = crafted.map(bytes => Counter.from_bytes(bytes))
    + [0, 10, 3072, 100_000].map(count => counter_of_ids(count))
  for run in counters {
    for baseline in counters { expect_sound_comparison(run, baseline) }
  }
}

// Returns a counter of a span of ids, or of registers of any height, or of both.
fn any_counter(edit rng: random.Rng) -> Counter {
  first = 1 + rng.below([1, 10, 4000][rng.below(3)])
  var counter = counter_of_ids([0, 200, 3068, 9000][rng.below(4)] + rng.below(10), from: first)
  if rng.chance(0.3) {
    ranks = List.filled_by(rng.below(3000), _ => (rng.below(16_384), rng.below(52)))
    counter.merge(Counter.from_bytes(bytes_of_registers(ranks + [(0, 3)], rng.below(52))))
  }

  counter
}

test "the rules of comparing hold for counters of any form and overlap" (seed: Int) {
  var rng = random.new(seed)
  (a, b) = (any_counter(edit rng), any_counter(edit rng))
  both = merged(a, b)
  expect_sound_comparison(a, b)
  expect_sound_comparison(a, both)
  expect_sound_comparison(both, a)
}

test "surveys are compared in every level that either has" {
  var baseline = Survey.new(), run = Survey.new()
  baseline.merge_counter("vault", counter_of_ids(48))
  baseline.merge_counter("hall", counter_of_ids(100_000))
  run.merge_counter("hall", counter_of_ids(50))
  run.merge_counter("annex", counter_of_ids(6))

  found = run.compare(baseline)
  expect found.map(((level, _)) => level) == ["annex", "hall", "vault"]
  (annex, hall, vault) = (found[0].1, found[1].1, found[2].1)
  expect annex.new.estimate == 6 and annex.missed == all_zeros
  expect is_nothing_certain(hall.new) and 98_000 <= hall.missed.estimate <= 101_356
  expect vault.new == all_zeros and vault.missed.estimate == 48

  expect baseline.compare(run) == found.map(((level, each)) => (level, swapped(each)))
  expect Survey.new().compare(Survey.new()).is_empty()
}
