// A saved baseline is used night after night, and these follow what a tester then sees.

import situations { Counter, Survey }
import ./helpers { counter_of_ids, figure, merged }

fn survey_of_ids(level: Str, count: Int, from: Int = 0) -> Survey {
  var survey = Survey.new()
  for id in from..from + count { survey.add_id(level, u64(id)) }
  survey
}

test "each night is compared with the saved baseline, and then merged into it" {
  var saved = survey_of_ids("hall", 2000).to_bytes()
  expect saved.size == 8038

  // A few of the second night's ids share an entry.
  var baseline = Survey.from_bytes(saved)
  second = survey_of_ids("hall", 2500, from: 1500)
  found = second.compare(baseline)[0].1
  expect found.run == figure(2499, 2499, 2501)
  expect found.new == figure(1998, 1998, 2000) and found.missed == figure(1499, 1499, 1501)

  baseline.merge(second)
  saved = baseline.to_bytes()
  expect baseline.counter("hall").estimate() == 3985 and saved.size == 12_326

  new = survey_of_ids("hall", 2000).compare(Survey.from_bytes(saved))[0].1.new
  expect new.low == 0 and new.estimate == 0
}

test "only the high warns of new situations that raise no register" {
  baseline = counter_of_ids(1_000_000)
  var run = copy baseline
  for id in u64(10_000_050)..=10_000_099 { run.add_id(id) }
  expect run == baseline and run.compare(baseline).new == figure(0, 0, 401)
}

test "situations that are described in another way are all new and all missed" {
  by_id = counter_of_ids(1000)
  var by_bytes = Counter.new()
  for id in u64(0)..=999 { by_bytes.add(id.le_bytes()) }
  found = by_bytes.compare(by_id)
  expect found.new == figure(1000, 1000, 1002) and found.missed == found.new
  expect merged(by_id, by_bytes).estimate() == 2000
}

test "a level that's renamed is all new and all missed" {
  found = survey_of_ids("Hall", 100).compare(survey_of_ids("hall", 100))
  (all, nothing) = (figure(100, 100, 102), figure(0, 0, 0))
  expect found.map(((level, _)) => level) == ["Hall", "hall"]
  expect found[0].1.new == all and found[0].1.missed == nothing
  expect found[1].1.new == nothing and found[1].1.missed == all
}
