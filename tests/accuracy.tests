// These see only what a user does. Their inputs are fixed, so they can't fail by bad luck.

import situations { Counter }

fn relative_error(counter: Counter, truth: Int) -> F64 {
  F64(counter.estimate()) / F64(truth) - 1.0
}

test "small counts are exact" {
  var counter = Counter.new()
  for count in 0..500 {
    expect counter.estimate() == count
    counter.add("room {count}")
    counter.add("room {count / 2}")
  }
}

// The original estimator is at its worst around 40,000, where it changes method.
test "errors are centred on zero, and typically under one percent, at every size" {
  set_time_limit(120s)
  trials = 40
  var counters = List.filled(trials, Counter.new()), seen = 0
  for count in [3000, 3100, 6000, 16_000, 40_000, 50_000, 80_000, 200_000] {
    var sum = 0.0, squares = 0.0
    for trial in 0..trials {
      for id in seen..count { counters[trial].add_id(u64(trial * 1_000_000 + id)) }
      error = relative_error(counters[trial], count)
      expect error.abs() < 0.03
      sum += error
      squares += error * error
    }

    expect (sum / F64(trials)).abs() < 0.004
    expect (squares / F64(trials)).sqrt() < 0.01
    seen = count
  }
}

test "situations that differ in just a few bits or letters are counted as well as any" {
  for shift in [0, 8, 16, 24, 32, 40, 48] {
    var counter = Counter.new()
    for id in u64(0)..60_000 { counter.add_id(id << shift) }
    expect relative_error(counter, 60_000).abs() < 0.025
  }

  var counter = Counter.new()
  for n in 0..60_000 { counter.add("x={n % 300} y={n / 300}") }
  expect relative_error(counter, 60_000).abs() < 0.025
}

test "the estimate never falls, even as the counter grows out of its list" {
  for trial in 0..10 {
    var counter = Counter.new(), previous = 0
    for id in 0..3150 {
      counter.add_id(u64(trial * 1_000_000 + id))
      estimate = counter.estimate()
      expect estimate >= previous
      previous = estimate
    }
  }
}

test "nor does it fall once the counter has grown, as it fills its registers or merges" {
  var counter = Counter.new(), previous = 0
  for id in u64(0)..200_000 {
    if id % 400 == 399 {
      var other = Counter.new()
      other.add_id(id)
      counter.merge(other)
    } else {
      counter.add_id(id)
    }

    // Each pair of estimates is one situation apart.
    if id % 200 >= 198 {
      estimate = counter.estimate()
      expect estimate >= previous
      previous = estimate
    }
  }
}
