import sim
import situations { Comparison, Counter, Figure, Survey }
import tasks
import ./helpers { bytes_of_registers, counter_of_ids, figure }

const largest = Int.max_value()

test "a low goes down, a high goes up and an estimate goes to the nearest multiple" {
  counter = counter_of_ids(100_000)
  reached = counter.reached()
  expect reached == figure(99_369, 101_356, 103_343)
  expect reached.rounded(1000) == figure(99_000, 101_000, 104_000)
  expect reached.rounded(1) == reached
  expect counter.estimate() == 101_356
}

test "a half goes up, and a multiple stays" {
  expect counter_of_ids(250).reached() == figure(250, 250, 252)
  expect counter_of_ids(250).reached().rounded(100) == figure(200, 300, 300)
  expect counter_of_ids(249).reached().rounded(100) == figure(200, 200, 300)
  expect counter_of_ids(249).reached().rounded(7) == figure(245, 252, 252)
  expect figure(100, 200, 300).rounded(100) == figure(100, 200, 300)
}

test "an empty counter's figure is all zeros to any step" {
  expect Counter.new().reached().rounded(each(1, 100, 1_000_000_000)) == figure(0, 0, 0)
}

test "a low of 1 or more is never rounded to 0" {
  expect figure(3, 3, 5).rounded(100) == figure(3, 3, 100)
  expect figure(1, 49, 120).rounded(100) == figure(1, 49, 200)
  expect figure(1, 50, 120).rounded(100) == figure(1, 100, 200)
  expect figure(99, 99, 101).rounded(100) == figure(99, 100, 200)
  expect figure(100, 100, 102).rounded(100) == figure(100, 100, 200)
  expect figure(0, 49, 120).rounded(100) == figure(0, 0, 200)
}

test "that goes for what a counter has reached too" {
  expect counter_of_ids(100_000).reached().rounded(1_000_000) == figure(99_369, 101_356, 1_000_000)
  expect counter_of_ids(60).reached().rounded(100) == figure(60, 100, 100)
}

test "a number whose multiple is too large for an Int is left as it was" {
  fullest = Counter.from_bytes(bytes_of_registers([], 51)).reached()
  expect fullest.rounded(1000).high == largest and fullest.rounded(1000).low % 1000 == 0

  // The largest Int ends in 807.
  top = largest - 807
  expect figure(top - 1, top - 1, top - 1).rounded(1000) == figure(top - 1000, top, top)
  expect figure(top + 1, top + 499, top + 499).rounded(1000) == figure(top, top, top + 499)
  expect figure(top + 500, top + 500, largest).rounded(1000) == figure(top, top + 500, largest)
  expect figure(0, largest / 2, largest / 2).rounded(largest) == figure(0, 0, largest)
  expect figure(0, largest / 2 + 1, largest).rounded(largest) == figure(0, largest, largest)
}

test "every small figure is rounded to the multiples that a search finds" {
  for step in 1..=8 {
    // Highest first, so that the search for the nearest takes the higher of two.
    multiples = List.filled_by(20, at => (19 - at) * step)
    for high in 0..=18 {
      for estimate in 0..=high {
        for low in 0..=estimate {
          down = try multiples.filter(each => each <= low).max()
          nearest = try multiples.min_by(each => (each - estimate).abs())
          up = try multiples.filter(each => each >= high).min()
          expect figure(low, estimate, high).rounded(step) == figure(
            if low > 0 and down == 0 { low } else { down },
            if low > 0 and nearest == 0 { estimate } else { nearest },
            up,
          )
        }
      }
    }
  }
}

type Step = Int where it >= 1

test "rounding moves no number by a whole step, and doing it again changes nothing" (
  exact: Figure,
  step: Step,
) {
  rounded = exact.rounded(step)
  expect 0 <= exact.low - rounded.low < step and 0 <= rounded.high - exact.high < step
  expect (rounded.estimate - exact.estimate).abs() <= step / 2
  expect rounded.rounded(step) == rounded
}

test "a figure refuses a step below 1" {
  step = each(0, -10)
  sim.allow_panics(1)
  expect tasks.isolated(() => figure(250, 250, 252).rounded(step)) fails tasks.StopReport {
    reason: :panic,
    ..,
  }
}

test "a comparison's four figures are rounded to the same step" {
  found = counter_of_ids(101_000).compare(counter_of_ids(100_000)).rounded(100)
  expect found.run == figure(100_400, 102_400, 104_500)
  expect found.baseline == figure(99_300, 101_400, 103_400)
  expect found.new == figure(700, 1000, 1300) and found.missed == figure(0, 0, 100)
  expect found.rounded(100) == found
}

test "each level's comparison from two surveys can be rounded" {
  var baseline = Survey.new(), run = Survey.new()
  baseline.merge_counter("hall", counter_of_ids(2000))
  run.merge_counter("hall", counter_of_ids(2500, from: 1000))
  run.merge_counter("annex", counter_of_ids(600))

  annex = Comparison {
    run: figure(500, 500, 750),
    baseline: figure(0, 0, 0),
    new: figure(500, 500, 750),
    missed: figure(0, 0, 0),
  }

  hall = Comparison {
    run: figure(2500, 2500, 2750),
    baseline: figure(2000, 2000, 2250),
    new: figure(1500, 1500, 1750),
    missed: figure(1000, 1000, 1250),
  }

  rounded = run.compare(baseline).map(((level, found)) => (level, found.rounded(250)))
  expect rounded == [("annex", annex), ("hall", hall)]
}

test "one situation that's new or missed still shows after rounding" {
  found = counter_of_ids(500, from: 1).compare(counter_of_ids(500))
  expect found.rounded(100).new == figure(1, 1, 100)
  expect found.rounded(100).missed == figure(1, 1, 100)
  expect found.new.rounded(100) == figure(1, 1, 100)
}

test "a comparison refuses a step below 1" {
  step = each(0, -10)
  found = counter_of_ids(10).compare(Counter.new())
  sim.allow_panics(1)
  expect tasks.isolated(() => found.rounded(step)) fails tasks.StopReport { reason: :panic, .. }
}
