import situations { Counter, Figure }
import ./helpers { counter_of_ids, holds, registers_of, width }

const all_zeros = Figure { low: 0, estimate: 0, high: 0 }

test "what a counter has reached is a narrow range around its estimate" {
  expect Counter.new().reached() == all_zeros
  for count in [1, 48, 3072, 3073, 3200, 20_000, 100_000] {
    counter = counter_of_ids(0, count - 1)
    reached = counter.reached()
    expect reached.estimate == counter.estimate() and holds(reached, count)
    if count <= 3072 {
      expect width(reached) <= 3
    } else {
      expect reached.low >= 3073 and width(reached) * 25 <= reached.estimate
    }
  }
}

test "a range stops at the largest Int" {
  reached = Counter.from_bytes(registers_of([], 51)).reached()
  expect reached.low < reached.estimate and reached.high == Int.max_value()
}
