// Turns registers into a count, by the improved estimator of Otmar Ertl's "New cardinality
// estimation algorithms for HyperLogLog sketches" (2017). One formula covers small and large
// counts, so it needs no table of corrections, and has no point where one method hands over to
// another.
//
// His correction for registers at the highest rank is left out. It matters from about 2^60 on.

import ./fingerprint { max_rank, register_count }
import ./packed { Packed }

// This is 1 / (2 ln 2).
const alpha = 0.7213475204444817

// A register of rank k weighs 2^-k. Weights are added exactly, as multiples of the smallest.
const unit_weight = 1 << max_rank

pub fn estimate(registers: Packed) -> F64 {
  var empty = 0, weight = i128(0)
  registers.each(rank => {
    empty += Int(rank == 0)
    weight += unit_weight >> rank
  })

  m = F64(register_count)
  reached_weight = F64(weight - i128(empty) * unit_weight) / F64(unit_weight)
  alpha * m * m / (reached_weight + m * sigma(F64(empty) / m))
}

// Returns x + x^2 + 2x^4 + 4x^8 + …, which is what the empty registers weigh when x is their share.
// Even if just one register has been reached, the terms after these are too small to change an F64.
fn sigma(x: F64) -> F64 {
  var sum = x, power = x, factor = 1.0
  for _ in 0..20 {
    power *= power
    sum += power * factor
    factor *= 2.0
  }

  sum
}
