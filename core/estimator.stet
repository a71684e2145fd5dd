// Turns registers into a count, by the improved estimator of Otmar Ertl's "New cardinality
// estimation algorithms for HyperLogLog sketches" (2017). One formula covers small and large
// counts, so it needs no table of corrections, and has no point where one method hands over to
// another.
//
// His correction for registers at the highest rank is left out. It matters from about 2^60 on.

part proofs/estimator

import ./fingerprint { max_rank, register_count }
import ./packed { Packed, row_count }

// This is 1 / (2 ln 2).
const alpha = 0.7213475204444817

// A register of rank k weighs 2^-k. Weights are added exactly, as multiples of the smallest.
const unit_weight = 1 << max_rank

// How many registers are empty, and what the others weigh.
data Tally { empty: Int, weight: i128 }

pub fn estimate(registers: Packed) -> F64 {
  tally = tally_of_low_ranks(registers) else tally_of(registers)
  m = F64(register_count)
  reached_weight = F64(tally.weight) / F64(unit_weight)
  alpha * m * m / (reached_weight + m * sigma(F64(tally.empty) / m))
}

fn tally_of(registers: Packed) -> Tally {
  claim is_tally_of(result, registers)

  var empty = 0, weight = i128(0)
  for row in 0..row_count {
    invariant empty == empty_below(registers, row * 64)
      and weight == weight_below(registers, row * 64)

    for k, four in registers.load_row(row) {
      invariant empty == empty_below(registers, row * 64 + k * 4)
        and weight == weight_below(registers, row * 64 + k * 4)

      for place in 0..4 {
        invariant empty == empty_below(registers, row * 64 + k * 4 + place)
          and weight == weight_below(registers, row * 64 + k * 4 + place)

        rank = (four >> (place * 6)) & 63
        empty += Int(rank == 0)
        weight += unit_weight >> rank
      }
    }
  }

  Tally { empty, weight: weight - i128(empty) * unit_weight }
}

// Up to this rank, the weights of four registers can be added in 32 bits. It takes some 500
// million situations to pass it.
const max_low_rank = 29

// A word with 1 in each of its four registers, and one with the top bit of each.
const ones: u32 = 0x04_1041
const top_bits = ones * 32

// Does what `tally_of` does, in vectors. Returns none if any rank is too high for that.
simd fn tally_of_low_ranks(registers: Packed) -> Tally? {
  claim if result is some(tally) { is_tally_of(tally, registers) }

  var reached = u32(0), weight = 0, too_high = u32(0)
  for row in 0..row_count {
    fours = registers.load_row(row)
    for k in 0..16 {
      invariant too_high & top_bits != 0
        or is_low_tally(registers, row * 64 + k * 4, reached, weight)

      four = fours[k]
      proof tallies_a_word(registers, row * 64 + k * 4, four, too_high)
      weight += Int(
        low_weight(four) + low_weight(four >> 6) + low_weight(four >> 12) + low_weight(four >> 18)
      )

      // Adding 32 - n to a low rank sets its top bit just if it's n or more.
      reached += u32(((four + ones * 31) & top_bits).count_ones())
      too_high |= four | (four + ones * (31 - max_low_rank))
    }
  }

  if too_high & top_bits != 0 { return none }
  empty = register_count - Int(reached)
  Tally { empty, weight: i128(weight - (empty << max_low_rank)) << (max_rank - max_low_rank) }
}

// Returns the weight of a word's first register, if that has a low rank.
inline fn low_weight(four: u32) -> u32 { u32(1 << max_low_rank) >> (four & 31) }

// Returns x + x^2 + 2x^4 + 4x^8 + …, which is what the empty registers weigh when x is their share.
// Even if just one register has been reached, the terms after these are too small to change an F64.
fn sigma(x: F64) -> F64 {
  var sum = x, power = x, factor = 1.0
  for _ in 0..20 {
    power *= power
    sum += power * factor
    factor *= 2.0
  }

  sum
}

spec fn is_tally_of(tally: Tally, registers: Packed) -> Bool {
  tally.empty == empty_below(registers, register_count)
    and tally.weight == weight_below(registers, register_count) - tally.empty * unit_weight
}

spec fn empty_below(registers: Packed, end: Int) -> Int {
  if end <= 0 or end > register_count { return 0 }
  empty_below(registers, end - 1) + Int(registers.get(end - 1) == 0)
}

// This gives an empty register a whole unit, as the loops do until they end.
spec fn weight_below(registers: Packed, end: Int) -> Int {
  if end <= 0 or end > register_count { return 0 }
  weight_below(registers, end - 1) + (unit_weight >> registers.get(end - 1))
}
