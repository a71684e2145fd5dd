import random
import sim
import ./fingerprint { Rank }

fn filled(count: Size, rank: Rank) -> Packed {
  var registers = Packed.new()
  for register in 0..count { registers.raise(register, rank) }
  registers
}

test "with no register empty, it's the original HyperLogLog formula" {
  for rank in u8(1)..=51 {
    expected = 16_384.0 * 2.0.powi(rank) / (2.0 * 2.0.ln())
    expect (estimate(filled(16_384, rank)) / expected - 1.0).abs() < 1e-12
  }
}

test "with nearly every register empty, it's close to the number that aren't" {
  for count in [0, 1, 2, 10, 50] { expect (estimate(filled(count, 2)) - F64(count)).abs() < 0.1 }
}

// Generated hashes would take days to reach these counts. So each rank gets the share of the
// registers that it's expected to have, which for rank k or less is exp(-count / m / 2^k).
test "it's unbiased from ten thousand to a million billion" {
  for digits in 4..=15 {
    count = 10.0.powi(digits)
    var registers = Packed.new()
    for register in 0..16_384 {
      share = (F64(register) + 0.5) / 16_384.0
      var rank = u8(0)
      while (-count / 16_384.0 / 2.0.powi(rank)).exp() < share { rank += 1 }
      registers.raise(register, rank)
    }

    expect (estimate(registers) / count - 1.0).abs() < 0.002
  }
}

test "the tally in vectors is the plain one, and is only given up for a rank over 29" {
  for around in [u8(0), 1, 29] {
    for rank in u8(0)..64 {
      for register in [0, 1, 2, 3, 16_383] {
        var registers = Packed.new()
        for other in max(register - 4, 0)..min(register + 4, 16_384) {
          registers.raise(other, if other == register { rank } else { around })
        }

        expect tally_of_low_ranks(registers) == if rank <= 29 { tally_of(registers) } else { none }
      }
    }
  }
}

// A register that's reached weighs a half at most. So if it takes more than that from the empty
// ones, the total falls and the estimate rises. Any other raise lowers an exact sum.
test "however many registers are empty, reaching one takes more weight than it adds" {
  weight_of_empty = List.filled_by(16_385, empty => 16_384.0 * sigma(F64(empty) / 16_384.0))
  for empty in 1..=16_384 {
    expect weight_of_empty[empty] - weight_of_empty[empty - 1] > 0.99
  }
}

test "raising a register never lowers the estimate, at any height" (seed: Int) {
  var rng = random.new(seed)
  var registers = filled(sim.one_of([2, 3000, 16_380, 16_384]), sim.one_of([1, 10, 29, 30, 50]))
  var previous = estimate(registers)
  for _ in 0..20 {
    registers.raise(16_383 - rng.below(8), u8(1 + rng.below(51)))
    now = estimate(registers)
    expect now >= previous
    previous = now
  }
}
