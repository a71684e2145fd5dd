import random

// Follows the layout one bit at a time.
fn plain_bytes(ranks: [Rank]) -> List<u8> {
  var bytes = List.filled(12_288, u8(0))
  for bit in 0..ranks.size * 6 {
    if (ranks[bit / 6] >> (bit % 6)) & 1 == 1 { bytes[bit / 8] |= u8(1) << (bit % 8) }
  }

  bytes
}

fn random_ranks(seed: Int) -> List<Rank> {
  var rng = random.new(seed)
  List.filled_by(register_count, _ => Rank(u8(rng.below(64))))
}

fn packed_from(ranks: [Rank]) -> Packed {
  var packed = Packed.new()
  for register, rank in ranks { packed.raise(register, rank) }
  packed
}

test "registers are laid out six bits apart, and read back" (seed: Int) {
  ranks = random_ranks(seed)
  packed = packed_from(ranks)
  expect packed.bytes.value[..] == plain_bytes(ranks)
  expect List.filled_by(register_count, register => packed.get(register)) == ranks

  var visited = List<Rank>()
  for row in 0..row_count {
    for four in packed.load_row(row) {
      for place in 0..4 { visited.push(u8((four >> (place * 6)) & 63)) }
    }
  }

  expect visited == ranks
}

test "every write, in each place of the first and last bytes, leaves its neighbours alone" {
  for first in [0, register_count - 8] {
    for target in first..first + 8 {
      for around in [u8(0), 0b101010, 0b010101, 63] {
        var start = Packed.new()
        for register in first..first + 8 {
          if register != target { start.raise(register, around) }
        }

        for held in u8(0)..64 {
          for rank in u8(0)..64 {
            var packed = copy start
            packed.raise(target, held)
            packed.raise(target, rank)
            for register in first..first + 8 {
              expect packed.get(register)
                == if register == target { max(held, rank) } else { around }
            }
          }
        }
      }
    }
  }
}

test "a merge keeps the higher of each pair of registers" (seed: Int, other_seed: Int) {
  (ours, theirs) = (random_ranks(seed), random_ranks(other_seed))
  var merged = packed_from(ours)
  merged.merge(packed_from(theirs))
  expect merged == packed_from(List.filled_by(register_count, i => max(ours[i], theirs[i])))
}

test "every pair of ranks is compared rightly, in each of the four places" {
  for place in 0..4 {
    shift = place * 6
    others = u32(0xff_ffff) & ~(u32(63) << shift)
    for a in u32(0)..64 {
      for b in u32(0)..64 {
        higher = max(a, b) << shift
        expect max_of_four(a << shift, b << shift) == higher
        expect max_of_four(a << shift, (b << shift) | others) == higher | others
        expect max_of_four((a << shift) | others, b << shift) == higher | others
      }
    }
  }
}
