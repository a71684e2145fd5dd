// Shows that the tally in vectors adds up the same registers as the plain one.

part of estimator

spec fn is_low_tally(registers: Packed, end: Int, reached: Int, weight: Int) -> Bool {
  reached == end - empty_below(registers, end)
    and weight * (1 << (max_rank - max_low_rank)) == weight_below(registers, end)
}

proof fn tallies_a_word(registers: Packed, first: Int, four: u32, too_high: u32) {
  require 0 <= first <= register_count - 4, four < 1 << 24
  require every place in 0..4 { registers.get(first + place) == (four >> (place * 6)) & 63 }

  spec is_low = (too_high | (four | (four + ones * (31 - max_low_rank)))) & top_bits == 0
  spec weight =
    low_weight(four) + low_weight(four >> 6) + low_weight(four >> 12) + low_weight(four >> 18)

  claim if is_low {
    too_high & top_bits == 0
      and ((four + ones * 31) & top_bits).count_ones()
        == 4 - empty_below(registers, first + 4) + empty_below(registers, first)
      and weight * (1 << (max_rank - max_low_rank))
        == weight_below(registers, first + 4) - weight_below(registers, first)
  }

  unfold empty_below(registers, first + 4) 4
  if is_low {
    low_word_facts(four, too_high)
    low_weight_is_scaled(four)
    low_weight_is_scaled(four >> 6)
    low_weight_is_scaled(four >> 12)
    low_weight_is_scaled(four >> 18)
  }
}

proof fn low_word_facts(four: u32, too_high: u32) {
  require four < 1 << 24, (too_high | (four | (four + ones * (31 - max_low_rank)))) & top_bits == 0

  claim too_high & top_bits == 0 by bits
  claim four & 63 <= max_low_rank
    and (four >> 6) & 63 <= max_low_rank
    and (four >> 12) & 63 <= max_low_rank
    and (four >> 18) & 63 <= max_low_rank by bits
  claim ((four + ones * 31) & top_bits).count_ones()
    == Int(four & 63 != 0)
      + Int((four >> 6) & 63 != 0)
      + Int((four >> 12) & 63 != 0)
      + Int((four >> 18) & 63 != 0) by bits
}

proof fn low_weight_is_scaled(four: u32) {
  require four & 63 <= max_low_rank

  claim Int(low_weight(four)) * (1 << (max_rank - max_low_rank))
    == unit_weight >> (four & 63) by bits
}
