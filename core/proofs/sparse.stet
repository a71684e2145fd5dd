// Lemmas about the layout of the list with gaps.

part of sparse

proof fn homes_rise(size: Size) {
  require size <= max_sparse_size

  claim every a: u32 {
    every b: u32 {
      if a <= b { home_of(a, size) <= home_of(b, size) }
    }
  }
}

proof fn moving_up_gains(slots: [u32], before: [u32], fingerprint: u32, at: Int, g: Int) {
  require is_laid_out(before), is_position(before, at, fingerprint)
  require fingerprint != gap, not before.has(fingerprint), slots.size == before.size
  require at <= g < before.size, before[g] == gap, every i in at..g { before[i] != gap }
  require every i in 0..slots.size {
    slots[i] == if i == at { fingerprint } else if at < i <= g { before[i - 1] } else { before[i] }
  }

  claim has_gained(slots, before, fingerprint)

  homes_rise(slots.size)
  one_gap_is_filled(slots, before, g)
  prove every i in 0..slots.size {
    i == g or slots[if at <= i < g { i + 1 } else { i }] == before[i]
  }
}

proof fn moving_down_gains(slots: [u32], before: [u32], fingerprint: u32, at: Int, g: Int) {
  require is_laid_out(before), is_position(before, at, fingerprint)
  require fingerprint != gap, not before.has(fingerprint), slots.size == before.size
  require 0 <= g < at, before[g] == gap, every i in g + 1..before.size { before[i] != gap }
  require every i in 0..slots.size {
    slots[i]
      == if i == at - 1 { fingerprint } else if g <= i < at { before[i + 1] } else { before[i] }
  }

  claim has_gained(slots, before, fingerprint)

  one_gap_is_filled(slots, before, g)
  prove every i in 0..slots.size {
    i == g or slots[if g < i < at { i - 1 } else { i }] == before[i]
  }
}

proof fn one_gap_is_filled(slots: [u32], before: [u32], g: Int) {
  require slots.size == before.size, g >= 0, g >= before.size or before[g] == gap
  require every i in 0..slots.size { (slots[i] == gap) == (before[i] == gap and i != g) }

  claim filled_count(slots) == filled_count(before) + Int(g < before.size)

  if slots.size > 0 {
    one_gap_is_filled(slots[..slots.size - 1], before[..before.size - 1], g)
  }
}

proof fn same_fingerprints_count_the_same(a: [u32], b: [u32]) {
  require is_rising_between_gaps(a), is_rising_between_gaps(b)
  require every each: u32 { each == gap or a.has(each) == b.has(each) }

  claim filled_count(a) == filled_count(b)

  spec ours = a.filter(each => each != gap)
  spec theirs = b.filter(each => each != gap)
  pigeonhole(ours, each => each, theirs)
  pigeonhole(theirs, each => each, ours)
}

spec fn are_layouts_of_one_set(a: [u32], b: [u32]) -> Bool {
  is_laid_out(a)
    and is_laid_out(b)
    and a.size == b.size
    and filled_count(a) == filled_count(b)
    and every each: u32 { each == gap or a.has(each) == b.has(each) }
}

proof fn layouts_agree_up_to(a: [u32], b: [u32], end: Int) {
  require are_layouts_of_one_set(a, b), 0 <= end <= a.size
  decreases end

  claim a[..end] == b[..end]

  if end > 0 {
    layouts_agree_up_to(a, b, end - 1)

    // Where they could first differ, `a` doesn't have the higher value.
    first_difference_is_not_higher(a, b, end - 1)

    // Nor does `b`.
    first_difference_is_not_higher(b, a, end - 1)
  }
}

// If `b` had the lower value, `a` would have that later, and so have a gap here. The fingerprint
// would then be short of its home in `b`, which would have no more gaps, and so be the fuller.
proof fn first_difference_is_not_higher(a: [u32], b: [u32], at: Int) {
  require are_layouts_of_one_set(a, b), 0 <= at < a.size, a[..at] == b[..at]

  claim a[at] <= b[at]

  if b[at] < a[at] {
    // The lower value comes later in `a`.
    prove a[at] == gap and at < home_of(b[at], a.size)

    // From here on, only `a` has a gap.
    prove filled_count(a[at..]) < filled_count(b[at..])
  }
}
