// Lemmas about how one change to a counter follows another.

part of situations

internal proof fn meeting_nothing_changes_nothing(counter: Counter) {
  claim counter.is_after(counter, [])

  count_is_size_of(counter.entries() + [], counter.entries())
}

// Meeting some fingerprints and then some more is the same as meeting them all, in any order and
// with any repetition.
internal proof fn meetings_add_up(
  last: Counter,
  between: Counter,
  first: Counter,
  early: [u32],
  late: [u32],
  all: [u32],
) {
  require between.is_after(first, early), last.is_after(between, late)
  require every each: u32 { all.has(each) == (early.has(each) or late.has(each)) }

  claim last.is_after(first, all)

  prove last.has_ranks_after(first, all) by { ranks_of_a_union(all, early, late) }
  prove last.has_list_after(first, all) by {
    a_subset_counts_no_more(first.entries() + early, first.entries() + all)
    if between.is_sparse() {
      a_subset_counts_no_more(between.entries() + late, first.entries() + all)
      a_subset_counts_no_more(first.entries() + all, between.entries() + late)
    }
  }
}

// `is_after` allows just one counter.
internal proof fn same_meetings_are_equal(a: Counter, b: Counter, earlier: Counter, met: [u32]) {
  require a.is_after(earlier, met), b.is_after(earlier, met)

  claim a == b

  if a.form is :sparse(ours) and b.form is :sparse(theirs) {
    same_fingerprints_are_equal(ours, theirs)
  }

  if a.form is :packed(ours) and b.form is :packed(theirs) {
    same_registers_are_equal(ours, theirs)
  }
}

// Merging two counters is the same as one of them meeting all that both have.
internal proof fn merges_add_up(
  merged: Counter,
  a: Counter,
  b: Counter,
  ours: [u32],
  theirs: [u32],
) {
  require a.is_after(Counter.new(), ours), b.is_after(Counter.new(), theirs)
  require merged.is_merge_of(a, b)

  claim merged.is_after(Counter.new(), ours + theirs)

  prove merged.has_list_after(a, theirs) by {
    a_subset_counts_no_more(Counter.new().entries() + theirs, a.entries() + theirs)
    if b.is_sparse() {
      a_subset_counts_no_more(a.entries() + b.entries(), a.entries() + theirs)
      a_subset_counts_no_more(a.entries() + theirs, a.entries() + b.entries())
    }
  }

  meetings_add_up(merged, a, Counter.new(), ours, theirs, ours + theirs)
}

proof fn merged_registers_are_reachable(merged: Packed, a: Form, b: Form) {
  require is_reachable(a), is_reachable(b)
  require every register: Register {
    merged.get(register) == max(a.rank_in(register), b.rank_in(register))
  }

  require if a is :sparse(ours) and b is :sparse(theirs) {
    distinct_count(ours.entries() + theirs.entries()) > max_sparse_size
  }

  claim merged.is_reachable()

  prove every register: Register { a.rank_in(register) <= max_rank }
  prove every register: Register { b.rank_in(register) <= max_rank }

  // A merge only raises a grown counter's registers, which keeps them reachable.
  if a is :packed(ours) { raised_registers_are_reachable(merged, ours) }
  if a is :sparse(ours) and b is :sparse(theirs) {
    grown_registers_are_reachable(merged, ours.entries() + theirs.entries())
  }
}

internal proof fn same_bytes_are_equal(a: Counter, b: Counter, bytes: [u8]) {
  require a.is_written_as(bytes), b.is_written_as(bytes)

  claim a == b

  if a.form is :sparse(ours) and b.form is :sparse(theirs) {
    same_fingerprints_are_equal(ours, theirs)
  }
}

internal proof fn a_merge_changes_what_is_not_covered(merged: Counter, a: Counter, b: Counter) {
  require merged.is_merge_of(a, b)

  claim (merged == a) == a.covers(b)

  if a.covers(b) {
    if a.is_sparse() { count_is_size_of(a.entries() + b.entries(), a.entries()) }
    if merged.form is :sparse(ours) and a.form is :sparse(theirs) {
      same_fingerprints_are_equal(ours, theirs)
    }

    if merged.form is :packed(ours) and a.form is :packed(theirs) {
      same_registers_are_equal(ours, theirs)
    }
  }
}

internal proof fn more_meetings_cover(a: Counter, b: Counter, more: [u32], fewer: [u32]) {
  require a.is_after(Counter.new(), more), b.is_after(Counter.new(), fewer)
  require every each in fewer { more.has(each) }

  claim a.covers(b)

  a_subset_counts_no_more(Counter.new().entries() + fewer, Counter.new().entries() + more)
}
