// Estimates that say how far off they may be.

part of situations

// An estimate, and a range that holds the truth at least nine times in ten. The range includes both
// of its ends.
pub data Figure { low: Int, estimate: Int, high: Int } where 0 <= low <= estimate <= high

// What a run and its baseline each reached, what only the run did, and what only the baseline did.
pub data Comparison { run: Figure, baseline: Figure, new: Figure, missed: Figure }

const all_zeros = Figure { low: 0, estimate: 0, high: 0 }

// A list's entry may stand for several situations that share a fingerprint. Even a full list
// loses more than this many that way only once in some 18,000 times, or in 750 against another.
const shared_fingerprint_allowance = 2

// Returns `estimate()`, with a range for how many different situations the counter has seen.
pub fn Counter.reached(self) -> Figure {
  if @is_empty() { return all_zeros }
  estimate = @estimate()
  if @is_sparse() { return figure_of_entries(estimate) }

  // This is just under 2%, which is 2.4 standard errors or more.
  margin = estimate / 51
  Figure {
    low: max(estimate - margin, max_sparse_size + 1),
    estimate,
    high: estimate.saturating_add(margin),
  }
}

// Compares this counter, which is a run's, with a baseline's.
pub fn Counter.compare(self, baseline: Counter) -> Comparison {
  Comparison {
    run: @reached(),
    baseline: baseline.reached(),
    new: @reached_beyond(baseline),
    missed: baseline.reached_beyond(self),
  }
}

// Returns how many situations this counter has seen that the other hasn't.
fn Counter.reached_beyond(self, other: Counter) -> Figure {
  whole = @reached()
  if @is_empty() or other.is_empty() { return whole }
  match (@form, other.form) {
    (:sparse(ours), :sparse(theirs)) => figure_of_entries(ours.count_not_in(theirs))
    (:sparse(ours), :packed(theirs)) => figure_of_raises(pack(ours.fingerprints()), theirs, whole)
    (:packed(ours), :packed(theirs)) => figure_of_raises(ours, theirs, whole)
    // A counter that has grown has seen more than any list, even if its registers don't show it.
    (:packed(ours), :sparse(theirs)) => {
      figure_of_raises(
        ours,
        pack(theirs.fingerprints()),
        whole,
        at_least: max_sparse_size + 1 - theirs.count,
      )
    }
  }
}

// Returns how many situations our registers have seen that theirs haven't, out of the `whole` that
// ours have seen.
fn figure_of_raises(ours: Packed, theirs: Packed, whole: Figure, at_least: Size = 0) -> Figure {
  novelty = Novelty.of(ours, theirs)
  (fewest, likeliest, most) = novelty.range()

  // Each raised register took a new situation of its own.
  certain = min(max(novelty.raised_count, at_least), whole.estimate)
  estimate = if certain == 0 {
    0
  } else {
    likeliest.round().to_int_clamped(certain, whole.estimate)
  }

  Figure {
    low: fewest.floor().to_int_clamped(certain, estimate),
    estimate,
    high: min(most.ceil().to_int_clamped(max(estimate, 1), Int.max_value()), whole.high),
  }
}

// Returns how many situations this many of a list's entries stand for.
fn figure_of_entries(count: Size) -> Figure {
  Figure { low: count, estimate: count, high: count + shared_fingerprint_allowance }
}
