// Estimates that say how far off they may be.

part of situations

// An estimate, and a range that holds the truth at least nine times in ten. The range includes both
// of its ends.
pub data Figure { low: Int, estimate: Int, high: Int } where 0 <= low <= estimate <= high

const all_zeros = Figure { low: 0, estimate: 0, high: 0 }

// A list's entry may stand for several situations that share a fingerprint. Even a full list
// loses more than this many that way only once in some 18,000 times.
const shared_fingerprint_allowance = 2

// Returns `estimate()`, with a range for how many different situations the counter has seen.
pub fn Counter.reached(self) -> Figure {
  if @is_empty() { return all_zeros }
  estimate = @estimate()
  if @is_sparse() { return figure_of_entries(estimate) }

  // This is just under 2%, which is 2.4 standard errors or more.
  margin = estimate / 51
  Figure {
    low: max(estimate - margin, max_sparse_size + 1),
    estimate,
    high: estimate.saturating_add(margin),
  }
}

// Returns how many situations this many of a list's entries stand for.
fn figure_of_entries(count: Size) -> Figure {
  Figure { low: count, estimate: count, high: count + shared_fingerprint_allowance }
}
