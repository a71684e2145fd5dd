// Estimates that say how far off they may be.

part of situations

// An estimate, and a range that holds the truth at least nine times in ten. The range includes both
// of its ends.
pub data Figure { low: Int, estimate: Int, high: Int } where 0 <= low <= estimate <= high

// What a run and its baseline each reached, what only the run did, and what only the baseline did.
pub data Comparison { run: Figure, baseline: Figure, new: Figure, missed: Figure }

const all_zeros = Figure { low: 0, estimate: 0, high: 0 }

// A list's entry may stand for several situations that share a fingerprint. Even a full list
// loses more than this many that way only once in some 18,000 times, or in 750 against another.
const shared_fingerprint_allowance = 2

// Returns `estimate()`, with a range for how many different situations the counter has seen.
pub fn Counter.reached(self) -> Figure {
  claim result.estimate == @estimate()
  claim if @is_sparse() and @entries().is_empty() { result.high == 0 } else { result.low >= 1 }
  claim if @is_sparse() {
    result.high - result.low <= 3 and result.low == @entries().size
  } else {
    (result.high - result.low) * 100 <= result.estimate * 4 and result.low >= 3073
  }

  if @is_empty() { return all_zeros }
  estimate = @estimate()
  if @is_sparse() { return figure_of_entries(estimate) }

  // This is just under 2%, which is 2.4 standard errors or more.
  margin = estimate / 51
  Figure {
    low: max(estimate - margin, max_sparse_size + 1),
    estimate,
    high: estimate.saturating_add(margin),
  }
}

// Compares this counter, which is a run's, with a baseline's.
pub fn Counter.compare(self, baseline: Counter) -> Comparison {
  claim result.run == @reached() and result.baseline == baseline.reached()
  claim is_figure_for_new(result.new, self, baseline)
  claim is_figure_for_new(result.missed, baseline, self)

  Comparison {
    run: @reached(),
    baseline: baseline.reached(),
    new: @reached_beyond(baseline),
    missed: baseline.reached_beyond(self),
  }
}

// Rounds to multiples of `step`: the low down, the high up, and the estimate to the nearest, with a
// half going up. A number is left as it was if its multiple wouldn't fit in an Int, or would hide
// that something was certainly seen.
pub fn Figure.rounded(self, step: Int) -> Figure {
  require step >= 1

  claim result.low == if @low < step { @low } else { multiple_below(@low, step) }
  claim result.high == if_it_fits(multiple_above(@high, step), @high)
  claim result.estimate
    == if @low >= 1 and nearest_multiple(@estimate, step) == 0 {
      @estimate
    } else {
      if_it_fits(nearest_multiple(@estimate, step), @estimate)
    }

  // The range still holds all that it did, and no number moves by a whole step.
  claim 0 <= @low - result.low < step and 0 <= result.high - @high < step
  claim -step < 2 * (result.estimate - @estimate) <= step

  // Rounding neither hides what's certain nor shows something where there was nothing.
  claim (result.low >= 1) == (@low >= 1) and (result.high >= 1) == (@high >= 1)
  claim if @estimate == 0 { result.estimate == 0 }

  // Testers read 0 as nothing certain. So if something is certain, a low or an estimate that would
  // go to 0 stays as it was.
  nearest = round_to_step(@estimate, step, :half_up)
  Figure {
    low: if @low < step { @low } else { round_to_step(@low, step, :floor) },
    estimate: if @low >= 1 and nearest == 0 { @estimate } else { nearest },
    high: round_to_step(@high, step, :ceiling),
  }
}

// Rounds all four figures to the same step, as `Figure.rounded` does.
pub fn Comparison.rounded(self, step: Int) -> Comparison {
  require step >= 1

  claim result.run == @run.rounded(step) and result.baseline == @baseline.rounded(step)
  claim result.new == @new.rounded(step) and result.missed == @missed.rounded(step)

  Comparison {
    run: @run.rounded(step),
    baseline: @baseline.rounded(step),
    new: @new.rounded(step),
    missed: @missed.rounded(step),
  }
}

// Returns the number as it was if its multiple wouldn't fit in an Int.
fn round_to_step(number: Int, step: Int, rounding: Round) -> Int {
  proved require number >= 0, step >= 1

  steps = number.mul_div(1, step, rounding) else never
  steps.checked_mul(step) else number
}

// Returns how many situations this counter has seen that the other hasn't.
fn Counter.reached_beyond(self, other: Counter) -> Figure {
  claim is_figure_for_new(result, self, other)

  whole = @reached()
  if @is_empty() or other.is_empty() { return whole }
  novelty = match (@form, other.form) {
    (:sparse(ours), :sparse(theirs)) => return figure_of_entries(ours.count_not_in(theirs))
    (:sparse(ours), :packed(theirs)) => Novelty.of(pack(ours.fingerprints()), theirs)
    (:packed(ours), :sparse(theirs)) => Novelty.of(ours, pack(theirs.fingerprints()))
    (:packed(ours), :packed(theirs)) => Novelty.of(ours, theirs)
  }

  // Each raised register took a new situation of its own, and the forms alone may prove more.
  certain = max(novelty.raised_count, @form.sure_lead_over(other.form))
  figure_of_novelty(novelty, certain, whole)
}

// A counter that has grown has seen more than any list, even if its registers don't show it.
// Returns how many more at least, or 0 for any other pair of forms.
fn Form.sure_lead_over(self, other: Form) -> Size {
  match (self, other) {
    (:packed(_), :sparse(list)) => max_sparse_size + 1 - list.count
    else => 0
  }
}

// Fits the statistical range for what's new to two facts: `certain` situations are known to be new,
// and what's new is part of the `whole` that the run reached.
fn figure_of_novelty(novelty: Novelty, certain: Size, whole: Figure) -> Figure {
  proved require whole.estimate >= 1

  claim result.estimate <= whole.estimate and 1 <= result.high <= whole.high
  claim if certain == 0 { result.estimate == 0 } else { result.low >= 1 }

  (fewest, likeliest, most) = novelty.range()

  // The estimate is at least what's certain, and at most the run's own. If those clash, the run's
  // wins. With nothing certain it's 0, so that there's never a false alarm.
  least = min(certain, whole.estimate)
  greatest = if certain == 0 { 0 } else { whole.estimate }
  estimate = likeliest.round().to_int_clamped(least, greatest)

  // The low has the same floor, and doesn't pass the estimate.
  low = fewest.floor().to_int_clamped(least, estimate)

  // The high is never 0, since something may always be hiding, and doesn't pass the run's own.
  high = most.ceil().to_int_clamped(max(estimate, 1), whole.high)
  Figure { low, estimate, high }
}

// Returns how many situations this many of a list's entries stand for.
fn figure_of_entries(count: Size) -> Figure {
  Figure { low: count, estimate: count, high: count + shared_fingerprint_allowance }
}

// The rules that a comparison's figure for new follows, whatever the counters hold.
spec fn is_figure_for_new(new: Figure, run: Counter, baseline: Counter) -> Bool {
  (if baseline.covers(run) { new.estimate == 0 } else { new.low >= 1 })
    and new.estimate <= run.estimate()
    and new.high <= run.reached().high
    and (new.high == 0) == (run.estimate() == 0)
    and (baseline.estimate() > 0 or new == run.reached())
    and (not run.is_sparse()
      or not baseline.is_sparse()
      or (new.estimate == run.entries().count(each => not baseline.entries().has(each))
        and new.high - new.low <= 3))
}

spec fn multiple_below(number: Int, step: Int) -> Int { number - number % step }

spec fn multiple_above(number: Int, step: Int) -> Int {
  if number % step == 0 { number } else { multiple_below(number, step) + step }
}

spec fn nearest_multiple(number: Int, step: Int) -> Int {
  (below, above) = (multiple_below(number, step), multiple_above(number, step))
  if number - below < above - number { below } else { above }
}

spec fn if_it_fits(multiple: Int, otherwise: Int) -> Int {
  if multiple <= Int.max_value() { multiple } else { otherwise }
}

// Whether this counter already holds all that a merge of the other would bring.
internal spec fn Counter.covers(self, other: Counter) -> Bool {
  if @is_sparse() {
    other.is_sparse() and every each in other.entries() { @entries().has(each) }
  } else {
    every register: Register { other.rank_in(register) <= @rank_in(register) }
  }
}
