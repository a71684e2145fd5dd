// Estimates how many situations a run has reached that a baseline hasn't, from the registers that a
// merge would raise. Situations that both have reached raise none, so they add no error, as they
// would to a difference of two estimates.
//
// A new situation passes a register of rank r with a chance of 2^-r / 16,384. The estimate is the
// number of them that's likeliest to have raised just those registers, to just those ranks.

import ./fingerprint { Register, max_rank, register_count }
import ./packed { Packed }

// How many registers have each rank.
type Histogram = [Int; 64]

// What a merge would do to a baseline: how many registers it would raise, the ranks that those
// would have, and the ranks of the rest.
pub type Novelty { pub readonly raised_count: Size, raised: Histogram, kept: Histogram }

// How far a range reaches on each side, in standard deviations. It misses about one time in 40,
// which leaves room for the one in ten that's promised.
const deviations = 2.3

pub fn Novelty.of(run: Packed, baseline: Packed) -> Novelty {
  claim (result.raised_count == 0) == raises_none(run, baseline)

  var raised = [0; 64], kept = [0; 64], raised_count: Size = 0
  for register in 0..register_count {
    invariant (raised_count == 0)
      == every done in 0..register { run.get(done) <= baseline.get(done) }

    (ours, theirs) = (run.get(register), baseline.get(register))
    is_raised = ours > theirs
    raised_count += Int(is_raised)
    raised[ours] += Int(is_raised)
    kept[theirs] += Int(not is_raised)
  }

  Novelty { raised_count, raised, kept }
}

// Returns a low, an estimate and a high for the number of new situations.
pub fn Novelty.range(self) -> (F64, F64, F64) {
  // The number of raised registers varies no more than a Poisson count, whose square root has a
  // standard deviation of a half. The 1 that's added keeps the high safe for counts as low as 0.
  count = F64(@raised_count)
  fewest = max(count.sqrt() - deviations / 2.0, 0.0).powi(2)
  most = ((count + 1.0).sqrt() + deviations / 2.0).powi(2)
  scale = @situations_per_raise()
  (fewest * scale, count * scale, most * scale)
}

// Returns how many new situations each raised register stands for. If none was raised, it's how
// many it takes to raise one, on average.
fn Novelty.situations_per_raise(self) -> F64 {
  var chance_of_a_raise = 0.0
  for rank in 0..=max_rank {
    chance_of_a_raise += (F64(@raised[rank]) + F64(@kept[rank])) * chance_of_passing(rank)
  }

  if @raised_count == 0 { return 1.0 / chance_of_a_raise }

  // The likelihood of n is highest where n * chance_of_a_raise is the sum, over raised registers,
  // of x / (e^x - 1), with x = n * chance_of_passing(rank). Each pass at least halves n's error.
  var likeliest = F64(@raised_count) / chance_of_a_raise
  for _ in 0..20 {
    var sum = 0.0
    for rank in 1..=max_rank {
      if @raised[rank] == 0 { continue }
      x = likeliest * chance_of_passing(rank)
      sum += F64(@raised[rank]) * x / x.expm1()
    }

    likeliest = sum / chance_of_a_raise
  }

  likeliest / F64(@raised_count)
}

// Returns the chance that a situation falls in a given register, with a higher rank than this.
fn chance_of_passing(rank: Size) -> F64 { 0.5.powi(rank) / F64(register_count) }

pub spec fn raises_none(run: Packed, baseline: Packed) -> Bool {
  every register: Register { run.get(register) <= baseline.get(register) }
}
