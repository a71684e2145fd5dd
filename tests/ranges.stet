// Compares runs with baselines whose overlap is known, at many sizes, and prints how often each
// figure's range held the truth. It exits with 1 if any did so less than nine times in ten, or if
// new's range is too wide. Its inputs are fixed, so it can't fail by bad luck.
//
// This test is a program so that test/ranges.sh can optimize it.

import random
import situations { Counter }
import ./helpers { holds, merged, with_checksum }

const trials = 200

// How many situations both reached, only the run did, and only the baseline did.
data Overlap { shared: Int, new: Int, missed: Int }

// The sums of these fall on both sides of the 3,072 that a list holds.
const shared_counts = [0, 50, 2000, 3070, 5000, 30_000, 100_000, 1_000_000, 1_000_000_000_000]

const new_counts = [
  0, 1, 2, 3, 10, 40, 150, 420, 1000, 3072, 5000, 50_000, 1_000_000, 10_000_000_000,
]

const missed_counts = [0, 5, 3072, 200_000]

// Returns a counter of this many situations, which no other counter has seen.
fn fresh_counter(count: Int, edit rng: random.Rng) -> Counter {
  if count > 1_000_000 { return drawn_counter(count, edit rng) }
  var counter = Counter.new()
  first = rng.next()
  for id in 0..count { counter.add_id(first +% u64(id)) }
  counter
}

// For more situations than there's time to count, this draws each register's rank. The chance that
// it's k or less is exp(-count / 16,384 / 2^k).
fn drawn_counter(count: Int, edit rng: random.Rng) -> Counter {
  var bytes: List<u8> = [2]
  for _ in 0..4096 {
    var four = u32(0)
    for place in 0..4 {
      rank = (F64(count) / 16_384.0 / -rng.float().ln()).log2().ceil().to_int_clamped(0, 51)
      four |= u32(rank) << (place * 6)
    }

    bytes.extend(four.le_bytes()[..3])
  }

  Counter.from_bytes(with_checksum(bytes))
}

// How often each of the four figures held the truth, and new's width in each trial.
data Score { held: [Int; 4] = [0; 4], widths: List<Int> = [] }

fn run_trial(edit scores: Map<Overlap, Score>, edit rng: random.Rng) {
  only_run = new_counts.map(count => (count, fresh_counter(count, edit rng)))
  only_baseline = missed_counts.map(count => (count, fresh_counter(count, edit rng)))
  for shared in shared_counts {
    both = fresh_counter(shared, edit rng)
    for (new, ours) in only_run {
      for (missed, theirs) in only_baseline {
        found = merged(both, ours).compare(merged(both, theirs))
        truths = [shared + new, shared + missed, new, missed]
        edit score = scores.get_or_insert(Overlap { shared, new, missed }, Score {})
        for at, figure in [found.run, found.baseline, found.new, found.missed] {
          score.held[at] += Int(holds(figure, truths[at]))
        }

        score.widths.push(found.new.high - found.new.low)
      }
    }
  }
}

fn is_narrow_enough(overlap: Overlap, width: Int) -> Bool {
  match (overlap.new, overlap.shared + overlap.missed) {
    (1000, 100_000) => width < 500
    (1000, 1_000_000) => width < 2000
    else => true
  }
}

fn main() -> u8 {
  var scores = Map<Overlap, Score>(), rng = random.new(1), failures = 0
  for _ in 0..trials { run_trial(edit scores, edit rng) }
  for overlap, score in scores {
    width = score.widths.sorted()[trials / 2]
    is_good = score.held.all(held => held * 10 >= trials * 9) and is_narrow_enough(overlap, width)
    failures += Int(not is_good)
    verdict = if is_good { "ok" } else { "FAILED" }
    Console.print("{verdict} {overlap}: held {score.held} of {trials}, median width {width}")
  }

  if failures == 0 { 0 } else { 1 }
}
