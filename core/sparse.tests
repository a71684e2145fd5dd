import random

fn sparse_from(fingerprints: [u32]) -> Sparse {
  var sparse = Sparse.new()
  for fingerprint in fingerprints { expect sparse.add(fingerprint) }
  sparse
}

fn sorted_distinct(fingerprints: [u32]) -> List<u32> { Set.of(fingerprints).keys().sorted() }

test "the list holds what was added, in order and once each" (fingerprints: List<u32>) {
  expect sparse_from(fingerprints + fingerprints).fingerprints == sorted_distinct(fingerprints)
}

// The search guesses well only where fingerprints are spread evenly, but must be right anywhere.
test "a search finds the place, however the fingerprints are bunched" (seed: Int) {
  var rng = random.new(seed)
  for (low, high) in [(1, 1 << 32), (1, 9000), (1 << 31, 3 << 30), ((1 << 32) - 9000, 1 << 32)] {
    for size in [31, 32, 33, 200, 3072] {
      sorted = sorted_distinct(List.filled_by(size, _ => u32(low + rng.below(high - low))))
      for at, fingerprint in sorted {
        expect position_of(fingerprint, sorted) == at
        is_taken = at > 0 and sorted[at - 1] == fingerprint - 1
        expect position_of(fingerprint - 1, sorted) == at - Int(is_taken)
      }

      expect position_of(0xffff_ffff, sorted) == sorted.count(each => each < 0xffff_ffff)
    }
  }
}

test "a full list takes a repeat, and refuses anything new" {
  full = sparse_from(List.filled_by(3072, i => u32(i * 1_000_000)))
  var sparse = copy full
  expect sparse.add(5_000_000) and not sparse.add(5_000_001)
  expect sparse == full
}

test room_for {
  0    => 0
  1    => 4
  4    => 4
  5    => 8
  2048 => 2048
  2049 => 3072
  3072 => 3072
}

test "a merge gives the union" (ours: List<u32>, theirs: List<u32>, in_both: List<u32>) {
  var sparse = sparse_from(ours + in_both)
  expect sparse.merge(sparse_from(theirs + in_both))
  expect sparse.fingerprints == sorted_distinct(ours + theirs + in_both)
}
