import random

// A list never gets the value that marks a gap, since no hash has it and bytes with it are refused.
type Entry = u32 where it != gap

fn sparse_from(fingerprints: [Entry]) -> Sparse {
  var sparse = Sparse.new()
  for fingerprint in fingerprints { expect sparse.add(fingerprint) }
  sparse
}

fn sorted_distinct(fingerprints: [Entry]) -> List<Entry> { Set.of(fingerprints).keys().sorted() }

test "the list holds what was added, in order and once each" (fingerprints: List<Entry>) {
  expect sparse_from(fingerprints + fingerprints).fingerprints() == sorted_distinct(fingerprints)
}

// Homes are a good guess only where fingerprints are spread evenly, but a list must be right
// anywhere. Those that are bunched at the top have to be moved down from their homes.
fn expect_one_place_each(size: Size, seed: Int) {
  var rng = random.new(seed)
  for (low, high) in [(0, Int(gap)), (0, 9000), (1 << 31, 3 << 30), (gap - 9000, Int(gap))] {
    fingerprints = List.filled_by(size, _ => Entry(u32(low + rng.below(high - low))))
    sorted = sorted_distinct(fingerprints)
    sparse = sparse_from(fingerprints + fingerprints)
    expect sparse.fingerprints() == sorted and sparse == Sparse.of(sorted)
  }
}

test "each fingerprint is found and has one place, however they're bunched" (size: u8, seed: Int) {
  expect_one_place_each(size, seed)
}

test "that holds in the longest list too" { expect_one_place_each(3072, each(0..3)) }

test "at every size, adding gives the layout that reading does" {
  var rng = random.new(1), sparse = Sparse.new()
  while sparse.count < 3072 {
    expect sparse.add(u32(rng.below(Int(gap))))
    expect sparse == Sparse.of(sparse.fingerprints())
  }
}

test "a full list takes a repeat, and refuses anything new" {
  full = sparse_from(List.filled_by(3072, i => Entry(u32(i * 1_000_000))))
  var sparse = copy full
  expect sparse.add(5_000_000) and not sparse.add(5_000_001)
  expect sparse == full
}

test room_for {
  0    => 0
  1    => 4
  4    => 4
  5    => 8
  8    => 16
  12   => 16
  13   => 24
  19   => 32
  1536 => 2048
  1537 => 3072
  3072 => 3072
}

test "a merge gives the union" (ours: List<Entry>, theirs: List<Entry>, in_both: List<Entry>) {
  var sparse = sparse_from(ours + in_both)
  expect sparse.merge(sparse_from(theirs + in_both))
  expect sparse.fingerprints() == sorted_distinct(ours + theirs + in_both)
}

test "a merge is refused just if the union is too long" {
  all = List.filled_by(3073, i => Entry(u32(i * 1_000_000)))
  ours = sparse_from(all[..each(0, 1, 2000, 3072)])
  var sparse = copy ours
  expect sparse.merge(sparse_from(all[..3072])) and sparse.count == 3072
  if ours.count > 0 {
    sparse = copy ours
    expect not sparse.merge(sparse_from(all[1..])) and sparse == ours
  }
}
