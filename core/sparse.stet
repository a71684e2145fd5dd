// A sorted list of distinct fingerprints, which is the form that a counter starts in.

import ./packed { packed_bytes }

// With one more fingerprint than this, packed registers would be smaller.
pub const max_sparse_size = packed_bytes / 4

// How many fingerprints a search compares at once.
const window = 32

pub type Sparse { pub readonly fingerprints: List<u32> = [] }
  claim is_rising(@fingerprints) and @fingerprints.size <= max_sparse_size

pub Sparse is Equal

pub fn Sparse.new() -> Sparse { Sparse {} }

// Returns none unless the bytes are rising little-endian fingerprints, and few enough for a list.
pub fn Sparse.from_bytes(bytes: [u8]) -> Sparse? {
  if bytes.size % 4 != 0 or bytes.size / 4 > max_sparse_size { return none }
  fingerprints = bytes.load_le32s(each => each)
  for at in 1..fingerprints.size {
    if fingerprints[at - 1] >= fingerprints[at] { return none }
  }

  Sparse { fingerprints }
}

pub fn Sparse.write_to(self, edit out: List<u8>) { out.put_le32s(@fingerprints, each => each) }

// Adds a fingerprint if it's new. Returns false, and changes nothing, if there's no room for it.
pub inline fn Sparse.add(edit self, fingerprint: u32) -> Bool {
  spec before = old @fingerprints

  claim result == (before.size < max_sparse_size or before.has(fingerprint))
  claim if result {
    every each: u32 {
      @fingerprints.has(each) == (before.has(each) or each == fingerprint)
    }
  } else {
    @fingerprints == before
  }

  at = position_of(fingerprint, @fingerprints)
  size = @fingerprints.size
  if at < size and @fingerprints[at] == fingerprint { return true }
  if size >= max_sparse_size { return false }

  // A List that grew by itself would double to more than the registers' size.
  @fingerprints.reserve_exact(room_for(size + 1) - size)
  @fingerprints.insert(at, fingerprint)
  true
}

// Starts loading the part of the list that a search for this fingerprint is likely to read.
pub inline fn Sparse.prefetch(self, fingerprint: u32) {
  guess = expected_in(fingerprint, @fingerprints.size)
  for line in -2..=2 { @fingerprints.prefetch(guess + line * 16) }
}

// Adds the other list's fingerprints. Returns false, and changes nothing, if they don't all fit.
pub fn Sparse.merge(edit self, other: Sparse) -> Bool {
  spec before = old @fingerprints

  claim if result {
    every each: u32 {
      @fingerprints.has(each) == (before.has(each) or other.fingerprints.has(each))
    }
  } else {
    @fingerprints == before
  }

  var both = union(@fingerprints, other.fingerprints)
  if both.size > max_sparse_size { return false }
  both.shrink_to_fit()
  @fingerprints = both
  true
}

// Returns how many bytes have been allocated for the list, at most.
pub fn Sparse.heap_bytes(self) -> Int { 4 * room_for(@fingerprints.size) }

// Returns how many fingerprints a list of this size has room for. It doubles as the list grows.
inline fn room_for(size: Size) -> Int {
  if size == 0 { return 0 }
  min(max(1 << u64(size - 1).bit_width(), 4), max_sparse_size)
}

// Merges two sorted lists, and keeps one of any fingerprint that's in both.
fn union(left: [u32], right: [u32]) -> List<u32> {
  proved require is_rising(left), is_rising(right)

  claim is_rising(result)
  claim every each: u32 { result.has(each) == (left.has(each) or right.has(each)) }

  var both = List<u32>(), i = 0, j = 0
  both.reserve_exact(left.size + right.size)
  while i < left.size and j < right.size {
    // Which side comes next is a coin toss, so this doesn't branch on it.
    (a, b) = (left[i], right[j])
    both.push(min(a, b))
    i += Int(a <= b)
    j += Int(b <= a)
  }

  both.extend(left[i..])
  both.extend(right[j..])
  both
}

// Returns how many of the sorted fingerprints are less than this one.
//
// With thousands of counters, each step of a binary search would miss the cache. Fingerprints are
// spread evenly, so a value says roughly where it belongs, and what's found there says how far off
// that guess was. A window around the corrected guess nearly always holds the place.
inline fn position_of(fingerprint: u32, sorted: [u32]) -> Size {
  proved require is_rising(sorted), sorted.size <= max_sparse_size

  claim splits(sorted, result, fingerprint)

  size = sorted.size
  if size <= window { return count_below(fingerprint, sorted) }

  guess = expected_in(fingerprint, size)
  corrected = guess + expected_in(Int(fingerprint) - sorted[guess], size)
  start = (corrected - window / 2).clamp(0, size - window)
  below = count_below(fingerprint, sorted[start..start + window])
  if (below > 0 or start == 0) and (below < window or start == size - window) {
    start + below
  } else {
    sorted.partition_point(each => each < fingerprint)
  }
}

// Returns how many of `size` evenly spread fingerprints are expected in a span of values.
inline fn expected_in(span: Int, size: Size) -> Int {
  proved require -(1 << 32) < span < 1 << 32, size <= max_sparse_size

  (span * size) >> 32
}

// This has no branches, and is vectorized.
inline fn count_below(fingerprint: u32, few: [u32]) -> Size {
  require few.size <= window
  proved require is_rising(few)

  claim splits(few, result, fingerprint)

  var count = u32(0)
  for each in few { count += u32(Int(each < fingerprint)) }

  count
}

spec fn is_rising(fingerprints: [u32]) -> Bool {
  every j in 0..fingerprints.size {
    every i in 0..j { fingerprints[i] < fingerprints[j] }
  }
}

// Whether the first `count` items are just those that are less than the fingerprint.
spec fn splits(sorted: [u32], count: Int, fingerprint: u32) -> Bool {
  count <= sorted.size and every i, each in sorted { (each < fingerprint) == (i < count) }
}
