// A sorted list of distinct fingerprints, which is the form that a counter starts in.
//
// The list has gaps. Fingerprints are spread evenly, so each one's value says about where it
// belongs, which is its home. It's kept there, or as soon after as the lower ones allow, unless
// that would leave no room for the higher ones. So finding one usually takes one comparison of a
// few slots, and adding one moves only those up to the next gap. The layout doesn't depend on the
// order that they came in, so `==` can compare the slots.

part proofs/sparse

import masks
import ./fingerprint { count_is_size_of, count_with_one_more, distinct_count, is_fingerprint }
import ./packed { packed_bytes }

// With one more fingerprint than this, packed registers would be smaller.
pub const max_sparse_size = packed_bytes / 4

// How many slots are compared at once.
const window = 16

// What an empty slot holds. No hash has this fingerprint.
pub const gap = u32.max_value()

type Count = u32 where it <= max_sparse_size

pub type Sparse { slots: List<u32> = [], pub readonly count: Count = 0 }
  where slots.size <= max_sparse_size
  claim is_laid_out(@slots)
  claim @count == filled_count(@slots)
  claim @slots.size == room_for(@count)

pub Sparse is Equal

pub fn Sparse.new() -> Sparse { Sparse {} }

// Returns none unless the bytes are rising little-endian fingerprints of hashes, and few enough for
// a list.
pub simd fn Sparse.from_bytes(bytes: [u8]) -> Sparse? {
  claim if result is some(list) { list.is_reachable() and list.is_written_as(bytes) }
  claim every list: Sparse {
    if list.is_reachable() and list.is_written_as(bytes) { result is not none }
  }

  if bytes.size % 4 != 0 or bytes.size / 4 > max_sparse_size { return none }
  fingerprints = bytes.load_le32s(each => each)
  if fingerprints.count(each => not is_fingerprint(each)) > 0 { return none }
  for at in 1..fingerprints.size {
    if fingerprints[at - 1] >= fingerprints[at] { return none }
  }

  list = Sparse.of(fingerprints)
  proof same_members_sorted(list.entries(), fingerprints, (a, b) => a < b)
  list
}

pub fn Sparse.write_to(self, edit out: List<u8>) {
  claim out.size >= old out.size and out[..old out.size] == old out
  claim @is_written_as(out[old out.size..])

  out.put_le32s(@fingerprints(), each => each)
}

// Returns the fingerprints in order, with no gaps.
pub fn Sparse.fingerprints(self) -> List<u32> {
  claim result == @entries()

  var sorted = List.filled(@slots.size, gap), count: Size = 0
  for each in @slots {
    // Which slots are gaps is a coin toss, so this doesn't branch on it.
    sorted[count] = each
    count += Int(each != gap)
  }

  sorted.truncate(count)
  sorted
}

// Adds a fingerprint if it's new. Returns false, and changes nothing, if there's no room for it.
pub inline fn Sparse.add(edit self, fingerprint: u32) -> Bool {
  proved require fingerprint != gap

  claim result == (old @count < max_sparse_size or (old self).has(fingerprint))
  claim result == (distinct_count((old self).entries() + [fingerprint]) <= max_sparse_size)
  claim if result { @is_with(old self, fingerprint) } else { self == old self }

  proof count_with_one_more(@entries(), fingerprint)
  is_near_home(fingerprint, @slots) or @insert(fingerprint)
}

// Starts loading the slots that a search for this fingerprint is likely to read.
pub inline fn Sparse.prefetch(self, fingerprint: u32) {
  home = home_of(fingerprint, @slots.size)
  @slots.prefetch(home)
  @slots.prefetch(home + window - 1)
}

// Adds the other list's fingerprints. Returns false, and changes nothing, if they don't all fit.
pub simd fn Sparse.merge(edit self, other: Sparse) -> Bool {
  claim result == (distinct_count((old self).entries() + other.entries()) <= max_sparse_size)
  claim if result {
    every each: u32 { @has(each) == ((old self).has(each) or other.has(each)) }
  } else {
    self == old self
  }

  spec ours = @entries()
  spec both = @entries() + other.entries()

  prove if (every each: u32 { not other.has(each) or @has(each) }) {
    distinct_count(both) == @count
  } by {
    count_is_size_of(both, ours)
  }

  // Bots in one level soon have few situations that the swarm hasn't, and often none.
  if self == other { return true }
  theirs = other.fingerprints()
  var missing = List<u32>()
  for at, each in theirs {
    invariant every value in missing { theirs[..at].has(value) }
    invariant every value in theirs[..at] { missing.has(value) or @has(value) }

    if not is_near_home(each, @slots) { missing.push(each) }
  }

  if missing.is_empty() { return true }
  sorted = union(@fingerprints(), missing)
  proof count_is_size_of(both, sorted)
  @replace_with(sorted)
}

// Returns how many of this list's fingerprints the other lacks.
pub fn Sparse.count_not_in(self, other: Sparse) -> Size {
  claim result == @entries().count(each => not other.entries().has(each))

  @fingerprints().count(each => other.slots.get(position_of(each, other.slots)) != each)
}

// Returns how many bytes the slots take.
pub fn Sparse.heap_bytes(self) -> Int { 4 * @slots.size }

// Lays out rising fingerprints.
fn Sparse.of(sorted: [u32]) -> Sparse {
  proved require is_rising(sorted), not sorted.has(gap)
  require sorted.size <= max_sparse_size

  claim result.count == sorted.size
  claim every each: u32 { result.has(each) == sorted.has(each) }

  Sparse { slots: spread(sorted, room_for(sorted.size)), count: u32(sorted.size) }
}

// Returns false, and changes nothing, if there are too many fingerprints.
fn Sparse.replace_with(edit self, sorted: [u32]) -> Bool {
  proved require is_rising(sorted), not sorted.has(gap)

  claim result == (sorted.size <= max_sparse_size)
  claim if result {
    every each: u32 { @has(each) == sorted.has(each) }
  } else {
    self == old self
  }

  if sorted.size > max_sparse_size { return false }
  self = Sparse.of(sorted)
  true
}

// Does what `add` does, for a fingerprint that isn't near its home.
simd fn Sparse.insert(edit self, fingerprint: u32) -> Bool {
  proved require fingerprint != gap, not is_near_home(fingerprint, @slots)

  claim result == (old @count < max_sparse_size or (old self).has(fingerprint))
  claim if result { @is_with(old self, fingerprint) } else { self == old self }

  size = @slots.size
  has_room = @count < max_sparse_size and room_for(@count + 1) == size
  if has_room and size >= window and insert_near_home(fingerprint, edit @slots) {
    @count += 1
    return true
  }

  at = position_of(fingerprint, @slots)
  if @slots.get(at) == fingerprint { return true }
  if has_room and insert_at(at, fingerprint, edit @slots) {
    @count += 1
    return true
  }

  @rebuild_with(fingerprint)
}

// Lays the list out again in more slots, with a new fingerprint. Returns false, and changes
// nothing, if it's already as long as a list can be.
fn Sparse.rebuild_with(edit self, fingerprint: u32) -> Bool {
  proved require fingerprint != gap, not @has(fingerprint)

  claim result == (old @count < max_sparse_size)
  claim if result { @is_with(old self, fingerprint) } else { self == old self }

  var sorted = @fingerprints()
  sorted.insert(sorted.partition_point(each => each < fingerprint), fingerprint)
  @replace_with(sorted)
}

// Returns how many slots this many fingerprints get. The sizes go 16, 24, 32, 48 and so on, and
// all but the smallest and the largest are from half to three quarters full.
inline fn room_for(count: Size) -> Int {
  proved require count <= max_sparse_size

  claim count <= result <= max_sparse_size

  if count < window / 2 {
    return if count > 4 { 8 } else if count > 0 { 4 } else { 0 }
  }

  wanted = max((count * 4 + 2) / 3, window)
  step = 1 << (u64(wanted - 1).bit_width() - 2)
  min((wanted + step - 1) & -step, max_sparse_size)
}

// Returns the slot where a fingerprint belongs. A whole window follows it, if the list has one.
inline fn home_of(fingerprint: u32, size: Size) -> Int {
  proved require size <= max_sparse_size

  claim 0 <= result <= max(size - window, 0)

  (Int(fingerprint) * max(size - window + 1, 0)) >> 32
}

// Returns `size` slots, with each fingerprint in its place.
fn spread(sorted: [u32], size: Size) -> List<u32> {
  proved require is_rising(sorted), not sorted.has(gap)
  require sorted.size <= size <= max_sparse_size

  claim result.size == size and is_laid_out(result) and filled_count(result) == sorted.size
  claim every each: u32 { each == gap or result.has(each) == sorted.has(each) }

  var slots = List.filled(size, gap), next = 0
  for i, each in sorted {
    spec end = min(next, size - sorted.size + i)

    invariant every k in end..size { slots[k] == gap }
    invariant every g in 0..end {
      every j in i..sorted.size { slots[g] != gap or g < home_of(sorted[j], size) }
    }

    invariant every g in 0..size {
      if slots[g] == gap and (g < end or end == next) { parts_homes(slots, g) }
    }

    at = max(home_of(each, size), next)
    slots[min(at, size - sorted.size + i)] = each
    next = at + 1
  }

  slots
}

// Whether the fingerprint is in the window at its home, as nearly all of a list's are.
inline fn is_near_home(fingerprint: u32, slots: [u32]) -> Bool {
  proved require slots.size <= max_sparse_size

  claim if result { slots.has(fingerprint) }

  size = slots.size
  if size >= window {
    near = slots[home_of(fingerprint, size)..][..window]
    return masks.bitmask_x16(k => near[k] == fingerprint) != 0
  }

  // A shorter list has four slots or eight, if it has any.
  if size < 4 { return false }
  var is_found = false
  for k in 0..4 {
    is_found |= (slots[k] == fingerprint) | (slots[size - 4 + k] == fingerprint)
  }

  is_found
}

// Puts a new fingerprint in the window at its home, with no branch on where. Returns false, and
// changes nothing, if the window has no gap.
inline fn insert_near_home(fingerprint: u32, edit slots: [u32]) -> Bool {
  proved require window <= slots.size <= max_sparse_size, is_laid_out(slots)
  proved require fingerprint != gap, not is_near_home(fingerprint, slots)

  claim if result { has_gained(slots, old slots, fingerprint) } else { slots == old slots }

  spec before = slots.list()
  spec home = home_of(fingerprint, slots.size)
  spec at = position_of(fingerprint, slots)

  edit near = slots[home_of(fingerprint, slots.size)..][..window]
  var held = [u32(0); window], moved = [u32(0); window]
  for k in 0..window { held[k] = near[k] }
  first_gap = u32(masks.bitmask_x16(k => held[k] == gap).trailing_zeros())
  if first_gap == window { return false }

  for k in 0..window {
    moved[k] = if k == 0 { 0 } else { held[k - 1] }
  }

  // Up to the gap, a slot keeps what it held, or takes the new fingerprint or the one before it,
  // whichever of the three is in the middle.
  for k in 0..window {
    near[k] = if u32(k) <= first_gap { min(held[k], max(moved[k], fingerprint)) } else { held[k] }
  }

  prove home <= at <= home + first_gap
  prove not before.has(fingerprint)
  proof moving_up_gains(slots, before, fingerprint, at, home + first_gap)
  true
}

// Returns the fingerprint's slot, or the one that it would come just before.
inline fn position_of(fingerprint: u32, slots: [u32]) -> Size {
  proved require slots.size <= max_sparse_size, is_laid_out(slots), fingerprint != gap

  claim is_position(slots, result, fingerprint)
  claim slots.has(fingerprint) == (result < slots.size and slots[result] == fingerprint)

  var at: Size = home_of(fingerprint, slots.size)
  while at > 0 and fingerprint <= slots[at - 1] < gap { at -= 1 }
  while at < slots.size and slots[at] < fingerprint { at += 1 }
  at
}

// Makes room by moving fingerprints up into the next gap, or failing that, down into the last.
// Returns false, and changes nothing, if there's no gap at all.
inline fn insert_at(at: Size, fingerprint: u32, edit slots: [u32]) -> Bool {
  proved require slots.size <= max_sparse_size,
    is_laid_out(slots),
    is_position(slots, at, fingerprint)
  proved require fingerprint != gap, not slots.has(fingerprint)

  claim result == (old slots).has(gap)
  claim if result { has_gained(slots, old slots, fingerprint) } else { slots == old slots }

  spec before = slots.list()

  if slots[at..].find(gap) is some(distance) {
    slots.copy_items(at, at + 1, distance)
    slots[at] = fingerprint
    proof moving_up_gains(slots, before, fingerprint, at, at + distance)
  } else {
    last_gap = slots[..at].find_last(gap) else return false
    slots.copy_items(last_gap + 1, last_gap, at - last_gap - 1)
    slots[at - 1] = fingerprint
    proof moving_down_gains(slots, before, fingerprint, at, last_gap)
  }

  true
}

// Merges two sorted lists, and keeps one of any fingerprint that's in both.
fn union(left: [u32], right: [u32]) -> List<u32> {
  proved require is_rising(left), is_rising(right)

  claim is_rising(result)
  claim every each: u32 { result.has(each) == (left.has(each) or right.has(each)) }

  var both = List<u32>(), i = 0, j = 0
  both.reserve_exact(left.size + right.size)
  while i < left.size and j < right.size {
    // Which side comes next is a coin toss, so this doesn't branch on it.
    (a, b) = (left[i], right[j])
    both.push(min(a, b))
    i += Int(a <= b)
    j += Int(b <= a)
  }

  both.extend(left[i..])
  both.extend(right[j..])
  both
}

// The fingerprints that the list holds.
pub spec fn Sparse.entries(self) -> [u32] {
  opaque

  claim is_rising(result) and result.size == @count
  claim every each: u32 { result.has(each) == @has(each) }

  @slots.filter(each => each != gap)
}

// Whether some sightings would leave a counter with this list.
pub spec fn Sparse.is_reachable(self) -> Bool {
  every each in @entries() { is_fingerprint(each) }
}

pub spec fn Sparse.is_written_as(self, bytes: [u8]) -> Bool {
  bytes.size == 4 * @count and every at, each in @entries() { bytes.load_le32(4 * at) == each }
}

pub spec fn Sparse.has(self, fingerprint: u32) -> Bool {
  fingerprint != gap and @slots.has(fingerprint)
}

// Whether the fingerprints are the earlier list's, and this one.
spec fn Sparse.is_with(self, earlier: Sparse, fingerprint: u32) -> Bool {
  every each: u32 { @has(each) == (earlier.has(each) or each == fingerprint) }
}

spec fn is_rising(fingerprints: [u32]) -> Bool {
  every j in 0..fingerprints.size {
    every i in 0..j { fingerprints[i] < fingerprints[j] }
  }
}

spec fn filled_count(slots: [u32]) -> Int { slots.count(each => each != gap) }

spec fn is_laid_out(slots: [u32]) -> Bool {
  slots.size <= max_sparse_size and is_rising_between_gaps(slots) and every g in 0..slots.size {
    if slots[g] == gap { parts_homes(slots, g) }
  }
}

spec fn is_rising_between_gaps(slots: [u32]) -> Bool {
  every j in 0..slots.size {
    every i in 0..j { slots[i] == gap or slots[i] < slots[j] }
  }
}

// Whether the fingerprints after a gap have their homes after it, and none of those before it is
// short of its home.
spec fn parts_homes(slots: [u32], g: Int) -> Bool {
  slots.size <= max_sparse_size and every i in 0..slots.size {
    if slots[i] != gap {
      if i < g { home_of(slots[i], slots.size) <= i } else { g < home_of(slots[i], slots.size) }
    }
  }
}

// Whether just the lower fingerprints come before `at`, and no gap comes between it and the home.
spec fn is_position(slots: [u32], at: Int, fingerprint: u32) -> Bool {
  slots.size <= max_sparse_size and 0 <= at <= slots.size and every i in 0..slots.size {
    if slots[i] == gap {
      (i < at) == (i < home_of(fingerprint, slots.size))
    } else {
      (i < at) == (slots[i] < fingerprint)
    }
  }
}

// Whether the slots are still laid out, and have gained just this fingerprint, which was new.
spec fn has_gained(slots: [u32], before: [u32], fingerprint: u32) -> Bool {
  is_laid_out(slots) and filled_count(slots) == filled_count(before) + 1 and every each: u32 {
    each == gap or slots.has(each) == (before.has(each) or each == fingerprint)
  }
}

// A set of fingerprints has just one layout, so lists that hold the same ones are equal.
pub proof fn same_fingerprints_are_equal(a: Sparse, b: Sparse) {
  require every each: u32 { a.has(each) == b.has(each) }

  claim a == b

  same_fingerprints_count_the_same(a.slots, b.slots)
  layouts_agree_up_to(a.slots, b.slots, a.slots.size)
}
