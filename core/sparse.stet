// A sorted list of distinct fingerprints, which is the form that a counter starts in.
//
// The list has gaps. Fingerprints are spread evenly, so each one's value says about where it
// belongs, which is its home. It's kept there, or as soon after as the lower ones allow, unless
// that would leave no room for the higher ones. So finding one usually takes one comparison of a
// few slots, and adding one moves only those up to the next gap. The layout doesn't depend on the
// order that they came in, so `==` can compare the slots.

import hint
import masks
import ./packed { packed_bytes }

// With one more fingerprint than this, packed registers would be smaller.
pub const max_sparse_size = packed_bytes / 4

// How many slots are compared at once.
const window = 16

// What an empty slot holds. No hash has this fingerprint, but bytes may, so `has_highest` stands
// for it.
pub const gap = u32.max_value()

type Count = u32 where it <= max_sparse_size

pub type Sparse { slots: List<u32> = [], pub readonly count: Count = 0, has_highest: Bool = false }
  where slots.size <= max_sparse_size
  tested claim is_rising(@fingerprints()) and @fingerprints().size == @count
  tested claim @slots.size == room_for(@count) and is_reachable(@slots)

pub Sparse is Equal

pub fn Sparse.new() -> Sparse { Sparse {} }

// Returns none unless the bytes are rising little-endian fingerprints, and few enough for a list.
pub simd fn Sparse.from_bytes(bytes: [u8]) -> Sparse? {
  if bytes.size % 4 != 0 or bytes.size / 4 > max_sparse_size { return none }
  fingerprints = bytes.load_le32s(each => each)
  for at in 1..fingerprints.size {
    if fingerprints[at - 1] >= fingerprints[at] { return none }
  }

  Sparse.of(fingerprints)
}

pub fn Sparse.write_to(self, edit out: List<u8>) { out.put_le32s(@fingerprints(), each => each) }

// Returns the fingerprints in order, with no gaps.
pub fn Sparse.fingerprints(self) -> List<u32> {
  var sorted = kept(@slots, each => each != gap)
  if @has_highest { sorted.push(gap) }
  sorted
}

// Adds a fingerprint if it's new. Returns false, and changes nothing, if there's no room for it.
pub inline fn Sparse.add(edit self, fingerprint: u32) -> Bool {
  proved require fingerprint != gap

  spec before = (old self).fingerprints()

  tested claim result == (before.size < max_sparse_size or before.has(fingerprint))
  tested claim if result {
    Set.of(@fingerprints()) == Set.of(before + [fingerprint])
  } else {
    self == old self
  }

  is_near_home(fingerprint, @slots) or @insert(fingerprint)
}

// Starts loading the slots that a search for this fingerprint is likely to read.
pub inline fn Sparse.prefetch(self, fingerprint: u32) {
  home = home_of(fingerprint, @slots.size)
  @slots.prefetch(home)
  @slots.prefetch(home + window - 1)
}

// Adds the other list's fingerprints. Returns false, and changes nothing, if they don't all fit.
pub simd fn Sparse.merge(edit self, other: Sparse) -> Bool {
  tested claim if result {
    Set.of(@fingerprints()) == Set.of((old self).fingerprints() + other.fingerprints())
  } else {
    self == old self
  }

  // Bots in one level soon have few situations that the swarm hasn't, and often none.
  if self == other { return true }
  missing = kept(other.fingerprints(), each => (each == gap) | (not is_near_home(each, @slots)))
  missing.is_empty() or @replace_with(union(@fingerprints(), missing))
}

// Returns how many bytes have been allocated for the list.
pub fn Sparse.heap_bytes(self) -> Int { 4 * @slots.size }

// Lays out rising fingerprints.
fn Sparse.of(sorted: [u32]) -> Sparse {
  proved require is_rising(sorted), sorted.size <= max_sparse_size

  has_highest = sorted.last() == gap
  placed = sorted[..sorted.size - Int(has_highest)]
  size = room_for(sorted.size)
  var slots = List.filled(size, gap), next = 0
  for i, each in placed {
    at = max(home_of(each, size), next)
    slots[min(at, size - placed.size + i)] = each
    next = at + 1
  }

  Sparse { slots, count: u32(sorted.size), has_highest }
}

// Returns false, and changes nothing, if there are too many fingerprints.
fn Sparse.replace_with(edit self, sorted: [u32]) -> Bool {
  proved require is_rising(sorted)

  if sorted.size > max_sparse_size { return false }
  self = Sparse.of(sorted)
  true
}

// Does what `add` does, for a fingerprint that isn't near its home.
simd fn Sparse.insert(edit self, fingerprint: u32) -> Bool {
  proved require fingerprint != gap, not is_near_home(fingerprint, @slots)

  hint.no_inline()
  size = @slots.size
  has_room = @count < max_sparse_size and room_for(@count + 1) == size
  if has_room and size >= window and insert_near_home(fingerprint, edit @slots) {
    @count += 1
    return true
  }

  at = position_of(fingerprint, @slots)
  if @slots.get(at) == fingerprint { return true }
  if has_room and insert_at(at, fingerprint, edit @slots) {
    @count += 1
    return true
  }

  @grow_with(fingerprint)
}

fn Sparse.grow_with(edit self, fingerprint: u32) -> Bool {
  proved require not @fingerprints().has(fingerprint)

  hint.no_inline()
  var sorted = @fingerprints()
  sorted.insert(sorted.partition_point(each => each < fingerprint), fingerprint)
  @replace_with(sorted)
}

// Returns how many slots this many fingerprints get. The sizes go 16, 24, 32, 48 and so on, and
// all but the smallest and the largest are from half to three quarters full.
inline fn room_for(count: Size) -> Int {
  proved require count <= max_sparse_size

  if count < window / 2 {
    return if count > 4 { 8 } else if count > 0 { 4 } else { 0 }
  }

  wanted = max((count * 4 + 2) / 3, window)
  step = 1 << (u64(wanted - 1).bit_width() - 2)
  min((wanted + step - 1) & -step, max_sparse_size)
}

// Returns the slot where a fingerprint belongs. A whole window follows it, if the list has one.
inline fn home_of(fingerprint: u32, size: Size) -> Int {
  proved require size <= max_sparse_size

  (Int(fingerprint) * max(size - window + 1, 0)) >> 32
}

// Whether the fingerprint is in the window at its home, as nearly all of a list's are.
inline fn is_near_home(fingerprint: u32, slots: [u32]) -> Bool {
  proved require slots.size <= max_sparse_size

  size = slots.size
  if size >= window {
    near = slots[home_of(fingerprint, size)..][..window]
    return masks.bitmask_x16(k => near[k] == fingerprint) != 0
  }

  // A shorter list has four slots or eight, if it has any.
  if size < 4 { return false }
  var is_found = false
  for k in 0..4 {
    is_found |= (slots[k] == fingerprint) | (slots[size - 4 + k] == fingerprint)
  }

  is_found
}

// Puts a new fingerprint in the window at its home, with no branch on where. Returns false, and
// changes nothing, if the window has no gap.
inline fn insert_near_home(fingerprint: u32, edit slots: [u32]) -> Bool {
  proved require window <= slots.size <= max_sparse_size

  edit near = slots[home_of(fingerprint, slots.size)..][..window]
  var held = [u32(0); window], moved = [u32(0); window]
  for k in 0..window { held[k] = near[k] }
  first_gap = u32(masks.bitmask_x16(k => held[k] == gap).trailing_zeros())
  if first_gap == window { return false }

  for k in 0..window {
    moved[k] = if k == 0 { 0 } else { held[k - 1] }
  }

  for k in 0..window {
    near[k] = if u32(k) <= first_gap { min(held[k], max(moved[k], fingerprint)) } else { held[k] }
  }

  true
}

// Returns the fingerprint's slot, or the one that it would come just before.
inline fn position_of(fingerprint: u32, slots: [u32]) -> Size {
  proved require slots.size <= max_sparse_size

  var at: Size = home_of(fingerprint, slots.size)
  while at > 0 and fingerprint <= slots[at - 1] < gap { at -= 1 }
  while at < slots.size and slots[at] < fingerprint { at += 1 }
  at
}

// Makes room by moving fingerprints up into the next gap, or failing that, down into the last.
// Returns false, and changes nothing, if there's no gap at all.
inline fn insert_at(at: Size, fingerprint: u32, edit slots: [u32]) -> Bool {
  proved require at <= slots.size

  if slots[at..].find(gap) is some(distance) {
    slots.copy_items(at, at + 1, distance)
    slots[at] = fingerprint
  } else {
    last_gap = slots[..at].find_last(gap) else return false
    slots.copy_items(last_gap + 1, last_gap, at - last_gap - 1)
    slots[at - 1] = fingerprint
  }

  true
}

// Does what `filter` does, with no branch on the test, which is often a coin toss.
inline fn kept(values: [u32], is_wanted: fn(u32) -> Bool) -> List<u32> {
  var wanted = List.filled(values.size, u32(0)), count: Size = 0
  for each in values {
    wanted[count] = each
    count += Int(is_wanted(each))
  }

  wanted.truncate(count)
  wanted
}

// Merges two sorted lists, and keeps one of any fingerprint that's in both.
fn union(left: [u32], right: [u32]) -> List<u32> {
  var both = List<u32>(), i = 0, j = 0
  both.reserve_exact(left.size + right.size)
  while i < left.size and j < right.size {
    // Which side comes next is a coin toss, so this doesn't branch on it.
    (a, b) = (left[i], right[j])
    both.push(min(a, b))
    i += Int(a <= b)
    j += Int(b <= a)
  }

  both.extend(left[i..])
  both.extend(right[j..])
  both
}

spec fn is_rising(fingerprints: [u32]) -> Bool {
  every at in 1..fingerprints.size { fingerprints[at - 1] < fingerprints[at] }
}

// Whether no gap comes between a fingerprint and its home.
spec fn is_reachable(slots: [u32]) -> Bool {
  every at, each in slots {
    home = home_of(each, slots.size)
    each == gap or not slots[min(at, home)..=max(at, home)].has(gap)
  }
}
