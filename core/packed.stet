// 16,384 registers of six bits each, in 12,288 bytes. Register i is bits 6i to 6i + 5, counting
// from the lowest bit of the first byte.

import ./fingerprint {
  Rank, Register, distinct_count, highest_rank, is_fingerprint, low_ranks_are_few, max_rank,
  rank_of, register_count, register_of,
}

pub const packed_bytes = register_count * 6 / 8

// Four registers fill three bytes, and can be handled together in the low 24 bits of a word. A row
// is sixteen such words, which is one vector or two.
pub const row_count = register_count / 64

type Group = Int where 0 <= it < register_count / 4
type Row = Int where 0 <= it < row_count

// The array's size is part of its type, so no index into it needs a check at run time.
pub type Packed { bytes: Box<[u8; packed_bytes]> }

pub Packed is Equal

pub fn Packed.new() -> Packed {
  claim every register: Register { result.get(register) == 0 }

  Packed { bytes: Box.of([u8(0); packed_bytes]) }
}

// Returns none unless the bytes are the right size, and are registers that a counter could have.
pub fn Packed.from_bytes(bytes: [u8]) -> Packed? {
  claim if result is some(registers) { registers.is_reachable() and registers.is_written_as(bytes) }
  claim every written: Packed {
    if written.is_reachable() and written.is_written_as(bytes) { result is not none }
  }

  if bytes.size != packed_bytes { return none }
  var registers = Packed.new()
  registers.bytes.value[..].copy_from(bytes)
  if registers.has_real_ranks() and registers.has_outgrown_a_list() { registers } else { none }
}

// Whether no register is higher than a hash can make it.
simd fn Packed.has_real_ranks(self) -> Bool {
  claim result == every register: Register { @get(register) <= max_rank }

  var marks = u32(0)
  for row in 0..row_count {
    invariant (marks == 0) == every group in 0..row * 16 { mark_too_high(@load_four(group)) == 0 }

    fours = @load_row(row)
    for k in 0..16 { marks |= mark_too_high(fours[k]) }
  }

  prove every group: Group {
    every place in 0..4 { field(@load_four(group), place) == @get(group * 4 + place) }
  }

  marks == 0
}

// Takes a word of four registers, and returns the top bit of each that's 52 (0b110100) or more.
inline fn mark_too_high(four: u32) -> u32 {
  claim (result == 0) == every place in 0..4 { field(four, place) <= max_rank } by bits

  four & (four <<% 1) & ((four <<% 2) | (four <<% 3)) & 0x82_0820
}

// Real registers settle this within the first few.
fn Packed.has_outgrown_a_list(self) -> Bool {
  claim result == @hides_more_than_a_list()

  var has_reached_one = false
  for register in 0..register_count {
    invariant has_reached_one == any earlier in 0..register { @get(earlier) > 0 }

    rank = @get(register)
    if rank >= 3 or (rank > 0 and has_reached_one) { return true }
    has_reached_one |= rank > 0
  }

  false
}

pub fn Packed.write_to(self, edit out: List<u8>) {
  claim out.size >= old out.size and out[..old out.size] == old out
  claim @is_written_as(out[old out.size..])

  out.extend(@bytes.value)
}

pub inline fn Packed.get(self, register: Register) -> Rank {
  u8((@load_four(register / 4) >> (register % 4 * 6)) & 63)
}

// Returns registers 64 * row to 64 * row + 63, four to a word.
pub inline fn Packed.load_row(self, row: Row) -> [u32; 16] {
  claim every k in 0..16 { result[k] == @load_four(row * 16 + k) }

  var fours = [u32(0); 16]
  for k in 0..16 { fours[k] = @load_four(row * 16 + k) }
  fours
}

inline fn Packed.load_four(self, group: Group) -> u32 {
  at = group * 3
  u32(@bytes[at]) | (u32(@bytes[at + 1]) << 8) | (u32(@bytes[at + 2]) << 16)
}

// Sets a register to the rank, unless it already holds a higher one.
pub inline fn Packed.raise(edit self, register: Register, rank: Rank) {
  claim @get(register) == max((old self).get(register), rank)
  claim every other: Register { other == register or @get(other) == (old self).get(other) }

  // This writes even if nothing changes. A branch would have to wait for a load that often misses
  // the cache, and is hard to predict until the counter has seen a great deal. The two words
  // differ only in this register, so the higher word is the one with the higher rank.
  (at, shift) = locate(register)
  window = u32(@bytes.value.load_le16(at))
  replaced = (window & ~(u32(63) << shift)) | (u32(rank) << shift)
  @bytes.value.store_le16(at, u16.wrap(max(window, replaced)))

  spec group = register / 4
  prove every place in 0..4 {
    field(@load_four(group), place)
      == if place == register % 4 {
        max(field((old self).load_four(group), place), u32(rank))
      } else {
        field((old self).load_four(group), place)
      }
  } by {
    cases register % 4
  }
}

// Starts loading a register into the processor's cache.
pub inline fn Packed.prefetch(self, register: Register) {
  @bytes.value.prefetch(locate(register).0)
}

pub fn Packed.add_all(edit self, fingerprints: [u32]) {
  claim every register: Register {
    @get(register) == max(Int((old self).get(register)), highest_rank(fingerprints, register))
  }

  for each in fingerprints { @raise(register_of(each), rank_of(each)) }
}

// Raises each register to the other's, a row at a time.
pub simd fn Packed.merge(edit self, other: Packed) {
  claim every register: Register {
    @get(register) == max((old self).get(register), other.get(register))
  }

  for row in 0..row_count {
    invariant every group: Group {
      @load_four(group)
        == if group < row * 16 {
          max_of_four((old self).load_four(group), other.load_four(group))
        } else {
          (old self).load_four(group)
        }
    }

    (ours, theirs) = (@load_row(row), other.load_row(row))
    var higher = [u32(0); 16]
    for k in 0..16 { higher[k] = max_of_four(ours[k], theirs[k]) }
    @store_row(row, higher)
  }
}

inline fn Packed.store_row(edit self, row: Row, fours: [u32; 16]) {
  proved require every k in 0..16 { fours[k] < 1 << 24 }

  claim every group: Group {
    @load_four(group)
      == if group / 16 == row { fours[group % 16] } else { (old self).load_four(group) }
  }

  for k in 0..48 {
    invariant every at in 0..packed_bytes {
      @bytes[at]
        == if row * 48 <= at < row * 48 + k {
          byte_of(fours, at - row * 48)
        } else {
          (old self).bytes[at]
        }
    }

    @bytes[row * 48 + k] = byte_of(fours, k)
  }
}

inline fn byte_of(fours: [u32; 16], k: Int) -> u8 {
  require 0 <= k < 48

  u8.wrap(fours[k / 3] >> (k % 3 * 8))
}

// Takes two words of four registers, and returns the higher of each pair.
inline fn max_of_four(a: u32, b: u32) -> u32 {
  claim every place in 0..4 {
    field(result, place) == max(field(a, place), field(b, place))
  } by bits

  claim result < 1 << 24 by bits

  var higher = u32(0)
  for place in 0..4 {
    mask = u32(63) << (place * 6)
    higher |= max(a & mask, b & mask)
  }

  higher
}

// Returns the offset of two bytes that hold the whole register, and its lowest bit within them.
// Every four registers fill three bytes. The first two registers are found in the first two bytes,
// and the others in the last two, so even the last register needs no padding after it.
inline fn locate(register: Register) -> (Int, Int) {
  claim result.0 == register / 4 * 3 + register % 4 / 2
  claim result.1 == register % 4 * 6 - register % 4 / 2 * 8

  at = ((register >> 1) * 3) >> 1
  (at, register * 6 - at * 8)
}

pub spec fn Packed.is_written_as(self, bytes: [u8]) -> Bool { bytes == @bytes.value[..] }

// Whether some sightings would leave a counter with these registers.
pub spec fn Packed.is_reachable(self) -> Bool {
  opaque

  claim if result {
    every register: Register { @get(register) <= max_rank }
  }

  @hides_more_than_a_list() and every register: Register { @get(register) <= max_rank }
}

// Whether the registers could stand for more than the 3,072 fingerprints that a list holds. One
// register has 2,048 fingerprints of rank 1, 1,024 of rank 2 and 512 of rank 3, so that takes two
// registers, or a rank of 3 or more.
spec fn Packed.hides_more_than_a_list(self) -> Bool {
  any register: Register {
    @get(register) >= 3 or (@get(register) > 0 and any other in 0..register { @get(other) > 0 })
  }
}

spec fn field(word: u32, place: Int) -> u32 { (word >> (place * 6)) & 63 }

// Registers that have taken in more fingerprints than a list holds are ones that bytes may bring.
pub proof fn grown_registers_are_reachable(registers: Packed, fingerprints: [u32]) {
  require distinct_count(fingerprints) > 3072, every each in fingerprints { is_fingerprint(each) }
  require every register: Register {
    registers.get(register) == highest_rank(fingerprints, register)
  }

  claim registers.is_reachable()

  prove every each in fingerprints {
    0 < rank_of(each) <= max_rank and rank_of(each) <= registers.get(register_of(each))
  }

  if not registers.hides_more_than_a_list() {
    low_ranks_are_few(fingerprints, register_of(fingerprints.first() else 0))
  }
}

// So are any that have been raised from those, or merged with them.
pub proof fn raised_registers_are_reachable(registers: Packed, earlier: Packed) {
  require earlier.is_reachable()
  require every register: Register { earlier.get(register) <= registers.get(register) <= max_rank }

  claim registers.is_reachable()
}

// Every bit belongs to a register, so `==` compares just the registers.
pub proof fn same_registers_are_equal(a: Packed, b: Packed) {
  require every register: Register { a.get(register) == b.get(register) }

  claim a == b

  prove every at in 0..packed_bytes { a.bytes[at] == b.bytes[at] } by {
    spec group = at / 3
    prove a.get(group * 4) == b.get(group * 4) and a.get(group * 4 + 1) == b.get(group * 4 + 1)
    prove a.get(group * 4 + 2) == b.get(group * 4 + 2)
      and a.get(group * 4 + 3) == b.get(group * 4 + 3)
  }
}
