// 16,384 registers of six bits each, in 12,288 bytes. Register i is bits 6i to 6i + 5, counting
// from the lowest bit of the first byte.

import ./fingerprint { Rank, Register, highest_rank, rank_of, register_count, register_of }

pub const packed_bytes = register_count * 6 / 8

// Eight registers fill six bytes, and can be handled together in one word.
const group_count = register_count / 8

type Group = Int where 0 <= it < group_count

// The array's size is part of its type, so no index into it needs a check at run time.
pub type Packed { bytes: Box<[u8; packed_bytes]> }

pub Packed is Equal

pub fn Packed.new() -> Packed {
  claim every register: Register { result.get(register) == 0 }

  Packed { bytes: Box.of([u8(0); packed_bytes]) }
}

// Returns none if the bytes aren't the right size.
pub fn Packed.from_bytes(bytes: [u8]) -> Packed? {
  if bytes.size != packed_bytes { return none }
  var registers = Packed.new()
  registers.bytes.value[..].copy_from(bytes)
  registers
}

pub fn Packed.write_to(self, edit out: List<u8>) { out.extend(@bytes.value) }

pub inline fn Packed.get(self, register: Register) -> Rank {
  (at, shift) = locate(register)
  u8((@bytes.value.load_le16(at) >> shift) & 63)
}

// Visits every register's rank, in order.
pub inline fn Packed.each(self, visit: fn(Rank)) {
  for group in 0..group_count {
    eight = @load_eight(group)
    for place in 0..8 { visit(u8((eight >> (place * 6)) & 63)) }
  }
}

// Sets a register to the rank, unless it already holds a higher one.
pub inline fn Packed.raise(edit self, register: Register, rank: Rank) {
  claim @get(register) == max((old self).get(register), rank)
  claim every other: Register { other == register or @get(other) == (old self).get(other) }

  // This writes even if nothing changes. A branch would have to wait for a load that often misses
  // the cache, and is hard to predict until the counter has seen a great deal.
  (at, shift) = locate(register)
  window = @bytes.value.load_le16(at)
  held = (window >> shift) & 63
  @bytes.value.store_le16(at, window ^ ((held ^ max(held, u16(rank))) << shift))
}

// Starts loading a register into the processor's cache.
pub inline fn Packed.prefetch(self, register: Register) {
  @bytes.value.prefetch(locate(register).0)
}

pub fn Packed.add_all(edit self, fingerprints: [u32]) {
  claim every register: Register {
    @get(register) == max(Int((old self).get(register)), highest_rank(fingerprints, register))
  }

  for each in fingerprints { @raise(register_of(each), rank_of(each)) }
}

// Raises each register to the other's, eight at a time.
pub fn Packed.merge(edit self, other: Packed) {
  claim every register: Register {
    @get(register) == max((old self).get(register), other.get(register))
  }

  for group in 0..group_count {
    invariant every register: Register {
      @get(register)
        == if register < group * 8 {
          max((old self).get(register), other.get(register))
        } else {
          (old self).get(register)
        }
    }

    @store_eight(group, max_of_eight(@load_eight(group), other.load_eight(group)))
  }
}

// Returns a group's eight registers, in the low 48 bits of a word.
inline fn Packed.load_eight(self, group: Group) -> u64 {
  claim every place in 0..8 { field(result, place) == @get(group * 8 + place) }

  at = group * 6
  u64(@bytes.value.load_le32(at)) | (u64(@bytes.value.load_le16(at + 4)) << 32)
}

inline fn Packed.store_eight(edit self, group: Group, eight: u64) {
  claim every place in 0..8 { @get(group * 8 + place) == field(eight, place) }
  claim every other: Register { other / 8 == group or @get(other) == (old self).get(other) }

  at = group * 6
  @bytes.value.store_le32(at, u32.wrap(eight))
  @bytes.value.store_le16(at + 4, u16.wrap(eight >> 32))
}

// The top bit of each of eight registers.
const top_bits: u64 = 0x8208_2082_0820

// Takes two words of eight registers, and returns the higher of each pair.
inline fn max_of_eight(a: u64, b: u64) -> u64 {
  claim every place in 0..8 {
    field(result, place) == max(field(a, place), field(b, place))
  } by bits

  // This compares the low five bits of every pair at once. The top bit that's lent to `a` stops a
  // borrow from reaching the next register, and is still there if `a` was at least as high.
  low_bits_win = (a | top_bits) -% (b & ~top_bits)
  a_wins = ((a & ~b) | (~(a ^ b) & low_bits_win)) & top_bits
  keep_a = (a_wins <<% 1) -% (a_wins >> 5)
  (a & keep_a) | (b & ~keep_a)
}

// Returns the offset of two bytes that hold the whole register, and its lowest bit within them.
// Every four registers fill three bytes. The first two registers are found in the first two bytes,
// and the others in the last two, so even the last register needs no padding after it.
inline fn locate(register: Register) -> (Int, Int) {
  second_pair = (register >> 1) & 1
  ((register >> 2) * 3 + second_pair, second_pair * 4 + (register & 1) * 6)
}

spec fn field(word: u64, place: Int) -> u64 { (word >> (place * 6)) & 63 }
