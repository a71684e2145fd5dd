// 16,384 registers of six bits each, in 12,288 bytes. Register i is bits 6i to 6i + 5, counting
// from the lowest bit of the first byte.

import ./fingerprint { Rank, Register, register_count }

pub const packed_bytes = register_count * 6 / 8

// The array's size is part of its type, so no index into it needs a check at run time.
pub type Packed { bytes: Box<[u8; packed_bytes]> }

pub Packed is Equal

pub fn Packed.new() -> Packed { Packed { bytes: Box.of([u8(0); packed_bytes]) } }

pub inline fn Packed.get(self, register: Register) -> Rank {
  (at, shift) = locate(register)
  u8((@bytes.value.load_le16(at) >> shift) & 63)
}

// Sets a register to the rank, unless it already holds a higher one.
pub inline fn Packed.raise(edit self, register: Register, rank: Rank) {
  // This writes even if nothing changes. A branch would have to wait for a load that often misses
  // the cache, and is hard to predict until the counter has seen a great deal.
  (at, shift) = locate(register)
  window = @bytes.value.load_le16(at)
  held = (window >> shift) & 63
  @bytes.value.store_le16(at, window ^ ((held ^ max(held, u16(rank))) << shift))
}

// Returns the offset of two bytes that hold the whole register, and its lowest bit within them.
// Every four registers fill three bytes. The first two registers are found in the first two bytes,
// and the others in the last two, so even the last register needs no padding after it.
inline fn locate(register: Register) -> (Int, Int) {
  second_pair = (register >> 1) & 1
  ((register >> 2) * 3 + second_pair, second_pair * 4 + (register & 1) * 6)
}
