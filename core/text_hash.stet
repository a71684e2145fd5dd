// XXH64, with fewer branches for a text of 8 to 63 bytes.
//
// The usual code loops over the bytes that follow the last whole word. When lengths vary, the
// processor mostly guesses that loop wrong. This works out each step that those bytes might need,
// and keeps the result of the ones that they do.

import xxh

const prime1: u64 = 0x9e37_79b1_85eb_ca87
const prime2: u64 = 0xc2b2_ae3d_27d4_eb4f
const prime3: u64 = 0x1656_67b1_9e37_79f9
const prime4: u64 = 0x85eb_ca77_c2b2_ae63
const prime5: u64 = 0x27d4_eb2f_1656_67c5

pub inline fn hash_of_text(text: [u8]) -> u64 {
  size = text.size
  if size < 8 or size >= 64 { return xxh.xxh64(text) }

  var hash = if size >= 32 { hash_of_stripe(text) } else { prime5 }, at: Size = size & 32
  hash +%= u64(size)
  while at + 8 <= size {
    hash = (hash ^ round(0, text.load_le64(at))).rotate_left(27) *% prime1 +% prime4
    at += 8
  }

  hash = with_tail(hash, text.load_le64(size - 8) >> ((-size & 7) * 8), size & 7)
  hash = (hash ^ (hash >> 33)) *% prime2
  hash = (hash ^ (hash >> 29)) *% prime3
  hash ^ (hash >> 32)
}

// Starts the hash of a text whose first 32 bytes are its only whole stripe.
inline fn hash_of_stripe(text: [u8]) -> u64 {
  require text.size >= 32

  var lanes = [prime1 +% prime2, prime2, 0, 0 -% prime1], hash = u64(0)
  for k in 0..4 {
    lanes[k] = round(lanes[k], text.load_le64(k * 8))
    hash +%= lanes[k].rotate_left([1, 7, 12, 18][k])
  }

  for k in 0..4 { hash = (hash ^ round(0, lanes[k])) *% prime1 +% prime4 }
  hash
}

// Mixes in the low `count` bytes of the tail: four at once if it has them, and then one at a time.
inline fn with_tail(hash: u64, tail: u64, count: Int) -> u64 {
  with_four = (hash ^ ((tail & 0xffff_ffff) *% prime1)).rotate_left(23) *% prime2 +% prime3
  start = if count & 4 != 0 { with_four } else { hash }
  rest = tail >> ((count & 4) * 8)
  one = with_byte(start, rest)
  two = with_byte(one, rest >> 8)
  three = with_byte(two, rest >> 16)
  under_two = if count & 1 != 0 { one } else { start }
  from_two = if count & 1 != 0 { three } else { two }
  if count & 2 != 0 { from_two } else { under_two }
}

inline fn with_byte(hash: u64, bytes: u64) -> u64 {
  (hash ^ ((bytes & 255) *% prime5)).rotate_left(11) *% prime1
}

inline fn round(lane: u64, word: u64) -> u64 { (lane +% word *% prime2).rotate_left(31) *% prime1 }
