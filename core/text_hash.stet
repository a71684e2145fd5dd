// XXH64, with fewer branches for a text of 8 to 63 bytes.
//
// The usual code loops over the bytes that follow the last whole word. When lengths vary, the
// processor mostly guesses that loop wrong. This works out each step that those bytes might need,
// and keeps the result of the ones that they do.

part proofs/text_hash

import xxh

const prime1: u64 = 0x9e37_79b1_85eb_ca87
const prime2: u64 = 0xc2b2_ae3d_27d4_eb4f
const prime3: u64 = 0x1656_67b1_9e37_79f9
const prime4: u64 = 0x85eb_ca77_c2b2_ae63
const prime5: u64 = 0x27d4_eb2f_1656_67c5

pub inline fn hash_of_text(text: [u8]) -> u64 {
  claim result == xxh.xxh64(text)

  size = text.size
  if size < 8 or size >= 64 { return xxh.xxh64(text) }

  var hash = if size >= 32 { hash_of_stripe(text) } else { prime5 }, at: Size = size & 32
  hash +%= u64(size)
  proof starts_with_stripe(text)
  while at + 8 <= size {
    invariant finished(hash, text[at..]) == xxh.xxh64_spec(text, 0)

    proof takes_word(hash, text[at..])
    hash = with_word(hash, text.load_le64(at))
    at += 8
  }

  tail = text.load_le64(size - 8) >> ((-size & 7) * 8)
  proof last_word_holds_tail(text, at, tail)
  proof takes_tail(hash, text[at..], tail)
  avalanche(with_tail(hash, tail, size & 7))
}

// Starts the hash of a text whose first 32 bytes are its only whole stripe.
inline fn hash_of_stripe(text: [u8]) -> u64 {
  require text.size >= 32

  a = round(prime1 +% prime2, text.load_le64(0))
  b = round(prime2, text.load_le64(8))
  c = round(0, text.load_le64(16))
  d = round(0 -% prime1, text.load_le64(24))
  sum = rotate(a, 1) +% rotate(b, 7) +% rotate(c, 12) +% rotate(d, 18)
  with_lane(with_lane(with_lane(with_lane(sum, a), b), c), d)
}

// Mixes in the low `count` bytes of the tail: four at once if it has them, and then one at a time.
inline fn with_tail(hash: u64, tail: u64, count: Int) -> u64 {
  four = with_four(hash, tail & 0xffff_ffff)
  start = if count & 4 != 0 { four } else { hash }
  rest = tail >> ((count & 4) * 8)
  one = with_byte(start, rest & 255)
  two = with_byte(one, (rest >> 8) & 255)
  three = with_byte(two, (rest >> 16) & 255)
  under_two = if count & 1 != 0 { one } else { start }
  from_two = if count & 1 != 0 { three } else { two }
  if count & 2 != 0 { from_two } else { under_two }
}

inline fn with_lane(hash: u64, lane: u64) -> u64 { (hash ^ round(0, lane)) *% prime1 +% prime4 }

inline fn with_word(hash: u64, word: u64) -> u64 {
  rotate(hash ^ round(0, word), 27) *% prime1 +% prime4
}

inline fn with_four(hash: u64, four: u64) -> u64 {
  rotate(hash ^ (four *% prime1), 23) *% prime2 +% prime3
}

inline fn with_byte(hash: u64, byte: u64) -> u64 { rotate(hash ^ (byte *% prime5), 11) *% prime1 }

inline fn round(lane: u64, word: u64) -> u64 { rotate(lane +% word *% prime2, 31) *% prime1 }

inline fn avalanche(hash: u64) -> u64 {
  once = (hash ^ (hash >> 33)) *% prime2
  twice = (once ^ (once >> 29)) *% prime3
  twice ^ (twice >> 32)
}

// This compiles to the same instruction as `rotate_left`, but the prover can only match this form
// with the library's definition of the hash.
inline fn rotate(word: u64, bits: Int) -> u64 {
  require 0 < bits < 64

  (word <<% bits) | (word >> (64 - bits))
}
