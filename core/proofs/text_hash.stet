// Shows that each step of the short hash is one of the library's.

part of text_hash

// What the library's hash ends as, once it has reached this value with under 32 bytes left. It
// starts a text that short at seed + prime5 + size, so the right seed starts it anywhere.
spec fn finished(hash: u64, rest: [u8]) -> u64 {
  opaque

  xxh.xxh64_spec(rest, seed_for(hash, rest))
}

spec fn seed_for(hash: u64, rest: [u8]) -> u64 {
  opaque

  claim rest.size >= 32 or result +% prime5 +% u64(rest.size) == hash

  hash -% u64(rest.size % 32) -% prime5
}

proof fn starts_with_stripe(text: [u8]) {
  require text.size < 64

  claim if text.size < 32 {
    xxh.xxh64_spec(text, 0) == finished(prime5 +% u64(text.size), text)
  }

  claim if text.size >= 32 {
    xxh.xxh64_spec(text, 0) == finished(hash_of_stripe(text) +% u64(text.size), text[32..])
  } by {
    stripe_acts_as_seed(text)
  }
}

proof fn stripe_acts_as_seed(text: [u8]) {
  require 32 <= text.size < 64

  claim xxh.xxh64_spec(text, 0) == xxh.xxh64_spec(text[32..], hash_of_stripe(text) +% 32 -% prime5)

  // The prover only sees this when the size is a constant.
  prove every size in 32..64 {
    if text.size == size {
      xxh.xxh64_spec(text, 0) == xxh.xxh64_spec(text[32..], hash_of_stripe(text) +% 32 -% prime5)
    }
  } by {
    cases size
  }
}

proof fn takes_word(hash: u64, rest: [u8]) {
  require 8 <= rest.size < 32

  claim finished(hash, rest) == finished(with_word(hash, rest.load_le64(0)), rest[8..])
}

proof fn takes_four(hash: u64, rest: [u8]) {
  require 4 <= rest.size < 8

  claim finished(hash, rest) == finished(with_four(hash, rest.load_le32(0)), rest[4..])
}

proof fn takes_byte(hash: u64, rest: [u8]) {
  require 1 <= rest.size < 4

  claim finished(hash, rest) == finished(with_byte(hash, rest[0]), rest[1..])
}

proof fn ends_with_avalanche(hash: u64, rest: [u8]) {
  require rest.size == 0

  claim finished(hash, rest) == avalanche(hash)
}

spec fn holds_bytes(word: u64, bytes: [u8]) -> Bool {
  bytes.size < 8 and every k in 0..bytes.size { (word >> (8 * k)) & 255 == bytes[k] }
}

proof fn last_word_holds_tail(text: [u8], at: Int, tail: u64) {
  require 8 <= text.size < 64, at == text.size / 8 * 8
  require tail == text.load_le64(text.size - 8) >> ((-text.size & 7) * 8)

  claim holds_bytes(tail, text[at..])
}

proof fn takes_tail(hash: u64, rest: [u8], tail: u64) {
  require holds_bytes(tail, rest)

  claim finished(hash, rest) == avalanche(with_tail(hash, tail, rest.size))

  if rest.size >= 4 {
    prove tail & 0xffff_ffff == rest.load_le32(0)
    takes_four(hash, rest)
    takes_bytes(with_four(hash, tail & 0xffff_ffff), rest[4..], tail >> 32)
  } else {
    // There are only single bytes to take.
    takes_bytes(hash, rest, tail)
  }
}

proof fn takes_bytes(hash: u64, rest: [u8], tail: u64) {
  require holds_bytes(tail, rest), rest.size < 4

  claim finished(hash, rest) == avalanche(with_tail(hash, tail, rest.size))

  spec one = with_byte(hash, tail & 255)
  spec two = with_byte(one, (tail >> 8) & 255)
  spec three = with_byte(two, (tail >> 16) & 255)
  if rest.size >= 1 {
    prove tail & 255 == rest[0]
    takes_byte(hash, rest)
  }

  if rest.size >= 2 {
    prove (tail >> 8) & 255 == rest[1]
    takes_byte(one, rest[1..])
  }

  if rest.size >= 3 {
    prove (tail >> 16) & 255 == rest[2]
    takes_byte(two, rest[2..])
  }

  ends_with_avalanche([hash, one, two, three][rest.size], rest[rest.size..])
}
