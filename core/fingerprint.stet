// What a counter needs to know about a situation's 64-bit hash, in 32 bits:
//
//   bits 31 to 18  the register, which is the hash's top 14 bits
//   bits 17 to 6   the hash's next 12 bits, which tell apart situations that share a register
//   bits 5 to 0    the rank, which is where the first 1 comes in the hash's low 50 bits, from 1
//
// Fingerprints are spread evenly over the u32s, as hashes are over the u64s.

pub const register_bits = 14
pub const register_count = 1 << register_bits

// This is the rank of a hash whose low 50 bits are all 0.
pub const max_rank = 64 - register_bits + 1

pub type Register = Int where 0 <= it < register_count

// What six bits can hold. A register that no situation has reached holds 0.
pub type Rank = u8 where it < 64

pub inline fn of_hash(hash: u64) -> u32 {
  spec rest = hash % (1 << 50)

  claim is_fingerprint(result)
  claim register_of(result) == Int(hash >> 50)
  claim result >> 6 == hash >> 38
  claim if rest == 0 { rank_of(result) == 51 } else { rest >> (50 - rank_of(result)) == 1 }

  // The 1 that follows the 50 bits stops the count of zeros at their end.
  rank = ((hash <<% register_bits) | (1 << (register_bits - 1))).leading_zeros() + 1
  (u32(hash >> 38) << 6) | u32(rank)
}

// Whether some hash has this fingerprint. The middle 12 bits are the first of those that the rank
// is counted in, so their first 1 has to be where the rank says, and past 12 they have none.
pub inline fn is_fingerprint(value: u32) -> Bool {
  (middle, rank) = ((value >> 6) & 0xfff, value & 63)
  (rank <= max_rank) & ((middle << min(rank, 13)) >> 12 == u32(rank <= 12))
}

pub inline fn register_of(fingerprint: u32) -> Register { Int(fingerprint >> 18) }

pub inline fn rank_of(fingerprint: u32) -> Rank { u8(fingerprint & 63) }

// What a register holds once it has seen these fingerprints: the highest rank of those that fall in
// it, or 0 if none does.
pub spec fn highest_rank(fingerprints: [u32], register: Register) -> Int {
  claim result >= 0
  claim every each in fingerprints { register_of(each) != register or rank_of(each) <= result }
  claim result == 0
    or any each in fingerprints { register_of(each) == register and rank_of(each) == result }

  last = fingerprints.last() else return 0
  before = highest_rank(fingerprints[..fingerprints.size - 1], register)
  if register_of(last) == register { max(before, Int(rank_of(last))) } else { before }
}

// With the claim on `of_hash`, this shows that `is_fingerprint` accepts just what hashes give.
pub proof fn each_fingerprint_has_a_hash(value: u32) {
  require is_fingerprint(value)

  claim of_hash((u64(value >> 6) << 38) | (u64(1 << 50) >> rank_of(value))) == value
}

// How many different values there are.
pub spec fn distinct_count(fingerprints: [u32]) -> Int {
  opaque

  distinct(fingerprints).size
}

spec fn distinct(fingerprints: [u32]) -> [u32] {
  claim result.all_distinct(each => each)
  claim every each: u32 { result.has(each) == fingerprints.has(each) }

  last = fingerprints.last() else return []
  before = distinct(fingerprints[..fingerprints.size - 1])
  if before.has(last) { before } else { before + [last] }
}

pub proof fn a_subset_counts_no_more(part: [u32], whole: [u32]) {
  require every each in part { whole.has(each) }

  claim distinct_count(part) <= distinct_count(whole)

  pigeonhole(distinct(part), each => each, distinct(whole))
}

// Any list of the same values with no repeats gives the count.
pub proof fn count_is_size_of(fingerprints: [u32], once_each: [u32]) {
  require once_each.all_distinct(each => each)
  require every each: u32 { once_each.has(each) == fingerprints.has(each) }

  claim distinct_count(fingerprints) == once_each.size

  pigeonhole(distinct(fingerprints), each => each, once_each)
  pigeonhole(once_each, each => each, distinct(fingerprints))
}

pub proof fn count_with_one_more(once_each: [u32], next: u32) {
  require once_each.all_distinct(each => each)

  claim distinct_count(once_each + [next]) == once_each.size + Int(not once_each.has(next))

  count_is_size_of(
    once_each + [next],
    if once_each.has(next) { once_each } else { once_each + [next] },
  )
}

// Of a register's fingerprints, just those whose middle bits are 1,024 or more have a rank under 3.
pub proof fn low_ranks_are_few(fingerprints: [u32], register: Register) {
  require every each in fingerprints {
    is_fingerprint(each) and register_of(each) == register and rank_of(each) <= 2
  }

  claim distinct_count(fingerprints) <= 3072

  spec once_each = distinct(fingerprints)
  prove every each in once_each {
    1024 <= each / 64 % 4096
      and each
        == register * (1 << 18)
          + each / 64 % 4096 * 64
          + if each / 64 % 4096 < 2048 { 2 } else { 1 }
  }

  pigeonhole_in_range(once_each, each => Int(each) / 64 % 4096, 1024, 4096)
}

pub proof fn ranks_of_a_union(both: [u32], a: [u32], b: [u32]) {
  require every each: u32 { both.has(each) == (a.has(each) or b.has(each)) }

  claim every register: Register {
    highest_rank(both, register) == max(highest_rank(a, register), highest_rank(b, register))
  }
}
