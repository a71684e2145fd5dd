// Estimates how many different situations game-testing bots have reached, without keeping them.
//
//     var counter = situations.Counter.new()
//     counter.add("cellar, lamp lit, door locked")
//
// A Counter is a HyperLogLog with 16,384 registers. It starts as a sorted list with a four-byte
// entry for each situation, and turns into 12,288 bytes of six-bit registers once those would be
// smaller.
//
// This file has the counter itself. Its batches, bytes and figures are in parts of their own, and
// core/ has its two forms and the arithmetic.

pub module

// Every index, shift and sum here and in core/ has to be proved safe.
must not panic

part batches, counter_bytes, counter_terms, figures, proofs/batches, proofs/situations

import splitmix
import xxh
import cpu/simd512
import ./core/estimator
import ./core/fingerprint {
  Register, a_subset_counts_no_more, count_is_size_of, distinct_count, highest_rank, is_fingerprint,
  max_rank, of_hash, rank_of, ranks_of_a_union, register_count, register_of,
}
import ./core/frame { has_good_checksum }
import ./core/novelty { Novelty }
import ./core/packed {
  Packed, grown_registers_are_reachable, packed_bytes, raised_registers_are_reachable,
  same_registers_are_equal,
}
import ./core/sparse { Sparse, max_sparse_size, same_fingerprints_are_equal }
import ./core/text_hash { hash_of_text }
import ./survey

// A counter for each named level of a game.
pub type Survey = survey.Survey

// Why some bytes weren't accepted as a survey.
pub type UnreadableSurvey = survey.UnreadableSurvey

type Form = sparse(Sparse) | packed(Packed)

// Two counters that have seen the same situations are equal, however they came to see them. A
// test of its own for `==` would stop callers from using a counter as a key.
pub type Counter { form: Form }
  // No call makes a counter that `from_bytes` would refuse.
  claim is_reachable(@form)

pub Counter is Equal

// Returns a counter that has seen nothing. It allocates no memory until it does.
pub fn Counter.new() -> Counter {
  claim every register: Register { result.rank_in(register) == 0 }
  claim result.is_sparse() and result.entries().is_empty()

  Counter { form: :sparse(Sparse.new()) }
}

// Counts a situation that's described by text or bytes.
pub fn Counter.add(edit self, situation: [u8]) {
  claim @is_after(old self, [fingerprint_of_text(situation)])

  @add_hash(hash_of_text(situation))
}

// Counts a situation that's described by a number, such as a packed state or a Zobrist hash. The
// number needn't look random. A situation that's also given to `add` is counted twice.
pub inline fn Counter.add_id(edit self, situation: u64) {
  claim @is_after(old self, [fingerprint_of_id(situation)])

  @add_hash(hash_of_id(situation))
}

// Makes this the counter that it would be if it had also seen all that the other has.
pub fn Counter.merge(edit self, other: Counter) {
  claim every register: Register {
    @rank_in(register) == max((old self).rank_in(register), other.rank_in(register))
  }

  claim if other.is_sparse() {
    @has_list_after(old self, other.entries())
  } else {
    not @is_sparse()
  }

  match edit @form {
    :packed(registers) => {
      spec before = registers
      add_to(edit registers, other.form)
      proof merged_registers_are_reachable(registers, :packed(before), other.form)
    }
    :sparse(list) => {
      if other.form is :sparse(theirs) and list.merge(theirs) {
        proof ranks_of_a_union(list.entries(), (old self).entries(), theirs.entries())
        return
      }

      var registers = pack(list.fingerprints())
      add_to(edit registers, other.form)
      proof merged_registers_are_reachable(registers, :sparse(list), other.form)
      @form = :packed(registers)
    }
  }
}

// Returns about how many different situations the counter has seen. Up to 3,072 it's usually
// exact, and from there on its standard error is 0.8% or less.
pub fn Counter.estimate(self) -> Int {
  claim if @is_sparse() { result == distinct_count(@entries()) <= 3072 } else { result > 3072 }

  prove @is_sparse() == false or distinct_count(@entries()) == @entries().size by {
    count_is_size_of(@entries(), @entries())
  }

  match @form {
    :sparse(list) => Int(list.count)
    // A counter that has grown is known to have seen more than a list holds, so growing never
    // lowers its estimate. Only situations that were crafted for their hashes can pass an Int.
    :packed(registers) => {
      estimator.estimate(registers).round().to_int_clamped(max_sparse_size + 1, Int.max_value())
    }
  }
}

// Whether the counter is still a list.
pub fn Counter.is_sparse(self) -> Bool { @form is :sparse(_) }

// Whether the counter has seen nothing.
internal fn Counter.is_empty(self) -> Bool { @form is :sparse(list) and list.count == 0 }

// Returns how many bytes the counter's list or registers take now, which is never more than 12,288.
// A call that changes the counter may briefly allocate a few times as much.
pub fn Counter.heap_bytes(self) -> Int {
  claim result <= 12_288
  claim if @is_sparse() {
    result <= 8 * @entries().size or (@entries().size == 1 and result == 16)
  }

  // It can't meet those limits by reporting less than its entries or its registers need.
  claim result >= if @is_sparse() { 4 * @entries().size } else { 12_288 }

  match @form {
    :sparse(list) => list.heap_bytes()
    :packed(_) => packed_bytes
  }
}

// Returns the 16,384 registers, a byte each. For a sparse counter, they're what it would grow into.
pub fn Counter.registers(self) -> List<u8> {
  claim result.size == register_count
  claim every register: Register { result[register] == @rank_in(register) }

  match @form {
    :sparse(list) => unpack(pack(list.fingerprints()))
    :packed(registers) => unpack(registers)
  }
}

internal inline fn hash_of_id(id: u64) -> u64 { splitmix.mix(id +% splitmix.increment) }

inline fn Counter.add_hash(edit self, hash: u64) {
  claim @is_after(old self, [of_hash(hash)])

  @add_fingerprint(of_hash(hash))
}

inline fn Counter.add_fingerprint(edit self, fingerprint: u32) {
  proved require is_fingerprint(fingerprint)

  claim @has_ranks_after(old self, [fingerprint])
  claim @has_list_after(old self, [fingerprint])

  match edit @form {
    :packed(registers) => {
      spec before = registers
      registers.raise(register_of(fingerprint), rank_of(fingerprint))
      proof raised_registers_are_reachable(registers, before)
    }
    :sparse(list) => if list.add(fingerprint) {
      proof ranks_of_a_union(list.entries(), (old self).entries(), [fingerprint])
    } else {
      @grow_with(fingerprint)
    }
  }
}

// Turns a full list into registers, along with the fingerprint that didn't fit. This is rare, but
// it's inline because its loop gets the caller's whole function a version for AVX2, in which every
// sighting is a tenth faster.
inline fn Counter.grow_with(edit self, fingerprint: u32) {
  proved require is_fingerprint(fingerprint),
    distinct_count(@entries() + [fingerprint]) > max_sparse_size
  proved require @is_sparse()

  claim not @is_sparse() and @has_ranks_after(old self, [fingerprint])

  var registers = Packed.new()
  add_to(edit registers, @form)
  registers.raise(register_of(fingerprint), rank_of(fingerprint))
  proof grown_registers_are_reachable(registers, @entries() + [fingerprint])
  @form = :packed(registers)
}

inline fn add_to(edit registers: Packed, form: Form) {
  claim every register: Register {
    registers.get(register) == max(Int((old registers).get(register)), form.rank_in(register))
  }

  match form {
    :sparse(list) => registers.add_all(list.fingerprints())
    :packed(theirs) => registers.merge(theirs)
  }
}

fn pack(fingerprints: [u32]) -> Packed {
  var registers = Packed.new()
  registers.add_all(fingerprints)
  registers
}

fn unpack(registers: Packed) -> List<u8> {
  List.filled_by(register_count, i => u8(registers.get(i)))
}
