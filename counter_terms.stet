// The terms that claims about a counter are written in. None of this is built or run.

part of situations

// What a register holds, in either form.
internal spec fn Counter.rank_in(self, register: Register) -> Int { @form.rank_in(register) }

spec fn Form.rank_in(self, register: Register) -> Int {
  match self {
    :sparse(list) => highest_rank(list.entries(), register)
    :packed(registers) => Int(registers.get(register))
  }
}

// Whether some sightings would leave a counter in this form.
spec fn is_reachable(form: Form) -> Bool {
  match form {
    :sparse(list) => list.is_reachable()
    :packed(registers) => registers.is_reachable()
  }
}

// The fingerprints in the counter's list. One that has grown has none.
internal spec fn Counter.entries(self) -> [u32] {
  if @form is :sparse(list) { list.entries() } else { [] }
}

// Whether this is what the earlier counter should be once it has met these fingerprints.
internal spec fn Counter.is_after(self, earlier: Counter, met: [u32]) -> Bool {
  opaque

  @has_ranks_after(earlier, met) and @has_list_after(earlier, met)
}

// Each register is raised to the highest rank that it met, if that's higher.
internal spec fn Counter.has_ranks_after(self, earlier: Counter, met: [u32]) -> Bool {
  every register: Register {
    @rank_in(register) == max(earlier.rank_in(register), highest_rank(met, register))
  }
}

// A list stays one just if all its fingerprints fit, and then it has them all and no others.
internal spec fn Counter.has_list_after(self, earlier: Counter, met: [u32]) -> Bool {
  all = earlier.entries() + met
  @is_sparse() == (earlier.is_sparse() and distinct_count(all) <= 3072)
    and (not @is_sparse() or every each: u32 { @entries().has(each) == all.has(each) })
}

// Whether this is what `merge` makes of the two.
internal spec fn Counter.is_merge_of(self, a: Counter, b: Counter) -> Bool {
  (if b.is_sparse() { @has_list_after(a, b.entries()) } else { not @is_sparse() })
    and every register: Register {
      @rank_in(register) == max(a.rank_in(register), b.rank_in(register))
    }
}

internal spec fn fingerprint_of_text(text: [u8]) -> u32 { of_hash(xxh.xxh64_spec(text, 0)) }

internal spec fn fingerprint_of_id(id: u64) -> u32 { of_hash(hash_of_id(id)) }
