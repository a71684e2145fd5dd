// Counts many sightings at once, for many counters.

part of situations

// A situation's id, and the position of the counter that should count it.
pub data Sighting { counter: Size, id: u64 }

// How many sightings ahead `add_sightings` asks for memory, and how many it sorts at once.
const lookahead = 24
const block_size = 1024

// Does the same as calling `add_id` for each sighting. It's faster when sightings hop among
// thousands of counters, since it can wait for the memory of several at once.
pub fn add_sightings(edit counters: [Counter], sightings: [Sighting]) {
  require sightings.all(sighting => sighting.counter < counters.size)

  claim are_after(counters, old counters, sightings)

  spec before = counters.list()

  proof no_sightings_change_nothing(before)

  // So few wouldn't repay the work of setting up a block.
  if sightings.size < 16 {
    for at, sighting in sightings {
      spec between = counters.list()

      counters[sighting.counter].add_id(sighting.id)
      proof one_more_sighting(counters, between, before, sightings[..at], sighting)
    }

    return
  }

  for start in 0..sightings.size by block_size {
    // The counters have met just the blocks so far.
    invariant are_after(counters, before, sightings[..start])

    spec between = counters.list()

    end = min(start + block_size, sightings.size)
    add_block(edit counters, sightings[start..end])
    proof sightings_add_up(
      counters,
      between,
      before,
      sightings[..start],
      sightings[start..end],
      sightings[..end],
    )
  }
}

// The order of sightings makes no difference, so this takes those for lists first. The processor
// can then predict each counter's form.
simd fn add_block(edit counters: [Counter], sightings: [Sighting]) {
  require sightings.size <= block_size
  proved require every sighting in sightings { sighting.counter < counters.size }

  claim are_after(counters, old counters, sightings)

  spec before = counters.list()

  // Only AVX-512 can multiply 64-bit lanes, and so hash in vectors.
  simd512.enable()
  var fingerprints = [u32(0); block_size]
  for at, sighting in sightings {
    invariant every k in 0..at { fingerprints[k] == fingerprint_of_id(sightings[k].id) }

    fingerprints[at] = of_hash(hash_of_id(sighting.id))
  }

  // Each position is written at both ends of what's unfilled, and only one end moves past it.
  var order = [u16(0); block_size], sparse_count: Size = 0

  // For the proof that no sighting is lost, `turns` says where in `order` each one went.
  spec var turns: [Int] = []
  for at, sighting in sightings {
    invariant every k in 0..sightings.size { order[k] < sightings.size }
    invariant turns.size == at and every i, turn in turns {
      (0 <= turn < sparse_count or sightings.size - (at - sparse_count) <= turn < sightings.size)
        and order[turn] == i
    }

    spec turns = turns + [
      if counters[sighting.counter].is_sparse() {
        sparse_count
      } else {
        sightings.size - 1 - (at - sparse_count)
      },
    ]
    order[sparse_count] = u16(at)
    order[sightings.size - 1 - (at - sparse_count)] = u16(at)
    sparse_count += Int(counters[sighting.counter].is_sparse())
  }

  spec ordered = order[..sightings.size].map(at => sightings[at])

  prove every i, sighting in sightings { ordered[turns[i]] == sighting }
  proof no_sightings_change_nothing(before)
  for turn in 0..sightings.size + lookahead {
    invariant are_after(counters, before, ordered[..max(turn - lookahead, 0)])

    if turn < sightings.size {
      coming = order[turn]
      counters[sightings[coming].counter].prefetch(fingerprints[coming])
    }

    if turn >= lookahead {
      spec between = counters.list()
      spec done = ordered[..turn - lookahead]

      due = order[turn - lookahead]
      counters[sightings[due].counter].add_fingerprint(fingerprints[due])
      proof one_more_sighting(counters, between, before, done, sightings[due])
      prove ordered[..turn - lookahead + 1] == done + [sightings[due]]
    }
  }

  proof order_makes_no_difference(counters, before, ordered, sightings)
}

inline fn Counter.prefetch(self, fingerprint: u32) {
  match @form {
    :sparse(list) => list.prefetch(fingerprint)
    :packed(registers) => registers.prefetch(register_of(fingerprint))
  }
}

// Whether each counter has met just the sightings that name it.
internal spec fn are_after(counters: [Counter], earlier: [Counter], sightings: [Sighting]) -> Bool {
  opaque

  counters.size == earlier.size
    and every at in 0..counters.size { counters[at].is_after(earlier[at], met_by(at, sightings)) }
}

internal spec fn met_by(counter: Int, sightings: [Sighting]) -> [u32] {
  opaque

  claim every each in result {
    any sighting in sightings {
      sighting.counter == counter and fingerprint_of_id(sighting.id) == each
    }
  }

  claim every sighting in sightings {
    sighting.counter != counter or result.has(fingerprint_of_id(sighting.id))
  }

  sightings
    .filter(sighting => sighting.counter == counter)
    .map(sighting => fingerprint_of_id(sighting.id))
}
