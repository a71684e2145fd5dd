// The package's main law, as a function that makes the real calls. It's only here to be proved.

import ./core/fingerprint { Register, of_hash, rank_of, register_of }
import ./situations { Counter, hash_of_id, same_bytes_are_equal }

// Any number of bots each count their own ids, and are merged. One counter is given the same ids,
// in any order and with any repetition. The two end with the same registers.
pub fn swarm_matches_one_counter(bots: [List<u64>], everything: [u64]) -> Bool {
  proved require every id in everything {
    any ids in bots { ids.has(id) }
  }

  proved require every ids in bots {
    every id in ids { everything.has(id) }
  }

  claim result

  single = count(everything)
  var swarm = Counter.new()
  for at, ids in bots {
    invariant every register: Register { swarm.rank_in(register) <= single.rank_in(register) }
    invariant every earlier in bots[..at] { covers(swarm, earlier) }

    swarm.merge(count(ids))
  }

  swarm.registers() == single.registers()
}

// Any counter arrives as itself.
pub fn bytes_read_back(counter: Counter) -> Bool {
  claim succeeds and result

  bytes = counter.to_bytes()
  arrived = Counter.from_bytes(bytes)
  proof same_bytes_are_equal(arrived, counter, bytes)
  arrived == counter
}

fn count(ids: [u64]) -> Counter {
  claim covers(result, ids) and comes_from(result, ids)

  var counter = Counter.new()
  for at, id in ids {
    invariant covers(counter, ids[..at]) and comes_from(counter, ids[..at])

    counter.add_id(id)
  }

  counter
}

// No id has been lost.
spec fn covers(counter: Counter, ids: [u64]) -> Bool {
  every id in ids { counter.rank_in(register_for(id)) >= rank_for(id) }
}

// No rank has been made up.
spec fn comes_from(counter: Counter, ids: [u64]) -> Bool {
  every register: Register {
    counter.rank_in(register) == 0 or any id in ids {
      register_for(id) == register and rank_for(id) == counter.rank_in(register)
    }
  }
}

spec fn register_for(id: u64) -> Register { register_of(of_hash(hash_of_id(id))) }

spec fn rank_for(id: u64) -> Int { Int(rank_of(of_hash(hash_of_id(id)))) }
