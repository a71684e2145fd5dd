import random
import sim
import tasks
import ./tests/helpers { merged }

// The textbook HyperLogLog, with a byte for each register. It shares no code with the package.
fn plain_registers(hashes: [u64]) -> List<u8> {
  var registers = List.filled(16_384, u8(0))
  for hash in hashes {
    var rank = 1
    while rank <= 50 and (hash >> (50 - rank)) & 1 == 0 { rank += 1 }
    register = Int(hash >> 50)
    registers[register] = max(registers[register], u8(rank))
  }

  registers
}

// Real hashes seldom have a high rank or share their first bits, so these often do.
fn awkward_hashes(count: Size, edit rng: random.Rng) -> List<u64> {
  var hashes = List<u64>()
  for _ in 0..count {
    top = if rng.chance(0.2) { rng.choice(hashes) else 0 } else { rng.next() }
    extra_zeros = if rng.chance(0.2) { rng.below(51) } else { 0 }
    hashes.push((top & 0xfffc_0000_0000_0000) | ((rng.next() >> 14) >> extra_zeros))
  }

  hashes
}

fn counter_of(hashes: [u64]) -> Counter {
  var counter = Counter.new()
  for hash in hashes { counter.add_hash(hash) }
  counter
}

// These all have different fingerprints, and there are several to a register.
fn distinct_hashes(from: Size, to: Size) -> List<u64> {
  List.filled_by(to - from, i => u64(from + i + 1) << 47)
}

test "a few hashes give the textbook's registers" (hashes: List<u64>) {
  expect counter_of(hashes).registers() == plain_registers(hashes)
}

test "many hashes give the textbook's registers" (seed: Int) {
  var rng = random.new(seed)
  hashes = awkward_hashes(rng.below(8000), edit rng)
  expect counter_of(hashes).registers() == plain_registers(hashes)
}

test "a counter grows just when registers are smaller, and loses nothing" (seed: Int) {
  var rng = random.new(seed), hashes = distinct_hashes(0, 3073)
  rng.shuffle(edit hashes)
  var counter = counter_of(hashes[..3072] + hashes[..3072])
  expect counter.is_sparse() and counter.registers() == plain_registers(hashes[..3072])
  counter.add_hash(hashes[3072])
  expect not counter.is_sparse() and counter.registers() == plain_registers(hashes)
}

test "the hash that makes a counter grow is counted" {
  hashes = distinct_hashes(0, 3072) + [0xffff_0000_0000_0000]
  expect counter_of(hashes).registers() == plain_registers(hashes)
}

test "order and repetition make no difference" (seed: Int) {
  var rng = random.new(seed)
  hashes = awkward_hashes(rng.below(6000), edit rng)
  var again = hashes + hashes[..hashes.size / 2]
  rng.shuffle(edit again)
  expect counter_of(again) == counter_of(hashes)
}

test "a counter takes under eight bytes a situation, and never over 12,288" {
  var counter = Counter.new()
  expect counter.heap_bytes() == 0
  for id in 1..5000 {
    counter.add_id(u64(id))
    expect counter.heap_bytes() <= min(max(8 * id, 16), 12_288)
  }
}

// Counters from different builds can only be merged if these stay the same. The numbers are the
// published XXH64 of no bytes and of "a", and the first output of SplitMix64 from a seed of 0.
test "the hashes are XXH64 and SplitMix64" {
  var counter = Counter.new()
  counter.add("")
  counter.add("a")
  counter.add_id(0)
  expect counter
    == counter_of([0xef46_db37_51d8_e999, 0xd24e_c4f1_a98c_6e5b, 0xe220_a839_7b1d_cdaf])
}

test "a merge equals one counter that saw everything, for each pair of forms" {
  // The ranges overlap, and their unions fall on both sides of the 3,072 that a list holds.
  ranges = [
    (0, 0),
    (0, 1),
    (0, 2000),
    (1000, 3072),
    (1000, 3073),
    (0, 3072),
    (0, 3073),
    (2000, 6000),
  ]
  counters = ranges.map(((from, to)) => counter_of(distinct_hashes(from, to)))
  for i, ours in ranges {
    for j, theirs in ranges {
      everything = distinct_hashes(ours.0, ours.1) + distinct_hashes(theirs.0, theirs.1)
      expect merged(counters[i], counters[j]) == counter_of(everything)
    }
  }
}

type Bot = Int where 0 <= it < 4
type Step = meet(Bot, u8) | explore(Bot, u8) | merge(Bot, Bot)

test "bots that meet situations and merge in any order agree with the textbook" (
  steps: List<Step>,
  seed: Int,
) {
  var rng = random.new(seed)
  world = awkward_hashes(6000, edit rng)
  var counters = List.filled(4, Counter.new()), seen = List.filled(4, Set<u64>())
  for step in steps {
    match step {
      :meet(bot, which) => {
        counters[bot].add_hash(world[which])
        seen[bot].add(world[which])
      }
      :explore(bot, where_from) => for hash in world[Int(where_from) * 16..][..1900] {
        counters[bot].add_hash(hash)
        seen[bot].add(hash)
      }
      :merge(into, from) => {
        counters[into].merge(copy counters[from])
        seen[into].add_all(copy seen[from])
      }
    }
  }

  for bot, counter in counters {
    expect counter.registers() == plain_registers(seen[bot].keys())
    expect counter == counter_of(seen[bot].keys())
  }
}

test "hashes that were crafted to fill every register give the largest Int" {
  expect counter_of(List.filled_by(16_384, i => u64(i) << 50)).estimate() == Int.max_value()
}

test "hashes that were crafted to share a register still count for what the list held" {
  counter = counter_of(List.filled_by(4096, i => u64(i) << 38))
  expect not counter.is_sparse() and counter.estimate() == 3073
}

test "a batch of sightings does the same as adding each one" (seed: Int) {
  var rng = random.new(seed)
  for count in [0, 1, 15, 16, 17, 25, 1024, 1025, 12_000] {
    // Counter 0 gets most of them, so in the longest batch it grows while the others stay sparse.
    sightings = List.filled_by(count, _ => Sighting {
      counter: if rng.chance(0.5) { 0 } else { rng.below(3) },
      id: u64(rng.below(10_000)),
    })

    var batched = List.filled(4, Counter.new()), singly = List.filled(4, Counter.new())
    add_sightings(edit batched, sightings)
    for sighting in sightings { singly[sighting.counter].add_id(sighting.id) }
    expect batched == singly
  }
}

test "a batch panics just if it names a counter that isn't in the list" {
  last = Sighting { counter: each(1, 2), id: 7 }
  sightings = List.filled(each(0, 2000), Sighting { counter: 0, id: 7 }) + [last]
  sim.allow_panics(1)
  if last.counter < 2 {
    expect add_to_two_counters(sightings)[1].estimate() == 1
  } else {
    expect add_to_two_counters(sightings) fails tasks.StopReport { reason: :panic, .. }
  }
}

fn add_to_two_counters(sightings: [Sighting]) -> List<Counter> {
  tasks.isolated(() => {
    var counters = List.filled(2, Counter.new())
    add_sightings(edit counters, sightings)
    counters
  })
}

// Returns a hash for each fingerprint that the register can have seen, if it's no higher than this.
fn hashes_up_to(register: Register, rank: Int) -> List<u64> {
  low_bits = List.filled_by(4095, i => u64(i + 1) << 38) + List.filled_by(39, i => (1 << 37) >> i)
  low_bits.filter(low => low >= (1 << 50) >> rank).map(low => (u64(register) << 50) | low)
}

test "nearly empty registers are accepted just if sightings can make them" {
  ranks = [(0, each(0, 1, 2, 3, 13, 51)), (16_383, each(0, 1, 2, 3))]
  var registers = Packed.new()
  for (register, rank) in ranks { registers.raise(register, u8(rank)) }
  var bytes: List<u8> = [2]
  registers.write_to(edit bytes)
  bytes.put_le32(xxh.xxh32(bytes))

  fullest = counter_of(ranks.flat_map(((register, rank)) => hashes_up_to(register, rank)))
  if fullest.is_sparse() {
    expect Counter.from_bytes(bytes) fails :damaged
  } else {
    expect Counter.from_bytes(bytes) == fullest
  }
}
