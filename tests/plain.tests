// Compares the package with a plain counter, which shares none of its code. That one gives the
// answers and writes the bytes that the package did before it was tuned.

import random
import situations { Counter, Sighting }
import splitmix
import xxh

type PlainCounter { fingerprints: Set<u32> = Set(), ranks: List<u8> = List.filled(16_384, u8(0)) }

fn PlainCounter.is_sparse(self) -> Bool { @fingerprints.size <= 3072 }

fn PlainCounter.add_fingerprint(edit self, fingerprint: u32) {
  @fingerprints.add(fingerprint)
  register = Int(fingerprint >> 18)
  @ranks[register] = max(@ranks[register], u8(fingerprint % 64))
}

fn PlainCounter.add_hash(edit self, hash: u64) {
  var rank = 1
  while rank <= 50 and (hash >> (50 - rank)) & 1 == 0 { rank += 1 }
  @add_fingerprint(u32(hash >> 38) * 64 + u32(rank))
}

fn PlainCounter.add_id(edit self, id: u64) { @add_hash(splitmix.mix(id +% splitmix.increment)) }

fn PlainCounter.estimate(self) -> Int {
  if @is_sparse() { return @fingerprints.size }
  m = 16_384.0
  weight = @ranks.sum(rank => if rank == 0 { i128(0) } else { i128((1 << 51) >> rank) })
  var power = F64(@ranks.count(rank => rank == 0)) / m
  var sigma = power
  for doublings in 0..20 {
    power *= power
    sigma += power * F64(1 << doublings)
  }

  count = 0.7213475204444817 * m * m / (F64(weight) / F64(1 << 51) + m * sigma)
  count.round().to_int_clamped(3073, Int.max_value())
}

fn PlainCounter.to_bytes(self) -> List<u8> {
  var bytes = List<u8>()
  if @is_sparse() {
    bytes.push(1)
    for fingerprint in @fingerprints.keys().sorted() { bytes.put_le32(fingerprint) }
  } else {
    bytes.push(2)
    for four in @ranks.chunks(4) {
      word = u32(four[0]) | (u32(four[1]) << 6) | (u32(four[2]) << 12) | (u32(four[3]) << 18)
      bytes.extend(word.le_bytes()[..3])
    }
  }

  bytes.put_le32(xxh.xxh32(bytes))
  bytes
}

fn expect_same(counter: Counter, plain: PlainCounter) {
  expect counter.is_sparse() == plain.is_sparse()
  expect counter.estimate() == plain.estimate()
  expect counter.registers() == plain.ranks
  bytes = plain.to_bytes()
  expect counter.to_bytes() == bytes
  expect Counter.from_bytes(bytes) == counter
}

test "ids are counted as the plain counter does, at every size" (seed: u64) {
  var counter = Counter.new(), plain = PlainCounter {}, seen = 0
  for count in [0, 1, 3, 7, 20, 100, 700, 2500, 3060, 3100, 10_000] {
    for n in seen..count {
      for id in [seed +% u64(n), seed +% u64(n / 2)] {
        counter.add_id(id)
        plain.add_id(id)
      }
    }

    expect_same(counter, plain)
    seen = count
  }
}

test "texts of every length are counted as the plain counter does" (seed: Int) {
  var rng = random.new(seed), counter = Counter.new(), plain = PlainCounter {}
  for size in 0..140 {
    text = List.filled_by(size, _ => u8(rng.below(256)))
    counter.add(text)
    plain.add_hash(xxh.xxh64(text))
  }

  expect_same(counter, plain)
}

test "batches are counted as the plain counter does" (seed: Int) {
  var rng = random.new(seed)
  var counters = List.filled(3, Counter.new()), plains = List.filled(3, PlainCounter {})
  for _ in 0..12 {
    // Counter 0 stays tiny, counter 1 stays a list, and counter 2 usually grows in some batch.
    batch = List.filled_by(rng.below(1500), _ => {
      counter = min(rng.below(5), 2)
      Sighting { counter, id: u64(rng.below([3, 500, 1_000_000][counter])) }
    })

    situations.add_sightings(edit counters, batch)
    for sighting in batch { plains[sighting.counter].add_id(sighting.id) }
  }

  for at, counter in counters { expect_same(counter, plains[at]) }
}

// Real hashes are spread evenly. These are bunched, and may include the lowest and highest
// fingerprints.
fn crafted_list(edit rng: random.Rng) -> PlainCounter {
  span = [1, 40, 9000, 1 << 22, 1 << 26][rng.below(5)]
  low = [0, ((1 << 26) - span) / 2, (1 << 26) - span][rng.below(3)]
  var plain = PlainCounter {}
  for _ in 0..rng.below([5, 100, 3071][rng.below(3)]) {
    plain.add_hash((u64(low + rng.below(span)) << 38) | (rng.next() >> (26 + rng.below(38))))
  }

  for extreme in [1 << 37, u64.max_value()] {
    if rng.chance(0.3) { plain.add_hash(extreme) }
  }

  plain
}

test "crafted lists are read, merged and added to as the plain counter does" (seed: Int) {
  var rng = random.new(seed), counter = Counter.new(), plain = PlainCounter {}
  for _ in 0..4 {
    theirs = crafted_list(edit rng)
    arrived = Counter.from_bytes(theirs.to_bytes())
    expect_same(arrived, theirs)
    counter.merge(arrived)
    for fingerprint in theirs.fingerprints { plain.add_fingerprint(fingerprint) }
    for _ in 0..rng.below(100) {
      id = rng.next()
      counter.add_id(id)
      plain.add_id(id)
    }

    expect_same(counter, plain)
  }
}

test "registers of any height are estimated as the plain counter does" (seed: Int) {
  var rng = random.new(seed), plain = PlainCounter {}
  (a, b) = (1 + rng.below(51), rng.below(52))
  for register in u32(0)..16_384 {
    plain.add_fingerprint((register << 18) | u32(min(a, b) + rng.below((a - b).abs() + 1)))
  }

  expect_same(Counter.from_bytes(plain.to_bytes()), plain)
}

// Callers can do this only while `==` compares a counter's fields.
test "a counter can be a key, however it came to see its situations" {
  var forward = Counter.new(), backward = Counter.new()
  for id in u64(0)..1000 {
    forward.add_id(id)
    backward.add_id(999 - id)
  }

  expect Set.of([forward, backward, Counter.new()]).size == 2
}
