// Times a night of testing by 64 bots in 64 levels. A hundred million sightings arrive in each of
// four ways, with new counters and twenty progress reports for each. Times go to standard error,
// and what the reports found goes to standard output, so that two builds can be compared.
// Given the names of ways as arguments, it runs only those.

import situations { Counter, Sighting }
import splitmix

const bot_count = 64
const level_count = 64
const counter_count = bot_count * level_count
const report_count = 20
const sightings_per_report = 100_000_000 / report_count
const batch_size = 1000

// A bot reports `stay` sightings in one level, and then the turn passes to any bot in any level.
table Way | stay: Int {
  staying | 5000
  texts   | 5000
  hopping | 1
  batches | 1
}

// Levels have from 10 to 4 million situations, spread evenly in scale.
const level_sizes: List<u64> = List.filled_by(level_count, level => {
  size = 10.0 * 400_000.0.pow(F64(level) / F64(level_count - 1))
  u64(size.round().to_int() else panic("a level's size is a small number"))
})

// Makes up the sightings between two reports. Counter c belongs to level c % level_count, and no
// two levels share an id.
inline fn play(stay: Int, seed: Int, meet: fn(Int, u64)) {
  var state = splitmix.mix(u64(seed))
  for _ in 0..sightings_per_report / stay {
    counter = Int(splitmix.next(edit state) % counter_count)
    level = counter % level_count
    size = level_sizes[level]
    for _ in 0..stay {
      meet(counter, splitmix.next(edit state).mul_high(size) * 64 + u64(level))
    }
  }
}

const scenery = ", lamp lit, door locked, lever down, troll asleep, key lost."

// Describes a situation in 20 to 60 bytes. Its length is as hard to predict as its id.
inline fn describe(id: u64, edit text: Text) {
  text.clear()
  text.add("room {id}")
  text.add(scenery[..20 + Int(id % 41) - text.size])
}

fn absorb(way: Way, seed: Int, edit counters: [Counter]) {
  match way {
    :staying | :hopping => play(way.stay, seed, (at, id) => counters[at].add_id(id))
    :texts => {
      var text = ""
      play(way.stay, seed, (at, id) => {
        describe(id, edit text)
        counters[at].add(text)
      })
    }
    :batches => {
      var batch = List<Sighting>()
      play(way.stay, seed, (counter, id) => {
        batch.push(Sighting { counter, id })
        if batch.size == batch_size {
          situations.add_sightings(edit counters, batch)
          batch.clear()
        }
      })

      situations.add_sightings(edit counters, batch)
    }
  }
}

// Sends every counter to its level's. Returns a digest of every checksum and estimate on the way.
fn report(counters: [Counter], edit levels: [Counter]) -> u64 {
  var digest = u64(0)
  for at, counter in counters {
    bytes = counter.to_bytes()
    arrived = Counter.from_bytes(bytes)
    edit level = levels[at % level_count]
    level.merge(arrived)
    for found in [Int(bytes.load_le32(bytes.size - 4)), arrived.estimate(), level.estimate()] {
      digest = splitmix.mix(digest ^ u64(found))
    }
  }

  digest
}

fn run(way: Way) {
  var counters = List.filled(counter_count, Counter.new())
  var levels = List.filled(level_count, Counter.new())
  var digest = u64(0), absorbing = 0s, reporting = 0s
  for round in 0..report_count {
    start = Clock.monotonic()
    absorb(way, round, edit counters)
    absorbed = Clock.monotonic()
    digest = splitmix.mix(digest ^ report(counters, edit levels))
    absorbing += absorbed - start
    reporting += Clock.monotonic() - absorbed
  }

  total = levels.sum(level => level.estimate())
  heap = counters.sum(counter => counter.heap_bytes())
  Console.print("{way.name}: {total} situations, digest {digest.hex(16)}")
  Log.line("  sightings {absorbing.ms()} ms, reports {reporting.ms()} ms, heap {heap} bytes")
}

fn main() -> u8 {
  names = Env.args()
  chosen = Way.all.filter(way => names.is_empty() or names.any(name => name == way.name))
  if chosen.is_empty() {
    Log.line("the ways are staying, texts, hopping and batches")
    return 2
  }

  for way in chosen { run(way) }
  0
}
