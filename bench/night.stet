// Times a night of testing. A hundred million sightings arrive in each of four ways, with new
// counters for each. Unlike main.stet, it stops for twenty progress reports, and doesn't know the
// truth. Times go to standard error, and what the reports found goes to standard output, so that
// two builds can be compared. Given the names of ways as arguments, it runs only those.

import situations { Counter }
import splitmix
import ./swarm { Session, counter_count, level_count, level_of }

const report_count = 20
const sightings_per_report = 100_000_000 / report_count

// This is a size that a user might pick, and doesn't fill one of `add_sightings`'s blocks.
const batch_size = 1000

// `stay` is as in a Session.
table Way | stay: Int {
  staying | 5000
  texts   | 5000
  hopping | 1
  batches | 1
}

// No two levels share an id. The digests in test/night.sh depend on just these ids.
inline fn id_of(counter: Int, situation: u64) -> u64 {
  situation * level_count + u64(level_of(counter))
}

const scenery = ", lamp lit, door locked, lever down, troll asleep, key lost."

// Describes a situation in 20 to 60 bytes. Its length is as hard to predict as its id.
inline fn describe(id: u64, edit text: Text) {
  text.clear()
  text.add("room {id}")
  text.add(scenery[..20 + Int(id % 41) - text.size])
}

// Without `simd`, whether this gets a version for AVX2 turns on small changes, and skews the times.
simd fn absorb(way: Way, seed: Int, edit counters: [Counter]) {
  session = Session { sighting_count: sightings_per_report, smallest: 10.0, stay: way.stay, seed }
  match way {
    :staying | :hopping =>
      session.play((at, situation) => counters[at].add_id(id_of(at, situation)))
    :texts => {
      var text = ""
      session.play((at, situation) => {
        describe(id_of(at, situation), edit text)
        counters[at].add(text)
      })
    }
    :batches => session.add_in_batches(edit counters, batch_size, id_of)
  }
}

// Sends every counter to its level's. Returns a digest of every checksum and estimate on the way.
fn report(counters: [Counter], edit levels: [Counter]) -> u64 {
  var digest = u64(0)
  for at, counter in counters {
    bytes = counter.to_bytes()
    arrived = Counter.from_bytes(bytes)
    edit level = levels[level_of(at)]
    level.merge(arrived)
    for found in [Int(bytes.load_le32(bytes.size - 4)), arrived.estimate(), level.estimate()] {
      digest = splitmix.mix(digest ^ u64(found))
    }
  }

  digest
}

fn run(way: Way) {
  var counters = List.filled(counter_count, Counter.new())
  var levels = List.filled(level_count, Counter.new())
  var digest = u64(0), absorbing = 0s, reporting = 0s
  for round in 0..report_count {
    start = Clock.monotonic()
    absorb(way, round, edit counters)
    absorbed = Clock.monotonic()
    digest = splitmix.mix(digest ^ report(counters, edit levels))
    absorbing += absorbed - start
    reporting += Clock.monotonic() - absorbed
  }

  total = levels.sum(level => level.estimate())
  heap = counters.sum(counter => counter.heap_bytes())
  Console.print("{way.name}: {total} situations, digest {digest.hex(16)}")
  Log.line("  sightings {absorbing.ms()} ms, reports {reporting.ms()} ms, heap {heap} bytes")
}

fn main() -> u8 {
  names = Env.args()
  chosen = Way.all.filter(way => names.is_empty() or names.any(name => name == way.name))
  if chosen.is_empty() {
    Log.line("the ways are staying, texts, hopping and batches")
    return 2
  }

  for way in chosen { run(way) }
  0
}
