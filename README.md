# situations
How many different situations have your bots reached in this level? This package estimates that without keeping the situations. Each bot has a HyperLogLog counter for the level, and the counters merge across the swarm.

A counter starts as a sorted list of four-byte entries, with gaps that make it quick to search and add to, so it takes four to eight bytes a situation. At 3,073 situations it turns into 16,384 six-bit registers, which take 12,288 bytes however much more it sees. While it's a list the count is usually exact, and seldom more than one short. After that its standard error is 0.8% or less.

## Using it
Add this folder to your project with `stet add DIR testing/situations`, and then:

```stet
import testing/situations { Counter }

fn main() {
  var scout = Counter.new(), brawler = Counter.new()
  scout.add("cellar, lamp lit")
  scout.add("cellar, lamp out")
  brawler.add("cellar, lamp out")
  brawler.add("tower, door broken")

  var swarm = Counter.new()
  swarm.merge(scout)
  swarm.merge(Counter.from_bytes(brawler.to_bytes()))  // As if it came from another machine.
  Console.print("{swarm.estimate()} situations")  // 3 situations
}
```

| Call | What it does |
|-|-|
| `add(bytes)` | Counts a situation that's described by text or bytes. |
| `add_id(number)` | Counts one that's described by a u64, which needn't look random. Describe each situation in just one of these two ways. |
| `situations.add_sightings(edit counters, sightings)` | Does an `add_id` for each `Sighting { counter, id }`, where `counter` is a position in the list. It's over twice as fast when sightings hop among thousands of counters. |
| `merge(other)` | Takes in all that another counter has seen. Merging the same one twice does no harm. |
| `estimate()` | Returns about how many different situations it has seen. |
| `to_bytes()`, `Counter.from_bytes(bytes)` | Write and read a counter, in at most 12,293 bytes. Reading fails if the bytes are damaged, or hold a counter that no sightings could make. |
| `is_sparse()`, `heap_bytes()`, `registers()` | Show its form, its memory and its registers. |

`add_sightings` checks its positions at run time, and panics before it changes anything if one isn't in the list. The compiler may warn that this check is slow, but it's just one pass, so write `// allow(slow-guard): one pass over the batch.` above your call.

The hashes are XXH64 and SplitMix64, with no secret, so someone who picks situations for their hashes can make the estimate as wrong as they like. So can anyone who sends you bytes, since the checksum only catches accidents. A merge can't be undone, so merge only from bots that you trust.

## The demo
Sixteen bots wander a dungeon of levers and doors. Build it with `stet build demo/main.stet -o tmp/demo`, and run `tmp/demo`:

    Level           Estimate     Exact     Error      Form     Bytes
    Broom cupboard         6         6     0.00%    sparse        32
    Wine cellar          138       138     0.00%    sparse       768
    Vault                 48        48     0.00%    sparse       256
    Clock tower        6,451     6,528    -1.18%    packed    12,288
    Signal box       686,965   684,283     0.39%    packed    12,288

The Vault has eight levers, but the bots found only 48 situations there, because its door's lever is behind the door.

## Speed
`stet build bench/night.stet -o tmp/night` builds a night of testing by 64 bots in 64 levels, which have from 10 to 4 million situations. It puts 100,000,000 sightings into 4,096 counters in each of four ways. These times are from one core of a virtual Xeon, include making up the sightings, and vary by a quarter from run to run.

| Sightings | Call | Time |
|-|-|-:|
| A bot stays in a level for 5,000 | `add_id` | 1.2 s |
| The same, as texts of 20 to 60 bytes. Formatting them takes about 3 s of this | `add` | 6.6 s |
| Each is for a random counter | `add_id` | 6.6 s |
| The same, in batches of 1,000 | `add_sightings` | 2.7 s |

The third mostly waits for memory, one sighting at a time, so use batches if you can. A progress report takes about 30 ms to write, read back, estimate and merge every counter, and estimate its level after each. The counters take 34 MB. The whole program peaks at 44 MB, since the allocator keeps some of what they outgrew.

bench/main.stet also times levels that all have over a million situations, which take 8 s by `add_id` and 3 s by `add_sightings`. The slowest levels are those that just fit in a list, which then has no gaps left. If every level has 3,072 situations, sightings take two to three times as long as they do in those huge levels.

## What's proved
The laws that span several calls are in proved.stet. A situation's *fingerprint* is the top 26 bits of its hash, and its rank.

- A swarm's counters may take ids, texts and batches, and be merged directly or as bytes, in any order and to any depth. Each is then equal to one counter that was given all that reached it, in any order and with any repetition. That's by `==`, so it covers the form, the registers and the estimate.
- For any counter, meeting a situation again changes nothing, and the order of situations makes no difference.
- `add_sightings` does the same as an `add_id` for each sighting.
- `add` and `add_id` raise the situation's register to its rank, if that's higher, and change no other. That includes the call that makes a counter grow, so growing loses no register's value.
- For any two counters, in either form, a merge leaves each register at the higher of the two.
- A counter is a list for just as long as it has seen at most 3,072 different fingerprints, by adding or by merging, and its estimate is then exactly their number. After that it's at least 3,073, so neither adding to a list nor growing out of it lowers the estimate.
- Writing a packed register leaves every other as it was.
- `add` gives every text the hash that the library's XXH64 does. A register and a rank are taken from a hash as HyperLogLog defines them.
- Every counter's bytes read back as the same counter, and are at most 12,293 long. Bytes are accepted only if they're just what the counter that's returned would write. They fail as `unknown_format` just if they have a good checksum and an unknown tag.
- No counter, even from bytes, has an entry that no hash gives, a register over 51, or registers that are all empty.
- Both of the estimator's tallies, the one in vectors and the plain one, count every register at its weight. The formula that turns a tally into an estimate isn't proved.
- `heap_bytes` is never over 12,288, and is exactly that once a counter has grown. For a list it's four to eight bytes an entry, or 16 bytes for one entry.
- Nothing in the package can overflow or index out of range, whatever bytes it's given.

A batch's positions aren't proved to be in its list. They're checked on every call.

## What's only tested
- The estimate of a counter that has grown: its accuracy, and that it never falls. Also that different situations seldom share a fingerprint.
- That bytes which were changed on the way are refused. That rests on a 32-bit checksum, so about one random change in four billion gets past it.
- That nearly empty registers are refused whenever they couldn't have outgrown a list. It's proved that none which could are refused.
- That `add_id` hashes by SplitMix64. Its claims name the same function that it calls, and a test compares that with a published value.
- Where each register's six bits go in a grown counter's bytes, which other builds rely on. The claims read a register by the same function that the code does.
- That equal counters are the same key in a Map or a Set.
- Memory. `heap_bytes` works it out from the list's length, and leaves out the counter's own 32 bytes and the allocator's overhead. Tests check that adding, merging and reading allocate no more than a few times that. Measured by hand, a counter takes 48 bytes in all with three situations, and 12.5 KB when it's full.

The tests also compare counters with a textbook HyperLogLog, and with a plain counter that gives every answer and byte (tests/plain.tests). test/full_size.sh runs bench/main.stet, which checks its estimates against exact counts, test/night.sh checks that the night's reports haven't changed, and test/installed.sh adds the package to a new project and runs the example above.
