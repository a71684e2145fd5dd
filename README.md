# situations
How many different situations have your bots reached in this level? This package estimates that without keeping the situations. Each bot has a HyperLogLog counter for the level, and the counters merge across the swarm.

A counter starts as a sorted list of four-byte entries, with gaps that make it quick to search and add to, so it takes four to eight bytes a situation. At 3,073 situations it turns into 16,384 six-bit registers, which take 12,288 bytes however much more it sees. While it's a list the count is usually exact, and seldom more than one short. After that its standard error is 0.8% or less.

## Using it
Add this folder to your project with `stet add DIR testing/situations`, and then:

```stet
import testing/situations { Counter }

fn main() {
  var scout = Counter.new(), brawler = Counter.new()
  scout.add("cellar, lamp lit")
  scout.add("cellar, lamp out")
  brawler.add("cellar, lamp out")
  brawler.add("tower, door broken")

  var swarm = Counter.new()
  swarm.merge(scout)
  swarm.merge(Counter.from_bytes(brawler.to_bytes()))  // As if it came from another machine.
  Console.print("{swarm.estimate()} situations")  // 3 situations
}
```

| Call | What it does |
|-|-|
| `add(bytes)` | Counts a situation that's described by text or bytes. |
| `add_id(number)` | Counts one that's described by a u64, which needn't look random. Describe each situation in just one of these two ways. |
| `situations.add_sightings(edit counters, sightings)` | Does an `add_id` for each `Sighting { counter, id }`, where `counter` is a position in the list. It's over twice as fast when sightings hop among thousands of counters. |
| `merge(other)` | Takes in all that another counter has seen. Merging the same one twice does no harm. |
| `estimate()` | Returns about how many different situations it has seen. |
| `to_bytes()`, `Counter.from_bytes(bytes)` | Write and read a counter, in at most 12,293 bytes. Reading fails if the bytes are damaged. |
| `is_sparse()`, `heap_bytes()`, `registers()` | Show its form, its memory and its registers. |

The hashes are XXH64 and SplitMix64, with no secret, so someone who picks situations for their hashes can make the estimate as wrong as they like.

## The demo
Sixteen bots wander a dungeon of levers and doors. Build it with `stet build demo/main.stet -o tmp/demo`, and run `tmp/demo`:

    Level           Estimate     Exact     Error      Form     Bytes
    Broom cupboard         6         6     0.00%    sparse        32
    Wine cellar          138       138     0.00%    sparse       768
    Vault                 48        48     0.00%    sparse       256
    Clock tower        6,451     6,528    -1.18%    packed    12,288
    Signal box       686,965   684,283     0.39%    packed    12,288

The Vault has eight levers, but the bots found only 48 situations there, because its door's lever is behind the door.

## Speed
`stet build bench/night.stet -o tmp/night` builds a night of testing by 64 bots in 64 levels, which have from 10 to 4 million situations. It puts 100,000,000 sightings into 4,096 counters in each of four ways. These times are from one core of a virtual Xeon, include making up the sightings, and vary by a quarter from run to run.

| Sightings | Call | Time |
|-|-|-:|
| A bot stays in a level for 5,000 | `add_id` | 1.2 s |
| The same, as texts of 20 to 60 bytes. Formatting them takes about 3 s of this | `add` | 6.6 s |
| Each is for a random counter | `add_id` | 6.6 s |
| The same, in batches of 1,000 | `add_sightings` | 2.7 s |

The third mostly waits for memory, one sighting at a time, so use batches if you can. A progress report takes about 30 ms to write, read back, estimate and merge every counter, and estimate its level after each. The counters take 34 MB. The whole program peaks at 44 MB, since the allocator keeps some of what they outgrew.

bench/main.stet also times levels that all have over a million situations, which take 8 s by `add_id` and 3 s by `add_sightings`.

## What's proved
- A swarm's merged counters have exactly the registers of one counter that was given the same ids, in any order and with any repetition (proved.stet).
- For any two counters, in either form, a merge leaves each register at the higher of the two.
- `add` and `add_id` raise the situation's register to its rank, if that's higher, and change no other. That includes the call that makes a counter grow, so growing loses no register's value.
- A register and a rank are taken from a hash as HyperLogLog defines them.
- Writing a packed register leaves every other as it was.
- The list stays sorted, with no repeats, and never holds more than 3,072 entries. Adding to it or merging into it loses no entry and makes none up.
- Nothing in the package can overflow or index out of range, whatever bytes it's given. `add_sightings` checks its positions at run time, and panics before it changes anything if one isn't in the list.

## What's only tested
- The estimate: its accuracy, and that it never falls as situations are added.
- That a counter grows at just the right size, and that counters which saw the same situations are equal by `==`, in form as well as registers.
- That `add_sightings` does the same as `add_id`.
- That bytes read back as the same counter, and that damaged ones are refused. That rests on a 32-bit checksum.
- The hashes, against published values. `add` has its own XXH64 for short texts, which is compared with the library's at every length.
- Memory. `heap_bytes` works it out from the list's length, and leaves out the counter's own 32 bytes and the allocator's overhead. Measured by hand, a counter takes 48 bytes in all with three situations, and 12.5 KB when it's full.

The tests also compare counters with a textbook HyperLogLog, and with a plain counter that gives every answer and byte (tests/plain.tests). test/full_size.sh runs bench/main.stet, which checks its estimates against exact counts, and test/night.sh checks that the night's reports haven't changed.
