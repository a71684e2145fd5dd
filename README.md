# situations
This Stet package is for people who test a game with a swarm of bots. It estimates how many different situations the bots have reached in each level, without keeping the situations. Its main job is a nightly report of what tonight's run reached that no earlier run did, and what it missed.

You decide what a situation is, and describe each one by a number or by text. Counts up to about 3,000 are usually exact, and larger ones are typically within a percent or two. A level's count never takes much more than 12 KB. Rules such as that merging loses nothing are [proved](#whats-proved), while the accuracy of the estimates is [only tested](#whats-only-tested).

## The nightly report
Each bot records what it meets in a `Survey`, which has a counter for each named level. The *baseline* is a survey of all the earlier nights. Add this folder to your project with `stet add DIR testing/situations`, put this program in src/main.stet, and start it with `stet run`.

```stet
import testing/situations { Figure, Survey }

// Prints tonight's report, and returns the bytes to save as the next baseline.
fn report(bots: [Survey], saved: [u8]) -> List<u8> {
  var tonight = Survey.new()
  for bot in bots { tonight.merge(bot) }

  var baseline = Survey.from_bytes(saved)
  for (level, found) in tonight.compare(baseline) {
    Console.print("  {level}: new {describe(found.new)}, missed {describe(found.missed)}")
  }

  baseline.merge(tonight)
  baseline.to_bytes()
}

fn describe(figure: Figure) -> Text { "{figure.estimate} ({figure.low} to {figure.high})" }

// Stands in for a bot, which meets the situations with these ids in one level.
fn play(level: Str, first: u64, last: u64) -> Survey {
  var survey = Survey.new()
  for id in first..=last { survey.add_id(level, id) }
  survey
}

fn main() {
  // The first baseline is empty. You'd keep these bytes in a file from one night to the next.
  var saved = Survey.new().to_bytes()

  Console.print("Monday")
  saved = report([play("hall", 0, 1199), play("hall", 800, 1999), play("vault", 0, 47)], saved)
  Console.print("Tuesday")
  saved = report([play("hall", 1500, 2999), play("hall", 2500, 3999), play("vault", 0, 47)], saved)
  Console.print("The baseline is saved in {saved.size} bytes.")
}
```
```text
Monday
  hall: new 2000 (2000 to 2002), missed 0 (0 to 0)
  vault: new 48 (48 to 50), missed 0 (0 to 0)
Tuesday
  hall: new 1998 (1998 to 2000), missed 1499 (1499 to 1501)
  vault: new 0 (0 to 2), missed 0 (0 to 2)
The baseline is saved in 12544 bytes.
```

A merge can't be undone, so know these things before you rely on a report.

- **Print the range, and not the estimate alone.** New situations can hide in a large baseline, and only the high warns of them.
- **Always describe a situation in the same way.** Nothing can notice that one was described in two ways, such as by `add` and by `add_id`, so it's counted twice. If your game changes how it describes situations, start a new baseline.
- **Keep your levels' names.** A level that's renamed, even from "hall" to "Hall", shows as all new under one name and all missed under the other.
- **Merge only from bots that you trust.** The hashes are XXH64 and SplitMix64, with no secret, so someone who picks situations for their hashes can make an estimate as wrong as they like. So can anyone who sends you bytes, since the checksum only catches accidents.

## Reading a range
A `Comparison` has four figures: what the `run` and the `baseline` each reached, what's `new` (only the run reached it) and what was `missed` (only the baseline did). Each `Figure` has a `low`, an `estimate` and a `high`.

The estimate is the best guess, and the truth is from the low to the high, inclusive, at least nine times in ten. In tests it's 96 times in 100 or more, so in a game of 1,000 large levels, expect a few dozen ranges to just miss. What follows for new holds for missed too.

- **A low of 1 or more means that something is certainly new.** That's just when merging the run into the baseline would change it.
- **A low and an estimate of 0 mean that nothing new showed,** and not that there's none. The high says how much could be hiding, and is 0 only if the run is empty. For example, 50 new situations against a million often show as 0 (0 to 401).
- **The more the baseline has seen, the more it can hide.** Against 100,000 situations about one new one in 9 shows, and against a million, one in 85. So 1,000 new situations get a range about 430 wide against the first, and 1,450 against the second. For a small run against a large baseline, go by the range, since the estimate tends to be low.
- **Small counts are compared one by one.** While neither side has passed 3,072, a high that isn't 0 is 2 over the estimate, in case a few situations were taken for the same one.
- **The four figures needn't add up,** since each is estimated separately. Use new and missed, and don't subtract what the two reached.

Past 3,072, the range for what a counter has reached is its estimate, give or take just under 2%.

## Rounding
A figure's last digits mean little, so `rounded(step)` rounds it to a step of your choice. On a `Comparison`, it rounds all four figures. Nothing is rounded unless you ask.

```stet
import testing/situations { Figure, Survey }

fn show(label: Str, figure: Figure) {
  Console.print("{label}: {figure.estimate} ({figure.low} to {figure.high})")
}

fn main() {
  var baseline = Survey.new(), tonight = Survey.new()
  for id in u64(0)..100_000 { baseline.add_id("hall", id) }
  for id in u64(0)..101_000 { tonight.add_id("hall", id) }

  for (level, found) in tonight.compare(baseline) {
    show("new in {level}", found.new)
    show("to a step of 100", found.rounded(100).new)
    show("the baseline", found.baseline)
    show("to a step of 1,000", found.baseline.rounded(1000))
  }
}
```
```text
new in hall: 994 (792 to 1229)
to a step of 100: 1000 (700 to 1300)
the baseline: 101356 (99369 to 103343)
to a step of 1,000: 101000 (99000 to 104000)
```

- **The estimate goes to the nearest multiple of the step,** and a half goes up. The low goes down to a multiple and the high goes up to one, so the range still holds all that it did. A number that's already a multiple stays.
- **A low of 1 or more never becomes 0, in any figure,** since that would hide something that's certain. If it's under one step it's left as it was, and so is its estimate if that would become 0. So to a step of 100, 3 (3 to 5) is 3 (3 to 100), and 60 (60 to 62) is 100 (60 to 100).
- **A number whose multiple is too large for an Int** is left as it was too.
- **A step below 1 is the caller's mistake, and panics.** So check a step that comes from a user.

Read a rounded figure as you would any other, except that the counts and widths in the last section are before rounding.

## Surveys
| Call | What it does |
|-|-|
| `add(level, bytes)`, `add_id(level, number)` | Count a situation in a level, as a counter does. A name is any text, even empty, compared byte for byte. |
| `merge_counter(level, counter)` | Takes a counter into a level. |
| `merge(other)` | Takes in another survey, level by level. |
| `counter(level)` | Returns a level's counter, which is empty for an unknown name. |
| `levels()` | Lists the levels that have seen something, in byte order of their names. |
| `compare(baseline)` | Returns a name and a `Comparison` for each level in either survey, in the same order. |
| `to_bytes()`, `Survey.from_bytes(bytes)` | Write and read a survey, in 13 bytes plus 16 a level beyond its names and its counters' own bytes. Reading fails with `UnreadableSurvey` for any bytes that no survey would write. |

## Counters
A `Counter` counts one level's situations, and can be used without a survey.

```stet
import testing/situations { Counter }

fn main() {
  var scout = Counter.new(), brawler = Counter.new()
  scout.add("cellar, lamp lit")
  scout.add("cellar, lamp out")
  brawler.add("cellar, lamp out")
  brawler.add("tower, door broken")

  scout.merge(Counter.from_bytes(brawler.to_bytes()))  // As if it came from another machine.
  Console.print("{scout.estimate()} situations")
}
```
```text
3 situations
```

A counter is a HyperLogLog. It starts as a *list*, which takes four to eight bytes a situation, and whose count is usually exact and seldom more than one short. At 3,073 situations it *grows* into 16,384 six-bit *registers*, which take 12,288 bytes however much more it sees. From then on its standard error is 0.8% or less, and a new situation shows only if it raises a register.

| Call | What it does |
|-|-|
| `add(bytes)` | Counts a situation that's described by text or bytes. |
| `add_id(number)` | Counts one that's described by a u64, which needn't look random. Describe each situation in just one of these two ways. |
| `situations.add_sightings(edit counters, sightings)` | Does an `add_id` for each `Sighting { counter, id }`, where `counter` is a position in the list of counters. It's over twice as fast when sightings hop among thousands of counters. |
| `merge(other)` | Takes in all that another counter has seen. Merging the same one twice does no harm. |
| `estimate()` | Returns about how many different situations it has seen. |
| `reached()` | Returns that estimate as a `Figure`. |
| `compare(baseline)` | Returns a `Comparison`, with this counter as the run. |
| `to_bytes()`, `Counter.from_bytes(bytes)` | Write and read a counter, in at most 12,293 bytes. Reading fails with `Unreadable` if the bytes are damaged, are in another format, or hold a counter that no sightings could make. |
| `is_sparse()`, `heap_bytes()`, `registers()` | Return whether it's still a list, how many bytes its list or registers take now, and its registers. |

`add_sightings` panics, before it changes anything, if a position isn't in the list of counters. The compiler may warn that this check is slow, but it's just one pass, so write `// allow(slow-guard): one pass over the batch.` above your call.

## The demo
Sixteen bots wander a dungeon of levers and doors. Build it with `stet build demo/main.stet -o tmp/demo`, and run `tmp/demo`:

    Level           Estimate     Exact     Error      Form     Bytes
    Broom cupboard         6         6     0.00%    sparse        32
    Wine cellar          138       138     0.00%    sparse       768
    Vault                 48        48     0.00%    sparse       256
    Clock tower        6,451     6,528    -1.18%    packed    12,288
    Signal box       686,965   684,283     0.39%    packed    12,288

The Vault has eight levers, but the bots found only 48 situations there, because its door's lever is behind the door. The demo then compares the next night's run with that one:

    Level                                    New                        Missed
    Broom cupboard                    0 (0 to 2)                    0 (0 to 2)
    Clock tower                       0 (0 to 6)                    0 (0 to 6)
    Signal box      506,043 (490,637 to 521,778)  509,741 (494,300 to 525,510)
    Vault                             0 (0 to 2)                    0 (0 to 2)
    Wine cellar                       0 (0 to 2)                    0 (0 to 2)

The bots have stopped finding anything in four levels, but have much of the Signal box still to see.

## Speed
`stet build bench/night.stet -o tmp/night` builds a night of testing by 64 bots in 64 levels, which have from 10 to 4 million situations. It puts 100,000,000 sightings into 4,096 counters in each of four ways. These times are from one core of a virtual Xeon, include making up the sightings, and vary by a quarter from run to run.

| Sightings | Call | Time |
|-|-|-:|
| A bot stays in a level for 5,000 | `add_id` | 1.2 s |
| The same, as texts of 20 to 60 bytes. Formatting them takes about 3 s of this | `add` | 6.6 s |
| Each is for a random counter | `add_id` | 6.6 s |
| The same, in batches of 1,000 | `add_sightings` | 2.7 s |

The third mostly waits for memory, one sighting at a time, so use batches if you can. A progress report takes about 30 ms to write, read back, estimate and merge every counter, and estimate its level after each. The counters take 34 MB. The whole program peaks at 44 MB, since the allocator keeps some of what they outgrew.

bench/main.stet also times levels that all have over a million situations, which take 8 s by `add_id` and 3 s by `add_sightings`. The slowest levels are those that just fit in a list, which then has no gaps left. If every level has 3,072 situations, sightings take two to three times as long as they do in those huge levels.

bench/surveys.stet counts 100,000,000 ids by name, staying in a level for 5,000, in 1.7 s. It compares two surveys of 1,000 grown levels in 0.06 s.

## What's proved
The compiler proves the rules in this section for every input. How close an estimate is to the truth isn't proved, nor how often a range holds it.

A situation's hash picks one *register*, and gives a *rank* from 1 to 51. A list has an entry for each different *fingerprint*, which is the top 26 bits of a hash, with its rank.

**Counting and merging**
- However a swarm's counters take ids, texts and batches, and are merged, directly or as bytes, each equals one counter that was given all that reached it. Equal counters have the same form, registers and estimate.
- Meeting a situation again changes nothing, and the order of situations makes no difference.
- `add_sightings` does the same as an `add_id` for each sighting.
- `add` hashes a text just as Stet's own XXH64 does. A register and a rank are taken from a hash as HyperLogLog defines them.
- `add` and `add_id` raise the situation's register to its rank, if that's higher, and change no other. So writing a packed register never disturbs its neighbours, and growing loses no register's value.
- For any two counters, in either form, a merge leaves each register at the higher of the two.
- A counter stays a list until it has seen more than 3,072 different fingerprints, by adding or by merging. Until then its estimate is exactly their number, and afterwards it's at least 3,073. So neither adding to a list nor growing out of it lowers the estimate.
- The sum behind a grown counter's estimate takes in every register correctly. The formula that turns that sum into an estimate is only tested.
- `heap_bytes` never reports over 12,288, and reports exactly that once a counter has grown. For a list it reports four to eight bytes an entry, or 16 bytes for one entry.

**Surveys**
- Two surveys that have seen the same situations in the same levels are equal, however they took ids, texts and counters, or were merged. Counting in one level changes no other.
- A survey lists just the levels that have seen something, once each and in order. Comparing surveys lists just those in either, with the comparison of their counters.

**Bytes**
- Every counter's bytes read back as the same counter, and are at most 12,293 long. Bytes are accepted only if they're just what the returned counter would write. They fail as `unknown_format` if they have a good checksum and a first byte that no counter writes, and otherwise as `damaged`.
- Even from bytes, no list has an entry that no hash gives, and no grown counter has a register over 51, or all its registers empty.
- Every survey's bytes read back as an equal survey. Bytes are accepted only if they hold just the returned survey's levels, in order. A counter's bytes never read as a survey, nor the reverse.

**Figures, before rounding**
- `reached` has the counter's estimate, and is all zeros for an empty counter. A list's range is at most 3 wide. A grown counter's is at most 4% of its estimate wide, and starts at 3,073 or more.
- New's low is at least 1 if merging the run would change the baseline. Otherwise its low and estimate are 0, as they always are if the baseline met all that the run did.
- New's estimate and high never exceed the run's own, and its high is 0 just if the run is empty. Against an empty baseline, new is the run's figure.
- For two lists, new's estimate is exactly how many of the run's entries the baseline lacks, and its range is at most 3 wide.
- Swapping run and baseline swaps the figures, so each rule for new holds for missed too.

**Rounding**
- Any figure, to any step, is rounded just as the Rounding section says. Rounding a comparison rounds each of its four figures.
- Rounding never narrows a range, and moves no number by a whole step or more. A step of 1 changes nothing, and nor does rounding again to the same step.
- Rounded to any step, new's low is still at least 1 if merging the run would change the baseline, and otherwise its low and estimate are still 0.

**Every call**
- Every figure that the package returns, rounded or not, has 0 ≤ low ≤ estimate ≤ high.
- No call can overflow or index out of range, whatever bytes it's given, so no accepted counter crashes a comparison.

Three mistakes of a caller's aren't ruled out by these proofs. They're checked on every call, and panic: a batch's position that isn't in its list, a step below 1, and building a `Figure` of your own without 0 ≤ low ≤ estimate ≤ high.

## What's only tested
- The estimate of a counter that has grown: its accuracy, and that it never falls. Also that different situations seldom share a fingerprint.
- That ranges hold the truth nine times in ten, and how close and how narrow new and missed are once either counter has grown. test/ranges.sh tries 504 mixes of size and overlap 200 times each. Sets of over a million situations are simulated there, by drawing their registers.
- That equal surveys write the same bytes, how many they write, and which failure bad ones get.
- That bytes which were changed on the way are refused. That rests on a 32-bit checksum, so about one random change in four billion gets past it.
- That bytes are refused if their registers are too empty to have outgrown a list. It's proved that a real counter's bytes are never refused.
- That `add_id` hashes by SplitMix64. Its claims name the same function that it calls, and a test compares that with a published value.
- Where each register's six bits go in a grown counter's bytes, which other builds rely on. The claims read a register by the same function that the code does.
- That equal counters are the same key in a Map or a Set.
- Memory. `heap_bytes` works it out from the list's length, and leaves out the counter's own 32 bytes and the allocator's overhead. Tests check that adding, merging and reading allocate no more than a few times that. Measured by hand, a counter takes 48 bytes in all with three situations, and 12.5 KB when it's full. A test checks that a survey allocates at most 400 bytes for each barely used level.

The tests also compare counters with a textbook HyperLogLog, and with a plain counter that gives every answer and byte.

## Working on the package
| Where | What's there |
|-|-|
| situations.stet | The counter. Its other parts are batches.stet, counter_bytes.stet, figures.stet and counter_terms.stet, which has the terms of its claims. |
| survey.stet, survey_bytes.stet | The survey and its bytes. |
| core/ | The list, the registers, the hashes, the estimators, and the tag and checksum around all bytes. |
| proved.stet, proved/ | The laws that span several calls, and their helpers. |
| proofs/ | Lemmas that the prover needs. |
| tests/ | The tests that see only what a user does. The others are beside their code. |
| test/ | Scripts that run the benchmarks at full size and check their answers, run tests/ranges.stet, and run the examples above. |

`stet prove` checks the proofs, and `stet test --scripts` runs the tests and the scripts. Also run `sh slow/installed.sh`, which adds the package to a new project and makes every public call there. It's kept apart because it can take over a minute.
