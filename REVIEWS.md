# Reviews

## 2027-01-06, at 1063867
**No bug found.**

### What I tried
I called the package from a project that had installed it, and ran the demo and the night, surveys and ranges benchmarks.

- **Rounding:** 29,260 figures and steps, around 0, halves and the largest Int. All matched the README's rules, worked in unlimited integers, and none changed when rounded again. Steps of 0 and -10 were refused.
- **Known answers:** 708 mixes of size and overlap, from one situation to 10 million, many of them around 3,072. Also 66 mixes of patterned situations, such as shifted ids, packed coordinates, floats' bits and similar texts. Each ran 100 to 1,000 times, and the worst range held the truth 95 times in 100. A counter of 5 billion ids was 0.2% off.
- **Surveys:** empty, very long, look-alike and NUL-holding names, in either order, and merging a survey into itself. A million levels were merged, sent and compared in 1.6 s.
- **Bytes:** 2 million altered surveys with good checksums. Each was refused, or wrote back the same bytes. A survey inside a survey, one written twice, and a counter read as a survey or the reverse were all refused.
- **Extreme counters:** every pair of 158, with registers at each rank up to 51, compared and rounded. None crashed, and new's low was 1 or more just when a merge changed the baseline.
- **Batches** at the edges of a block, and ones that make a counter grow, matched single calls.
- **Size:** 100 million sightings hopping among 4,096 lists that are just full took 9 s. 10,000 grown counters took about 12.5 KB each.

### For the owner to decide
The README or the notes name each of these, so I don't count them as bugs.

1. **Should a low under one step stay unrounded, even in a figure for what was reached?** Ids 0 to 59, to a step of 100, give (60, 100, 100), where the ticket's arithmetic gives (0, 100, 100). Ids 0 to 99,999, to a step of a million, give (99,369, 101,356, 1,000,000). So a report with one step for all levels still shows exact-looking digits in its small rows. For new and missed, that keeps a real change from reading as none. This is the open question in NOTES.md.
2. **Is it enough that only the high warns of hidden situations?** I added 50 new ids to a baseline of ids 0 to 999,999, a thousand times. New's low and estimate were 0 in 576 of them. The ranges allow for that, but a report that prints only the estimate would say that the bots found nothing.
3. **Should a bad step be a failure that the caller can catch?** A step of 0 or -10 panics, which ends a report program that takes its step from a setting and doesn't check it.

Crafted bytes still spoil a count for good: merging a counter with every register at 51 took an estimate of 100 to the largest Int. The surveys ticket settled that bots are trusted, so that needs no new decision.

## 2027-01-07, at 934b50e
**No bug found.**

### What I tried
I looked where the review above didn't, again from projects that had installed the package.

- **Other builds:** one workload of batches, texts, merges, surveys, comparisons and rounding gave the same bytes and figures in a development, a plain and a release build, without AVX-512, in JavaScript and in Wasm. Valgrind reported nothing. `stet release` passes on the package. An ARM build compiles, but I couldn't run it, and this machine can't build for Windows or a Mac.
- **Night after night:** 600 levels ran for 100 nights each, against a baseline that was merged, saved and read back every night. Six sizes went from 500 to 200,000 situations, three of them at or just past a list's limit. At the worst size, ranges for the baseline, new and missed each held the truth over 97 times in 100. None gave a false alarm.
- **Patterns:** in 378 series of strides, rotations and Gray codes, of up to 4 million ids, ranges held the truth 98 times in 100, and the worst estimate was 2.9% off. Ranges also held for ids with four bits set, snapshots with two bits set, and runs of zeros that differ only in length.
- **An argument from the value being changed,** as in merging a survey's own counter into a new level, or a list's counters into its first. The answers were right, and the time grew in proportion up to 80,000. So did the time to use nearly equal counters as keys.
- **Several bots at once:** 64 surveys built on threads, or merged into a shared one by tasks, matched those merged in turn.
- **Bytes:** a 4.4 GB survey of 360,000 grown levels read back equal in 6.5 s, and was refused with one bit flipped near its end. All 5.2 million pairs of flipped bits in a list of 100 were refused.
- **Rules that meet:** in 72,000 rounded comparisons, new and missed never had an estimate or a high above what was reached, and swapping still swapped them. No estimate fell in 3 million single sightings.
- **Misuse:** adding to the counter that a survey returns doesn't compile, so a sighting can't be lost that way. The demo prints the README's tables.

### For the owner to decide
The three questions above are still open. The README warns of this one too, so I don't count it as a bug.

4. **Should anything notice when bots describe situations in different ways?** One counter took ids 0 to 999 by `add_id`, and another took the same ids' eight bytes by `add`. Their comparison has 1,000 certainly new and 1,000 certainly missed, and their merge estimates 2,000. So if a game changes how it describes situations, its saved baseline is spoiled for good at the next merge, with no warning.
