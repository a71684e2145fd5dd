# Reviews

## 2027-01-06, at 1063867
**No bug found.**

### What I tried
I called the package from a project that had installed it, and ran the demo and the night, surveys and ranges benchmarks.

- **Rounding:** 29,260 figures and steps, around 0, halves and the largest Int. All matched the README's rules, worked in unlimited integers, and none changed when rounded again. Steps of 0 and -10 were refused.
- **Known answers:** 708 mixes of size and overlap, from one situation to 10 million, many of them around 3,072. Also 66 mixes of patterned situations, such as shifted ids, packed coordinates, floats' bits and similar texts. Each ran 100 to 1,000 times, and the worst range held the truth 95 times in 100. A counter of 5 billion ids was 0.2% off.
- **Surveys:** empty, very long, look-alike and NUL-holding names, in either order, and merging a survey into itself. A million levels were merged, sent and compared in 1.6 s.
- **Bytes:** 2 million altered surveys with good checksums. Each was refused, or wrote back the same bytes. A survey inside a survey, one written twice, and a counter read as a survey or the reverse were all refused.
- **Extreme counters:** every pair of 158, with registers at each rank up to 51, compared and rounded. None crashed, and new's low was 1 or more just when a merge changed the baseline.
- **Batches** at the edges of a block, and ones that make a counter grow, matched single calls.
- **Size:** 100 million sightings hopping among 4,096 lists that are just full took 9 s. 10,000 grown counters took about 12.5 KB each.

### For the owner to decide
The README or the notes name each of these, so I don't count them as bugs.

1. **Should a low under one step stay unrounded, even in a figure for what was reached?** Ids 0 to 59, to a step of 100, give (60, 100, 100), where the ticket's arithmetic gives (0, 100, 100). Ids 0 to 99,999, to a step of a million, give (99,369, 101,356, 1,000,000). So a report with one step for all levels still shows exact-looking digits in its small rows. For new and missed, that keeps a real change from reading as none. This is the open question in NOTES.md.
2. **Is it enough that only the high warns of hidden situations?** I added 50 new ids to a baseline of ids 0 to 999,999, a thousand times. New's low and estimate were 0 in 576 of them. The ranges allow for that, but a report that prints only the estimate would say that the bots found nothing.
3. **Should a bad step be a failure that the caller can catch?** A step of 0 or -10 panics, which ends a report program that takes its step from a setting and doesn't check it.

Crafted bytes still spoil a count for good: merging a counter with every register at 51 took an estimate of 100 to the largest Int. The surveys ticket settled that bots are trusted, so that needs no new decision.
