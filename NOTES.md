# Notes

## Rules that must always hold
1. Merging counters gives exactly the registers that one counter would hold had it seen everything, whatever the order or repetition.
2. Growing out of the sparse form loses nothing.
3. Writing a packed register never disturbs its neighbours.
4. The estimate is typically within a percent or two of the truth, however few or many situations there are.
5. Meeting a situation again never changes a counter, and meeting a new one never lowers its estimate.
6. A barely used counter stays tiny, and no counter takes more than a dozen or so kilobytes.
7. A counter that's sent to another bot arrives as the same counter, or is refused.
8. Surveys that saw the same situations in the same levels are equal, whatever the order, repetition or merging, and one that's sent arrives the same or is refused.
9. A run that reached nothing beyond its baseline never shows a low or an estimate above 0 for new, and one that would change the baseline always does, rounded or not.
10. Every figure, rounded or not, has 0 ≤ low ≤ estimate ≤ high, and its range holds the truth at least nine times in ten, at any sizes and overlap, unless situations were picked for their hashes.
11. No accepted counter crashes a comparison.
12. Rounding moves no number by a whole step or more.
13. Rounding again to the same step changes nothing.

## Other rules
- Bots may be in different processes. They're trusted, so bytes aren't signed and the hashes have no secret.
- Counters that have seen the same situations are equal by `==`, and are the same key in a Map or a Set.
- A counter that has grown never estimates less than 3,073, since it's known to have seen that many.
- An estimate too large for an Int is given as the largest Int. Only crafted input gets there.
- In the list, two situations count as one if their hashes share the top 26 bits and the rank. About one full list in 15 has such a pair.
- Bytes are bad if no sightings could have made the counter that they hold, as when an entry's rank isn't one that its hash could have, a register is over 51, or the registers are too empty to have outgrown a list. Any counter that sightings could make is accepted, however unlikely.
- Bytes with a good checksum and an unknown tag fail with `unknown_format`, and all other bad bytes with `damaged`.
- So a survey's bytes that are read as a counter, or the reverse, fail with `unknown_format`. A survey that holds an unreadable counter fails as that counter does.
- A survey's bytes are bad if no survey would write them, as when names are out of order, repeated or not UTF-8, or a level's counter is empty.
- A range includes both ends, and its width is high minus low. A high too large for an Int is given as the largest Int.
- Swapping run and baseline swaps the figures exactly, so each rule for new covers missed too.
- New's estimate and high never exceed the run's own. Against an empty baseline, new is the run's reached figure, and for an empty run it's all zeros.
- A grown run has seen at least 3,073 situations, so against a list, new's low is at least 3,073 less the list's entries, before rounding.
- Rounding takes the estimate to the nearest multiple of the step, with a half going up, the low down and the high up. A step below 1 is the caller's mistake, and panics.
- A number is left as it was if its multiple is too large for an Int. So is a low from 1 to just under the step, and then the estimate too if it would go to 0.
- The limits on a range's width apply before rounding.
- Rounding never takes a low of 1 or more to 0, for any figure.
- Only the high warns of hidden situations, so a report should print the range and not the estimate alone.
- Nothing can notice that a situation was described in two ways. A game that changes how it describes situations has to start a new baseline, and one that renames a level sees it as all new and all missed.
