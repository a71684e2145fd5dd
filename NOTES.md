# Notes

## Rules that must always hold
1. Counters that have seen the same situations are equal, whatever the order, repetition or merging, so a merge gives exactly the registers that one counter would hold had it seen everything. The same goes for surveys, level by level.
2. Growing out of the sparse form loses nothing.
3. Writing a packed register never disturbs its neighbours.
4. The estimate is typically within a percent or two of the truth, however few or many situations there are.
5. Meeting a new situation never lowers a counter's estimate.
6. A barely used counter stays tiny, and no counter takes more than a dozen or so kilobytes.
7. A counter or a survey that's sent to another bot arrives the same, or is refused.
8. No accepted counter crashes a comparison.
9. A run that reached nothing beyond its baseline never shows a low or an estimate above 0 for new, and one that would change the baseline always does, rounded or not.
10. Every figure, rounded or not, has 0 ≤ low ≤ estimate ≤ high, and its range holds the truth at least nine times in ten, at any sizes and overlap, unless situations were picked for their hashes.
11. Rounding moves no number by a whole step or more, and rounding again to the same step changes nothing.

## Other rules
- An estimate or a high that's too large for an Int is given as the largest Int. Only crafted input gets there.
- Two situations with the same fingerprint count as one, and about one full list in 15 has such a pair.
- A range's width is its high minus its low.
- A grown run has seen at least 3,073 situations, so against a list, new's low is at least 3,073 less the list's entries, before rounding.
- As a survey, bytes with a good checksum and another tag, such as a counter's, fail with `unknown_format`. A survey that holds an unreadable counter fails as that counter does. All other bad bytes fail with `damaged`, as when names are out of order, repeated or not UTF-8, or a level's counter is empty.
