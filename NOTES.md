# Notes

## Open questions
- SPEC.md doesn't say whether a swarm's bots share one process. We assume that they may not, so a counter can be written as bytes and read back.
- May a counter stop being usable as the key of a Map or a Set? We assume not, since callers can do that today. If it may, a counter could put off each sighting until its memory has arrived, which would likely make one-call sightings for random counters two or three times as fast.
- Can every bot be trusted? We assume so. One crafted counter with every register at 51 is accepted, and once it's merged, the swarm's estimate is the largest Int for good. Refusing just that wouldn't help, since lower registers can fake any count. If bots can't be trusted, their bytes need signing and the hashes need a secret, which would change the format.

## Rules that must always hold
1. Merging counters gives exactly the registers that one counter would hold had it seen everything, whatever the order or repetition.
2. Growing out of the sparse form loses nothing.
3. Writing a packed register never disturbs its neighbours.
4. The estimate is typically within a percent or two of the truth, however few or many situations there are.
5. Meeting a situation again never changes a counter, and meeting a new one never lowers its estimate.
6. A barely used counter stays tiny, and no counter takes more than a dozen or so kilobytes.
7. A counter that's sent to another bot arrives as the same counter, or is refused.

## Other rules
- Counters that have seen the same situations are equal by `==`, and are the same key in a Map or a Set.
- A counter that has grown never estimates less than 3,073, since it's known to have seen that many.
- An estimate too large for an Int is given as the largest Int. Only crafted input gets there.
- In the list, two situations count as one if their hashes share the top 26 bits and the rank. About one full list in 15 has such a pair.
- Bytes are bad if no sightings could have made the counter that they hold, as when an entry's rank isn't one that its hash could have, a register is over 51, or the registers are too empty to have outgrown a list. Any counter that sightings could make is accepted, however unlikely.
- Bytes with a good checksum and an unknown tag fail with `unknown_format`, and all other bad bytes with `damaged`.
