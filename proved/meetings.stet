// How the laws have a counter meet situations or travel as bytes, and lemmas about what it has
// seen.

part of proved

// A situation, described in either of the two ways.
pub type Situation = id(u64) | text(List<u8>)

fn meet(edit counter: Counter, situation: Situation) {
  claim counter.is_after(old counter, fingerprints_of([situation]))

  prove fingerprints_of([situation]) == [fingerprint_of(situation)]
  match situation {
    :id(id) => counter.add_id(id)
    :text(text) => counter.add(text)
  }
}

// Returns the counter once it has met these situations, in order.
fn after_meeting(start: Counter, met: [Situation]) -> Counter {
  claim result.is_after(start, fingerprints_of(met))

  var counter = copy start
  proof meeting_nothing_changes_nothing(start)
  for at, situation in met {
    spec before = counter

    meet(edit counter, situation)
    proof situations_add_up(counter, before, start, met[..at], [situation])
  }

  counter
}

fn sent_as_bytes(counter: Counter) -> Counter {
  claim succeeds and result == counter

  bytes = counter.to_bytes()
  arrived = Counter.from_bytes(bytes)
  proof same_bytes_are_equal(arrived, counter, bytes)
  arrived
}

// Whether the counter is what a new one would be after meeting just these situations.
spec fn has_seen(counter: Counter, met: [Situation]) -> Bool {
  counter.is_after(Counter.new(), fingerprints_of(met))
}

spec fn fingerprints_of(met: [Situation]) -> [u32] { met.map(each => fingerprint_of(each)) }

spec fn fingerprint_of(situation: Situation) -> u32 {
  opaque

  match situation {
    :id(id) => fingerprint_of_id(id)
    :text(text) => fingerprint_of_text(text)
  }
}

proof fn situations_add_up(
  last: Counter,
  between: Counter,
  first: Counter,
  early: [Situation],
  late: [Situation],
) {
  require between.is_after(first, fingerprints_of(early)),
    last.is_after(between, fingerprints_of(late))

  claim last.is_after(first, fingerprints_of(early + late))

  prove fingerprints_of(early + late) == fingerprints_of(early) + fingerprints_of(late)

  meetings_add_up(
    last,
    between,
    first,
    fingerprints_of(early),
    fingerprints_of(late),
    fingerprints_of(early + late),
  )
}

proof fn a_merge_has_seen_both(
  merged: Counter,
  a: Counter,
  b: Counter,
  ours: [Situation],
  theirs: [Situation],
) {
  require has_seen(a, ours), has_seen(b, theirs), merged.is_merge_of(a, b)

  claim has_seen(merged, ours + theirs)

  merges_add_up(merged, a, b, fingerprints_of(ours), fingerprints_of(theirs))
}

proof fn same_situations_are_equal(
  a: Counter,
  b: Counter,
  start: Counter,
  ours: [Situation],
  theirs: [Situation],
) {
  require a.is_after(start, fingerprints_of(ours)), b.is_after(start, fingerprints_of(theirs))
  require every each: Situation { ours.has(each) == theirs.has(each) }

  claim a == b

  meeting_nothing_changes_nothing(a)
  meetings_add_up(a, a, start, fingerprints_of(ours), [], fingerprints_of(theirs))
  same_meetings_are_equal(a, b, start, fingerprints_of(theirs))
}
