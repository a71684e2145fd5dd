// The package's laws, as functions that make the real calls. They're only here to be proved.

import ./core/fingerprint { a_subset_counts_no_more, count_is_size_of }
import ./situations {
  Comparison, Counter, Figure, Sighting, a_merge_changes_what_is_not_covered, add_sightings,
  fingerprint_of_id, fingerprint_of_text, meeting_nothing_changes_nothing, meetings_add_up,
  merges_add_up, met_by, more_meetings_cover, no_sightings_change_nothing, one_more_sighting,
  same_bytes_are_equal, same_meetings_are_equal,
}
import ./survey { Survey, same_counters_are_equal, surveys_with_the_same_bytes_are_equal }

pub type Situation = id(u64) | text(List<u8>)

// One thing that happens in a swarm. The numbers are the positions of counters, and for a merge the
// first takes in the second.
pub type Step =
  | meet(Size, Situation)
  | batch(List<Sighting>)
  | merge(Size, Size)
  | merge_as_bytes(Size, Size)

// The same for a swarm's surveys. Each text is a level's name.
pub type SurveyStep =
  | meet(Size, Text, Situation)
  | merge_counter(Size, Text, List<Situation>)
  | merge(Size, Size)

// A swarm's counters meet situations and are merged, in any order and to any depth. Another counter
// is given all that has reached one of them, in any order and with any repetition. The two are
// equal, so they have the same registers, form, estimate and bytes.
pub fn swarm_matches_one_counter(
  size: Size,
  steps: [Step],
  chosen: Size,
  everything: [Situation],
) -> Bool {
  require chosen < size
  proved require every each: Situation { everything.has(each) == reached(chosen, steps).has(each) }

  claim succeeds and result

  var swarm = List.filled(size, Counter.new())
  for at, step in steps {
    invariant swarm.size == size and have_seen(swarm, steps[..at])

    take_step(edit swarm, step, proof_only(steps[..at].list()))
    prove steps[..at + 1] == steps[..at] + [step]
  }

  single = after_meeting(Counter.new(), everything)
  proof same_situations_are_equal(
    swarm[chosen],
    single,
    Counter.new(),
    reached(chosen, steps),
    everything,
  )
  swarm[chosen] == single
}

// Whatever a counter has seen so far, the order and the repetition of what it meets next make no
// difference. So meeting a situation again changes nothing.
pub fn order_and_repeats_change_nothing(
  start: Counter,
  ours: [Situation],
  theirs: [Situation],
) -> Bool {
  proved require every each: Situation { ours.has(each) == theirs.has(each) }

  claim result

  (a, b) = (after_meeting(start, ours), after_meeting(start, theirs))
  proof same_situations_are_equal(a, b, start, ours, theirs)
  a == b
}

// For any counters, a batch does the same as an `add_id` for each sighting.
pub fn batch_matches_single_calls(start: [Counter], sightings: [Sighting]) -> Bool {
  claim result

  var batched = start.list(), singly = start.list()
  add_sightings(edit batched, sightings)
  proof no_sightings_change_nothing(start)
  for at, sighting in sightings {
    spec before = singly

    singly[sighting.counter].add_id(sighting.id)
    proof one_more_sighting(singly, before, start, sightings[..at], sighting)
  }

  prove every at in 0..start.size { batched[at] == singly[at] } by {
    same_meetings_are_equal(batched[at], singly[at], start[at], met_by(at, sightings))
  }

  batched == singly
}

// No situations can lower a list's estimate, even if they make it grow, or raise it by more than
// their number while it stays a list.
pub fn list_estimate_never_falls(start: Counter, met: [Situation]) -> Bool {
  require start.is_sparse()

  claim result

  later = after_meeting(start, met)
  proof {
    if later.is_sparse() {
      a_subset_counts_no_more(start.entries(), later.entries())
      pigeonhole(later.entries(), each => each, start.entries() + fingerprints_of(met))
    }
  }

  (was, now) = (start.estimate(), later.estimate())
  now >= was and (not later.is_sparse() or now <= was + met.size)
}

// Any counter arrives as itself.
pub fn bytes_read_back(counter: Counter) -> Bool {
  claim succeeds and result

  sent_as_bytes(counter) == counter
}

// A swarm's surveys meet situations, take in counters and are merged, in any order and to any
// depth. Any two that the same situations have reached, in the same levels, are equal.
pub fn surveys_that_saw_the_same_are_equal(
  size: Size,
  steps: [SurveyStep],
  a: Size,
  b: Size,
) -> Bool {
  require a < size, b < size
  proved require every level: Text {
    every each: Situation {
      surveyed(a, level, steps).has(each) == surveyed(b, level, steps).has(each)
    }
  }

  claim result

  var swarm = List.filled(size, Survey.new())
  proof meeting_nothing_changes_nothing(Counter.new())
  for at, step in steps {
    invariant swarm.size == size and have_surveyed(swarm, steps[..at])

    take_survey_step(edit swarm, step, proof_only(steps[..at].list()))
  }

  prove every level: Text { swarm[a].counter(level) == swarm[b].counter(level) } by {
    same_situations_are_equal(
      swarm[a].counter(level),
      swarm[b].counter(level),
      Counter.new(),
      surveyed(a, level, steps),
      surveyed(b, level, steps),
    )
  }

  proof same_counters_are_equal(swarm[a], swarm[b])
  swarm[a] == swarm[b]
}

// Any survey arrives as itself.
pub fn survey_bytes_read_back(sent: Survey) -> Bool {
  claim succeeds and result

  bytes = sent.to_bytes()
  arrived = Survey.from_bytes(bytes)
  proof surveys_with_the_same_bytes_are_equal(arrived, sent, bytes)
  arrived == sent
}

// For any two counters, something is surely new just if a merge would change the baseline. That
// holds before rounding, and after rounding to any step.
pub fn new_shows_whether_a_merge_changes(run: Counter, baseline: Counter, step: Int) -> Bool {
  proved require step >= 1

  claim result

  var merged = copy baseline
  merged.merge(run)
  proof a_merge_changes_what_is_not_covered(merged, baseline, run)
  found = run.compare(baseline)
  [found.new, found.rounded(step).new].all(new => {
    if merged == baseline { new.low == 0 and new.estimate == 0 } else { new.low >= 1 }
  })
}

// Testers are never told of something new when the baseline met all that the run did.
pub fn no_false_alarm(run: [Situation], baseline: [Situation]) -> Bool {
  proved require every each in run { baseline.has(each) }

  claim result

  (ours, theirs) = (after_meeting(Counter.new(), run), after_meeting(Counter.new(), baseline))
  proof more_meetings_cover(theirs, ours, fingerprints_of(baseline), fingerprints_of(run))
  new = ours.compare(theirs).new
  new.low == 0 and new.estimate == 0
}

pub proof fn swapping_swaps_the_figures(a: Counter, b: Counter) {
  claim a.compare(b).run == b.compare(a).baseline and a.compare(b).new == b.compare(a).missed
}

pub proof fn rounding_a_figure_again_changes_nothing(figure: Figure, step: Int) {
  require step >= 1

  claim figure.rounded(step).rounded(step) == figure.rounded(step)
}

pub proof fn rounding_a_comparison_again_changes_nothing(found: Comparison, step: Int) {
  require step >= 1

  claim found.rounded(step).rounded(step) == found.rounded(step)

  rounding_a_figure_again_changes_nothing(found.run, step)
  rounding_a_figure_again_changes_nothing(found.baseline, step)
  rounding_a_figure_again_changes_nothing(found.new, step)
  rounding_a_figure_again_changes_nothing(found.missed, step)
}

pub proof fn a_step_of_one_changes_nothing(figure: Figure) { claim figure.rounded(1) == figure }

// The situations that a counter has met itself, or that merges have brought it.
spec fn reached(counter: Int, steps: [Step]) -> [Situation] {
  last = steps.last() else return []
  earlier = steps[..steps.size - 1]
  reached(counter, earlier) + match last {
    :meet(by, situation) => if by == counter { [situation] } else { [] }
    :batch(sightings) => named_in(counter, sightings)
    :merge(into, from) | :merge_as_bytes(into, from) => if into == counter {
      reached(from, earlier)
    } else {
      []
    }
  }
}

spec fn named_in(counter: Int, sightings: [Sighting]) -> [Situation] {
  sightings.filter(each => each.counter == counter).map(each => Situation.id(each.id))
}

fn take_step(edit swarm: [Counter], step: Step, earlier: ProofOnly<List<Step>>) {
  proved require have_seen(swarm, earlier)

  claim succeeds and have_seen(swarm, earlier + [step])

  spec before = swarm.list()

  match step {
    :meet(by, situation) => meet(edit swarm[by], situation)
    :batch(sightings) => add_sightings(edit swarm, sightings)
    :merge(into, from) => swarm[into].merge(copy swarm[from])
    :merge_as_bytes(into, from) => swarm[into].merge(sent_as_bytes(swarm[from]))
  }

  prove every at in 0..swarm.size { has_seen(swarm[at], reached(at, earlier + [step])) } by {
    spec had = reached(at, earlier)

    // Each kind of step adds what it brings to what the counter had.
    if step is :meet(by, situation) and by == at {
      situations_add_up(swarm[at], before[at], Counter.new(), had, [situation])
    }

    if step is :batch(sightings) {
      prove met_by(at, sightings) == fingerprints_of(named_in(at, sightings))
      situations_add_up(swarm[at], before[at], Counter.new(), had, named_in(at, sightings))
    }

    if step is :merge(into, from) | :merge_as_bytes(into, from) and into == at {
      merges_add_up(
        swarm[at],
        before[at],
        before[from],
        fingerprints_of(had),
        fingerprints_of(reached(from, earlier)),
      )
    }
  }
}

// The situations that have reached one level of a survey.
spec fn surveyed(at: Int, level: Text, steps: [SurveyStep]) -> [Situation] {
  last = steps.last() else return []
  earlier = steps[..steps.size - 1]
  surveyed(at, level, earlier) + match last {
    :meet(by, name, situation) if by == at and name == level => [situation]
    :merge_counter(into, name, met) if into == at and name == level => met
    :merge(into, from) if into == at => surveyed(from, level, earlier)
    else => []
  }
}

spec fn have_surveyed(swarm: [Survey], steps: [SurveyStep]) -> Bool {
  every at in 0..swarm.size {
    every level: Text {
      has_seen(swarm[at].counter(level), surveyed(at, level, steps))
    }
  }
}

fn take_survey_step(edit swarm: [Survey], step: SurveyStep, earlier: ProofOnly<List<SurveyStep>>) {
  proved require have_surveyed(swarm, earlier)

  claim have_surveyed(swarm, earlier + [step])

  spec before = swarm.list()

  match step {
    :meet(by, level, situation) => {
      match situation {
        :id(id) => swarm[by].add_id(level, id)
        :text(text) => swarm[by].add(level, text)
      }

      prove fingerprints_of([situation]) == [fingerprint_of(situation)]
      proof situations_add_up(
        swarm[by].counter(level),
        before[by].counter(level),
        Counter.new(),
        surveyed(by, level, earlier),
        [situation],
      )
    }
    :merge_counter(into, level, met) => {
      counter = after_meeting(Counter.new(), met)
      swarm[into].merge_counter(level, counter)
      proof a_merge_has_seen_both(
        swarm[into].counter(level),
        before[into].counter(level),
        counter,
        surveyed(into, level, earlier),
        met,
      )
    }
    :merge(into, from) => {
      swarm[into].merge(copy swarm[from])
      prove every level: Text {
        has_seen(swarm[into].counter(level), surveyed(into, level, earlier + [step]))
      } by {
        a_merge_has_seen_both(
          swarm[into].counter(level),
          before[into].counter(level),
          before[from].counter(level),
          surveyed(into, level, earlier),
          surveyed(from, level, earlier),
        )
      }
    }
  }
}

fn meet(edit counter: Counter, situation: Situation) {
  claim counter.is_after(old counter, fingerprints_of([situation]))

  prove fingerprints_of([situation]) == [fingerprint_of(situation)]
  match situation {
    :id(id) => counter.add_id(id)
    :text(text) => counter.add(text)
  }
}

fn after_meeting(start: Counter, met: [Situation]) -> Counter {
  claim result.is_after(start, fingerprints_of(met))

  var counter = copy start
  proof meeting_nothing_changes_nothing(start)
  for at, situation in met {
    spec before = counter

    meet(edit counter, situation)
    proof situations_add_up(counter, before, start, met[..at], [situation])
  }

  counter
}

fn sent_as_bytes(counter: Counter) -> Counter {
  claim succeeds and result == counter

  bytes = counter.to_bytes()
  arrived = Counter.from_bytes(bytes)
  proof same_bytes_are_equal(arrived, counter, bytes)
  arrived
}

spec fn have_seen(swarm: [Counter], steps: [Step]) -> Bool {
  every at in 0..swarm.size { has_seen(swarm[at], reached(at, steps)) }
}

spec fn has_seen(counter: Counter, met: [Situation]) -> Bool {
  counter.is_after(Counter.new(), fingerprints_of(met))
}

spec fn fingerprints_of(met: [Situation]) -> [u32] { met.map(each => fingerprint_of(each)) }

spec fn fingerprint_of(situation: Situation) -> u32 {
  opaque

  match situation {
    :id(id) => fingerprint_of_id(id)
    :text(text) => fingerprint_of_text(text)
  }
}

proof fn situations_add_up(
  last: Counter,
  between: Counter,
  first: Counter,
  early: [Situation],
  late: [Situation],
) {
  require between.is_after(first, fingerprints_of(early)),
    last.is_after(between, fingerprints_of(late))

  claim last.is_after(first, fingerprints_of(early + late))

  prove fingerprints_of(early + late) == fingerprints_of(early) + fingerprints_of(late)

  meetings_add_up(
    last,
    between,
    first,
    fingerprints_of(early),
    fingerprints_of(late),
    fingerprints_of(early + late),
  )
}

proof fn a_merge_has_seen_both(
  merged: Counter,
  a: Counter,
  b: Counter,
  ours: [Situation],
  theirs: [Situation],
) {
  require has_seen(a, ours), has_seen(b, theirs), merged.is_merge_of(a, b)

  claim has_seen(merged, ours + theirs)

  merges_add_up(merged, a, b, fingerprints_of(ours), fingerprints_of(theirs))
}

proof fn same_situations_are_equal(
  a: Counter,
  b: Counter,
  start: Counter,
  ours: [Situation],
  theirs: [Situation],
) {
  require a.is_after(start, fingerprints_of(ours)), b.is_after(start, fingerprints_of(theirs))
  require every each: Situation { ours.has(each) == theirs.has(each) }

  claim a == b

  meeting_nothing_changes_nothing(a)
  meetings_add_up(a, a, start, fingerprints_of(ours), [], fingerprints_of(theirs))
  same_meetings_are_equal(a, b, start, fingerprints_of(theirs))
}
