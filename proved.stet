// The package's laws, as functions that make the real calls. They're only here to be proved. They
// come in the order of the README's "What's proved", and their terms and helpers are in proved/.

part proved/counter_steps, proved/meetings, proved/survey_steps

import ./core/fingerprint { a_subset_counts_no_more, count_is_size_of }
import ./situations {
  Comparison, Counter, Figure, Sighting, a_merge_changes_what_is_not_covered, add_sightings,
  fingerprint_of_id, fingerprint_of_text, meeting_nothing_changes_nothing, meetings_add_up,
  merges_add_up, met_by, more_meetings_cover, no_sightings_change_nothing, one_more_sighting,
  same_bytes_are_equal, same_meetings_are_equal,
}
import ./survey { Survey, same_counters_are_equal, surveys_with_the_same_bytes_are_equal }

// Counting and merging

// A swarm's counters meet situations and are merged, in any order and to any depth. Another counter
// is given all that has reached one of them, in any order and with any repetition. The two are
// equal, so they have the same registers, form, estimate and bytes.
pub fn swarm_matches_one_counter(
  size: Size,
  steps: [Step],
  chosen: Size,
  everything: [Situation],
) -> Bool {
  require chosen < size
  proved require every each: Situation { everything.has(each) == seen_by(chosen, steps).has(each) }

  claim succeeds and result

  var swarm = List.filled(size, Counter.new())
  for at, step in steps {
    invariant swarm.size == size and have_seen(swarm, steps[..at])

    take_step(edit swarm, step, proof_only(steps[..at].list()))
    prove steps[..at + 1] == steps[..at] + [step]
  }

  single = after_meeting(Counter.new(), everything)
  proof same_situations_are_equal(
    swarm[chosen],
    single,
    Counter.new(),
    seen_by(chosen, steps),
    everything,
  )
  swarm[chosen] == single
}

// Whatever a counter has seen so far, the order and the repetition of what it meets next make no
// difference. So meeting a situation again changes nothing.
pub fn order_and_repeats_change_nothing(
  start: Counter,
  ours: [Situation],
  theirs: [Situation],
) -> Bool {
  proved require every each: Situation { ours.has(each) == theirs.has(each) }

  claim result

  (a, b) = (after_meeting(start, ours), after_meeting(start, theirs))
  proof same_situations_are_equal(a, b, start, ours, theirs)
  a == b
}

// For any counters, a batch does the same as an `add_id` for each sighting.
pub fn batch_matches_single_calls(start: [Counter], sightings: [Sighting]) -> Bool {
  claim result

  var batched = start.list(), singly = start.list()
  add_sightings(edit batched, sightings)
  proof no_sightings_change_nothing(start)
  for at, sighting in sightings {
    spec before = singly

    singly[sighting.counter].add_id(sighting.id)
    proof one_more_sighting(singly, before, start, sightings[..at], sighting)
  }

  prove every at in 0..start.size { batched[at] == singly[at] } by {
    same_meetings_are_equal(batched[at], singly[at], start[at], met_by(at, sightings))
  }

  batched == singly
}

// No situations can lower a list's estimate, even if they make it grow, or raise it by more than
// their number while it stays a list.
pub fn list_estimate_never_falls(start: Counter, met: [Situation]) -> Bool {
  require start.is_sparse()

  claim result

  later = after_meeting(start, met)
  proof {
    if later.is_sparse() {
      a_subset_counts_no_more(start.entries(), later.entries())
      pigeonhole(later.entries(), each => each, start.entries() + fingerprints_of(met))
    }
  }

  (was, now) = (start.estimate(), later.estimate())
  now >= was and (not later.is_sparse() or now <= was + met.size)
}

// Surveys

// A swarm's surveys meet situations, take in counters and are merged, in any order and to any
// depth. Any two that the same situations have reached, in the same levels, are equal.
pub fn surveys_that_saw_the_same_are_equal(
  size: Size,
  steps: [SurveyStep],
  a: Size,
  b: Size,
) -> Bool {
  require a < size, b < size
  proved require every level: Text {
    every each: Situation {
      seen_in_level(a, level, steps).has(each) == seen_in_level(b, level, steps).has(each)
    }
  }

  claim result

  var swarm = List.filled(size, Survey.new())
  proof meeting_nothing_changes_nothing(Counter.new())
  for at, step in steps {
    invariant swarm.size == size and have_surveyed(swarm, steps[..at])

    take_survey_step(edit swarm, step, proof_only(steps[..at].list()))
  }

  prove every level: Text { swarm[a].counter(level) == swarm[b].counter(level) } by {
    same_situations_are_equal(
      swarm[a].counter(level),
      swarm[b].counter(level),
      Counter.new(),
      seen_in_level(a, level, steps),
      seen_in_level(b, level, steps),
    )
  }

  proof same_counters_are_equal(swarm[a], swarm[b])
  swarm[a] == swarm[b]
}

// Bytes

// Any counter arrives as itself.
pub fn bytes_read_back(counter: Counter) -> Bool {
  claim succeeds and result

  sent_as_bytes(counter) == counter
}

// Any survey arrives as itself.
pub fn survey_bytes_read_back(sent: Survey) -> Bool {
  claim succeeds and result

  bytes = sent.to_bytes()
  arrived = Survey.from_bytes(bytes)
  proof surveys_with_the_same_bytes_are_equal(arrived, sent, bytes)
  arrived == sent
}

// Figures

// For any two counters, something is surely new just if a merge would change the baseline. That
// holds before rounding, and after rounding to any step.
pub fn new_shows_whether_a_merge_changes(run: Counter, baseline: Counter, step: Int) -> Bool {
  proved require step >= 1

  claim result

  var merged = copy baseline
  merged.merge(run)
  proof a_merge_changes_what_is_not_covered(merged, baseline, run)
  found = run.compare(baseline)
  [found.new, found.rounded(step).new].all(new => {
    if merged == baseline { new.low == 0 and new.estimate == 0 } else { new.low >= 1 }
  })
}

// Testers are never told of something new when the baseline met all that the run did.
pub fn no_false_alarm(run: [Situation], baseline: [Situation]) -> Bool {
  proved require every each in run { baseline.has(each) }

  claim result

  (ours, theirs) = (after_meeting(Counter.new(), run), after_meeting(Counter.new(), baseline))
  proof more_meetings_cover(theirs, ours, fingerprints_of(baseline), fingerprints_of(run))
  new = ours.compare(theirs).new
  new.low == 0 and new.estimate == 0
}

pub proof fn swapping_swaps_the_figures(a: Counter, b: Counter) {
  claim a.compare(b).run == b.compare(a).baseline and a.compare(b).new == b.compare(a).missed
}

// Rounding

pub proof fn a_step_of_one_changes_nothing(figure: Figure) { claim figure.rounded(1) == figure }

pub proof fn rounding_a_figure_again_changes_nothing(figure: Figure, step: Int) {
  require step >= 1

  claim figure.rounded(step).rounded(step) == figure.rounded(step)
}

pub proof fn rounding_a_comparison_again_changes_nothing(found: Comparison, step: Int) {
  require step >= 1

  claim found.rounded(step).rounded(step) == found.rounded(step)

  rounding_a_figure_again_changes_nothing(found.run, step)
  rounding_a_figure_again_changes_nothing(found.baseline, step)
  rounding_a_figure_again_changes_nothing(found.new, step)
  rounding_a_figure_again_changes_nothing(found.missed, step)
}
