// Lemmas about how one batch of sightings follows another.

part of situations

internal proof fn no_sightings_change_nothing(counters: [Counter]) {
  claim are_after(counters, counters, [])

  prove every at in 0..counters.size { counters[at].is_after(counters[at], met_by(at, [])) } by {
    meeting_nothing_changes_nothing(counters[at])
  }
}

proof fn sightings_add_up(
  last: [Counter],
  between: [Counter],
  first: [Counter],
  early: [Sighting],
  late: [Sighting],
  all: [Sighting],
) {
  require are_after(between, first, early), are_after(last, between, late)
  require every each: Sighting { all.has(each) == (early.has(each) or late.has(each)) }

  claim are_after(last, first, all)

  prove last.size == between.size and between.size == first.size
  prove every at in 0..last.size { last[at].is_after(first[at], met_by(at, all)) } by {
    meetings_add_up(
      last[at],
      between[at],
      first[at],
      met_by(at, early),
      met_by(at, late),
      met_by(at, all),
    )
  }
}

internal proof fn one_more_sighting(
  last: [Counter],
  between: [Counter],
  first: [Counter],
  done: [Sighting],
  next: Sighting,
) {
  require are_after(between, first, done), last.size == between.size, next.counter < last.size
  require last[next.counter].is_after(between[next.counter], [fingerprint_of_id(next.id)])
  require every at in 0..last.size { at == next.counter or identical(last[at], between[at]) }

  claim are_after(last, first, done + [next])

  prove every at in 0..last.size { last[at].is_after(between[at], met_by(at, [next])) } by {
    meeting_nothing_changes_nothing(last[at])
    prove met_by(at, [next]) == if at == next.counter { [fingerprint_of_id(next.id)] } else { [] }
  }

  sightings_add_up(last, between, first, done, [next], done + [next])
}

proof fn order_makes_no_difference(
  counters: [Counter],
  earlier: [Counter],
  taken: [Sighting],
  given: [Sighting],
) {
  require are_after(counters, earlier, taken)
  require every each: Sighting { taken.has(each) == given.has(each) }

  claim are_after(counters, earlier, given)

  no_sightings_change_nothing(counters)
  sightings_add_up(counters, counters, earlier, taken, [], given)
}
