// What can happen to a swarm's counters, and which situations each has seen as a result.

part of proved

// One thing that happens in a swarm. The numbers are the positions of counters, and for a merge the
// first takes in the second.
pub type Step =
  | meet(Size, Situation)
  | batch(List<Sighting>)
  | merge(Size, Size)
  | merge_as_bytes(Size, Size)

// The situations that a counter has met itself, or that merges have brought it.
spec fn seen_by(counter: Int, steps: [Step]) -> [Situation] {
  last = steps.last() else return []
  earlier = steps[..steps.size - 1]
  seen_by(counter, earlier) + match last {
    :meet(by, situation) => if by == counter { [situation] } else { [] }
    :batch(sightings) => named_in(counter, sightings)
    :merge(into, from) | :merge_as_bytes(into, from) => if into == counter {
      seen_by(from, earlier)
    } else {
      []
    }
  }
}

spec fn named_in(counter: Int, sightings: [Sighting]) -> [Situation] {
  sightings.filter(each => each.counter == counter).map(each => Situation.id(each.id))
}

spec fn have_seen(swarm: [Counter], steps: [Step]) -> Bool {
  every at in 0..swarm.size { has_seen(swarm[at], seen_by(at, steps)) }
}

// Makes the real calls for one step, and shows that each counter has then seen what it should.
fn take_step(edit swarm: [Counter], step: Step, earlier: ProofOnly<List<Step>>) {
  proved require have_seen(swarm, earlier)

  claim succeeds and have_seen(swarm, earlier + [step])

  spec before = swarm.list()

  match step {
    :meet(by, situation) => meet(edit swarm[by], situation)
    :batch(sightings) => add_sightings(edit swarm, sightings)
    :merge(into, from) => swarm[into].merge(copy swarm[from])
    :merge_as_bytes(into, from) => swarm[into].merge(sent_as_bytes(swarm[from]))
  }

  prove every at in 0..swarm.size { has_seen(swarm[at], seen_by(at, earlier + [step])) } by {
    spec had = seen_by(at, earlier)

    // Each kind of step adds what it brings to what the counter had.
    if step is :meet(by, situation) and by == at {
      situations_add_up(swarm[at], before[at], Counter.new(), had, [situation])
    }

    if step is :batch(sightings) {
      prove met_by(at, sightings) == fingerprints_of(named_in(at, sightings))
      situations_add_up(swarm[at], before[at], Counter.new(), had, named_in(at, sightings))
    }

    if step is :merge(into, from) | :merge_as_bytes(into, from) and into == at {
      merges_add_up(
        swarm[at],
        before[at],
        before[from],
        fingerprints_of(had),
        fingerprints_of(seen_by(from, earlier)),
      )
    }
  }
}
