// What can happen to a swarm's surveys, and which situations each level has seen as a result.

part of proved

// One thing that happens to a swarm's surveys. The numbers are their positions, and for a merge the
// first takes in the second. Each text is a level's name.
pub type SurveyStep =
  | meet(Size, Text, Situation)
  | merge_counter(Size, Text, List<Situation>)
  | merge(Size, Size)

// The situations that have reached one level of a survey.
spec fn seen_in_level(at: Int, level: Text, steps: [SurveyStep]) -> [Situation] {
  last = steps.last() else return []
  earlier = steps[..steps.size - 1]
  seen_in_level(at, level, earlier) + match last {
    :meet(by, name, situation) if by == at and name == level => [situation]
    :merge_counter(into, name, met) if into == at and name == level => met
    :merge(into, from) if into == at => seen_in_level(from, level, earlier)
    else => []
  }
}

spec fn have_surveyed(swarm: [Survey], steps: [SurveyStep]) -> Bool {
  every at in 0..swarm.size {
    every level: Text {
      has_seen(swarm[at].counter(level), seen_in_level(at, level, steps))
    }
  }
}

// Makes the real calls for one step, and shows that each level has then seen what it should.
fn take_survey_step(edit swarm: [Survey], step: SurveyStep, earlier: ProofOnly<List<SurveyStep>>) {
  proved require have_surveyed(swarm, earlier)

  claim have_surveyed(swarm, earlier + [step])

  spec before = swarm.list()

  match step {
    :meet(by, level, situation) => {
      match situation {
        :id(id) => swarm[by].add_id(level, id)
        :text(text) => swarm[by].add(level, text)
      }

      prove fingerprints_of([situation]) == [fingerprint_of(situation)]
      proof situations_add_up(
        swarm[by].counter(level),
        before[by].counter(level),
        Counter.new(),
        seen_in_level(by, level, earlier),
        [situation],
      )
    }
    :merge_counter(into, level, met) => {
      counter = after_meeting(Counter.new(), met)
      swarm[into].merge_counter(level, counter)
      proof a_merge_has_seen_both(
        swarm[into].counter(level),
        before[into].counter(level),
        counter,
        seen_in_level(into, level, earlier),
        met,
      )
    }
    :merge(into, from) => {
      swarm[into].merge(copy swarm[from])
      prove every level: Text {
        has_seen(swarm[into].counter(level), seen_in_level(into, level, earlier + [step]))
      } by {
        a_merge_has_seen_both(
          swarm[into].counter(level),
          before[into].counter(level),
          before[from].counter(level),
          seen_in_level(into, level, earlier),
          seen_in_level(from, level, earlier),
        )
      }
    }
  }
}
