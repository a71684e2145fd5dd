// A counter for each named level of a game.

part survey_bytes, proofs/survey_bytes

import ./core/frame { has_good_checksum }
import ./situations {
  Comparison, Counter, fingerprint_of_id, fingerprint_of_text, meeting_nothing_changes_nothing,
  same_bytes_are_equal,
}

// A name is any text, even empty, and is compared byte for byte. Two surveys that have seen the
// same situations in the same levels are equal, however they came to see them.
pub type Survey { counters: Map<Text, Counter> }
  // A level that has seen nothing isn't in the survey, so `==` can compare the maps.
  claim every _, counter in @counters { not counter.is_empty() }

pub Survey is Equal

const empty_counter = Counter.new()

// Returns a survey with no levels.
pub fn Survey.new() -> Survey {
  claim every level: Text { result.counter(level) == Counter.new() }

  Survey { counters: Map() }
}

// Counts a situation in a level, as `Counter.add` does.
pub fn Survey.add(edit self, level: Str, situation: [u8]) {
  claim @counter(level).is_after((old self).counter(level), [fingerprint_of_text(situation)])
  claim @differs_only_in(level, old self)

  @counters.get_or_insert(level, Counter.new()).add(situation)
}

// Counts a situation in a level, as `Counter.add_id` does.
pub fn Survey.add_id(edit self, level: Str, situation: u64) {
  claim @counter(level).is_after((old self).counter(level), [fingerprint_of_id(situation)])
  claim @differs_only_in(level, old self)

  @counters.get_or_insert(level, Counter.new()).add_id(situation)
}

// Takes all that a counter has seen into a level. An empty counter adds no level.
pub fn Survey.merge_counter(edit self, level: Str, counter: Counter) {
  claim @counter(level).is_merge_of((old self).counter(level), counter)
  claim @differs_only_in(level, old self)

  proof meeting_nothing_changes_nothing(@counter(level))
  if not counter.is_empty() { @counters.get_or_insert(level, Counter.new()).merge(counter) }
}

// Makes this the survey that it would be if it had also seen all that the other has.
pub fn Survey.merge(edit self, other: Survey) {
  claim every level: Text {
    @counter(level).is_merge_of((old self).counter(level), other.counter(level))
  }

  for level, counter in other.counters {
    invariant every each: Text {
      if other.counters.has(each) and not _rest.has(each) {
        @counter(each).is_merge_of((old self).counter(each), other.counter(each))
      } else {
        identical(@counter(each), (old self).counter(each))
      }
    }

    @merge_counter(level, counter)
  }

  prove every level: Text {
    @counter(level).is_merge_of((old self).counter(level), other.counter(level))
  } by {
    meeting_nothing_changes_nothing(@counter(level))
  }
}

// Returns a level's counter, which is empty if the survey has no such level.
pub fn Survey.counter(self, level: Str) -> read Counter { @counters.get(level) else empty_counter }

// Returns the names of the levels that have seen something, in byte order.
pub fn Survey.levels(self) -> List<Text> {
  claim is_rising(result)
  claim every level: Text { result.has(level) == (@counter(level).estimate() > 0) }

  @counters.keys().sorted()
}

// Compares this survey, which is a run's, with a baseline's. Returns each level that's in either,
// with its comparison, in byte order of their names.
pub fn Survey.compare(self, baseline: Survey) -> List<(Text, Comparison)> {
  spec names = result.map(((level, _)) => level)

  claim is_rising(names)
  claim every level: Text {
    names.has(level) == (@levels().has(level) or baseline.levels().has(level))
  }

  claim every (level, found) in result { found == @counter(level).compare(baseline.counter(level)) }

  levels_in_either(self, baseline)
    .map(level => (level, @counter(level).compare(baseline.counter(level))))
}

fn levels_in_either(a: Survey, b: Survey) -> List<Text> {
  claim is_rising(result)
  claim every level: Text {
    result.has(level) == (a.levels().has(level) or b.levels().has(level))
  }

  var levels = Set.of(a.levels())
  levels.extend(b.levels())
  levels.keys().sorted()
}

internal spec fn Survey.differs_only_in(self, level: Str, earlier: Survey) -> Bool {
  every other: Text {
    other == level or identical(@counter(other), earlier.counter(other))
  }
}

spec fn is_rising(names: [Text]) -> Bool {
  every j in 0..names.size {
    every i in 0..j { names[i] < names[j] }
  }
}

internal proof fn same_counters_are_equal(a: Survey, b: Survey) {
  require every level: Text { a.counter(level) == b.counter(level) }

  claim a == b
}
