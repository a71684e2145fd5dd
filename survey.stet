// A counter for each named level of a game.

import ./situations { Counter }

// A name is any text, even empty, and is compared byte for byte. Two surveys that have seen the
// same situations in the same levels are equal, however they came to see them.
pub type Survey { counters: Map<Text, Counter> }

pub Survey is Equal

const empty_counter = Counter.new()

// Returns a survey with no levels.
pub fn Survey.new() -> Survey { Survey { counters: Map() } }

// Counts a situation in a level, as `Counter.add` does.
pub fn Survey.add(edit self, level: Str, situation: [u8]) {
  @counters.get_or_insert(level, Counter.new()).add(situation)
}

// Counts a situation in a level, as `Counter.add_id` does.
pub fn Survey.add_id(edit self, level: Str, situation: u64) {
  @counters.get_or_insert(level, Counter.new()).add_id(situation)
}

// Takes all that a counter has seen into a level. An empty counter adds no level.
pub fn Survey.merge_counter(edit self, level: Str, counter: Counter) {
  if not counter.is_empty() { @counters.get_or_insert(level, Counter.new()).merge(counter) }
}

// Makes this the survey that it would be if it had also seen all that the other has.
pub fn Survey.merge(edit self, other: Survey) {
  for level, counter in other.counters { @merge_counter(level, counter) }
}

// Returns a level's counter, which is empty if the survey has no such level.
pub fn Survey.counter(self, level: Str) -> read Counter { @counters.get(level) else empty_counter }

// Returns the names of the levels that have seen something, in byte order.
pub fn Survey.levels(self) -> List<Text> { @counters.keys().sorted() }
