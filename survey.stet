// A counter for each named level of a game.

part proofs/survey

import ./core/frame { has_good_checksum }
import ./situations {
  Comparison, Counter, fingerprint_of_id, fingerprint_of_text, meeting_nothing_changes_nothing,
  same_bytes_are_equal,
}

// A name is any text, even empty, and is compared byte for byte. Two surveys that have seen the
// same situations in the same levels are equal, however they came to see them.
pub type Survey { counters: Map<Text, Counter> }
  // A level that has seen nothing isn't in the survey, so `==` can compare the maps.
  claim every _, counter in @counters { not counter.is_empty() }

pub Survey is Equal

// Why some bytes weren't accepted as a survey. The cases are those of a counter's `Unreadable`, but
// a message belongs to a type, and these have to say that it's the survey that can't be read.
pub type UnreadableSurvey = damaged | unknown_format

UnreadableSurvey is Shown {
  fn text(self) -> Text {
    match self {
      :damaged => "the bytes aren't a survey, or were cut short or changed on the way"
      :unknown_format => "the bytes aren't a survey in any format that this version can read"
    }
  }
}

const empty_counter = Counter.new()

// Returns a survey with no levels.
pub fn Survey.new() -> Survey {
  claim every level: Text { result.counter(level) == Counter.new() }

  Survey { counters: Map() }
}

// Counts a situation in a level, as `Counter.add` does.
pub fn Survey.add(edit self, level: Str, situation: [u8]) {
  claim @counter(level).is_after((old self).counter(level), [fingerprint_of_text(situation)])
  claim @differs_only_in(level, old self)

  @counters.get_or_insert(level, Counter.new()).add(situation)
}

// Counts a situation in a level, as `Counter.add_id` does.
pub fn Survey.add_id(edit self, level: Str, situation: u64) {
  claim @counter(level).is_after((old self).counter(level), [fingerprint_of_id(situation)])
  claim @differs_only_in(level, old self)

  @counters.get_or_insert(level, Counter.new()).add_id(situation)
}

// Takes all that a counter has seen into a level. An empty counter adds no level.
pub fn Survey.merge_counter(edit self, level: Str, counter: Counter) {
  claim @counter(level).is_merge_of((old self).counter(level), counter)
  claim @differs_only_in(level, old self)

  proof meeting_nothing_changes_nothing(@counter(level))
  if not counter.is_empty() { @counters.get_or_insert(level, Counter.new()).merge(counter) }
}

// Makes this the survey that it would be if it had also seen all that the other has.
pub fn Survey.merge(edit self, other: Survey) {
  claim every level: Text {
    @counter(level).is_merge_of((old self).counter(level), other.counter(level))
  }

  for level, counter in other.counters {
    invariant every each: Text {
      if other.counters.has(each) and not _rest.has(each) {
        @counter(each).is_merge_of((old self).counter(each), other.counter(each))
      } else {
        identical(@counter(each), (old self).counter(each))
      }
    }

    @merge_counter(level, counter)
  }

  prove every level: Text {
    @counter(level).is_merge_of((old self).counter(level), other.counter(level))
  } by {
    meeting_nothing_changes_nothing(@counter(level))
  }
}

// Returns a level's counter, which is empty if the survey has no such level.
pub fn Survey.counter(self, level: Str) -> read Counter { @counters.get(level) else empty_counter }

// Returns the names of the levels that have seen something, in byte order.
pub fn Survey.levels(self) -> List<Text> {
  claim is_rising(result)
  claim every level: Text { result.has(level) == (@counter(level).estimate() > 0) }

  @counters.keys().sorted()
}

// Compares this survey, which is a run's, with a baseline's. Returns each level that's in either,
// with its comparison, in byte order of their names.
pub fn Survey.compare(self, baseline: Survey) -> List<(Text, Comparison)> {
  spec names = result.map(((level, _)) => level)

  claim is_rising(names)
  claim every level: Text {
    names.has(level) == (@levels().has(level) or baseline.levels().has(level))
  }

  claim every (level, found) in result { found == @counter(level).compare(baseline.counter(level)) }

  levels_in_either(self, baseline)
    .map(level => (level, @counter(level).compare(baseline.counter(level))))
}

fn levels_in_either(a: Survey, b: Survey) -> List<Text> {
  claim is_rising(result)
  claim every level: Text {
    result.has(level) == (a.levels().has(level) or b.levels().has(level))
  }

  var levels = Set.of(a.levels())
  levels.extend(b.levels())
  levels.keys().sorted()
}

// Writes the survey, to be saved or sent to another bot: a tag, the number of levels in eight
// bytes, each level in name order, and a checksum. That's 13 bytes, and 16 for each level, beyond
// the names and the counters' own bytes.
pub fn Survey.to_bytes(self) -> List<u8> {
  claim @is_written_as(result)

  frame.write(:survey, 8, (edit bytes) => @write_levels(edit bytes))
}

// Appends the levels to bytes that so far hold just the tag.
fn Survey.write_levels(self, edit bytes: List<u8>) {
  proved require bytes.size == 1

  claim @has_levels_in(bytes) and bytes[0] == old bytes[0]

  levels = @levels()
  bytes.put_le64(u64(levels.size))
  for at, level in levels {
    // The bytes hold just the levels so far, as two fields each.
    invariant start_of_field(bytes, 2 * at) == bytes.size
    invariant every k in 0..at { has_level_at(bytes, k, levels[k], @counter(levels[k])) }

    put_field(edit bytes, level, proof_only(2 * at))
    put_field(edit bytes, @counter(level).to_bytes(), proof_only(2 * at + 1))
  }
}

// Reads what `to_bytes` wrote, and refuses any bytes that no survey would write.
pub fn Survey.from_bytes(bytes: [u8]) -> Survey fails UnreadableSurvey {
  claim if succeeds { result.is_written_as(bytes) }
  claim every sent: Survey {
    if sent.is_written_as(bytes) { succeeds }
  }

  (tag, contents) = frame.open(bytes) else fail :damaged
  if tag != :survey { fail :unknown_format }
  level_count = contents.le64(0) else fail :damaged

  var counters = Map<Text, Counter>(), rest = contents[8..], previous: Str = ""
  spec end = bytes.size - 4
  spec body = bytes[..end]
  while not rest.is_empty() {
    invariant rest.size <= end and rest == body[end - rest.size..]
    invariant start_of_field(body, 2 * counters.size) == end - rest.size
    invariant is_rising(counters.keys())
      and (counters.is_empty() or previous == counters.key_at(counters.size - 1))
    invariant every _, counter in counters { not counter.is_empty() }
    invariant every at in 0..counters.size {
      has_level_at(body, at, counters.key_at(at), counters.value_at(at))
    }

    prove every sent: Survey {
      if sent.is_written_as(bytes) {
        counters.size < sent.levels().size and start_of_field(body, 2 * counters.size + 2) <= end
      }
    } by {
      if counters.size < sent.levels().size {
        fields_are_in_order(body, 2 * counters.size + 2, 2 * sent.levels().size)
      } else {
        fields_are_in_order(body, 2 * sent.levels().size, 2 * counters.size)
      }
    }

    (name, after_name) = cut_field(rest)
    (written, after_counter) = cut_field(after_name)
    prove name == field_at(body, 2 * counters.size)
      and written == field_at(body, 2 * counters.size + 1)
    level = name.utf8() else fail :damaged
    counter = read_counter(written)
    is_in_order = counters.is_empty() or previous < level
    if counter.is_empty() or not is_in_order { fail :damaged }
    counters[level] = counter
    previous = level
    rest = after_counter
  }

  proof fields_are_in_order(
    body,
    2 * min(level_count, counters.size),
    2 * max(level_count, counters.size),
  )
  if level_count != u64(counters.size) { fail :damaged }
  arrived = Survey { counters }
  proof same_members_sorted(arrived.levels(), arrived.counters.keys(), (a, b) => a < b)
  arrived
}

// A name or a counter is written as its size in eight bytes, and then itself. For the proof,
// `count` is how many fields come before it.
fn put_field(edit out: List<u8>, field: [u8], count: ProofOnly<Int>) {
  proved require count >= 0, start_of_field(out, count) == out.size

  claim out.size >= old out.size and out[..old out.size] == old out
  claim start_of_field(out, count + 1) == out.size and field_at(out, count) == field
  claim every at in 0..count { field_at(out, at) == field_at(old out, at) }

  out.put_le64(u64(field.size))
  out.extend(field)
  proof one_more_field(out, old out, count, field)
}

// Returns the field that the bytes start with, and what follows it.
fn cut_field(bytes: [u8]) -> ([u8], [u8]) fails UnreadableSurvey {
  size = bytes.le64(0) else fail :damaged
  if size > u64(bytes.size - 8) { fail :damaged }
  end = 8 + Int(size)
  (bytes[8..end], bytes[end..])
}

// A survey that holds an unreadable counter fails for the same reason, but with the survey's own
// type, so that its caller has just one to catch.
fn read_counter(bytes: [u8]) -> Counter fails UnreadableSurvey {
  Counter.from_bytes(bytes) catch e {
    match e {
      :damaged => fail UnreadableSurvey.damaged
      :unknown_format => fail UnreadableSurvey.unknown_format
    }
  }
}

internal spec fn Survey.differs_only_in(self, level: Str, earlier: Survey) -> Bool {
  every other: Text {
    other == level or identical(@counter(other), earlier.counter(other))
  }
}

spec fn is_rising(names: [Text]) -> Bool {
  every j in 0..names.size {
    every i in 0..j { names[i] < names[j] }
  }
}

internal proof fn same_counters_are_equal(a: Survey, b: Survey) {
  require every level: Text { a.counter(level) == b.counter(level) }

  claim a == b
}
