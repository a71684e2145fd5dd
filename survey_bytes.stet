// Writes a survey as bytes, and reads it back.

part of survey

// Why some bytes weren't accepted as a survey. The cases are those of a counter's `Unreadable`, but
// a message belongs to a type, and these have to say that it's the survey that can't be read.
pub type UnreadableSurvey = damaged | unknown_format

UnreadableSurvey is Shown {
  fn text(self) -> Text {
    match self {
      :damaged => "the bytes aren't a survey, or were cut short or changed on the way"
      :unknown_format => "the bytes aren't a survey in any format that this version can read"
    }
  }
}

// Writes the survey, to be saved or sent to another bot: a tag, the number of levels in eight
// bytes, each level in name order, and a checksum. That's 13 bytes, and 16 for each level, beyond
// the names and the counters' own bytes.
pub fn Survey.to_bytes(self) -> List<u8> {
  claim @is_written_as(result)

  var bytes = frame.start(:survey, room: 8)
  levels = @levels()
  bytes.put_le64(u64(levels.size))
  for at, level in levels {
    // The bytes hold just the levels so far, as two fields each.
    invariant start_of_field(bytes, 2 * at) == bytes.size
    invariant every k in 0..at { has_level_at(bytes, k, levels[k], @counter(levels[k])) }

    put_field(edit bytes, level, proof_only(2 * at))
    put_field(edit bytes, @counter(level).to_bytes(), proof_only(2 * at + 1))
  }

  frame.finish(bytes)
}

// Reads what `to_bytes` wrote, and refuses any bytes that no survey would write.
pub fn Survey.from_bytes(bytes: [u8]) -> Survey fails UnreadableSurvey {
  claim if succeeds { result.is_written_as(bytes) }
  claim every sent: Survey {
    if sent.is_written_as(bytes) { succeeds }
  }

  (tag, contents) = frame.open(bytes) else fail :damaged
  if tag != :survey { fail :unknown_format }
  level_count = contents.le64(0) else fail :damaged

  var counters = Map<Text, Counter>(), rest = contents[8..], previous: Str = ""
  spec end = bytes.size - 4
  spec body = bytes[..end]
  while not rest.is_empty() {
    invariant rest.size <= end and rest == body[end - rest.size..]
    invariant start_of_field(body, 2 * counters.size) == end - rest.size
    invariant is_rising(counters.keys())
      and (counters.is_empty() or previous == counters.key_at(counters.size - 1))
    invariant every _, counter in counters { not counter.is_empty() }
    invariant every at in 0..counters.size {
      has_level_at(body, at, counters.key_at(at), counters.value_at(at))
    }

    prove every sent: Survey {
      if sent.is_written_as(bytes) {
        counters.size < sent.levels().size and start_of_field(body, 2 * counters.size + 2) <= end
      }
    } by {
      if counters.size < sent.levels().size {
        fields_are_in_order(body, 2 * counters.size + 2, 2 * sent.levels().size)
      } else {
        fields_are_in_order(body, 2 * sent.levels().size, 2 * counters.size)
      }
    }

    (name, after_name) = cut_field(rest)
    (written, after_counter) = cut_field(after_name)
    prove name == field_at(body, 2 * counters.size)
      and written == field_at(body, 2 * counters.size + 1)
    level = name.utf8() else fail :damaged
    counter = read_counter(written)
    is_in_order = counters.is_empty() or previous < level
    if counter.is_empty() or not is_in_order { fail :damaged }
    counters[level] = counter
    previous = level
    rest = after_counter
  }

  proof fields_are_in_order(
    body,
    2 * min(level_count, counters.size),
    2 * max(level_count, counters.size),
  )
  if level_count != u64(counters.size) { fail :damaged }
  arrived = Survey { counters }
  proof same_members_sorted(arrived.levels(), arrived.counters.keys(), (a, b) => a < b)
  arrived
}

// A name or a counter is written as its size in eight bytes, and then itself. For the proof,
// `count` is how many fields come before it.
fn put_field(edit out: List<u8>, field: [u8], count: ProofOnly<Int>) {
  proved require count >= 0, start_of_field(out, count) == out.size

  claim out.size >= old out.size and out[..old out.size] == old out
  claim start_of_field(out, count + 1) == out.size and field_at(out, count) == field
  claim every at in 0..count { field_at(out, at) == field_at(old out, at) }

  out.put_le64(u64(field.size))
  out.extend(field)
  proof one_more_field(out, old out, count, field)
}

// Returns the field that the bytes start with, and what follows it.
fn cut_field(bytes: [u8]) -> ([u8], [u8]) fails UnreadableSurvey {
  size = bytes.le64(0) else fail :damaged
  if size > u64(bytes.size - 8) { fail :damaged }
  end = 8 + Int(size)
  (bytes[8..end], bytes[end..])
}

// A survey that holds an unreadable counter fails for the same reason, but with the survey's own
// type, so that its caller has just one to catch.
fn read_counter(bytes: [u8]) -> Counter fails UnreadableSurvey {
  Counter.from_bytes(bytes) catch e {
    match e {
      :damaged => fail UnreadableSurvey.damaged
      :unknown_format => fail UnreadableSurvey.unknown_format
    }
  }
}

// The format, with its tag spelled out, since surveys that were saved depend on it.
internal spec fn Survey.is_written_as(self, bytes: [u8]) -> Bool {
  if bytes.size < 13 { return false }
  body = bytes[..bytes.size - 4]
  has_good_checksum(bytes)
    and bytes[0] == 3
    and bytes.load_le64(1) == @levels().size
    and start_of_field(body, 2 * @levels().size) == body.size
    and every at, level in @levels() { has_level_at(body, at, level, @counter(level)) }
}

spec fn has_level_at(body: [u8], at: Int, level: Text, counter: Counter) -> Bool {
  field_at(body, 2 * at) == level.bytes and counter.is_written_as(field_at(body, 2 * at + 1))
}

spec fn start_of_field(body: [u8], at: Int) -> Int {
  claim result >= 9

  if at <= 0 { return 9 }
  previous = start_of_field(body, at - 1)
  previous + 8 + if previous + 8 <= body.size { body.load_le64(previous) } else { 0 }
}

spec fn field_at(body: [u8], at: Int) -> [u8] {
  (start, end) = (start_of_field(body, at) + 8, start_of_field(body, at + 1))
  if start <= end <= body.size { body[start..end] } else { [] }
}
