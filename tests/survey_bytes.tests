import situations { Counter, Survey }
import ./helpers { counter_of_ids, with_checksum }

// Writes any names and counters' bytes as a survey would, with a good checksum.
fn bytes_of(levels: [(List<u8>, List<u8>)]) -> List<u8> {
  var bytes: List<u8> = [3]
  bytes.put_le64(u64(levels.size))
  for (name, counter) in levels {
    for field in [name, counter] {
      bytes.put_le64(u64(field.size))
      bytes.extend(field)
    }
  }

  with_checksum(bytes)
}

fn survey_with_vault(vault: Counter) -> Survey {
  var survey = Survey.new()
  survey.merge_counter("vault", vault)
  survey.add_id("", 7)
  survey.add_id("café", 7)
  survey
}

test "a survey's format, worked by hand" {
  expect Survey.new().to_bytes() == with_checksum([3, 0, 0, 0, 0, 0, 0, 0, 0])
  seven = counter_of_ids(1, from: 7).to_bytes()
  expect survey_with_vault(Counter.new()).to_bytes()
    == bytes_of([([], seven), (['c', 'a', 'f', 0xc3, 0xa9], seven)])
}

test "a survey reads back as itself, from few more bytes than its names and counters" {
  var long_name = Survey.new()
  long_name.add_id("a".repeat(70_000), 7)
  for survey in [Survey.new(), survey_with_vault(counter_of_ids(4000)), long_name] {
    bytes = survey.to_bytes()
    expect Survey.from_bytes(bytes) == survey
    expect bytes.size
      <= 16 + survey.levels().sum(level => 16 + level.size + survey.counter(level).to_bytes().size)
  }
}

test "a survey that's cut short, has a byte added or has any bit flipped is refused" {
  set_time_limit(120s)
  for survey in [Survey.new(), survey_with_vault(counter_of_ids(4000))] {
    var bytes = survey.to_bytes()
    for extra in u8(0)..=255 { expect Survey.from_bytes(bytes + [extra]) fails :damaged }
    for at in 0..bytes.size {
      expect Survey.from_bytes(bytes[..at]) fails :damaged
      for bit in 0..8 {
        bytes[at] ^= u8(1) << bit
        expect Survey.from_bytes(bytes) fails :damaged
        bytes[at] ^= u8(1) << bit
      }
    }
  }
}

test "a counter's bytes aren't a survey, nor the reverse" {
  counter = counter_of_ids(each(0, 2, 4000), from: 1)
  expect Survey.from_bytes(counter.to_bytes()) fails :unknown_format
  for survey in [Survey.new(), survey_with_vault(counter)] {
    expect Counter.from_bytes(survey.to_bytes()) fails :unknown_format
  }
}

test "a good checksum doesn't excuse levels that no survey would write" {
  seven = counter_of_ids(1, from: 7).to_bytes()
  expect Survey.from_bytes(bytes_of([(['a'], seven), (['b'], seven)])).levels() == ["a", "b"]
  malformed = [
    bytes_of([(['b'], seven), (['a'], seven)]),
    bytes_of([(['a'], seven), (['a'], seven)]),
    bytes_of([([], seven), ([], seven)]),
    bytes_of([([0xff], seven)]),
    bytes_of([(['a'], seven), (['b'], Counter.new().to_bytes())]),
    bytes_of([(['a'], seven + [0])]),
    bytes_of([(['a'], [])]),
  ]

  for bytes in malformed { expect Survey.from_bytes(bytes) fails :damaged }
  expect Survey.from_bytes(bytes_of([(['a'], with_checksum([4]))])) fails :unknown_format
}

test "nor does it excuse a wrong size, or a level more or less" {
  bytes = survey_with_vault(counter_of_ids(3)).to_bytes()
  body = bytes[..bytes.size - 4]
  expect Survey.from_bytes(with_checksum(body + [0])) fails :damaged
  for at in 1..body.size {
    expect Survey.from_bytes(with_checksum(body[..at])) fails :damaged
    for byte in [u8(0), 1, 2, 4, 'd', 0x7f, 0x80, 0xff] {
      var changed = copy body
      changed[at] = byte
      sent = with_checksum(changed)

      // A changed name may be another survey's.
      arrived = Survey.from_bytes(sent) catch :damaged { continue }
      expect arrived.to_bytes() == sent
    }
  }
}

test "a survey's refusal says what's wrong" {
  expect "{situations.UnreadableSurvey.damaged}".contains("aren't a survey, or were cut short")
  expect "{situations.UnreadableSurvey.unknown_format}".contains("this version can read")
}
