// Bytes that earlier versions wrote, and the words that they're refused with.

import codec
import situations { Counter, Survey }
import ./helpers { counter_of_ids }

// A counter that saw id 7, and a survey that saw it in "a".
const saved_counter = from_hex("01c1e1cb63809fee66")

const saved_survey =
  from_hex("030100000000000000010000000000000061090000000000000001c1e1cb63809fee66772389c5")

fn from_hex(digits: Str) -> List<u8> { codec.from_hex(digits) else panic("the digits are hex") }

test "a counter and a survey are written as they always were, and read back" {
  counter = counter_of_ids(1, from: 7)
  expect counter.to_bytes() == saved_counter and Counter.from_bytes(saved_counter) == counter

  var survey = Survey.new()
  survey.add_id("a", 7)
  expect survey.to_bytes() == saved_survey and Survey.from_bytes(saved_survey) == survey
}

fn refusal_as_counter(bytes: [u8]) -> Text {
  _ = Counter.from_bytes(bytes) catch e { return "{e}" }
  "accepted"
}

fn refusal_as_survey(bytes: [u8]) -> Text {
  _ = Survey.from_bytes(bytes) catch e { return "{e}" }
  "accepted"
}

test "each refusal has its own words" {
  expect refusal_as_counter(saved_counter[..saved_counter.size - 1])
    == "the bytes aren't a counter, or were cut short or changed on the way"
  expect refusal_as_survey(saved_survey[..saved_survey.size - 1])
    == "the bytes aren't a survey, or were cut short or changed on the way"
  expect refusal_as_counter(saved_survey)
    == "the counter is in a format that this version can't read"
  expect refusal_as_survey(saved_counter)
    == "the bytes aren't a survey in any format that this version can read"
}
