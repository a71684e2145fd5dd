// Lemmas about the fields in a survey's bytes.

part of survey

proof fn fields_are_in_order(body: [u8], early: Int, late: Int) {
  require 0 <= early <= late

  claim start_of_field(body, early) + 8 * (late - early) <= start_of_field(body, late)

  if early < late { fields_are_in_order(body, early, late - 1) }
}

proof fn appending_moves_no_field(longer: [u8], body: [u8], count: Int) {
  require body.size <= longer.size, longer[..body.size] == body
  require count >= 0, start_of_field(body, count) <= body.size

  claim start_of_field(longer, count) == start_of_field(body, count)
  claim every at in 0..count { field_at(longer, at) == field_at(body, at) }

  if count > 0 { appending_moves_no_field(longer, body, count - 1) }
}

// Whether the bytes are the earlier ones, and then this field.
spec fn ends_with_field(bytes: [u8], earlier: [u8], field: [u8]) -> Bool {
  bytes.size == earlier.size + 8 + field.size
    and bytes[..earlier.size] == earlier
    and bytes.load_le64(earlier.size) == field.size
    and bytes[earlier.size + 8..] == field
}

proof fn one_more_field(longer: [u8], body: [u8], count: Int, field: [u8]) {
  require ends_with_field(longer, body, field), count >= 0, start_of_field(body, count) == body.size

  claim start_of_field(longer, count + 1) == longer.size and field_at(longer, count) == field
  claim every at in 0..count { field_at(longer, at) == field_at(body, at) }

  appending_moves_no_field(longer, body, count)
}

internal proof fn surveys_with_the_same_bytes_are_equal(a: Survey, b: Survey, bytes: [u8]) {
  require a.is_written_as(bytes), b.is_written_as(bytes)

  claim a == b

  prove a.levels() == b.levels()
  prove every at, level in a.levels() { a.counter(level) == b.counter(level) } by {
    same_bytes_are_equal(
      a.counter(level),
      b.counter(level),
      field_at(bytes[..bytes.size - 4], 2 * at + 1),
    )
  }
}
