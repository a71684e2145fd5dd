// Writes a counter as bytes, and reads it back.

part of situations

// Why some bytes weren't accepted as a counter.
pub type Unreadable = damaged | unknown_format

Unreadable is Shown {
  fn text(self) -> Text {
    match self {
      :damaged => "the bytes aren't a counter, or were cut short or changed on the way"
      :unknown_format => "the counter is in a format that this version can't read"
    }
  }
}

// Writes the counter in at most 12,293 bytes, to be saved or sent to another bot: a tag for its
// form, its fingerprints or its registers, and a checksum.
pub fn Counter.to_bytes(self) -> List<u8> {
  claim @is_written_as(result) and result.size <= 12_293

  match @form {
    :sparse(list) => {
      var bytes = frame.start(:sparse_counter, room: 4 * list.count)
      list.write_to(edit bytes)
      frame.finish(bytes)
    }
    :packed(registers) => {
      var bytes = frame.start(:packed_counter, room: packed_bytes)
      registers.write_to(edit bytes)
      frame.finish(bytes)
    }
  }
}

// Reads what `to_bytes` wrote.
pub fn Counter.from_bytes(bytes: [u8]) -> Counter fails Unreadable {
  claim if succeeds { result.is_written_as(bytes) }
  claim every sent: Counter {
    if sent.is_written_as(bytes) { succeeds }
  }

  claim if has_good_checksum(bytes) and bytes[0] != 1 and bytes[0] != 2 {
    fails :unknown_format
  } else {
    succeeds or fails :damaged
  }

  (tag, contents) = frame.open(bytes) else fail :damaged
  match tag {
    :sparse_counter => Counter { form: :sparse(Sparse.from_bytes(contents) else fail :damaged) }
    :packed_counter => Counter { form: :packed(Packed.from_bytes(contents) else fail :damaged) }
    :survey | none => fail :unknown_format
  }
}

// The format, with its tags spelled out, since counters that were saved depend on them.
internal spec fn Counter.is_written_as(self, bytes: [u8]) -> Bool {
  has_good_checksum(bytes) and match @form {
    :sparse(list) => bytes[0] == 1 and list.is_written_as(bytes[1..bytes.size - 4])
    :packed(registers) => bytes[0] == 2 and registers.is_written_as(bytes[1..bytes.size - 4])
  }
}
