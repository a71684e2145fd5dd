import situations { Counter }
import ./helpers { bytes_of_registers, counter_of_ids, with_checksum }

test "the format, worked by hand" {
  expect Counter.new().to_bytes() == with_checksum([1])

  // Id 0 has the hash 0xe220a839…, whose top 26 bits are kept. Its rank is 3.
  expect counter_of_ids(1).to_bytes() == with_checksum([1, 0x03, 0xa8, 0x20, 0xe2])
  grown = counter_of_ids(4000).to_bytes()
  expect grown.size == 12_293 and grown[0] == 2
}

test "a counter reads back as itself, and carries on counting" {
  for count in [0, 1, 100, 3072, 3073, 20_000] {
    var arrived = Counter.from_bytes(counter_of_ids(count).to_bytes())
    expect arrived == counter_of_ids(count)
    arrived.add_id(u64(count))
    expect arrived == counter_of_ids(count + 1)
  }
}

test "bytes that are cut short or have a bit flipped are refused" {
  for count in [0, 20, 4000] {
    var bytes = counter_of_ids(count).to_bytes()
    for at in 0..bytes.size {
      expect Counter.from_bytes(bytes[..at]) fails :damaged
      bytes[at] ^= u8(1) << (at % 8)
      expect Counter.from_bytes(bytes) fails :damaged
      bytes[at] ^= u8(1) << (at % 8)
    }
  }
}

test "a good checksum doesn't excuse a malformed counter" {
  var too_long: List<u8> = [1]
  for register in u32(1)..=3073 { too_long.put_le32((register << 18) | 13) }
  malformed: List<List<u8>> = [
    [],
    [1, 7],
    [1, 14, 0, 0, 0, 13, 0, 0, 0],
    [1, 14, 0, 0, 0, 14, 0, 0, 0],
    too_long,
    [2] + List.filled(12_287, u8(1)),
    [2] + List.filled(12_289, u8(1)),
  ]

  for bytes in malformed {
    expect Counter.from_bytes(with_checksum(bytes)) fails :damaged
  }

  expect Counter.from_bytes(with_checksum([3])) fails :unknown_format
}

fn bytes_of_list(entries: [u32]) -> List<u8> {
  var bytes: List<u8> = [1]
  for entry in entries { bytes.put_le32(entry) }
  with_checksum(bytes)
}

test "an entry that no hash gives is refused, wherever it is in the list" {
  // Ranks of 0, 52 and 63, and then two that don't match the bits before them.
  for low_bits in [u32(0), 0x2_0000, 52, 63, 0x3_ffff, 12, 0x2_0002] {
    for (size, at) in [(1, 0), (40, 0), (40, 17), (40, 39)] {
      var entries = List.filled_by(size, i => (u32(16_384 - size + i) << 18) | 13)
      expect Counter.from_bytes(bytes_of_list(entries)).estimate() == size
      entries[at] = (entries[at] - 13) | low_bits
      expect Counter.from_bytes(bytes_of_list(entries)) fails :damaged
    }
  }
}

test "registers that are all empty, or all at 63, are refused" {
  expect Counter.from_bytes(bytes_of_registers([], each(0, 63))) fails :damaged
}

test "a register is refused just if it's higher than a hash can make it" {
  register = each(0, 1, 2, 3, 8191, 16_383)
  for rank in 0..64 {
    bytes = bytes_of_registers([(register, rank)], 1)
    if rank <= 51 {
      expect Counter.from_bytes(bytes).registers()[register] == rank
    } else {
      expect Counter.from_bytes(bytes) fails :damaged
    }
  }
}

test "registers are either refused, or can be estimated, merged and written back" {
  for fill in u8(0)..=255 {
    bytes = with_checksum([2] + List.filled(12_288, fill))
    ranks = [0, 6, 12, 18].map(shift => ((Int(fill) * 0x01_0101) >> shift) % 64)
    if fill == 0 or ranks.any(rank => rank > 51) {
      expect Counter.from_bytes(bytes) fails :damaged
      continue
    }

    var counter = Counter.from_bytes(bytes)
    expect counter.to_bytes() == bytes
    before = counter.estimate()
    counter.merge(counter_of_ids(10))
    expect counter.estimate() >= before >= 3073
  }
}

test "a refusal says what's wrong" {
  expect "{situations.Unreadable.damaged}".contains("cut short or changed")
  expect "{situations.Unreadable.unknown_format}".contains("this version can't read")
}
