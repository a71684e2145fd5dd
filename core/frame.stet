// What's around the contents of a counter's or a survey's bytes. A tag comes before them, and the
// XXH32 of both comes after, in little-endian order. No merge ever lowers a register, so without
// that checksum one flipped bit would spoil the swarm's count for good.

import xxh

// What a frame holds. Counters with different hashes mustn't be merged, so a change of hash needs
// new tags.
pub table Tag    | byte: u8 {
  sparse_counter | 1
  packed_counter | 2
  survey         | 3
}

// No two tags share a byte, so nothing can be read as what it isn't.
claim every tag: Tag { tag_of(tag.byte) == tag }

// Returns the start of a frame, with room for this many bytes of contents and for the checksum.
pub inline fn start(tag: Tag, room: Size) -> List<u8> {
  var bytes = List<u8>()
  bytes.reserve_exact(1 + room + 4)
  bytes.push(tag.byte)
  bytes
}

// Ends a frame, once its contents have been appended.
pub inline fn finish(take bytes: List<u8>) -> List<u8> {
  bytes.put_le32(xxh.xxh32(bytes))
  bytes
}

// Returns a frame's tag, if this version knows it, and its contents. Returns none unless the
// checksum is good.
pub inline fn open(bytes: [u8]) -> (Tag?, [u8])? {
  claim (result is not none) == has_good_checksum(bytes)

  end = bytes.size - 4
  if end < 1 or bytes.load_le32(end) != xxh.xxh32(bytes[..end]) { return none }
  (tag_of(bytes[0]), bytes[1..end])
}

inline fn tag_of(byte: u8) -> Tag? { Tag.all.first_where(tag => tag.byte == byte) }

pub spec fn has_good_checksum(bytes: [u8]) -> Bool {
  end = bytes.size - 4
  end >= 1 and bytes.load_le32(end) == xxh.xxh32_spec(bytes[..end], 0)
}
