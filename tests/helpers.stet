// What the tests share. It isn't a .tests file, since the program in ranges.stet uses it too.

import situations { Counter, Figure }
import xxh

// Returns a counter that has seen this many ids in a row.
pub fn counter_of_ids(count: Int, from: Int = 0) -> Counter {
  var counter = Counter.new()
  for id in from..from + count { counter.add_id(u64(id)) }
  counter
}

pub fn merged(ours: Counter, theirs: Counter) -> Counter {
  var both = copy ours
  both.merge(theirs)
  both
}

pub fn with_checksum(take bytes: List<u8>) -> List<u8> {
  bytes.put_le32(xxh.xxh32(bytes))
  bytes
}

// Returns the bytes of a grown counter that has these ranks, with all other registers at `rest`.
pub fn bytes_of_registers(ranks: [(Int, Int)], rest: Int = 0) -> List<u8> {
  var all = List.filled(16_384, u32(rest)), bytes: List<u8> = [2]
  for (register, rank) in ranks { all[register] = u32(rank) }
  for four in all.chunks(4) {
    bytes.extend((four[0] | (four[1] << 6) | (four[2] << 12) | (four[3] << 18)).le_bytes()[..3])
  }

  with_checksum(bytes)
}

pub fn figure(low: Int, estimate: Int, high: Int) -> Figure { Figure { low, estimate, high } }

pub fn width(figure: Figure) -> Int { figure.high - figure.low }

pub fn holds(figure: Figure, truth: Int) -> Bool { figure.low <= truth <= figure.high }
