import situations { Counter }
import xxh

// Returns a counter that has seen these ids, including both ends.
pub fn counter_of_ids(first: Int, last: Int) -> Counter {
  var counter = Counter.new()
  for id in first..=last { counter.add_id(u64(id)) }
  counter
}

pub fn with_checksum(take bytes: List<u8>) -> List<u8> {
  bytes.put_le32(xxh.xxh32(bytes))
  bytes
}
