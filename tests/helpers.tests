import situations { Counter }

// Returns a counter that has seen these ids, including both ends.
pub fn counter_of_ids(first: Int, last: Int) -> Counter {
  var counter = Counter.new()
  for id in first..=last { counter.add_id(u64(id)) }
  counter
}
