// `heap_bytes` is worked out from a list's length, so its claims can't see spare capacity. These
// count what's really allocated. That includes what a call frees before it returns.

import sim
import situations { Counter, Survey }
import ./helpers { counter_of_ids }

test "adding allocates only to make room, and in proportion to what the counter reports" {
  var counter = Counter.new()
  for id in u64(0)..4000 {
    (had, was_sparse) = (counter.heap_bytes(), counter.is_sparse())
    allocated = sim.bytes_allocated(() => counter.add_id(id))
    has = counter.heap_bytes()
    if was_sparse and not counter.is_sparse() {
      expect has <= allocated <= 4 * has
    } else if has > had {
      expect has <= allocated <= 2 * has
    } else {
      expect allocated == 0
    }
  }
}

test "reading and merging allocate in proportion to what the counter reports" {
  sent = counter_of_ids(each(0, 1, 4, 5, 13, 100, 1536, 1537, 3072, 4000))
  var arrived = Counter.new(), merged = Counter.new()
  (bytes, has) = (sent.to_bytes(), sent.heap_bytes())
  expect has <= sim.bytes_allocated(() => { arrived = Counter.from_bytes(bytes) }) <= 2 * has
  expect has <= sim.bytes_allocated(() => merged.merge(sent)) <= 5 * has
  expect arrived == sent and merged == sent
}

test "a survey's barely used levels are tiny, and a repeated sighting allocates nothing" {
  names = List.filled_by(1000, level => "the long gallery on floor number {level}")
  var survey = Survey.new()
  for most_per_level in [400, 0] {
    allocated = sim.bytes_allocated(() => {
      for name in names {
        survey.add_id(name, 7)
        survey.add(name, "lamp lit")
      }
    })

    expect allocated <= most_per_level * names.size
  }
}
