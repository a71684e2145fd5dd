// The made-up swarm that main.stet and night.stet time: 64 bots in 64 levels, with a counter for
// each bot in each level.

import situations { Counter, Sighting }
import splitmix

const bot_count = 64
pub const level_count = 64
pub const counter_count = bot_count * level_count

pub inline fn level_of(counter: Size) -> Int { counter % level_count }

// A spell of play. The levels' sizes rise evenly in scale from `smallest` to four million. A bot
// reports `stay` sightings in one level, and then the turn passes to any bot in any level.
pub data Session { sighting_count: Int, smallest: F64, stay: Int, seed: Int = 0 }

// Returns how many situations a level has.
pub inline fn Session.level_size(self, level: Int) -> Int {
  size = @smallest * (4e6 / @smallest).pow(F64(level) / F64(level_count - 1))
  size.round().to_int() else panic("a level's size is a small number")
}

// Makes up the sightings, the same ones on every call. Each is a counter's position, and a
// situation that's numbered from 0 within its level.
pub inline fn Session.play(self, meet: fn(Int, u64)) {
  sizes = List.filled_by(level_count, level => u32(@level_size(level)))
  var state = splitmix.mix(u64(@seed))
  for _ in 0..@sighting_count / @stay {
    counter = Int(splitmix.next(edit state) % counter_count)
    size = sizes[level_of(counter)]
    for _ in 0..@stay { meet(counter, splitmix.next(edit state).mul_high(size)) }
  }
}

// Counts the sightings by `add_sightings`. `id_of` is given each one, and returns its id.
pub inline fn Session.add_in_batches(
  self,
  edit counters: [Counter],
  batch_size: Size,
  id_of: fn(Int, u64) -> u64,
) {
  var batch = List<Sighting>()
  @play((counter, situation) => {
    batch.push(Sighting { counter, id: id_of(counter, situation) })
    if batch.size == batch_size {
      situations.add_sightings(edit counters, batch)
      batch.clear()
    }
  })

  situations.add_sightings(edit counters, batch)
}
