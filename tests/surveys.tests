import random
import situations { Counter, Survey }
import ./helpers { counter_of_ids }

test "two bots' surveys merge level by level, in either order or twice" {
  var scout = Survey.new(), brawler = Survey.new()
  scout.add("cellar", "lamp lit")
  scout.add("cellar", "lamp out")
  scout.add("Tower", "lamp lit")
  brawler.add("cellar", "lamp out")
  brawler.add("cellar", "flooded")
  brawler.merge_counter("attic", Counter.new())

  var swarm = copy scout
  swarm.merge(brawler)
  for (ours, theirs) in [(brawler, scout), (swarm, brawler), (swarm, swarm)] {
    var other = copy ours
    other.merge(theirs)
    expect other == swarm and other.to_bytes() == swarm.to_bytes()
  }

  expect swarm != scout and swarm != brawler
  expect swarm.counter("Tower").estimate() == 1 and swarm.counter("cellar").estimate() == 3
  expect swarm.counter("attic") == Counter.new() and swarm.counter("Cellar") == Counter.new()
  expect swarm.levels() == ["Tower", "cellar"]
}

test "a counter that's merged into a level can make it grow" {
  var survey = Survey.new()
  for id in u64(0)..2000 { survey.add_id("vault", id) }
  survey.merge_counter("vault", counter_of_ids(2500, from: 1500))
  expect survey.counter("vault") == counter_of_ids(4000)
  expect survey.counter("vault").estimate() == 3985
}

// These are in byte order. Two are spellings of "café", and UTF-16 would swap the last two.
const names: List<Text> = [
  "",
  "\u{0}",
  "Z",
  "a",
  "a ",
  "cafe\u{301}",
  "caf\u{e9}",
  "\u{ff5e}",
  "\u{1f600}",
]

type Bot = Int where 0 <= it < 3
type Level = Int where 0 <= it < 9
type Step = meet(Bot, Level, u8) | explore(Bot, Level, u8) | merge(Bot, Bot)

test "surveys that count and merge in any order agree with a set of sightings" (
  steps: List<Step>,
  seed: Int,
) {
  var surveys = List.filled(3, Survey.new()), seen = List.filled(3, Set<(Int, Int)>())
  for step in steps {
    match step {
      :meet(bot, level, id) => {
        surveys[bot].add_id(names[level], id)
        seen[bot].add((level, Int(id)))
      }
      :explore(bot, level, reach) => {
        // This is from no ids to more than a list holds.
        (from, count) = (Int(reach), Int(reach) * 13)
        surveys[bot].merge_counter(names[level], counter_of_ids(count, from))
        for id in from..from + count { seen[bot].add((level, id)) }
      }
      :merge(into, from) => {
        surveys[into].merge(copy surveys[from])
        seen[into].add_all(copy seen[from])
      }
    }
  }

  var rng = random.new(seed)
  for bot, survey in surveys {
    var sightings = seen[bot].keys(), single = Survey.new()
    var counters = List.filled(names.size, Counter.new())
    rng.shuffle(edit sightings)
    for (level, id) in sightings {
      single.add_id(names[level], u64(id))
      counters[level].add_id(u64(id))
    }

    expect survey == single and survey.to_bytes() == single.to_bytes()
    expect Survey.from_bytes(survey.to_bytes()) == survey
    for level, name in names { expect survey.counter(name) == counters[level] }
    expect survey.levels() == names.filter(name => survey.counter(name).estimate() > 0)
  }
}

test "names are told apart, and listed, by their bytes" {
  var survey = Survey.new()
  for name in names.reversed() { survey.add_id(name, 7) }
  expect survey.levels() == names
}
