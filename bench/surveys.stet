// Times a hundred million sightings by name, and then comparing two surveys of 1,000 grown levels.
// It exits with 1 if an answer is off, or if the comparison takes a second.

import situations { Survey }
import ./timing { timed }

const level_count = 1000
const stay = 5000

// In each level, a run meets this many ids, of which the other run meets all but `shift`.
const ids_per_level = 100_000
const shift = 1000

fn play(first_id: Int) -> Survey {
  names = List.filled_by(level_count, level => "castle/east wing/room {level}")
  var survey = Survey.new()
  for done in 0..ids_per_level by stay {
    for level, name in names {
      start = (level << 32) + first_id + done
      for id in start..start + stay { survey.add_id(name, u64(id)) }
    }
  }

  survey
}

fn main() -> u8 {
  (baseline, _) = timed("counted 100,000,000 sightings by name", () => play(0))
  run = play(shift)
  (arrived, _) = timed("wrote a survey and read it back", () => Survey.from_bytes(run.to_bytes()))
  (levels, took) = timed("compared 1,000 grown levels", () => run.compare(baseline))

  figures = levels.flat_map(((_, found)) => [found.new, found.missed])
  held = figures.count(figure => figure.low <= shift <= figure.high)
  narrow = figures.count(figure => figure.high - figure.low < 500)
  Console.print("of {figures.size} ranges, {held} hold the truth and {narrow} are under 500 wide")
  is_right =
    arrived == run and levels.size == level_count and min(held, narrow) * 10 >= figures.size * 9
  if is_right and took < 1s { 0 } else { 1 }
}
