test "the swarm finds all that can be reached in the small levels" {
  // The cupboard has three tiles, with its lever on or off.
  expect count_swarm(levels[0]).estimate() == 6

  // The vault's lobby has twelve tiles and two levers, and its door never opens.
  expect count_swarm(levels[2]).estimate() == 12 * 4
}

test "the swarm's estimate is within two percent in every level" {
  set_time_limit(120s)
  for level in levels {
    exact = count_exactly(level)
    expect (count_swarm(level).estimate() - exact).abs() * 50 <= exact
  }
}

fn seen_on(night: Int, level: Level) -> Set<u64> {
  var seen = Set<u64>()
  for bot in 0..bot_count {
    wander(level, night * bot_count + bot, id => { seen.add(id) })
  }

  seen
}

test "the two nights' ranges hold what was really new and missed" {
  set_time_limit(120s)
  compared = Map.of_pairs(survey_game(1).compare(survey_game(0)))
  for level in levels {
    (run, baseline, found) = (seen_on(1, level), seen_on(0, level), compared[level.name])
    expect found.new.low <= run.difference(baseline).size <= found.new.high
    expect found.missed.low <= baseline.difference(run).size <= found.missed.high
  }
}
