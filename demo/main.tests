test "the swarm finds all that can be reached in the small levels" {
  // The cupboard has three tiles, with its lever on or off.
  expect count_swarm(levels[0]).estimate() == 6

  // The vault's lobby has twelve tiles and two levers, and its door never opens.
  expect count_swarm(levels[2]).estimate() == 12 * 4
}

test "the swarm's estimate is within two percent in every level" {
  set_time_limit(120s)
  for level in levels {
    exact = count_exactly(level)
    expect (count_swarm(level).estimate() - exact).abs() * 50 <= exact
  }
}
