// A swarm of bots wanders each level of a small dungeon. Each bot keeps a counter, and the counters
// are merged to say how much of the level the swarm has seen. Then two runs of the whole game are
// compared.

import random
import situations { Counter, Figure, Survey }
import ./dungeon { Direction, Level, levels }

const bot_count = 16
const steps_per_bot = 100_000

// Walks at random, and reports each situation that the bot is in.
fn wander(level: Level, bot: Int, meet: fn(u64)) {
  var rng = random.new(bot), situation = level.start()
  for _ in 0..steps_per_bot {
    meet(situation.id())
    situation = level.step(situation, Direction.all[rng.below(4)])
  }
}

fn count_swarm(level: Level) -> Counter {
  var swarm = Counter.new()
  for bot in 0..bot_count {
    var counter = Counter.new()
    wander(level, bot, id => counter.add_id(id))
    swarm.merge(counter)
  }

  swarm
}

// Keeps every situation, which is what a counter saves you from. It's only here for comparison.
fn count_exactly(level: Level) -> Int {
  var seen = Set<u64>()
  for bot in 0..bot_count {
    wander(level, bot, id => { seen.add(id) })
  }

  seen.size
}

// Runs the swarm through the whole game. Each night's bots take different walks.
fn survey_game(night: Int) -> Survey {
  var swarm = Survey.new()
  for bot in night * bot_count..(night + 1) * bot_count {
    var survey = Survey.new()
    for level in levels { wander(level, bot, id => survey.add_id(level.name, id)) }
    swarm.merge(survey)
  }

  swarm
}

fn describe(figure: Figure) -> Text {
  "{figure.estimate.with_commas()} ({figure.low.with_commas()} to {figure.high.with_commas()})"
}

fn print_comparison(run: Survey, baseline: Survey) {
  print_row("Level", ["New", "Missed"], width: 30)
  for (level, found) in run.compare(baseline) {
    print_row(level, [describe(found.new), describe(found.missed)], width: 30)
  }
}

fn print_row(name: Str, cells: [Text], width: Size = 10) {
  Console.print(name.pad_end(14) + cells.map(cell => cell.pad_start(width)).join(""))
}

fn main() {
  Console.print("{bot_count} bots take {steps_per_bot.with_commas()} steps each in every level.\n")
  print_row("Level", ["Estimate", "Exact", "Error", "Form", "Bytes"])
  for level in levels {
    swarm = count_swarm(level)
    (estimate, exact) = (swarm.estimate(), count_exactly(level))
    error = 100.0 * F64(estimate - exact) / F64(exact)
    print_row(level.name, [
      estimate.with_commas(),
      exact.with_commas(),
      "{error.to_fixed(2)}%",
      if swarm.is_sparse() { "sparse" } else { "packed" },
      swarm.heap_bytes().with_commas(),
    ])
  }

  Console.print("\nThe next night's run, with that one as its baseline:\n")
  print_comparison(survey_game(night: 1), survey_game(night: 0))
}
