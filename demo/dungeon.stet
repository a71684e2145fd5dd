// The game that the demo's bots play. On a map, # is a wall, @ is the start, a small letter is a
// lever that flips when it's stepped on, and a capital is a door that's open while its lever is on.

pub data Level { name: Text, rows: List<Text> }

pub const levels: List<Level> = [
  Level { name: "Broom cupboard", rows: ["#####", "#@.a#", "#####"] },
  Level {
    name: "Wine cellar",
    rows: [
      "###########",
      "#@..#..b..#",
      "#.a.A.....#",
      "#...#..#B##",
      "#####..#.c#",
      "###########",
    ],
  },
  // The lever for door C is behind door C, so the bots only ever see the vault's lobby.
  Level {
    name: "Vault",
    rows: [
      "###############",
      "#@.a.#.c..d..e#",
      "#....C........#",
      "#.b..#.f..g..h#",
      "###############",
    ],
  },
  Level {
    name: "Clock tower",
    rows: [
      "#################",
      "#@.a..#..d..#..g#",
      "#.....A.....D...#",
      "#.b.c.#.e.f.#.h.#",
      "#################",
    ],
  },
  Level {
    name: "Signal box",
    rows: [
      "###################",
      "#@.a..b..c..d..e..#",
      "#.................#",
      "#..f..g..h..i..j..#",
      "#.................#",
      "#..k..l..m..n..o..#",
      "###################",
    ],
  },
]

pub table Direction | dx: Int | dy: Int {
  north             | 0       | -1
  east              | 1       | 0
  south             | 0       | 1
  west              | -1      | 0
}

// Bit 0 of `levers` is set while lever a is on, and so on.
pub type Situation { x: u8, y: u8, levers: u32 = 0 }

// Returns a number that no other situation has.
pub fn Situation.id(self) -> u64 { (u64(@levers) << 16) | (u64(@y) << 8) | u64(@x) }

pub fn Level.start(self) -> Situation {
  for y, row in @rows {
    if row.find('@') is some(x) { return Situation { x: u8(x), y: u8(y) } }
  }

  panic("every map has a start")
}

// Returns the situation after a step, which is the same one if the way is blocked.
pub fn Level.step(self, from: Situation, direction: Direction) -> Situation {
  to = Situation { ..from, x: u8(from.x + direction.dx), y: u8(from.y + direction.dy) }
  tile = @rows[to.y][to.x]
  match tile {
    '#' => from
    'A'..='Z' => if (from.levers >> (tile - 'A')) & 1 == 1 { to } else { from }
    'a'..='z' => Situation { ..to, levers: from.levers ^ (u32(1) << (tile - 'a')) }
    else => to
  }
}
