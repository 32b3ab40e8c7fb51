// Small forests and helpers that the tests share.
import ./flight { Jump }
import ./forest { Branch, Forest, Side, Sprig, Tree }
import ./game { Action, Game }
import ./grow

pub const thin = 0
pub const stout = 1
pub const across = 2

// Two trees. The first has a thin branch above a stout one, and the second reaches toward them.
pub fn two_trees() -> Forest {
  Forest {
    last_column: 40,
    trees: [Tree { column: 10, rungs: 12 }, Tree { column: 29, rungs: 14 }],
    branches: [
      Branch { tree: 0, fork: 12, side: :right, paces: 10, rise: 0, thickness: 60 },
      Branch { tree: 0, fork: 6, side: :right, paces: 10, rise: 5, thickness: 80 },
      Branch { tree: 1, fork: 12, side: :left, paces: 7, rise: 0, thickness: 58 },
    ],
    sprigs: [
      Sprig { place: :branch(thin, 4), leaves: 2 },
      Sprig { place: :branch(thin, 9), leaves: 12 },
      Sprig { place: :branch(stout, 10), leaves: 20 },
    ],
    home: 0,
  }
}

// The same, but the lower branch is too weak to catch her if the thin one breaks.
pub fn two_weak_branches() -> Forest {
  var woods = two_trees()
  woods.branches[stout].thickness = 40
  woods
}

// A game in which each branch has broken today if its bit in `broken` is set.
pub fn after_breaking(seed: Int, broken: u64) -> Game {
  var woods = grow.from_seed(seed)
  for id in 0..woods.branches.size {
    if ((broken >> id) & 1) == 1 { woods.snapped.push(id) }
  }

  Game.new(woods)
}

// A game on this day's morning, with no leaves kept and no heart lost. Her roost is full of single
// leaves, and she has only picked enough of those for each supper.
pub fn fed_until(day: Int, take woods: Forest) -> Game {
  woods.sprigs.append(List.filled(60, Sprig { place: woods.roost(), leaves: 1 }))
  var played = Game.new(woods)
  for earlier in 1..day {
    for _ in 0..6 + earlier { played.act(:pick) }
    played.act(:sleep)
  }

  played
}

pub fn leaves_shown(screen: Str) -> Int {
  screen.chars.filter_map(glyph => glyph.to_digit(10)).sum()
}

// A game with a warning waiting, and the same game once she has gone ahead.
pub data Crash { before: Game, after: Game }

pub fn Crash.broken(self) -> [Size] { @after.woods.snapped[@before.woods.snapped.size..] }

// She walks and then jumps in each leg, and goes ahead at every warning. The wood is thinned, so
// that warnings are common.
pub fn crashes_in(seed: Int, legs: [(Side, u8, Jump)]) -> List<Crash> {
  var woods = grow.from_seed(seed)
  for edit branch in woods.branches { branch.thickness -= 10 }
  var played = Game.new(woods), crashes = List<Crash>()
  for (side, paces, kind) in legs {
    for action in List.filled(paces % 9, Action.walk(side)) + [:aim(kind), :jump] {
      played.act(action) catch _ { continue }
      if played.warning is none { continue }
      before = played
      played.act(:go_ahead)
      crashes.push(Crash { before, after: played })
    }
  }

  crashes
}

// The column and row of each cell that shows the glyph.
pub fn cells_of(glyph: Char, screen: Str) -> Set<(Int, Int)> {
  var cells = Set<(Int, Int)>()
  for row, line in screen.lines() {
    for column, shown in line.char_list() {
      if shown == glyph { cells.add((column, row)) }
    }
  }

  cells
}
