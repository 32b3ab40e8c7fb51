// Small forests and helpers that the tests share.
import ./forest { Branch, Forest, Sprig, Tree }

pub const thin = 0
pub const stout = 1
pub const across = 2

// Two trees. The first has a thin branch above a stout one, and the second reaches toward them.
pub fn two_trees() -> Forest {
  Forest {
    last_column: 40,
    trees: [Tree { column: 10, rungs: 12 }, Tree { column: 29, rungs: 14 }],
    branches: [
      Branch { tree: 0, fork: 12, side: :right, paces: 10, rise: 0, thickness: 60 },
      Branch { tree: 0, fork: 6, side: :right, paces: 10, rise: 5, thickness: 80 },
      Branch { tree: 1, fork: 12, side: :left, paces: 7, rise: 0, thickness: 58 },
    ],
    sprigs: [
      Sprig { place: :branch(thin, 4), leaves: 2 },
      Sprig { place: :branch(thin, 9), leaves: 12 },
      Sprig { place: :branch(stout, 10), leaves: 20 },
    ],
    home: 0,
  }
}

// The same, but the lower branch is too weak to catch her if the thin one breaks.
pub fn two_weak_branches() -> Forest {
  var woods = two_trees()
  woods.branches[stout].thickness = 40
  woods
}

// The column and row of each cell that shows the glyph.
pub fn cells_of(glyph: Char, screen: Str) -> Set<(Int, Int)> {
  var cells = Set<(Int, Int)>()
  for row, line in screen.lines() {
    for column, shown in line.char_list() {
      if shown == glyph { cells.add((column, row)) }
    }
  }

  cells
}
