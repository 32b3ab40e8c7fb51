import ./flight { Jump }
import ./forest { Forest, Side }
import ./grow
import ./samples { Triplet, after_breaking, cells_of, crashes_in, leaves_shown }

// The map's rows, on a screen of 80 by 24.
fn map_of(played: Game) -> Text {
  var frame = Frame.new((80, 21))
  draw(edit frame, played, :floor(0))
  frame.text()
}

test "a weak tip is marked even if leaves grow on it" {
  // Branch 5 is too weak at its tip, and all the others are gone.
  var woods = grow.from_seed(0)
  for id in 0..woods.branches.size {
    if id != 5 { woods.snapped.push(id) }
  }

  expect not woods.supports(Load { place: :branch(5, 10), grams: 7400 })
  expect map_of(Game.new(woods)).contains("~")
}

test "nothing that grows hides weak wood or leaves" (seed: Int, thinning: u8) {
  // Thinner wood stands in for a later day.
  var woods = grow.from_seed(seed)
  for edit branch in woods.branches { branch.thickness -= thinning % 10 }
  map = map_of(Game.new(woods))
  expect leaves_shown(map) == woods.sprigs.sum(sprig => sprig.leaves)

  marked = cells_of('~', map)
  for branch in woods.branches {
    alone = Forest { ..woods, branches: [branch], sprigs: [] }
    expect marked.has_all(cells_of('~', map_of(Game.new(alone))))
  }
}

test "the map shows every sprig's number, whichever have fallen" (seed: Int, broken: u64) {
  played = after_breaking(seed, each(broken, ~broken))
  map = map_of(played)
  expect leaves_shown(map) == played.sprigs().sum(sprig => sprig.leaves)
}

// The cells that these branches pass through, from fork to tip.
fn cells_along(played: Game, ids: [Size]) -> Set<(Int, Int)> {
  woods = played.woods
  tallest = woods.trees.map(tree => tree.rungs).max() else panic("it has trees")
  corner = Point { x: woods.last_column * pace, y: (tallest + 2) * rung }
  frame = Frame.new((80, 21))
  var cells = Set<(Int, Int)>()
  for id in ids {
    for quarter in 0..4 * woods.branches[id].paces {
      inner = woods.position(:branch(id, quarter / 4), played.load())
      outer = woods.position(:branch(id, quarter / 4 + 1), played.load())
      cell = cell_at(frame, corner, inner.toward(outer, quarter % 4 + 1, 4))
      cells.add((cell.column, cell.row))
    }
  }

  cells
}

test "the map marks all of each branch that y would break, and nothing else" (
  seed: Int,
  legs: [(Side, u8, Jump); 4],
) {
  for crash in crashes_in(seed, legs) {
    map = map_of(crash.before)
    var in_sight = cells_along(crash.before, crash.broken())
    for glyph in "┃⌂X@".chars { in_sight = in_sight.difference(cells_of(glyph, map)) }
    expect cells_of('#', map) == in_sight
    expect not map_of(crash.after).contains("#")
  }
}

test "a bud is where its number would be, and hides or moves no number, mark or weak wood" (
  empty: [u8; 3],
  full: [u8; 5],
  nights: u8,
  paces: u8,
) {
  Triplet.new(empty, full, nights, paces).check(map_of)
}
