import ./forest { Forest }
import ./grow
import ./samples { cells_of }

// The map's rows, on a screen of 80 by 24.
fn map_of(played: Game) -> Text {
  var frame = Frame.new((80, 22))
  draw(edit frame, played, :floor(0))
  frame.text()
}

test "a weak tip is marked even if leaves grow on it" {
  // Branch 5 is too weak at its tip, and all the others are gone.
  var woods = grow.from_seed(0)
  for id in 0..woods.branches.size {
    if id != 5 { woods.snapped.push(id) }
  }

  expect not woods.supports(Load { place: :branch(5, 10), grams: 7400 })
  expect map_of(Game.new(woods)).contains("~")
}

test "nothing that grows hides weak wood or leaves" (seed: Int, thinning: u8) {
  // Thinner wood stands in for a later day.
  var woods = grow.from_seed(seed)
  for edit branch in woods.branches { branch.thickness -= thinning % 10 }
  map = map_of(Game.new(woods))
  expect map.chars.filter_map(glyph => glyph.to_digit(10)).sum()
    == woods.sprigs.sum(sprig => sprig.leaves)

  marked = cells_of('~', map)
  for branch in woods.branches {
    alone = Forest { ..woods, branches: [branch], sprigs: [] }
    expect marked.has_all(cells_of('~', map_of(Game.new(alone))))
  }
}
