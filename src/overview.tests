import ./forest { Forest }
import ./grow
import ./samples {
  BudComparison, RandomLeg, after_breaking, crashes_among, states_in, thinned_forest,
}
import ./screens { cells_of, leaves_shown }

fn sized_map(played: Game, size: (Int, Int)) -> Text {
  var frame = Frame.new(size)
  draw(edit frame, played, :floor(0))
  frame.text()
}

// The map's rows, on a screen of 80 by 24.
fn map_of(played: Game) -> Text { sized_map(played, (80, 21)) }

test "a weak tip is marked even if leaves grow on it" {
  // Branch 5 is too weak at its tip, and all the others are gone.
  var woods = grow.from_seed(0)
  for id in 0..woods.branches.size {
    if id != 5 { woods.snapped.push(id) }
  }

  expect not woods.supports(Load { place: :branch(5, 10), grams: 7400 })
  expect map_of(Game.new(woods)).contains("~")
}

test "nothing that grows hides weak wood or leaves" (seed: Int, thinning: u8) {
  woods = thinned_forest(seed, thinning % 10)
  map = map_of(Game.new(woods))
  expect leaves_shown(map) == woods.first_sprigs.sum(sprig => sprig.leaves)

  marked = cells_of('~', map)
  for branch in woods.branches {
    alone = Forest { ..woods, branches: [branch], first_sprigs: [] }
    expect marked.has_all(cells_of('~', map_of(Game.new(alone))))
  }
}

test "the map shows every sprig's number, whichever have fallen" (seed: Int, broken: u64) {
  played = after_breaking(seed, each(broken, ~broken))
  map = map_of(played)
  expect leaves_shown(map) == played.sprigs().sum(sprig => sprig.leaves)
}

// The cells that these branches pass through, from fork to tip.
fn cells_along(played: Game, ids: [Size]) -> Set<Cell> {
  woods = played.woods
  tallest = woods.trees.map(tree => tree.rungs).max() else panic("it has trees")
  corner = Point { x: woods.last_column * pace, y: (tallest + 2) * rung }
  chart = Chart { frame: Frame.new((80, 21)), corner }
  var cells = Set<Cell>()
  for id in ids {
    for quarter in 0..4 * woods.branches[id].paces {
      inner = woods.position(:branch(id, quarter / 4), played.load())
      outer = woods.position(:branch(id, quarter / 4 + 1), played.load())
      cells.add(chart.cell_at(inner.toward(outer, quarter % 4 + 1, 4)))
    }
  }

  cells
}

test "the map marks all of each branch that y would break, and nothing else" (
  seed: Int,
  nights: u8,
  legs: [RandomLeg; 4],
) {
  for crash in crashes_among(states_in(seed, nights, legs)) {
    map = map_of(crash.before)
    var in_sight = cells_along(crash.before, crash.broken())
    for glyph in "┃⌂X@".chars { in_sight = in_sight.difference(cells_of(glyph, map)) }
    expect cells_of('#', map) == in_sight
    expect not map_of(crash.after).contains("#")
  }
}

test "a bud is where its number would be, and hides or moves no number, mark or weak wood" (
  empty: [u8; 3],
  full: [u8; 5],
  nights: u8,
  paces: u8,
) {
  BudComparison.new(empty, full, nights, paces).expect_buds_in_place(map_of)
}

// Each two characters that could be misread as one number.
fn joined_in(map: Str) -> List<Text> {
  var joined = List<Text>()
  for line in map.lines() {
    glyphs = line.char_list()
    for at in 1..glyphs.size {
      pair = glyphs[at - 1..=at]
      if pair.any(glyph => glyph.is_digit())
          and pair.all(glyph => glyph is '0'..='9' | '.' | 'o' | 'O') {
        joined.push("{pair[0]}{pair[1]}")
      }
    }
  }

  joined
}

test "every number stands apart, in its sprig's column, whichever have fallen" (
  seed: Int,
  broken: u64,
  wider: u8,
  taller: u8,
) {
  played = after_breaking(seed, each(broken, ~broken))
  (columns, rows) = each((80, 21), (80 + wider % 80, 21 + taller % 20))
  map = sized_map(played, (columns, rows))
  expect joined_in(map) == []

  woods = played.woods
  shown = [1, 2, 3, 4].flat_map(leaves => {
    cells_of(Char(u8('0' + leaves)), map).keys().map(cell => (cell.column, leaves))
  })

  expect shown.sorted()
    == played.sprigs()
      .map(
        sprig => (woods.column(sprig.place) * (columns - 1) / woods.last_column, Int(sprig.leaves))
      )
      .sorted()
}

test "in any play, no number has another or a bud beside it" (
  seed: Int,
  nights: u8,
  legs: [RandomLeg; 4],
) {
  for state in states_in(seed, nights, legs) { expect joined_in(map_of(state.played)) == [] }
}

test "on a crowded branch, buds keep away from the numbers, and move none" (
  empty: [u8; 3],
  full: [u8; 5],
  nights: u8,
) {
  // This forest is so small that its paces are a column apart only on a narrow map.
  games = BudComparison.new(empty, full, nights, 0)
  (budded, bare) = (sized_map(games.budded, (41, 21)), sized_map(games.bare, (41, 21)))
  expect joined_in(budded) == [] and cells_of(games.bud_glyph, budded).size == 3
  for digit in "1234".chars { expect cells_of(digit, budded) == cells_of(digit, bare) }
}
