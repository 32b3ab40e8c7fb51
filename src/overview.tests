import ./forest { Side }
import ./grow
import ./samples {
  BudComparison, RandomLeg, across, after_breaking, crashes_among, states_in, stout, thin,
  thinned_forest, two_trees,
}
import ./screens { cells_of, first_cell_of, labels_in, leaves_shown, line_at, picture_in, text_at }
import ./tester { Tester, screen_in_two_trees }

fn sized_map(played: Game, size: (Int, Int)) -> Text {
  var frame = Frame.new(size)
  draw(edit frame, played, :floor(0))
  frame.text()
}

// The map's rows, on a screen of 80 by 24.
fn map_of(played: Game) -> Text { sized_map(played, (80, 21)) }

// ## Her, the landing and the legend

test "the map shows her, the roost, the landing and weak wood, until the next key" {
  forest_rows = picture_in(screen_in_two_trees("lllllm"))
  expect forest_rows.count(each("@", "⌂", "X", "20")) == 1 and forest_rows.contains("~")
  expect screen_in_two_trees("lllllm ") == screen_in_two_trees("lllll")
}

test "on the map, she ends up in the cell that had the X" {
  // Both moves end on a branch, and the screen is tall enough to show it sag.
  (keys, move) = each(("lllll", " "), ("lllllllll", "y"))
  var tester = Tester.new()
  tester.session.resize((80, 50))
  target = first_cell_of('X', tester.type_keys(keys + "m"))
  expect target is not none and first_cell_of('@', tester.type_keys("m" + move + "m")) == target
}

test "in the rain, the preview allows for the sag from the jump's own water" {
  // On a screen this tall, a row of the map is about a centimeter.
  var tester = Tester.new()
  _ = tester.type_keys("zylllll")
  tester.session.resize((80, 1000))
  target = first_cell_of('X', tester.type_keys("m"))
  expect target is not none and first_cell_of('@', tester.type_keys("m m")) == target
  expect tester.state.played.place == :branch(across, 7)
}

test "the map's legend explains the buds, and is whole at 80 columns, with a warning or without" {
  (keys, start) = each(("m", "@ you"), ("4 lm", "# would break"))
  var tester = Tester.in_forest(59)
  map = tester.play(keys)
  expect line_at(map, 22) == ". bud, 3 nights to wait   o bud, 2 nights   O bud, 1 night"
  expect line_at(map, 23).starts_with(start) and line_at(map, 23).ends_with("Any key goes back.")
}

// ## Weak wood

test "the map has a ~ for a branch that's weak only at its tip, and leaves out one that has broken" {
  // The thin branch bears her as far as its eighth pace.
  (paces, is_weak) = each((8, false), (9, true))
  var woods = two_trees()
  woods.branches[thin].paces = paces
  woods.first_sprigs.clear()
  var standing = Tester.new(woods)
  map = picture_in(standing.type_keys("m"))
  expect map.contains("~") == is_weak and map.contains("─")
  var broken = Tester.new(Forest { ..woods, snapped: [thin, stout, across] })
  expect not picture_in(broken.type_keys("m")).contains(each("~", "─"))
}

test "a weak tip shows even if leaves grow on it" {
  // Branch 5 is too weak at its tip, and all the others are gone.
  var woods = grow.from_seed(0)
  for id in 0..woods.branches.size {
    if id != 5 { woods.snapped.push(id) }
  }

  expect not woods.supports(Load { place: :branch(5, 10), grams: 7400 })
  expect map_of(Game.new(woods)).contains("~")
}

test "nothing that grows hides weak wood or leaves" (seed: Int, thinning: u8) {
  woods = thinned_forest(seed, thinning % 10)
  map = map_of(Game.new(woods))
  expect leaves_shown(map) == woods.first_sprigs.sum(sprig => sprig.leaves)

  weak = cells_of('~', map)
  for branch in woods.branches {
    alone = Forest { ..woods, branches: [branch], first_sprigs: [] }
    expect weak.has_all(cells_of('~', map_of(Game.new(alone))))
  }
}

// ## A warning's marks

test "a warning marks the branches that y then breaks, and the map's legend says so" {
  var tester = Tester.in_forest(59)
  expect not tester.play("4 m").contains("#") and not tester.play("x").contains("#")
  expect tester.play("l").contains("#")

  // The three on the right of the roost's tree are marked. Those on its left are only weak.
  map = tester.play("m")
  trunk = first_cell_of('⌂', map)?.column else panic("the map shows the roost")
  marks = cells_of('#', map).filter(cell => cell.row < 23)
  expect marks.all(cell => trunk < cell.column <= trunk + 6)
  expect marks.count(cell => cell.column == trunk + 1) == 3
  expect cells_of('~', map).any(cell => trunk - 6 <= cell.column < trunk)
  expect line_at(map, 23).contains("# would break") and map.contains("Any key goes back.")

  expect tester.play("x").contains("CREAK! That would break 3 branches")
  expect not tester.play("y").contains("#") and not tester.play("m").contains("#")
  played = tester.state.played
  expect played.place is :floor(_) and played.energy == 143
  expect played.woods.snapped
      .map(id => played.woods.branches[id])
      .map(branch => (branch.tree, branch.side))
    == List.filled(3, (played.woods.home, Side.right))
}

// The cells that these branches pass through, from fork to tip.
fn cells_along(played: Game, ids: [Size]) -> Set<Cell> {
  woods = played.woods
  tallest = woods.trees.map(tree => tree.rungs).max() else panic("it has trees")
  corner = Point { x: woods.last_column * pace, y: (tallest + 2) * rung }
  chart = Chart { frame: Frame.new((80, 21)), corner }
  var cells = Set<Cell>()
  for id in ids {
    for quarter in 0..4 * woods.branches[id].paces {
      inner = woods.position(:branch(id, quarter / 4), played.load())
      outer = woods.position(:branch(id, quarter / 4 + 1), played.load())
      cells.add(chart.cell_at(inner.toward(outer, quarter % 4 + 1, 4)))
    }
  }

  cells
}

test "the map marks all of each branch that y would break, and nothing else" (
  seed: Int,
  nights: u8,
  legs: [RandomLeg; 4],
) {
  for crash in crashes_among(states_in(seed, nights, legs)) {
    map = map_of(crash.before)
    var in_sight = cells_along(crash.before, crash.broken())
    for glyph in "┃⌂X@".chars { in_sight = in_sight.difference(cells_of(glyph, map)) }
    expect cells_of('#', map) == in_sight
    expect not map_of(crash.after).contains("#")
  }
}

// ## Numbers

test "the map shows every sprig's number, whichever have fallen" (seed: Int, broken: u64) {
  played = after_breaking(seed, each(broken, ~broken))
  map = map_of(played)
  expect leaves_shown(map) == played.sprigs().sum(sprig => sprig.leaves)
}

test "on the map, one of two numbers that would be side by side hangs a row lower" {
  (first, pair) = each((Cell { column: 12, row: 9 }, "42"), (Cell { column: 22, row: 14 }, "24"))
  var tester = Tester.in_forest(20)
  map = tester.play("m")
  expect labels_in(map).size == 35
  expect text_at(map, first, width: 2) != pair
  expect [(0, 1), (1, 0)].any(((left_drop, right_drop)) => {
    text_at(map, first.moved(0, left_drop)) + text_at(map, first.moved(1, right_drop)) == pair
  })
}

// Each two characters that could be misread as one number.
fn joined_in(map: Str) -> List<Text> {
  var joined = List<Text>()
  for line in map.lines() {
    glyphs = line.char_list()
    for at in 1..glyphs.size {
      pair = glyphs[at - 1..=at]
      if pair.any(glyph => glyph.is_digit())
          and pair.all(glyph => glyph is '0'..='9' | '.' | 'o' | 'O') {
        joined.push("{pair[0]}{pair[1]}")
      }
    }
  }

  joined
}

test "every number stands apart, in its sprig's column, whichever have fallen" (
  seed: Int,
  broken: u64,
  wider: u8,
  taller: u8,
) {
  played = after_breaking(seed, each(broken, ~broken))
  (columns, rows) = each((80, 21), (80 + wider % 80, 21 + taller % 20))
  map = sized_map(played, (columns, rows))
  expect joined_in(map) == []

  woods = played.woods
  shown = [1, 2, 3, 4].flat_map(leaves => {
    cells_of(Char(u8('0' + leaves)), map).keys().map(cell => (cell.column, leaves))
  })

  expect shown.sorted()
    == played.sprigs()
      .map(
        sprig => (woods.column(sprig.place) * (columns - 1) / woods.last_column, Int(sprig.leaves))
      )
      .sorted()
}

test "in any play, no number has another or a bud beside it" (
  seed: Int,
  nights: u8,
  legs: [RandomLeg; 4],
) {
  for state in states_in(seed, nights, legs) { expect joined_in(map_of(state.played)) == [] }
}

// ## Buds

test "the map shows two buds swell, and on the fourth day they're sprigs again" {
  var tester = Tester.in_forest(7)
  all = labels_in(tester.play("m"))
  question = tester.play("x2 lf2 fz")
  expect question.contains("That's enough.") and not question.contains("keep")

  rest = labels_in(tester.play("ym")).strip_suffix("oo") else panic("two buds have two nights left")
  expect all.size == 24 and rest.size == 22
  expect rest.count("3") == all.count("3") - 1 and rest.count("4") == all.count("4") - 1
  expect labels_in(tester.play("xzym")) == "{rest}OO"
  map = tester.play("xzym")
  expect labels_in(map) == all and map.contains("Day 4/10") and map.contains("Joey ♥··")
  expect tester.play("xh3 hh").contains("Press f to pick 4 leaves.")
}

test "a bud is where its number would be, and hides or moves no number, mark or weak wood" (
  empty: [u8; 3],
  full: [u8; 5],
  nights: u8,
  paces: u8,
) {
  BudComparison.new(empty, full, nights, paces).expect_buds_in_place(map_of)
}

test "on the map, a bud that would be beside a number hangs a row lower" {
  var tester = Tester.in_forest(92)
  map = tester.play("h3 fm")
  number = Cell { column: 36, row: 6 }
  expect text_at(map, number) == "3" and text_at(map, number.moved(1, 1)) == "."
  expect text_at(map, number.moved(1, 0)) != "."
}

test "on a crowded branch, buds keep away from the numbers, and move none" (
  empty: [u8; 3],
  full: [u8; 5],
  nights: u8,
) {
  // This forest is so small that its paces are a column apart only on a narrow map.
  games = BudComparison.new(empty, full, nights, 0)
  (budded, bare) = (sized_map(games.budded, (41, 21)), sized_map(games.bare, (41, 21)))
  expect joined_in(budded) == [] and cells_of(games.bud_glyph, budded).size == 3
  for digit in "1234".chars { expect cells_of(digit, budded) == cells_of(digit, bare) }
}
