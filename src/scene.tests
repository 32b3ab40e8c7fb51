import extra/tui { Style }
import ./flight { Jump }
import ./forest { Side }
import ./game { Action }
import ./grow
import ./samples {
  BudComparison, RandomLeg, across, after_breaking, crashes_among, game_after, out_on_the_limb,
  states_in, thin, two_trees,
}
import ./screens { cells_of, first_cell_of, leaves_shown, text_at }
import ./tester { Tester, screen_in_two_trees }
import ./wood

const usual_view = (80, 20)

// This shows any forest whole, from its roost.
const whole_view = (310, 64)

// One drawing of the view, with the camera that it was drawn by.
type Snapshot { frame: Frame, camera: Scene }

fn at_rest(played: Game) -> Pose { resting_pose(played.woods, played.load()) }

// She's at rest, unless a pose is given.
fn Snapshot.new(
  played: Game,
  size: (Int, Int) = usual_view,
  pose: Pose? = none,
  preview: Move? = none,
) -> Snapshot {
  shown = pose else at_rest(played)
  var frame = Frame.new(size)
  draw(edit frame, played, shown, preview)
  Snapshot { frame, camera: Scene.new(size.0, size.1, shown.focus) }
}

fn Snapshot.aiming(played: Game, size: (Int, Int) = (80, 40)) -> Snapshot {
  Snapshot(played, size, preview: played.aimed_jump())
}

// She's moved out of sight, so that she covers nothing.
fn Snapshot.without_her(played: Game, size: (Int, Int)) -> Snapshot {
  Snapshot(played, size, Pose { ..at_rest(played), feet: Point { x: 0, y: -1000 } })
}

fn Snapshot.text(self) -> Text { @frame.text() }

fn Snapshot.has_color(self, color: Color) -> Bool {
  @frame.runs()
    .any(row => row.any(run => run.style.color == color or run.style.background == color))
}

fn Snapshot.shown_in(self, cell: Cell) -> (Char, Style) {
  runs = @frame.runs()[cell.row]
  runs.flat_map(run => run.text.char_list().map(glyph => (glyph, run.style)))[cell.column]
}

fn Snapshot.color_at(self, point: Point) -> Color {
  Pixel { x, y } = @camera.project(point)
  (glyph, style) = @shown_in(Cell { column: x, row: y / 2 })
  if glyph is '█' | '~' or glyph == ['▀', '▄'][y % 2] { style.color } else { style.background }
}

// The cell that has her feet if she stands on this point.
fn Snapshot.cell_above(self, point: Point) -> Cell {
  Pixel { x, y } = @camera.project(point)
  Cell { column: x, row: (y - 1) / 2 }
}

// Just what `paint` draws.
fn drawn_alone(size: (Int, Int), focus: Point, paint: fn(edit Scene)) -> Text {
  var scene = Scene.new(size.0, size.1, focus), frame = Frame.new(size)
  paint(edit scene)
  scene.canvas.show(edit frame)
  frame.text()
}

// ## Her and her branch

test "it can be drawn at any size" {
  expect Snapshot(Game.new(two_trees()), (each(0, 1, 300), each(0, 1, 90))) succeeds
}

test "she's drawn where she stands, facing the way that she'd jump" {
  played = game_after([(:walk(:right), 8), (:walk(:left), each(0, 1))])
  feet = played.woods.position(played.place, played.load())
  eye = Point { x: feet.x + 2 * pixel_size * played.facing.sign, y: feet.y + 4 * pixel_size }
  expect Snapshot.aiming(played).color_at(eye) == :rgb(28, 16, 12)
}

test "her branch is drawn as it sags, and the one that would catch her as it will" {
  played = out_on_the_limb(5)
  shot = Snapshot.aiming(played)
  landed = Load { ..played.load(), place: :branch(across, 7) }
  expect shot.color_at(played.woods.position(:branch(thin, 8), played.load())) == art.limb
  expect shot.color_at(played.woods.position(:branch(across, 6), landed)) == art.ghost
}

// ## The preview

test "the dots are on the arc, and follow it to its last stretch" {
  played = out_on_the_limb(4)
  shot = Snapshot.aiming(played)
  on_arc = played.aimed_jump().flight.arc.map(point => shot.cell_above(point))
  dots = cells_of('•', shot.text())
  expect dots.all(dot => on_arc.has(dot)) and on_arc.last_items(9).any(cell => dots.has(cell))
}

test "the X is red just if the jump would break a branch, or she can't pay for it" {
  // Climbing down and up again takes 5 energy, so she's left with 6 or 5, and a leap takes 6.
  (climbs, paces, aim, color) = each(
    (0, 5, Jump.hop, art.gold),
    (0, 6, Jump.hop, art.danger),
    (28, 4, Jump.leap, art.gold),
    (28, 5, Jump.leap, art.danger),
  )
  var runs = List<(Action, Int)>()
  for _ in 0..climbs { runs.extend([(:descend, 1), (:climb, 1)]) }
  shot = Snapshot.aiming(game_after(runs + [(:walk(:right), paces), (:aim(aim), 1)]))
  expect cells_of('X', shot.text()).map(cell => shot.shown_in(cell).1.background) == [color]
}

test "after each jump, her feet are in the cell that had the X" (
  seed: Int,
  jumps: [(Jump, Side); 4],
) {
  var played = Game.new(grow.from_seed(seed))
  is_raining = each(false, true)
  if is_raining { played.act(:sleep) }
  for (kind, side) in jumps {
    if side != played.facing { played.act(:walk(side)) }
    played.act(:aim(kind))

    // This is tall enough to show the floor from any crown.
    shot = Snapshot.aiming(played, (90, 64))

    played.act(:jump)
    if played.warning is not none { played.act(:go_ahead) }
    expect shot.shown_in(shot.cell_above(at_rest(played).feet)).0 == 'X'
  }
}

test "in the rain, the X and the branch that would catch her are drawn as she then finds them" {
  // One move's water is under a centimeter of sag, so it takes many tries to cross a pixel's edge.
  var woods = two_trees()
  woods.branches[across].thickness = each(60..=68)
  var played = Game.new(woods)
  for action in [Action.sleep, :aim(:spring)] { played.act(action) }
  for _ in 0..each(0..=12) { played.act(:jump) }
  for _ in 0..5 { played.act(:walk(:right)) }
  played.act(:aim(:leap))
  shot = Snapshot.aiming(played)
  played.act(:jump)
  expect played.place == :branch(across, 7)
  expect shot.shown_in(shot.cell_above(woods.position(played.place, played.load()))).0 == 'X'

  // Nearer the fork, the branch as it is now goes in front.
  for paces in 5..=6 {
    expect shot.color_at(woods.position(:branch(across, paces), played.load())) == art.ghost
  }
}

test "while a step's warning waits, the fall is previewed in place of any jump" {
  keys = "{each(1..=6)}lllllllll"

  // She's in column 40, and the fork is in row 10. She'll land a pace out, and 3.8 m below the
  // fork.
  expect first_cell_of('X', screen_in_two_trees(keys)) == Cell { column: 42, row: 19 }
  expect screen_in_two_trees(keys).contains("Costs 1, to a branch 2.3 m down  BREAKS WOOD")
}

// ## Weak wood

test "wood is red only if it's standing, and wouldn't bear her" {
  expect Snapshot(Game.new(two_trees())).has_color(art.danger)
  expect not Snapshot(Game.new(Forest { ..two_trees(), snapped: [thin] })).has_color(art.danger)
}

test "wood turns red at the first pace that wouldn't bear her and her leaves" {
  (picks, first_red) = each((0, 9), (1, 8))
  played = game_after([(:descend, 6), (:walk(:right), 9), (:pick, picks)])
  shot = Snapshot.aiming(played)
  for paces in 3..=10 {
    color = shot.color_at(played.woods.position(:branch(thin, paces), played.load()))
    expect color == if paces < first_red { art.limb } else { art.danger }
  }
}

test "in the rain, wood is red if it wouldn't bear her after one more move" {
  // The eighth pace bears 8,100 g, which is what she weighs after ten moves.
  (rungs, color) = each((9, art.limb), (10, art.danger))
  played = game_after([(:sleep, 1), (:descend, 5), (:climb, rungs - 5)])
  point = played.woods.position(:branch(thin, 8), played.load())
  expect Snapshot.aiming(played).color_at(point) == color
}

test "weak wood can be told from sound without color" {
  var tester = Tester.in_forest(7)
  expect text_at(tester.play("zyjkjk6 2 "), Cell { column: 41, row: 11 }, width: 4) == "~~~~"
}

test "weak wood goes in front of leaves, numbers and sound wood, and the numbers hang lower" {
  (seed, keys, weak, threes) = each<(Int, Str, Cell, List<Cell>)>(
    (118, "2 l", Cell { column: 43, row: 11 }, [Cell { column: 42, row: 12 }]),
    (259, "", Cell { column: 57, row: 10 }, [11, 12].map(row => Cell { column: 58, row })),
    (10, "", Cell { column: 56, row: 20 }, []),
  )
  var tester = Tester.in_forest(seed)
  screen = tester.play(keys)
  expect text_at(screen, weak, width: 2) == "~~"
  expect threes.all(cell => text_at(screen, cell) == "3")
  expect tester.render()
    .runs()[weak.row]
    .filter(run => run.text.contains("~"))
    .all(run => run.style.color == art.danger)
}

// The cells in sight that have wood too weak for her next move.
fn weak_cells(played: Game, pose: Pose, size: (Int, Int)) -> Set<Cell> {
  woods = played.woods
  scene = Scene.new(size.0, size.1, pose.focus)
  grams = played.load().grams + played.load().added_water
  var cells = Set<Cell>()
  for id, branch in woods.branches {
    if woods.snapped.has(id) { continue }
    for (paces, Pixel { x, y }) in scene.outline(woods, id, pose.load) {
      if 0 <= x < size.0
          and 0 <= y < 2 * size.1
          and not wood.bears(branch.thickness, grams, paces) {
        cells.add(Cell { column: x, row: y / 2 })
      }
    }
  }

  cells
}

test "on any branch, the weak wood is ~ and the sound wood isn't" (
  seed: Int,
  choice: u8,
  thinning: u8,
) {
  woods = grow.from_seed(seed)
  var branch = woods.branches[choice % woods.branches.size]
  branch.thickness -= thinning % 11
  played = Game.new(Forest { ..woods, branches: [branch], first_sprigs: [] })
  pose = at_rest(played)
  expect cells_of('~', Snapshot.without_her(played, whole_view).text())
    == weak_cells(played, pose, whole_view)
}

// The cells that have any pixel of her.
fn her_cells(played: Game, pose: Pose, size: (Int, Int)) -> Set<Cell> {
  her = drawn_alone(size, pose.focus, (edit scene) => {
    pose.sprite.draw(edit scene.canvas, scene.project(pose.feet), played.facing)
  })

  var cells = Set<Cell>()
  for glyph in "▀▄█".chars { cells.add_all(cells_of(glyph, her)) }
  cells
}

fn expect_weak_wood_shown(played: Game, pose: Pose, preview: Move?, size: (Int, Int)) {
  view = Snapshot(played, size, pose, preview).text()
  in_front = her_cells(played, pose, size).union(cells_of('X', view)).union(cells_of('#', view))
  expect cells_of('~', view) == weak_cells(played, pose, size).difference(in_front)
}

test "in any play, all weak wood in sight is ~ unless she, the X or a mark is on it, and no more" (
  seed: Int,
  nights: u8,
  legs: [RandomLeg; 2],
  moment: u8,
) {
  for state in states_in(seed, nights, legs) {
    played = state.played
    expect_weak_wood_shown(played, at_rest(played), state.preview(), usual_view)
    if state.is_animating() {
      expect_weak_wood_shown(played, state.poses[moment % state.poses.size], none, usual_view)
    }
  }
}

// ## The arrow

test "an arrow points to a landing that's out of sight" {
  (column, row, glyph) = each((1, 0, "X"), (1, 3, "▼"), (1, -1, "▲"), (3, 0, "►"), (-1, 0, "◄"))
  view = drawn_alone((3, 3), Point { x: 0, y: 0 }, (edit scene) => {
    scene.draw_target(Cell { column, row }, art.gold)
  })

  expect view.trim() == glyph
}

test "an arrow backs away from weak wood at the edge, in line with the landing" {
  ((column, row), (x, y), glyph) = each(
    ((1, 3), (1, 5), '▼'),
    ((1, -1), (1, 0), '▲'),
    ((3, 1), (2, 2), '►'),
    ((-1, 1), (0, 2), '◄'),
  )
  view = drawn_alone((3, 3), Point { x: 0, y: 0 }, (edit scene) => {
    scene.draw_weak(Pixel { x, y })
    scene.draw_target(Cell { column, row }, art.gold)
  })

  expect cells_of(glyph, view).keys() == [Cell { column: 1, row: 1 }] and view.contains("~")
}

test "the arrow to a landing that's out of sight hides no weak wood" {
  // She's on the thin branch, and aims at the floor. Some of these screens end at its weak tip.
  played = out_on_the_limb(each(4, 7))
  pose = at_rest(played)
  for columns in 4..=30 {
    for rows in 1..=8 {
      expect_weak_wood_shown(played, pose, played.aimed_jump(), (columns, rows))
    }
  }
}

test "the arrow doesn't take the place of a mark that's on weak wood" {
  legs = [
    RandomLeg { side: :left, paces: 1, jump: :vault },
    RandomLeg { side: :left, paces: 0, jump: :leap },
  ]
  warned = states_in(10, 2, legs).filter(state => state.played.warning is not none)
  expect not warned.is_empty()
  for state in warned {
    expect_weak_wood_shown(state.played, at_rest(state.played), state.preview(), usual_view)
  }
}

// ## A warning's marks

test "only a branch that y would break has the mark's color" {
  expect Snapshot(out_on_the_limb(9)).has_color(art.doomed)
  expect not Snapshot(out_on_the_limb(8)).has_color(art.doomed)
}

test "a branch that y would break has only marks, even where it's weak" {
  var tester = Tester.in_forest(7)
  warned = tester.play("2 ll")
  branch = [10, 11, 12].map(row => text_at(warned, Cell { column: 30, row }, width: 16)).join("")
  expect warned.contains("CREAK!") and branch.contains("#") and not branch.contains("~")
}

test "the view marks all of each branch that y would break, and nothing else" (
  seed: Int,
  nights: u8,
  legs: [RandomLeg; 2],
) {
  (columns, rows) = (120, 50)
  for crash in crashes_among(states_in(seed, nights, legs)) {
    played = crash.before
    shot = Snapshot.without_her(played, (columns, rows))
    along = crash.broken()
      .flat_map(id => shot.camera.outline(played.woods, id, played.load()))
      .map(((_, pixel)) => Cell { column: pixel.x, row: pixel.y.floor_div(2) })
      .filter(cell => 0 <= cell.column < columns and 0 <= cell.row < rows)
    expect cells_of('#', shot.text()) == Set.of(along)
    expect not Snapshot(crash.after).text().contains("#")
  }
}

// ## Numbers

test "a sprig shows its number of leaves until it's picked" {
  expect Snapshot(Game.new(two_trees())).text().count("2") == 3
  expect Snapshot(game_after([(:walk(:right), 3), (:pick, 1)])).text().count("2") == 2
}

test "the view shows every sprig's number, whichever have fallen" (seed: Int, broken: u64) {
  played = after_breaking(seed, each(broken, ~broken))
  expect leaves_shown(Snapshot.without_her(played, whole_view).text())
    == played.sprigs().sum(sprig => sprig.leaves)
}

test "of two sprigs that hang in one spot, the second's number goes below the first's" {
  var woods = two_trees()
  woods.first_sprigs = [1, 3].map(leaves => Sprig { place: :branch(thin, 6), leaves })
  view = Snapshot(Game.new(woods)).text()
  [first] = cells_of('1', view).keys() else panic("the 1 shows once")
  expect cells_of('3', view).keys() == [first.moved(0, 1)]
}

// ## Buds

test "a bud hangs where its number would, with no leaves, and hides or moves no number or mark" (
  empty: [u8; 3],
  full: [u8; 5],
  nights: u8,
  paces: u8,
) {
  BudComparison.new(empty, full, nights, paces)
    .expect_buds_in_place(played => Snapshot.without_her(played, (80, 30)).text())
}

test "a bud has a color of its own" {
  expect not Snapshot(out_on_the_limb(3)).has_color(art.bud)
  expect Snapshot(game_after([(:walk(:right), 3), (:pick, 1), (:sleep, 1)])).has_color(art.bud)
}

test "a bud sinks as its branch is bent in a replay" {
  played = game_after([(:walk(:right), 3), (:pick, 1), (:sleep, 1)])
  var rows = List<Int>()
  for grams in [0, 8000, 16_000] {
    bent = Pose { ..at_rest(played), load: Load { place: :branch(thin, 8), grams } }
    rows.extend(cells_of('o', Snapshot(played, (80, 30), bent).text()).map(cell => cell.row))
  }

  expect rows.size == 3 and rows[0] < rows[1] < rows[2]
}
