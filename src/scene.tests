import extra/tui { Style }
import ./flight { Jump }
import ./forest { Side }
import ./game { Action }
import ./grow
import ./samples {
  BudComparison, RandomLeg, across, after_breaking, crashes_among, game_after, out_on_the_limb,
  states_in, thin, two_trees,
}
import ./screens { cells_of, leaves_shown }
import ./wood

fn drawn(played: Game, size: (Int, Int) = (80, 20)) -> Frame {
  var frame = Frame.new(size)
  draw(edit frame, played, resting_pose(played.woods, played.load()))
  frame
}

fn has_color(frame: Frame, color: Color) -> Bool {
  frame.runs().any(row => row.any(run => run.style.color == color or run.style.background == color))
}

test "wood is red only if it's standing, and wouldn't bear her" {
  expect has_color(drawn(Game.new(two_trees())), art.danger)
  expect not has_color(drawn(Game.new(Forest { ..two_trees(), snapped: [thin] })), art.danger)
}

// The pixels and the characters that are on the screen while she stands and aims.
type Snapshot { scene: Scene, cells: List<List<(Char, Style)>> }

fn Snapshot.new(played: Game) -> Snapshot {
  pose = resting_pose(played.woods, played.load())
  var frame = Frame.new((80, 40))
  draw(edit frame, played, pose, played.aimed_jump())
  cells = frame.runs()
    .map(row => row.flat_map(run => run.text.char_list().map(glyph => (glyph, run.style))))
  Snapshot { scene: Scene.new(80, 40, pose.focus), cells }
}

fn Snapshot.color_at(self, point: Point) -> Color {
  Pixel { x, y } = @scene.project(point)
  (glyph, style) = @cells[y / 2][x]
  if glyph is '█' | '~' or glyph == ['▀', '▄'][y % 2] { style.color } else { style.background }
}

test "wood turns red at the first pace that wouldn't bear her and her leaves" {
  (picks, first_red) = each((0, 9), (1, 8))
  played = game_after([(:descend, 6), (:walk(:right), 9), (:pick, picks)])
  shot = Snapshot.new(played)
  for paces in 3..=10 {
    color = shot.color_at(played.woods.position(:branch(thin, paces), played.load()))
    expect color == if paces < first_red { art.limb } else { art.danger }
  }
}

test "in the rain, wood is red if it wouldn't bear her after one more move" {
  // The eighth pace bears 8,100 g, which is what she weighs after ten moves.
  (rungs, color) = each((9, art.limb), (10, art.danger))
  played = game_after([(:sleep, 1), (:descend, 5), (:climb, rungs - 5)])
  point = played.woods.position(:branch(thin, 8), played.load())
  expect Snapshot.new(played).color_at(point) == color
}

test "her branch is drawn as it sags, and the one that would catch her as it will" {
  played = out_on_the_limb(5)
  shot = Snapshot.new(played)
  landed = Load { ..played.load(), place: :branch(across, 7) }
  expect shot.color_at(played.woods.position(:branch(thin, 8), played.load())) == art.limb
  expect shot.color_at(played.woods.position(:branch(across, 6), landed)) == art.ghost
}

test "in the rain, the X and the branch that would catch her are drawn as she then finds them" {
  // One move's water is under a centimeter of sag, so it takes many tries to cross a pixel's edge.
  var woods = two_trees()
  woods.branches[across].thickness = each(60..=68)
  var played = Game.new(woods)
  for action in [Action.sleep, :aim(:spring)] { played.act(action) }
  for _ in 0..each(0..=12) { played.act(:jump) }
  for _ in 0..5 { played.act(:walk(:right)) }
  played.act(:aim(:leap))
  shot = Snapshot.new(played)
  played.act(:jump)
  expect played.place == :branch(across, 7)
  Pixel { x, y } = shot.scene.project(woods.position(played.place, played.load()))
  expect shot.cells[(y - 1) / 2][x].0 == 'X'

  // Nearer the fork, the branch as it is now goes in front.
  for paces in 5..=6 {
    expect shot.color_at(woods.position(:branch(across, paces), played.load())) == art.ghost
  }
}

test "she's drawn where she stands, facing the way that she'd jump" {
  played = game_after([(:walk(:right), 8), (:walk(:left), each(0, 1))])
  feet = played.woods.position(played.place, played.load())
  eye = Point { x: feet.x + 2 * pixel_size * played.facing.sign, y: feet.y + 4 * pixel_size }
  expect Snapshot.new(played).color_at(eye) == :rgb(28, 16, 12)
}

test "the dots are on the arc, and follow it to its last stretch" {
  played = out_on_the_limb(4)
  shot = Snapshot.new(played)
  on_arc = played.aimed_jump().flight.arc
    .map(point => shot.scene.project(point))
    .map(pixel => (pixel.x, (pixel.y - 1) / 2))
  var dots = List<(Int, Int)>()
  for row, cells in shot.cells {
    for column, (glyph, _) in cells {
      if glyph == '•' { dots.push((column, row)) }
    }
  }

  expect dots.all(dot => on_arc.has(dot)) and on_arc.last_items(9).any(cell => dots.has(cell))
}

test "the X is red just if the jump would break a branch, or she can't pay for it" {
  // Climbing down and up again takes 5 energy, so she's left with 6 or 5, and a leap takes 6.
  (climbs, paces, aim, color) = each(
    (0, 5, Jump.hop, art.gold),
    (0, 6, Jump.hop, art.danger),
    (28, 4, Jump.leap, art.gold),
    (28, 5, Jump.leap, art.danger),
  )
  var runs = List<(Action, Int)>()
  for _ in 0..climbs { runs.extend([(:descend, 1), (:climb, 1)]) }
  shot = Snapshot.new(game_after(runs + [(:walk(:right), paces), (:aim(aim), 1)]))
  targets = shot.cells.flat_map(row => row.filter(cell => cell.0 == 'X'))
  expect targets.map(cell => cell.1.background) == [color]
}

const wide_view = (120, 50)

// The view around her, with her moved out of it so that she covers nothing.
fn view_without_her(played: Game, size: (Int, Int)) -> Text {
  var frame = Frame.new(size)
  pose = resting_pose(played.woods, played.load())
  draw(edit frame, played, Pose { ..pose, feet: Point { x: 0, y: -1000 } })
  frame.text()
}

// The cells in sight that have wood too weak for her next move.
fn weak_cells(played: Game, pose: Pose, size: (Int, Int)) -> Set<Cell> {
  woods = played.woods
  scene = Scene.new(size.0, size.1, pose.focus)
  grams = played.load().grams + played.load().added_water
  var cells = Set<Cell>()
  for id, branch in woods.branches {
    if woods.snapped.has(id) { continue }
    for (paces, Pixel { x, y }) in scene.outline(woods, id, pose.load) {
      if 0 <= x < size.0
          and 0 <= y < 2 * size.1
          and not wood.bears(branch.thickness, grams, paces) {
        cells.add(Cell { column: x, row: y / 2 })
      }
    }
  }

  cells
}

test "on any branch, the weak wood is ~ and the sound wood isn't" (
  seed: Int,
  choice: u8,
  thinning: u8,
) {
  woods = grow.from_seed(seed)
  var branch = woods.branches[choice % woods.branches.size]
  branch.thickness -= thinning % 11
  played = Game.new(Forest { ..woods, branches: [branch], first_sprigs: [] })
  pose = resting_pose(played.woods, played.load())
  expect cells_of('~', view_without_her(played, whole_view)) == weak_cells(played, pose, whole_view)
}

// The cells that have any pixel of her.
fn her_cells(played: Game, pose: Pose, size: (Int, Int)) -> Set<Cell> {
  var scene = Scene.new(size.0, size.1, pose.focus), frame = Frame.new(size)
  pose.sprite.draw(edit scene.canvas, scene.project(pose.feet), played.facing)
  scene.canvas.show(edit frame)
  var cells = Set<Cell>()
  for glyph in "▀▄█".chars { cells.add_all(cells_of(glyph, frame.text())) }
  cells
}

fn expect_weak_wood_shown(played: Game, pose: Pose, preview: Move?, size: (Int, Int)) {
  var frame = Frame.new(size)
  draw(edit frame, played, pose, preview)
  view = frame.text()
  in_front = her_cells(played, pose, size).union(cells_of('X', view)).union(cells_of('#', view))
  expect cells_of('~', view) == weak_cells(played, pose, size).difference(in_front)
}

test "in any play, all weak wood in sight is ~ unless she, the X or a mark is on it, and no more" (
  seed: Int,
  nights: u8,
  legs: [RandomLeg; 2],
  moment: u8,
) {
  for state in states_in(seed, nights, legs) {
    played = state.played
    expect_weak_wood_shown(
      played,
      resting_pose(played.woods, played.load()),
      state.preview(),
      (80, 20),
    )
    if state.is_animating() {
      expect_weak_wood_shown(played, state.poses[moment % state.poses.size], none, (80, 20))
    }
  }
}

test "the arrow doesn't take the place of a mark that's on weak wood" {
  legs = [
    RandomLeg { side: :left, paces: 1, jump: :vault },
    RandomLeg { side: :left, paces: 0, jump: :leap },
  ]
  warned = states_in(10, 2, legs).filter(state => state.played.warning is not none)
  expect not warned.is_empty()
  for state in warned {
    played = state.played
    pose = resting_pose(played.woods, played.load())
    expect_weak_wood_shown(played, pose, state.preview(), (80, 20))
  }
}

test "the arrow to a landing that's out of sight hides no weak wood" {
  // She's on the thin branch, and aims at the floor. Some of these screens end at its weak tip.
  played = out_on_the_limb(each(4, 7))
  pose = resting_pose(played.woods, played.load())
  for columns in 4..=30 {
    for rows in 1..=8 {
      expect_weak_wood_shown(played, pose, played.aimed_jump(), (columns, rows))
    }
  }
}

test "the view marks all of each branch that y would break, and nothing else" (
  seed: Int,
  nights: u8,
  legs: [RandomLeg; 2],
) {
  for crash in crashes_among(states_in(seed, nights, legs)) {
    played = crash.before
    scene = Scene.new(wide_view.0, wide_view.1, resting_pose(played.woods, played.load()).focus)
    along = crash.broken()
      .flat_map(id => scene.outline(played.woods, id, played.load()))
      .map(((_, pixel)) => Cell { column: pixel.x, row: pixel.y.floor_div(2) })
      .filter(cell => 0 <= cell.column < wide_view.0 and 0 <= cell.row < wide_view.1)
    expect cells_of('#', view_without_her(played, wide_view)) == Set.of(along)
    expect not drawn(crash.after).text().contains("#")
  }
}

test "only a branch that y would break has the mark's color" {
  expect has_color(drawn(out_on_the_limb(9)), art.doomed)
  expect not has_color(drawn(out_on_the_limb(8)), art.doomed)
}

test "a sprig shows its number of leaves until it's picked" {
  expect drawn(Game.new(two_trees())).text().count("2") == 3
  expect drawn(game_after([(:walk(:right), 3), (:pick, 1)])).text().count("2") == 2
}

// This shows any forest whole, from its roost.
const whole_view = (310, 64)

test "the view shows every sprig's number, whichever have fallen" (seed: Int, broken: u64) {
  played = after_breaking(seed, each(broken, ~broken))
  expect leaves_shown(view_without_her(played, whole_view))
    == played.sprigs().sum(sprig => sprig.leaves)
}

test "of two sprigs that hang in one spot, the second's number goes below the first's" {
  var woods = two_trees()
  woods.first_sprigs = [1, 3].map(leaves => Sprig { place: :branch(thin, 6), leaves })
  view = drawn(Game.new(woods)).text()
  [first] = cells_of('1', view).keys() else panic("the 1 shows once")
  expect cells_of('3', view).keys() == [first.moved(0, 1)]
}

test "a bud hangs where its number would, with no leaves, and hides or moves no number or mark" (
  empty: [u8; 3],
  full: [u8; 5],
  nights: u8,
  paces: u8,
) {
  BudComparison.new(empty, full, nights, paces)
    .expect_buds_in_place(played => view_without_her(played, (80, 30)))
}

test "a bud has a color of its own" {
  expect not has_color(drawn(out_on_the_limb(3)), art.bud)
  expect has_color(drawn(game_after([(:walk(:right), 3), (:pick, 1), (:sleep, 1)])), art.bud)
}

test "a bud sinks as its branch is bent in a replay" {
  played = game_after([(:walk(:right), 3), (:pick, 1), (:sleep, 1)])
  pose = resting_pose(played.woods, played.load())
  var rows = List<Int>()
  for grams in [0, 8000, 16_000] {
    var frame = Frame.new((80, 30))
    draw(edit frame, played, Pose { ..pose, load: Load { place: :branch(thin, 8), grams } })
    rows.extend(cells_of('o', frame.text()).keys().map(cell => cell.row))
  }

  expect rows.size == 3 and rows[0] < rows[1] < rows[2]
}

test "it can be drawn at any size" {
  expect drawn(Game.new(two_trees()), (each(0, 1, 300), each(0, 1, 90))) succeeds
}

test "after each jump, her feet are in the cell that had the X" (
  seed: Int,
  jumps: [(Jump, Side); 4],
) {
  var played = Game.new(grow.from_seed(seed))
  is_raining = each(false, true)
  if is_raining { played.act(:sleep) }
  for (kind, side) in jumps {
    if side != played.facing { played.act(:walk(side)) }
    played.act(:aim(kind))
    pose = resting_pose(played.woods, played.load())

    // This is tall enough to show the floor from any crown.
    var frame = Frame.new((90, 64))
    draw(edit frame, played, pose, played.aimed_jump())

    played.act(:jump)
    if played.warning is not none { played.act(:go_ahead) }
    Pixel { x, y } =
      Scene.new(90, 64, pose.focus).project(resting_pose(played.woods, played.load()).feet)
    expect frame.text().lines()[(y - 1) / 2].char_list()[x] == 'X'
  }
}

test "an arrow points to a landing that's out of sight" {
  (column, row, glyph) = each((1, 0, "X"), (1, 3, "▼"), (1, -1, "▲"), (3, 0, "►"), (-1, 0, "◄"))
  var scene = Scene.new(3, 3, Point { x: 0, y: 0 }), frame = Frame.new((3, 3))
  scene.draw_target(Cell { column, row }, art.gold)
  scene.canvas.show(edit frame)
  expect frame.text().trim() == glyph
}

test "an arrow backs away from weak wood at the edge, in line with the landing" {
  ((column, row), (x, y), glyph) = each(
    ((1, 3), (1, 5), '▼'),
    ((1, -1), (1, 0), '▲'),
    ((3, 1), (2, 2), '►'),
    ((-1, 1), (0, 2), '◄'),
  )
  var scene = Scene.new(3, 3, Point { x: 0, y: 0 }), frame = Frame.new((3, 3))
  scene.draw_weak(Pixel { x, y })
  scene.draw_target(Cell { column, row }, art.gold)
  scene.canvas.show(edit frame)
  expect cells_of(glyph, frame.text()).keys() == [Cell { column: 1, row: 1 }]
    and frame.text().contains("~")
}
