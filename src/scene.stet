// Draws the forest around her.
import extra/tui { Color, Frame }
import ./art { Sprite }
import ./forest { Forest, Load, Place, Point, Sprig, Tree, pace, rung }
import ./game { Game }
import ./labels
import ./moves { Move }
import ./picture { Cell, Picture, Pixel }

// In centimeters.
const pixel_size = 20

// A branch that breaks in this move, and how many centimeters it has fallen so far.
pub data Debris { id: Size, drop: Int }

// How she appears in one frame.
pub data Pose {
  sprite: Sprite,
  feet: Point,
  // What bends a branch in this frame.
  load: Load,
  // What the camera looks at.
  focus: Point,
  debris: List<Debris> = [],
}

pub fn resting_pose(woods: Forest, load: Load) -> Pose {
  feet = woods.position(load.place, load)
  is_climbing = load.place is :trunk(_, _) and load.place != woods.roost()

  // The camera stays level with the fork, so that she's seen to sink as she walks out.
  focus = Point { x: feet.x, y: woods.resting_height(woods.nearest_bed(load.place)) }
  Pose { sprite: if is_climbing { art.climbing } else { art.standing }, feet, load, focus }
}

// A picture of part of the forest. `left` and `top` are its edges, in pixels from the forest's
// origin. `labeled` has the cells that no number or bud may cover, even those that are out of
// sight. `weak` has those with weak wood, even if it's behind a mark, and the arrow avoids them.
type Scene {
  canvas: Picture,
  left: Int,
  top: Int,
  labeled: Set<Cell> = Set(),
  weak: Set<Cell> = Set(),
}

fn Scene.new(columns: Size, rows: Size, focus: Point) -> Scene {
  canvas = Picture.new(columns, rows)
  top = max(focus.y / pixel_size + canvas.height() * 9 / 20, canvas.height() - 4)
  Scene { left: focus.x / pixel_size - canvas.columns / 2, top, canvas }
}

fn Scene.project(self, point: Point) -> Pixel {
  Pixel { x: point.x / pixel_size - @left, y: @top - (point.y + pixel_size / 2) / pixel_size }
}

pub fn draw(edit frame: Frame, played: Game, pose: Pose, preview: Move? = none) {
  var scene = Scene.new(frame.columns, frame.rows, pose.focus)
  woods = played.woods
  scene.draw_distance()
  scene.draw_floor(woods)
  for tree in woods.trees { scene.draw_tree(tree) }
  if preview is some(planned) { scene.draw_ghost(played, planned.flight.landing) }
  wood = scene.unmarked_wood(played, pose.load)
  for (pixel, color) in wood.sound { scene.canvas.plot(pixel, color) }
  scene.draw_debris(woods, pose)
  scene.stamp(art.nest, woods.position(woods.roost(), pose.load))
  for sprig in played.sprigs() { scene.stamp(art.sprig, sprig_top(woods, sprig, pose)) }

  // Weak wood, marks and numbers go on after all the sound wood and leaves, which would hide them.
  for pixel in wood.weak { scene.draw_weak(pixel) }
  for id in played.doomed_branches() { scene.draw_marks(played, id, pose.load) }
  scene.draw_labels(played, pose)
  pose.sprite.draw(edit scene.canvas, scene.project(pose.feet), played.facing)
  if preview is some(planned) { scene.draw_preview(played, planned) }
  scene.canvas.show(edit frame)
}

fn Scene.stamp(edit self, sprite: Sprite, point: Point) {
  sprite.draw(edit @canvas, @project(point))
}

fn Scene.draw_badge(edit self, cell: Cell, glyph: Char, color: Color) {
  @canvas.badge(cell, glyph, color)
  @labeled.add(cell)
}

// A number below `limit` that looks random, but is always the same for the same spot.
fn speckle(x: Int, y: Int, limit: Int) -> Int {
  mixed = (u32.wrap(x) *% 374_761_393) ^ (u32.wrap(y) *% 668_265_263)
  Int(((mixed ^ (mixed >> 13)) *% 1_274_126_177) >> 16) % limit
}

// Mist that brightens with height, and far trunks that slide by at half speed.
fn Scene.draw_distance(edit self) {
  for y in 0..@canvas.height() by 2 {
    for x in 0..@canvas.columns {
      is_far_trunk = speckle((x + @left.floor_div(2)).floor_div(2), 0, 7) == 0 and @top - y < 70
      light = (@top - y).clamp(0, 90) / 2 + if is_far_trunk { 0 } else { 5 }
      color = Color.rgb(u8(6 + light / 3), u8(16 + light), u8(18 + light))
      @canvas.tint(Pixel { x, y }.cell(), color)
    }
  }
}

fn Scene.draw_tree(edit self, tree: Tree) {
  tip = @project(Point { x: tree.column * pace, y: tree.rungs * rung })
  for across in -18..=18 {
    crown = (18 * 18 - across * across).isqrt() * 2 / 3 + speckle(across / 3, tree.column, 3)
    for down in -crown..crown / 3 {
      is_lit = speckle(across / 2 + tree.column, down / 2, 24) < 2 - down
      color = if is_lit { art.lit_foliage } else { art.foliage }
      @canvas.tint(tip.moved(across, down).cell(), color)
    }
  }

  for y in tip.y..@top {
    // The trunk flares into buttress roots.
    radius = max(1, 5 - (@top - y))
    for across in -radius..=radius {
      is_mossy = speckle(tree.column + across, (@top - y) / 2, 9) == 0
      color = if is_mossy { art.moss } else if across > 0 { art.dark_bark } else { art.bark }
      @canvas.plot(Pixel { x: tip.x + across, y }, color)
    }
  }
}

fn Scene.draw_floor(edit self, woods: Forest) {
  for x in 0..@canvas.columns {
    for y in @top..@canvas.height() {
      @canvas.plot(Pixel { x, y }, if y == @top { art.moss } else { art.soil })
    }

    is_thicket = not -3 <= x + @left <= woods.last_column * pace / pixel_size + 3
    if is_thicket {
      for row in 0..@canvas.rows { @canvas.write_behind(Cell { column: x, row }, '░', art.moss) }
    }
  }

  for column in 0..=woods.last_column by 3 {
    if speckle(column, 0, 3) == 0 { @stamp(art.fern, Point { x: column * pace, y: 0 }) }
  }
}

// The pixels along the top of a branch, from the trunk outward, each with the pace that it leads
// to.
fn Scene.outline(self, woods: Forest, id: Size, load: Load) -> List<(Size, Pixel)> {
  var pixels = List<(Size, Pixel)>()
  for paces in 1..=woods.branches[id].paces {
    inner = woods.position(:branch(id, paces - 1), load)
    outer = woods.position(:branch(id, paces), load)
    pixels.push((paces, @project(inner.toward(outer, 1, 2))))
    pixels.push((paces, @project(outer)))
  }

  pixels
}

// The pixels of some branches, in two parts, since the leaves are drawn between them.
data Wood { sound: List<(Pixel, Color)> = [], weak: List<Pixel> = [] }

// Every branch that's standing, but for those that a warning marks.
fn Scene.unmarked_wood(self, played: Game, load: Load) -> Wood {
  doomed = played.doomed_branches()
  var wood = Wood {}
  for id, branch in played.woods.branches {
    if played.woods.snapped.has(id) or doomed.has(id) { continue }
    for (paces, pixel) in @outline(played.woods, id, load) {
      if played.woods.is_weak(:branch(id, paces), played.load()) {
        wood.weak.push(pixel)
        continue
      }

      // A thicker branch keeps its second row of pixels longer.
      wood.sound.push((pixel, art.limb))
      if branch.thickness >= 48 + 3 * paces { wood.sound.push((pixel.moved(0, 1), art.dark_bark)) }
    }
  }

  wood
}

fn Scene.draw_weak(edit self, pixel: Pixel) {
  @canvas.plot_glyph(pixel, art.weak_glyph, art.danger)
  @labeled.add(pixel.cell())
  @weak.add(pixel.cell())
}

// The marks cover all of a branch that y would break. Its weak part doesn't show, but is noted so
// that the arrow keeps off it.
fn Scene.draw_marks(edit self, played: Game, id: Size, load: Load) {
  for (paces, pixel) in @outline(played.woods, id, load) {
    @draw_badge(pixel.cell(), art.doomed_glyph, art.doomed)
    if played.woods.is_weak(:branch(id, paces), played.load()) { @weak.add(pixel.cell()) }
  }
}

fn Scene.draw_debris(edit self, woods: Forest, pose: Pose) {
  for piece in pose.debris {
    for (_, pixel) in @outline(woods, piece.id, pose.load) {
      @canvas.plot(
        Pixel { ..pixel, y: min(pixel.y + piece.drop / pixel_size, @top - 1) },
        art.danger,
      )
    }
  }
}

// A sprig hangs below its branch, and falls with it, but lies on top of the floor.
fn sprig_top(woods: Forest, sprig: Sprig, pose: Pose) -> Point {
  var point = woods.sprig_position(sprig, pose.load)
  for piece in pose.debris {
    if sprig.place is :branch(id, _) and id == piece.id {
      point.y = woods.position(sprig.place, pose.load).y - piece.drop
    }
  }

  Point { ..point, y: max(point.y, 3 * pixel_size) }
}

fn Scene.draw_labels(edit self, played: Game, pose: Pose) {
  for label in labels.in_order(played) {
    cell = @label_cell(played.woods, label.sprig, pose)
    for at, glyph in label.text.char_list() { @draw_badge(cell.moved(at, 0), glyph, label.color) }
  }
}

// A label that would cover another, or weak wood, hangs lower. If its sprig has fallen, it goes on
// top.
fn Scene.label_cell(self, woods: Forest, sprig: Sprig, pose: Pose) -> Cell {
  var cell = @project(sprig_top(woods, sprig, pose)).cell().moved(0, 1)
  while @labeled.has(cell) {
    cell.row += if woods.is_gone(sprig.place) { -1 } else { 1 }
  }

  cell
}

// Another branch that she'd land on, as it will bend under her.
fn Scene.draw_ghost(edit self, played: Game, landing: Place) {
  :branch(id, _) = landing else return
  if played.place is :branch(own, _) and own == id { return }
  for (_, pixel) in @outline(played.woods, id, played.load().landed_at(landing)) {
    @canvas.plot(pixel, art.ghost)
  }
}

// The X is where her feet will be once the branch that catches her has sagged.
fn Scene.draw_preview(edit self, played: Game, planned: Move) {
  is_unwise = planned.breaks_a_branch() or planned.energy > played.energy
  color = if is_unwise { art.danger } else { art.gold }
  for tick in 0..planned.flight.arc.size by 3 {
    @canvas.write_behind(@cell_of_feet(planned.flight.arc[tick]), '•', color)
  }

  landed = played.load().landed_at(planned.flight.landing)
  @draw_target(@cell_of_feet(played.woods.position(landed.place, landed)), color)
}

// Her feet are drawn a pixel above the point that she stands on.
fn Scene.cell_of_feet(self, point: Point) -> Cell { @project(point).moved(0, -1).cell() }

// If the spot is out of sight, an arrow at the edge points to it.
fn Scene.draw_target(edit self, target: Cell, color: Color) {
  var shown = Cell {
    column: max(min(target.column, @canvas.columns - 1), 0),
    row: max(min(target.row, @canvas.rows - 1), 0),
  }

  way = ((target.column - shown.column).sign(), (target.row - shown.row).sign())
  (glyph, across, down) = match way {
    (_, 1) => ('▼', 0, 1)
    (_, -1) => ('▲', 0, -1)
    (1, _) => ('►', 1, 0)
    (-1, _) => ('◄', -1, 0)
    else => return @canvas.badge(target, 'X', color)
  }

  // It backs away from weak wood, and so still points the same way along the same line.
  while @weak.has(shown) { shown = shown.moved(-across, -down) }
  @canvas.badge(shown, glyph, color)
}
