// Draws the forest around her.
import extra/tui { Color, Frame }
import ./art { Sprite }
import ./forest { Forest, Load, Place, Point, Sprig, Tree, pace, rung }
import ./game { Game }
import ./moves { Move }
import ./picture { Picture }

// A pixel's size in centimeters.
const pixel = 20

// A branch that breaks in this move, and how many centimeters it has fallen so far.
pub data Debris { id: Size, drop: Int }

// How she appears in one frame.
pub data Pose {
  sprite: Sprite,
  feet: Point,
  // What bends a branch in this frame.
  load: Load,
  // What the camera looks at.
  focus: Point,
  debris: List<Debris> = [],
}

pub fn resting_pose(woods: Forest, load: Load) -> Pose {
  feet = woods.position(load.place, load)
  is_climbing = load.place is :trunk(_, _) and load.place != woods.roost()

  // The camera stays level with the fork, so that she's seen to sink as she walks out.
  focus = Point { x: feet.x, y: woods.resting_height(woods.nearest_bed(load.place)) }
  Pose { sprite: if is_climbing { art.climbing } else { art.standing }, feet, load, focus }
}

// A picture of part of the forest. `left` and `top` are its edges, in pixels from the forest's
// origin. `labeled` has the cells that no number or bud may cover, even those that are out of
// sight. `weak` has those with weak wood, even if it's behind a mark.
type Scene {
  canvas: Picture,
  left: Int,
  top: Int,
  labeled: Set<(Int, Int)> = Set(),
  weak: Set<(Int, Int)> = Set(),
}

fn Scene.new(columns: Size, rows: Size, focus: Point) -> Scene {
  canvas = Picture.new(columns, rows)
  top = max(focus.y / pixel + canvas.height * 9 / 20, canvas.height - 4)
  Scene { left: focus.x / pixel - canvas.width / 2, top, canvas }
}

fn Scene.project(self, point: Point) -> (Int, Int) {
  (point.x / pixel - @left, @top - (point.y + pixel / 2) / pixel)
}

pub fn draw(edit frame: Frame, played: Game, pose: Pose, preview: Move? = none) {
  var scene = Scene.new(frame.columns, frame.rows, pose.focus)
  woods = played.woods
  scene.draw_distance()
  scene.draw_floor(woods)
  for tree in woods.trees { scene.draw_tree(tree) }
  if preview is some(planned) { scene.draw_ghost(played, planned.flight.landing) }
  doomed = played.doomed_branches()
  var weak_pixels = List<(Int, Int)>()
  for id in 0..woods.branches.size {
    if woods.snapped.has(id) or doomed.has(id) { continue }
    weak_pixels.append(scene.draw_sound_part(played, id, pose.load))
  }

  scene.draw_debris(woods, pose)
  scene.stamp(art.nest, woods.position(woods.roost(), pose.load))
  for sprig in played.sprigs() { scene.stamp(art.sprig, sprig_top(woods, sprig, pose)) }

  // Weak wood, marks and numbers go on after all the sound wood and leaves, which would hide them.
  for (x, y) in weak_pixels { scene.draw_weak(x, y) }
  for id in doomed { scene.draw_doomed(played, id, pose.load) }
  scene.draw_numbers_and_buds(played, pose)
  (x, y) = scene.project(pose.feet)
  pose.sprite.draw(edit scene.canvas, x, y, played.facing)
  if preview is some(planned) { scene.draw_preview(played, planned) }
  scene.canvas.show(edit frame)
}

fn Scene.stamp(edit self, sprite: Sprite, point: Point) {
  (x, y) = @project(point)
  sprite.draw(edit @canvas, x, y)
}

fn cell_at(x: Int, y: Int) -> (Int, Int) { (x, y.floor_div(2)) }

fn Scene.draw_label(edit self, x: Int, y: Int, glyph: Char, color: Color) {
  @canvas.badge(x, y, glyph, color)
  @labeled.add(cell_at(x, y))
}

// A number below `limit` that looks random, but is always the same for the same spot.
fn speckle(x: Int, y: Int, limit: Int) -> Int {
  mixed = (u32.wrap(x) *% 374_761_393) ^ (u32.wrap(y) *% 668_265_263)
  Int(((mixed ^ (mixed >> 13)) *% 1_274_126_177) >> 16) % limit
}

// Mist that brightens with height, and far trunks that slide by at half speed.
fn Scene.draw_distance(edit self) {
  for y in 0..@canvas.height by 2 {
    for x in 0..@canvas.width {
      is_far_trunk = speckle((x + @left.floor_div(2)).floor_div(2), 0, 7) == 0 and @top - y < 70
      light = (@top - y).clamp(0, 90) / 2 + if is_far_trunk { 0 } else { 5 }
      @canvas.tint(x, y, Color.rgb(u8(6 + light / 3), u8(16 + light), u8(18 + light)))
    }
  }
}

fn Scene.draw_tree(edit self, tree: Tree) {
  (x, top) = @project(Point { x: tree.column * pace, y: tree.rungs * rung })
  for across in -18..=18 {
    crown = (18 * 18 - across * across).isqrt() * 2 / 3 + speckle(across / 3, tree.column, 3)
    for down in -crown..crown / 3 {
      is_lit = speckle(across / 2 + tree.column, down / 2, 24) < 2 - down
      @canvas.tint(x + across, top + down, if is_lit { art.lit_foliage } else { art.foliage })
    }
  }

  for y in top..@top {
    // The trunk flares into buttress roots.
    radius = max(1, 5 - (@top - y))
    for across in -radius..=radius {
      is_mossy = speckle(tree.column + across, (@top - y) / 2, 9) == 0
      color = if is_mossy { art.moss } else if across > 0 { art.dark_bark } else { art.bark }
      @canvas.plot(x + across, y, color)
    }
  }
}

fn Scene.draw_floor(edit self, woods: Forest) {
  for x in 0..@canvas.width {
    is_thicket = not -3 <= x + @left <= woods.last_column * pace / pixel + 3
    for y in 0..@canvas.height {
      if y >= @top {
        @canvas.plot(x, y, if y == @top { art.moss } else { art.soil })
      }

      if is_thicket { @canvas.mark(x, y, '░', art.moss) }
    }
  }

  for column in 0..=woods.last_column by 3 {
    if speckle(column, 0, 3) == 0 { @stamp(art.fern, Point { x: column * pace, y: 0 }) }
  }
}

// The pixels along the top of a branch, from the trunk outward, each with the pace that it leads
// to.
fn Scene.outline(self, woods: Forest, id: Size, load: Load) -> List<(Size, (Int, Int))> {
  var pixels = List<(Size, (Int, Int))>()
  for paces in 1..=woods.branches[id].paces {
    inner = woods.position(:branch(id, paces - 1), load)
    outer = woods.position(:branch(id, paces), load)
    pixels.push((paces, @project(inner.toward(outer, 1, 2))))
    pixels.push((paces, @project(outer)))
  }

  pixels
}

// Wood is weak if it wouldn't bear her after one more move.
fn is_weak(played: Game, id: Size, paces: Size) -> Bool {
  not played.woods.supports(played.load().landed_at(:branch(id, paces)))
}

// Returns the pixels of the weak part, to be drawn later. A thicker branch keeps its second row of
// pixels longer.
fn Scene.draw_sound_part(edit self, played: Game, id: Size, load: Load) -> List<(Int, Int)> {
  var weak = List<(Int, Int)>()
  for (paces, (x, y)) in @outline(played.woods, id, load) {
    if is_weak(played, id, paces) {
      weak.push((x, y))
      continue
    }

    @canvas.plot(x, y, art.limb)
    if played.woods.branches[id].thickness >= 48 + 3 * paces {
      @canvas.plot(x, y + 1, art.dark_bark)
    }
  }

  weak
}

fn Scene.draw_weak(edit self, x: Int, y: Int) {
  @canvas.plot_glyph(x, y, art.weak_glyph, art.danger)
  @labeled.add(cell_at(x, y))
  @weak.add(cell_at(x, y))
}

fn Scene.draw_doomed(edit self, played: Game, id: Size, load: Load) {
  for (paces, (x, y)) in @outline(played.woods, id, load) {
    if is_weak(played, id, paces) { @draw_weak(x, y) }
    @draw_label(x, y, art.doomed_glyph, art.doomed)
  }
}

fn Scene.draw_debris(edit self, woods: Forest, pose: Pose) {
  for piece in pose.debris {
    for (_, (x, y)) in @outline(woods, piece.id, pose.load) {
      @canvas.plot(x, min(y + piece.drop / pixel, @top - 1), art.danger)
    }
  }
}

// A sprig hangs below its branch, and falls with it, but lies on top of the floor.
fn sprig_top(woods: Forest, sprig: Sprig, pose: Pose) -> Point {
  var point = woods.sprig_position(sprig, pose.load)
  for piece in pose.debris {
    if sprig.place is :branch(id, _) and id == piece.id {
      point.y = woods.position(sprig.place, pose.load).y - piece.drop
    }
  }

  Point { ..point, y: max(point.y, 3 * pixel) }
}

// Buds come last, so that they can't push a number out of its place.
fn Scene.draw_numbers_and_buds(edit self, played: Game, pose: Pose) {
  woods = played.woods
  for sprig in played.sprigs().sorted_by(sprig => woods.is_gone(sprig.place)) {
    (x, y) = @label_spot(woods, sprig, pose)
    for at, digit in "{sprig.leaves}".char_list() { @draw_label(x + at, y, digit, art.leaf) }
  }

  for bud in played.buds() {
    (x, y) = @label_spot(woods, bud.sprig, pose)
    @draw_label(x, y, art.bud_glyph(bud), art.bud)
  }
}

// A label that would cover another, or weak wood, hangs lower. If its sprig has fallen, it goes on
// top.
fn Scene.label_spot(self, woods: Forest, sprig: Sprig, pose: Pose) -> (Int, Int) {
  (x, top) = @project(sprig_top(woods, sprig, pose))
  var y = top + 2
  while @labeled.has(cell_at(x, y)) {
    y += if woods.is_gone(sprig.place) { -2 } else { 2 }
  }

  (x, y)
}

// Another branch that she'd land on, as it will bend under her.
fn Scene.draw_ghost(edit self, played: Game, landing: Place) {
  :branch(id, _) = landing else return
  if played.place is :branch(own, _) and own == id { return }
  for (_, (x, y)) in @outline(played.woods, id, played.load().landed_at(landing)) {
    @canvas.plot(x, y, art.ghost)
  }
}

// The X is where her feet will be once the branch that catches her has sagged.
fn Scene.draw_preview(edit self, played: Game, planned: Move) {
  is_unwise = planned.breaks_a_branch() or planned.energy > played.energy
  color = if is_unwise { art.danger } else { art.gold }
  for tick in 0..planned.flight.arc.size by 3 {
    (x, y) = @project(planned.flight.arc[tick])
    @canvas.mark(x, y - 1, '•', color)
  }

  landed = played.load().landed_at(planned.flight.landing)
  (x, y) = @project(played.woods.position(landed.place, landed))
  @draw_target(x, y - 1, color)
}

// If the spot is out of sight, an arrow at the edge points to it.
fn Scene.draw_target(edit self, x: Int, y: Int, color: Color) {
  var shown_x = max(min(x, @canvas.width - 1), 0), shown_y = max(min(y, @canvas.height - 1), 0)
  (glyph, across, down) = match ((x - shown_x).sign(), (y - shown_y).sign()) {
    (_, 1) => ('▼', 0, 2)
    (_, -1) => ('▲', 0, -2)
    (1, _) => ('►', 1, 0)
    (-1, _) => ('◄', -1, 0)
    else => return @canvas.badge(x, y, 'X', color)
  }

  // It backs away from weak wood, and so still points the same way along the same line.
  while @weak.has(cell_at(shown_x, shown_y)) {
    shown_x -= across
    shown_y -= down
  }

  @canvas.badge(shown_x, shown_y, glyph, color)
}
