// A map of the whole forest, for planning a route.
import extra/tui { Color, Frame, Style }
import ./art
import ./forest { Forest, Load, Place, Point, Tree, pace, rung }
import ./game { Game }
import ./labels
import ./picture { Cell }

pub const bud_legend = ". bud, 3 nights to wait   o bud, 2 nights   O bud, 1 night"

// A warning's mark comes first, so that a narrow screen doesn't cut it off.
pub fn legend(played: Game) -> Text {
  if played.warning is none {
    "@ you   ⌂ roost   X landing   1-4 leaves   ~ too weak   Any key goes back."
  } else {
    "{art.doomed_glyph} would break  @ you  ⌂ roost  X landing  1-4 leaves  ~ weak  Any key goes back."
  }
}

// The map as it's being drawn. `corner` is the point at its top right. `taken` has the cells that
// sound wood and labels keep out of.
type Chart { frame: Frame, corner: Point, taken: Set<Cell> = Set() }

fn Chart.new(take frame: Frame, woods: Forest) -> Chart {
  tallest = woods.trees.map(tree => tree.rungs).max() else panic("a forest has its home tree")
  Chart { frame, corner: Point { x: woods.last_column * pace, y: (tallest + 2) * rung } }
}

// Each layer goes in front of those before it.
pub fn draw(edit frame: Frame, played: Game, landing: Place) {
  woods = played.woods
  load = played.load()
  var chart = Chart.new(replace(edit frame, Frame.new((0, 0))), woods)
  chart.draw_background()
  chart.draw_branches(woods, load)
  chart.draw_marks(played)
  for tree in woods.trees { chart.draw_trunk(tree) }
  chart.draw_labels(played)
  chart.put_at(woods.position(woods.roost(), load), "⌂", art.straw)
  chart.put_at(woods.position(landing, load.landed_at(landing)), "X", art.gold)
  chart.put_at(woods.position(load.place, load), "@", :rgb(255, 255, 255))
  frame = take chart.frame
}

fn Chart.cell_at(self, point: Point) -> Cell {
  Cell {
    column: point.x * (@frame.columns - 1) / @corner.x,
    row: (@corner.y - point.y) * (@frame.rows - 1) / @corner.y,
  }
}

fn Chart.put(edit self, cell: Cell, text: Str, color: Color) {
  @frame.put(cell.column, cell.row, text, Style { color, background: art.shade, bold: true })
}

fn Chart.put_at(edit self, point: Point, text: Str, color: Color) {
  @put(@cell_at(point), text, color)
}

fn Chart.draw_background(edit self) {
  for row in 0..@frame.rows {
    glyph = if row == @frame.rows - 1 { "▁" } else { " " }
    @frame.put(0, row, glyph.repeat(@frame.columns), Style {
      color: art.moss,
      background: art.shade,
    })
  }
}

// The cells along a branch, from the trunk outward, each with the pace that it leads to.
fn Chart.outline(self, woods: Forest, id: Size, load: Load) -> List<(Size, Cell)> {
  var cells = List<(Size, Cell)>()
  for paces in 1..=woods.branches[id].paces {
    inner = woods.position(:branch(id, paces - 1), load)
    outer = woods.position(:branch(id, paces), load)

    // On a wide screen, a pace covers several cells.
    for part in 1..=4 { cells.push((paces, @cell_at(inner.toward(outer, part, 4)))) }
  }

  cells
}

// Where weak and sound wood share a cell, it shows the weak.
fn Chart.draw_branches(edit self, woods: Forest, load: Load) {
  for id in 0..woods.branches.size {
    if woods.snapped.has(id) { continue }
    for (paces, cell) in @outline(woods, id, load) {
      if woods.is_weak(:branch(id, paces), load) {
        @put(cell, "{art.weak_glyph}", art.danger)
        @taken.add(cell)
      } else if not @taken.has(cell) {
        @put(cell, "─", art.limb)
      }
    }
  }
}

fn Chart.draw_marks(edit self, played: Game) {
  for id in played.doomed_branches() {
    for (_, cell) in @outline(played.woods, id, played.load()) {
      @put(cell, "{art.doomed_glyph}", art.doomed)
      @taken.add(cell)
    }
  }
}

fn Chart.draw_trunk(edit self, tree: Tree) {
  for y in 0..=tree.rungs * rung by 5 { @put_at(Point { x: tree.column * pace, y }, "┃", art.bark) }
}

fn Chart.draw_labels(edit self, played: Game) {
  for label in labels.in_order(played) {
    cell = @label_cell(played.woods.sprig_position(label.sprig, played.load()))
    @put(cell, label.text, label.color)

    // A number also takes the cell on each side, where another label would read as part of it.
    margin = if label.is_bud { 0 } else { 1 }
    for across in -margin..=margin { @taken.add(cell.moved(across, 0)) }
  }
}

// A label hangs lower if its cell is taken. From the floor it goes up instead.
fn Chart.label_cell(self, point: Point) -> Cell {
  var cell = @cell_at(point)
  while @taken.has(cell) and cell.row < @frame.rows - 1 { cell.row += 1 }
  while @taken.has(cell) { cell.row -= 1 }
  cell
}
