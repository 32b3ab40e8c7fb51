// A map of the whole forest, for planning a route.
import extra/tui { Color, Frame, Style }
import ./art
import ./forest { Forest, Load, Place, Point, pace, rung }
import ./game { Game }
import ./labels
import ./picture { Cell }

pub const bud_legend = ". bud, 3 nights to wait   o bud, 2 nights   O bud, 1 night"

// A warning's mark comes first, so that a narrow screen doesn't cut it off.
pub fn legend(played: Game) -> Text {
  if played.warning is none {
    "@ you   ⌂ roost   X landing   1-4 leaves   ~ too weak   Any key goes back."
  } else {
    "{art.doomed_glyph} would break  @ you  ⌂ roost  X landing  1-4 leaves  ~ weak  Any key goes back."
  }
}

// `corner` is the point that's at the top right of the frame.
fn cell_at(frame: Frame, corner: Point, point: Point) -> Cell {
  Cell {
    column: point.x * (frame.columns - 1) / corner.x,
    row: (corner.y - point.y) * (frame.rows - 1) / corner.y,
  }
}

fn put(edit frame: Frame, cell: Cell, text: Str, color: Color) {
  frame.put(cell.column, cell.row, text, Style { color, background: art.shade, bold: true })
}

fn put_at(edit frame: Frame, corner: Point, point: Point, text: Str, color: Color) {
  put(edit frame, cell_at(frame, corner, point), text, color)
}

// A label hangs lower if its cell is taken. From the floor it goes up instead.
fn free_cell(frame: Frame, taken: Set<Cell>, wanted: Cell) -> Cell {
  var cell = wanted
  while taken.has(cell) and cell.row < frame.rows - 1 { cell.row += 1 }
  while taken.has(cell) { cell.row -= 1 }
  cell
}

// The cells along a branch, from the trunk outward, each with the pace that it leads to.
fn outline(frame: Frame, corner: Point, woods: Forest, id: Size, load: Load) -> List<(Size, Cell)> {
  var cells = List<(Size, Cell)>()
  for paces in 1..=woods.branches[id].paces {
    inner = woods.position(:branch(id, paces - 1), load)
    outer = woods.position(:branch(id, paces), load)

    // On a wide screen, a pace covers several cells.
    for part in 1..=4 {
      cells.push((paces, cell_at(frame, corner, inner.toward(outer, part, 4))))
    }
  }

  cells
}

pub fn draw(edit frame: Frame, played: Game, landing: Place) {
  woods = played.woods
  load = played.load()
  tallest = woods.trees.map(tree => tree.rungs).max() else panic("a forest has its home tree")
  corner = Point { x: woods.last_column * pace, y: (tallest + 2) * rung }

  for row in 0..frame.rows {
    glyph = if row == frame.rows - 1 { "▁" } else { " " }
    frame.put(0, row, glyph.repeat(frame.columns), Style { color: art.moss, background: art.shade })
  }

  // The cells that show weak wood, a mark or a number, which sound wood and leaves mustn't cover.
  var taken = Set<Cell>()
  for id in 0..woods.branches.size {
    if woods.snapped.has(id) { continue }
    for (paces, cell) in outline(frame, corner, woods, id, load) {
      if played.is_weak(:branch(id, paces)) {
        put(edit frame, cell, "{art.weak_glyph}", art.danger)
        taken.add(cell)
      } else if not taken.has(cell) {
        put(edit frame, cell, "─", art.limb)
      }
    }
  }

  for id in played.doomed_branches() {
    for (_, cell) in outline(frame, corner, woods, id, load) {
      put(edit frame, cell, "{art.doomed_glyph}", art.doomed)
      taken.add(cell)
    }
  }

  for tree in woods.trees {
    for y in 0..=tree.rungs * rung by 5 {
      put_at(edit frame, corner, Point { x: tree.column * pace, y }, "┃", art.bark)
    }
  }

  for label in labels.in_order(played) {
    cell = free_cell(frame, taken, cell_at(frame, corner, woods.sprig_position(label.sprig, load)))
    put(edit frame, cell, label.text, label.color)

    // A number also takes the cell on each side, where another label would read as part of it.
    margin = if label.is_bud { 0 } else { 1 }
    for across in -margin..=margin { taken.add(cell.moved(across, 0)) }
  }

  put_at(edit frame, corner, woods.position(woods.roost(), load), "⌂", art.straw)
  put_at(edit frame, corner, woods.position(landing, load.landed_at(landing)), "X", art.gold)
  put_at(edit frame, corner, woods.position(load.place, load), "@", :rgb(255, 255, 255))
}
