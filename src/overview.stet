// A map of the whole forest, for planning a route.
import extra/tui { Color, Frame, Style }
import ./art
import ./forest { Load, Place, Point, pace, rung }
import ./game { Game }

pub const legend = "@ you   ⌂ roost   X landing   1-4 leaves   ~ too weak   Any key goes back."

data Cell { column: Int, row: Int }

// `corner` is the point that's at the top right of the frame.
fn cell_at(frame: Frame, corner: Point, point: Point) -> Cell {
  Cell {
    column: point.x * (frame.columns - 1) / corner.x,
    row: (corner.y - point.y) * (frame.rows - 1) / corner.y,
  }
}

fn put(edit frame: Frame, cell: Cell, text: Str, color: Color) {
  frame.put(cell.column, cell.row, text, Style { color, background: art.shade, bold: true })
}

fn put_at(edit frame: Frame, corner: Point, point: Point, text: Str, color: Color) {
  put(edit frame, cell_at(frame, corner, point), text, color)
}

pub fn draw(edit frame: Frame, played: Game, landing: Place) {
  woods = played.woods
  load = played.load()
  tallest = woods.trees.map(tree => tree.rungs).max() else panic("a forest has its home tree")
  corner = Point { x: woods.last_column * pace, y: (tallest + 2) * rung }

  for row in 0..frame.rows {
    glyph = if row == frame.rows - 1 { "▁" } else { " " }
    frame.put(0, row, glyph.repeat(frame.columns), Style { color: art.moss, background: art.shade })
  }

  // The cells that show weak wood or a number, which other wood and leaves mustn't cover.
  var taken = Set<Cell>()
  for id, branch in woods.branches {
    if woods.snapped.has(id) { continue }
    for paces in 1..=branch.paces {
      inner = woods.position(:branch(id, paces - 1), load)
      outer = woods.position(:branch(id, paces), load)
      is_safe = woods.supports(Load { ..load, place: :branch(id, paces) })

      // On a wide screen, a pace covers several cells.
      for part in 1..=4 {
        cell = cell_at(frame, corner, inner.toward(outer, part, 4))
        if not is_safe {
          put(edit frame, cell, "~", art.danger)
          taken.add(cell)
        } else if not taken.has(cell) {
          put(edit frame, cell, "─", art.limb)
        }
      }
    }
  }

  for tree in woods.trees {
    for y in 0..=tree.rungs * rung by 5 {
      put_at(edit frame, corner, Point { x: tree.column * pace, y }, "┃", art.bark)
    }
  }

  for sprig in played.sprigs {
    var cell = cell_at(frame, corner, woods.sprig_position(sprig, load))
    while taken.has(cell) and cell.row < frame.rows - 1 { cell.row += 1 }
    put(edit frame, cell, "{sprig.leaves}", art.leaf)
    taken.add(cell)
  }

  put_at(edit frame, corner, woods.position(woods.roost(), load), "⌂", art.straw)
  put_at(
    edit frame,
    corner,
    woods.position(landing, Load { ..load, place: landing }),
    "X",
    art.gold,
  )
  put_at(edit frame, corner, woods.position(load.place, load), "@", :rgb(255, 255, 255))
}
