// A map of the whole forest, for planning a route.
import extra/tui { Color, Frame, Style }
import ./art
import ./forest { Load, Place, Point, pace, rung }
import ./game { Game }

pub const legend = "@ you   ⌂ roost   X landing   1-4 leaves   ~ too weak   Any key goes back."

// `corner` is the point that's at the top right of the frame.
fn put(edit frame: Frame, corner: Point, point: Point, text: Str, color: Color) {
  column = point.x * (frame.columns - 1) / corner.x
  row = (corner.y - point.y) * (frame.rows - 1) / corner.y
  frame.put(column, row, text, Style { color, background: art.shade, bold: true })
}

pub fn draw(edit frame: Frame, played: Game, landing: Place) {
  woods = played.woods
  load = played.load()
  tallest = woods.trees.map(tree => tree.rungs).max() else panic("a forest has its home tree")
  corner = Point { x: woods.last_column * pace, y: (tallest + 2) * rung }

  for row in 0..frame.rows {
    glyph = if row == frame.rows - 1 { "▁" } else { " " }
    frame.put(0, row, glyph.repeat(frame.columns), Style { color: art.moss, background: art.shade })
  }

  for id, branch in woods.branches {
    if woods.snapped.has(id) { continue }
    for paces in 1..=branch.paces {
      inner = woods.position(:branch(id, paces - 1), load)
      outer = woods.position(:branch(id, paces), load)
      is_safe = woods.supports(Load { ..load, place: :branch(id, paces) })
      (glyph, color) = if is_safe { ("─", art.limb) } else { ("~", art.danger) }

      // On a wide screen, a pace covers several cells.
      for part in 1..=4 {
        put(edit frame, corner, inner.toward(outer, part, 4), glyph, color)
      }
    }
  }

  for tree in woods.trees {
    for y in 0..=tree.rungs * rung by 5 {
      put(edit frame, corner, Point { x: tree.column * pace, y }, "┃", art.bark)
    }
  }

  for sprig in played.sprigs {
    put(edit frame, corner, woods.sprig_position(sprig, load), "{sprig.leaves}", art.leaf)
  }

  put(edit frame, corner, woods.position(woods.roost(), load), "⌂", art.straw)
  put(edit frame, corner, woods.position(landing, Load { ..load, place: landing }), "X", art.gold)
  put(edit frame, corner, woods.position(load.place, load), "@", :rgb(255, 255, 255))
}
