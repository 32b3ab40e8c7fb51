// Pixel art for a terminal. Each cell holds two pixels, one above the other.
import extra/tui { Color, Frame, Style }

// The backdrop is only ever a cell's background, so without color just the solid things show.
data Cell {
  backdrop: Color = :usual,
  upper: Color? = none,
  lower: Color? = none,
  mark: Mark? = none,
}

// A character that takes the place of both pixels.
data Mark { glyph: Char, color: Color }

pub type Picture { pub readonly width: Size, pub readonly height: Size, cells: List<Cell> }

pub fn Picture.new(columns: Size, rows: Size) -> Picture {
  Picture { width: columns, height: rows * 2, cells: List.filled(columns * rows, Cell {}) }
}

// Whatever is drawn outside the picture is clipped.
fn Picture.cell_index(self, x: Int, y: Int) -> Size? {
  if 0 <= x < @width and 0 <= y < @height { y / 2 * @width + x } else { none }
}

pub fn Picture.tint(edit self, x: Int, y: Int, color: Color) {
  if @cell_index(x, y) is some(at) { @cells[at].backdrop = color }
}

pub fn Picture.plot(edit self, x: Int, y: Int, color: Color) {
  at = @cell_index(x, y) else return
  edit cell = @cells[at]
  cell.mark = none
  if y % 2 == 0 { cell.upper = color } else { cell.lower = color }
}

// Plots a pixel that shows as a character, until another is plotted in its cell.
pub fn Picture.plot_glyph(edit self, x: Int, y: Int, glyph: Char, color: Color) {
  @plot(x, y, color)
  if @cell_index(x, y) is some(at) { @cells[at].mark = Mark { glyph, color } }
}

// Writes a character behind anything solid.
pub fn Picture.mark(edit self, x: Int, y: Int, glyph: Char, color: Color) {
  at = @cell_index(x, y) else return
  edit cell = @cells[at]
  if cell == Cell { backdrop: cell.backdrop } { cell.mark = Mark { glyph, color } }
}

// Writes a dark character on a colored cell, in front of everything.
pub fn Picture.badge(edit self, x: Int, y: Int, glyph: Char, color: Color) {
  at = @cell_index(x, y) else return
  @cells[at] = Cell { backdrop: color, mark: Mark { glyph, color: :rgb(0, 0, 0) } }
}

pub fn Picture.show(self, edit frame: Frame) {
  for at, cell in @cells {
    (glyph, style) = cell.appearance()
    frame.put(at % @width, at / @width, "{glyph}", style)
  }
}

fn Cell.appearance(self) -> (Char, Style) {
  plain = Style { background: @backdrop }
  if @mark is some(mark) {
    return (mark.glyph, Style { ..plain, color: mark.color, bold: true })
  }

  match (@upper, @lower) {
    (none, none) => (' ', plain)
    (some(color), none) => ('▀', Style { ..plain, color })
    (none, some(color)) => ('▄', Style { ..plain, color })
    (some(color), some(background)) =>
      (if color == background { '█' } else { '▀' }, Style { color, background })
  }
}
