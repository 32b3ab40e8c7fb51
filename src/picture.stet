// Pixel art for a terminal. Each cell holds two pixels, one above the other.
import extra/tui { Color, Frame, Style }

// These are both positions, which count from 0 at the top left. They may be out of sight.
pub data Cell { column: Int, row: Int }
pub data Pixel { x: Int, y: Int }

pub fn Cell.moved(self, across: Int, down: Int) -> Cell {
  Cell { column: @column + across, row: @row + down }
}

pub fn Pixel.moved(self, across: Int, down: Int) -> Pixel { Pixel { x: @x + across, y: @y + down } }

pub fn Pixel.cell(self) -> Cell { Cell { column: @x, row: @y.floor_div(2) } }

// What's drawn in one cell. The backdrop is only ever its background, so without color just the
// solid things show.
data Tile {
  backdrop: Color = :usual,
  upper: Color? = none,
  lower: Color? = none,
  // This takes the place of both pixels.
  character: Character? = none,
}

data Character { glyph: Char, color: Color }

pub type Picture { pub readonly columns: Size, pub readonly rows: Size, tiles: List<Tile> }

pub fn Picture.new(columns: Size, rows: Size) -> Picture {
  Picture { columns, rows, tiles: List.filled(columns * rows, Tile {}) }
}

// In pixels.
pub fn Picture.height(self) -> Int { @rows * 2 }

// Whatever is drawn outside the picture is clipped.
fn Picture.tile_index(self, cell: Cell) -> Size? {
  if 0 <= cell.column < @columns and 0 <= cell.row < @rows {
    cell.row * @columns + cell.column
  } else {
    none
  }
}

pub fn Picture.tint(edit self, cell: Cell, color: Color) {
  if @tile_index(cell) is some(at) { @tiles[at].backdrop = color }
}

pub fn Picture.plot(edit self, pixel: Pixel, color: Color) {
  at = @tile_index(pixel.cell()) else return
  edit tile = @tiles[at]
  tile.character = none
  if pixel.y % 2 == 0 { tile.upper = color } else { tile.lower = color }
}

// Plots a pixel that shows as a character, until another is plotted in its cell.
pub fn Picture.plot_glyph(edit self, pixel: Pixel, glyph: Char, color: Color) {
  @plot(pixel, color)
  if @tile_index(pixel.cell()) is some(at) { @tiles[at].character = Character { glyph, color } }
}

// Writes a character behind anything solid.
pub fn Picture.write_behind(edit self, cell: Cell, glyph: Char, color: Color) {
  at = @tile_index(cell) else return
  edit tile = @tiles[at]
  if tile == Tile { backdrop: tile.backdrop } { tile.character = Character { glyph, color } }
}

// Writes a dark character on a colored cell, in front of everything.
pub fn Picture.badge(edit self, cell: Cell, glyph: Char, color: Color) {
  at = @tile_index(cell) else return
  @tiles[at] = Tile { backdrop: color, character: Character { glyph, color: :rgb(0, 0, 0) } }
}

pub fn Picture.show(self, edit frame: Frame) {
  for at, tile in @tiles {
    (glyph, style) = tile.appearance()
    frame.put(at % @columns, at / @columns, "{glyph}", style)
  }
}

fn Tile.appearance(self) -> (Char, Style) {
  plain = Style { background: @backdrop }
  if @character is some(character) {
    return (character.glyph, Style { ..plain, color: character.color, bold: true })
  }

  match (@upper, @lower) {
    (none, none) => (' ', plain)
    (some(color), none) => ('▀', Style { ..plain, color })
    (none, some(color)) => ('▄', Style { ..plain, color })
    (some(color), some(background)) =>
      (if color == background { '█' } else { '▀' }, Style { color, background })
  }
}
