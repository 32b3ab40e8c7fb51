// Reads parts of a screen's text for the tests. Rows and columns always count from 0.
import ./picture { Cell }

pub fn line_at(screen: Str, row: Int) -> Text { "{screen.lines()[row].trim()}" }

pub fn top_line(screen: Str) -> Text { line_at(screen, 0) }

// The line under the aim, which is the last but one.
pub fn advice_line(screen: Str) -> Text { line_at(screen, screen.lines().size - 2) }

// Just the forest, from a screen of 24 rows that shows it or its map.
pub fn picture_in(screen: Str) -> Text {
  lines = screen.lines()
  lines[1..if screen.contains("Any key goes back.") { 22 } else { 21 }].join("\n")
}

// The numbers and the buds in that picture, in order of their characters.
pub fn labels_in(screen: Str) -> Text {
  labels = picture_in(screen).chars.filter(glyph => glyph is '0'..='9' | '.' | 'o' | 'O')
  labels.sorted().map(glyph => "{glyph}").join("")
}

pub fn leaves_shown(picture: Str) -> Int {
  picture.chars.filter_map(glyph => glyph.to_digit(10)).sum()
}

// The characters from this cell rightward.
pub fn text_at(screen: Str, first: Cell, width: Int = 1) -> Text {
  glyphs = screen.lines()[first.row].char_list()
  glyphs[first.column..first.column + width].map(glyph => "{glyph}").join("")
}

// Each cell that shows the glyph, in reading order.
pub fn cells_of(glyph: Char, screen: Str) -> Set<Cell> {
  var cells = Set<Cell>()
  for row, line in screen.lines() {
    for column, shown in line.char_list() {
      if shown == glyph { cells.add(Cell { column, row }) }
    }
  }

  cells
}

pub fn first_cell_of(glyph: Char, screen: Str) -> Cell? { cells_of(glyph, screen).keys().first() }
