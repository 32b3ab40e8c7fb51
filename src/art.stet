// The colors and sprites.
import extra/tui { Color }
import ./forest { Side }
import ./picture { Picture, Pixel }
import ./shoot { Shoot }

// The greens are strong enough to stay green on a terminal with 256 colors.
pub const bark = Color.rgb(122, 94, 44)
pub const dark_bark = Color.rgb(84, 64, 36)
pub const limb = Color.rgb(168, 142, 108)
pub const moss = Color.rgb(78, 124, 30)
pub const foliage = Color.rgb(2, 70, 20)
pub const lit_foliage = Color.rgb(12, 90, 28)
pub const soil = Color.rgb(50, 38, 28)
pub const shade = Color.rgb(12, 30, 32)
pub const straw = Color.rgb(214, 190, 120)
pub const leaf = Color.rgb(140, 226, 84)
pub const bud = Color.rgb(140, 200, 255)
pub const gold = Color.rgb(255, 220, 96)
pub const ghost = Color.rgb(92, 98, 64)
pub const danger = Color.rgb(255, 84, 104)
pub const doomed = Color.rgb(255, 128, 255)

// Weak wood has a character of its own, so that it stands out without color too.
pub const weak_glyph = '~'

// So does a branch that y would break. This is a warning's mark, and "mark" means nothing else.
pub const doomed_glyph = '#'

// A bud swells as its nights pass.
pub fn bud_glyph(young: Shoot) -> Char { ['O', 'o', '.'][young.nights - 1] }

// Each letter in a sprite's rows is a pixel.
table ink(letter: u8) -> Color? {
  'r'  => :rgb(204, 98, 44)
  'd'  => :rgb(150, 64, 34)
  'y'  => :rgb(244, 192, 96)
  'k'  => :rgb(28, 16, 12)
  'j'  => :rgb(255, 214, 206)
  'L'  => leaf
  'l'  => :rgb(78, 172, 66)
  'm'  => moss
  's'  => straw
  'b'  => bark
  else => none
}

// A sprite faces right. Its anchor is the pixel that it stands on.
pub data Sprite { anchor: Pixel, rows: Text }

pub const standing = Sprite {
  anchor: Pixel { x: 4, y: 6 },
  rows: """
    .....d.d.
    .....rrr.
    ..drrrkry
    .drrrry..
    .drrjjr..
    yddyy.y..
    y........
    y........
    .y.......
    """,
}

pub const climbing = Sprite {
  anchor: Pixel { x: 2, y: 6 },
  rows: """
    .d.d.
    .rrr.
    .rkry
    drry.
    drjj.
    ddyy.
    y....
    y....
    y....
    """,
}

pub const leaping = Sprite {
  anchor: Pixel { x: 7, y: 6 },
  rows: """
    ........d.d.
    ........rrr.
    y...ddrrrkry
    .yyddrrrry..
    ...ddrjj.yy.
    ..yy........
    """,
}

pub const sprig = Sprite {
  anchor: Pixel { x: 2, y: 1 },
  rows: """
    .lL..
    .....
    lLLLl
    .LLL.
    ..l..
    """,
}

pub const nest = Sprite {
  anchor: Pixel { x: 4, y: 1 },
  rows: """
    s.......s
    .sbssbss.
    ..ssbss..
    """,
}

pub const fern = Sprite {
  anchor: Pixel { x: 2, y: 3 },
  rows: """
    m...m
    .m.m.
    ..m..
    """,
}

pub fn Sprite.draw(self, edit canvas: Picture, at: Pixel, facing: Side = :right) {
  for row, letters in @rows.lines() {
    for column, letter in letters.bytes {
      color = ink(letter) else continue
      canvas.plot(at.moved((column - @anchor.x) * facing.sign, row - @anchor.y), color)
    }
  }
}
