fn shown(drawn: Picture) -> Frame {
  var frame = Frame.new((drawn.columns, drawn.rows))
  drawn.show(edit frame)
  frame
}

test "pixels pair up into half blocks, and those outside are clipped" {
  var drawn = Picture.new(4, 1)
  for (x, y) in [(0, 0), (1, 1), (2, 0), (2, 1), (3, 0), (-1, 1), (4, 0), (1, -1), (1, 2)] {
    drawn.plot(Pixel { x, y }, :red)
  }

  drawn.plot(Pixel { x: 3, y: 1 }, :blue)
  expect shown(drawn).text().trim() == "▀▄█▀"
  expect shown(drawn).runs()[0].last()?.style == Style { color: :red, background: :blue }
}

test "a pixel that shows as a character is a pixel again once it shares its cell" {
  var drawn = Picture.new(3, 1)
  drawn.plot(Pixel { x: 0, y: 0 }, :blue)
  for x in 0..3 { drawn.plot_glyph(Pixel { x, y: 1 }, '~', :red) }
  drawn.plot(Pixel { x: 2, y: 0 }, :blue)
  expect shown(drawn).text().trim() == "~~▀"
  expect shown(drawn).runs()[0].last()?.style == Style { color: :blue, background: :red }
}

test "a written character goes behind a pixel, and a badge in front" {
  var drawn = Picture.new(3, 1)
  for x in 0..2 { drawn.plot(Pixel { x, y: 0 }, :red) }
  drawn.badge(Cell { column: 0, row: 0 }, 'X', :yellow)
  for column in 0..3 { drawn.write_behind(Cell { column, row: 0 }, '.', :white) }
  expect shown(drawn).text().trim() == "X▀."
}
