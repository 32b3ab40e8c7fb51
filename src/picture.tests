fn shown(drawn: Picture) -> Frame {
  var frame = Frame.new((drawn.width, drawn.height / 2))
  drawn.show(edit frame)
  frame
}

test "pixels pair up into half blocks, and those outside are clipped" {
  var drawn = Picture.new(4, 1)
  for (x, y) in [(0, 0), (1, 1), (2, 0), (2, 1), (3, 0), (-1, 1), (4, 0), (1, -1), (1, 2)] {
    drawn.plot(x, y, :red)
  }

  drawn.plot(3, 1, :blue)
  expect shown(drawn).text().trim() == "▀▄█▀"
  expect shown(drawn).runs()[0].last()?.style == Style { color: :red, background: :blue }
}

test "a pixel that shows as a character is a pixel again once it shares its cell" {
  var drawn = Picture.new(3, 1)
  drawn.plot(0, 0, :blue)
  for x in 0..3 { drawn.plot_glyph(x, 1, '~', :red) }
  drawn.plot(2, 0, :blue)
  expect shown(drawn).text().trim() == "~~▀"
  expect shown(drawn).runs()[0].last()?.style == Style { color: :blue, background: :red }
}

test "a mark goes behind a pixel, and a badge in front" {
  var drawn = Picture.new(3, 1)
  for x in 0..2 { drawn.plot(x, 0, :red) }
  drawn.badge(0, 0, 'X', :yellow)
  for x in 0..3 { drawn.mark(x, 0, '.', :white) }
  expect shown(drawn).text().trim() == "X▀."
}
