import ./grow

// The map's rows, on a screen of 80 by 24.
fn map_of(played: Game) -> Text {
  var frame = Frame.new((80, 22))
  draw(edit frame, played, :floor(0))
  frame.text()
}

test "a weak tip is marked even if leaves grow on it" {
  // Branch 5 is too weak at its tip, and all the others are gone.
  var woods = grow.from_seed(0)
  for id in 0..woods.branches.size {
    if id != 5 { woods.snapped.push(id) }
  }

  expect not woods.supports(Load { place: :branch(5, 10), grams: 7400 })
  expect map_of(Game.new(woods)).contains("~")
}
