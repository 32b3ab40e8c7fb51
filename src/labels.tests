import ./samples { stout, thin, two_trees }

test "hanging sprigs come before fallen ones, and buds last, whatever the forest's order" {
  var woods = two_trees()
  woods.snapped = [thin]
  woods.first_sprigs = [
    Sprig { place: woods.roost(), leaves: 1 },
    Sprig { place: :branch(thin, 4), leaves: 2 },
    Sprig { place: :branch(stout, 4), leaves: 3 },
  ]
  var played = Game.new(woods)
  played.act(:pick)
  expect in_order(played).map(label => label.text) == ["3", "2", "."]
}
