import ./samples { across, stout, thin, two_trees }

test "a load bends its own branch, and nothing else" {
  load = Load { place: :branch(thin, 8), grams: 8000 }
  expect two_trees().position(:branch(thin, 8), load) == Point { x: 720, y: 562 }
  expect two_trees().position(:branch(stout, 8), load) == Point { x: 720, y: 400 }
  expect two_trees().position(:branch(across, 7), load) == Point { x: 880, y: 720 }
  expect two_trees().position(:trunk(0, 12), load) == Point { x: 400, y: 720 }
}

test "a branch that has snapped can't be found or stood on" {
  load = Load { place: :branch(thin, 1), grams: 8000 }
  expect two_trees().branch_at(0, 12, :right) == thin and two_trees().supports(load)
  broken = Forest { ..two_trees(), snapped: [thin] }
  expect broken.branch_at(0, 12, :right) is none and not broken.supports(load)
}

test "she reaches a pace to either side, and 90 cm up or down" {
  sideways = each(-2..=2)
  upward = each(-91, -90, 0, 90, 91)

  // The sprig is a pace out from a fork that's level with her own.
  var woods = two_trees()
  woods.trees[1].column = 16 + sideways
  woods.branches[across].rise = upward
  sprig = Sprig { place: :branch(across, 1), leaves: 1 }
  expect woods.is_in_reach(sprig, Load { place: :branch(thin, 5), grams: 0 })
    == (sideways.abs() <= 1 and upward.abs() <= 90)
}

test "only a broken branch's sprig falls, and it lies straight below where it grew" {
  woods = Forest { ..two_trees(), snapped: [thin] }
  (id, y) = each((thin, 0), (stout, 405))
  sprig = Sprig { place: :branch(id, 9), leaves: 1 }
  expect woods.sprig_position(sprig, Load { place: :floor(0), grams: 8000 }) == Point { x: 760, y }
}

test "sag can lower her to the leaves of another branch" {
  var woods = two_trees()
  woods.branches[stout].fork = 8
  sprig = Sprig { place: :branch(stout, 9), leaves: 1 }
  expect not woods.is_in_reach(sprig, Load { place: :branch(thin, 8), grams: 5000 })
  expect woods.is_in_reach(sprig, Load { place: :branch(thin, 8), grams: 8000 })
}
