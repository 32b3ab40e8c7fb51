import ./forest
import ./grow
import ./samples { across, stout, thin, two_trees }

fn step_to(place: Place, side: Side) -> Place? {
  step(two_trees(), Load { place, grams: 8000 }, side)?.flight.landing
}

test "she steps between a trunk and its branch, but not off into the air" {
  expect step_to(:trunk(0, 12), :right) == :branch(thin, 1)
  expect step_to(:branch(thin, 1), :left) == :trunk(0, 12)
  expect step_to(:trunk(0, 12), :left) is none and step_to(:trunk(0, 11), :right) is none
  expect step_to(:branch(stout, 10), :right) is none
}

test "she walks the floor as far as its edges" {
  expect step_to(:floor(1), :left) == :floor(0) and step_to(:floor(39), :right) == :floor(40)
  expect step_to(:floor(0), :left) is none and step_to(:floor(40), :right) is none
}

test "a step too far is planned as a fall" {
  planned = step(two_trees(), Load { place: :branch(thin, 8), grams: 8000 }, :right)
  expect planned is some(fall)
    and fall.flight.snapped == [thin]
    and fall.flight.landing == :branch(stout, 9)
}

test "the next pace has to bear what she gains in stepping there" {
  // The thin branch bears just 8,100 g at its eighth pace.
  (grams, snapped) = each((8060, List<Size>()), (8061, [thin]))
  planned = step(two_trees(), Load { place: :branch(thin, 7), grams, added_water: 40 }, :right)
  expect planned?.flight.snapped == snapped
}

test "a branch only catches her if it bears what she gains in the jump" {
  // The branch across the gap bears just 8,361 g at its tip.
  (grams, holds) = each((8321, true), (8322, false))
  flown = jump(
    two_trees(),
    Load { place: :branch(thin, 5), grams, added_water: 40 },
    :leap,
    :right,
  ).flight
  expect (flown.landing == :branch(across, 7)) == holds and flown.snapped.has(across) != holds
}

test "what she gains in a jump doesn't lower its start, or bend its arc" {
  load = Load { place: :branch(thin, 5), grams: 7400 }
  kind = each(Jump.all)
  expect jump(two_trees(), Load { ..load, added_water: 400 }, kind, :right)
    == jump(two_trees(), load, kind, :right)
}

test "a step and its fall gain weight only once" {
  // At its ninth pace, a 63 mm branch bears just 8,334 g.
  (grams, snapped) = each((8294, List.filled(1, thin)), (8295, [thin, stout]))
  var woods = two_trees()
  woods.branches[thin].thickness = 62
  woods.branches[stout].thickness = 63
  planned = step(woods, Load { place: :branch(thin, 8), grams, added_water: 40 }, :right)
  expect planned?.flight.snapped == snapped
}

test "when a step breaks her branch, a sound one just below catches her" {
  // On the first day, branch 34 passes 44 cm below her feet, and bears her there.
  woods = grow.from_seed(6)
  planned = step(woods, Load { place: :branch(33, 9), grams: 7400 }, :left)
  expect planned is some(fall) and fall.flight.snapped == [33]
  expect planned?.flight.landing is some(:branch(34, _))
}

// The height of the highest thing that would bear her, at this point or straight below it.
fn height_of_footing(woods: Forest, load: Load, point: Point) -> Int {
  var highest = 0
  for id, branch in woods.branches {
    paces = woods.paces_out(id, point.x / forest.pace)
    if not 1 <= paces <= branch.paces { continue }
    place = Place.branch(id, paces)
    height = woods.position(place, load).y
    if height <= point.y and woods.supports(Load { ..load, place }) {
      highest = max(highest, height)
    }
  }

  highest
}

test "no drop or fall takes her past a branch that would bear her" (seed: Int, extra_grams: u16) {
  // The forks are moved closer together, so that near misses are common.
  var woods = grow.from_seed(seed)
  for edit branch in woods.branches { branch.fork = 6 + branch.fork / 3 }
  for id, branch in woods.branches {
    for paces in 1..=branch.paces {
      load = Load { place: :branch(id, paces), grams: 7400 + extra_grams % 4000 }
      if not woods.supports(load) { break }
      feet = woods.position(load.place, load)
      dropped = jump(woods, load, :drop, :right).flight.landing
      expect woods.position(dropped, load).y
        == height_of_footing(woods, load, Point { ..feet, y: feet.y - 1 })
      if step(woods, load, branch.side) is some(fall) and fall.breaks_a_branch() {
        spot = woods.position(:branch(id, paces + 1), load)
        expect woods.position(fall.flight.landing, load).y == height_of_footing(woods, load, spot)
      }
    }
  }
}

test "she climbs a trunk between its foot and its top" {
  expect climb(two_trees(), :floor(10))
    == Move { flight: Flight { landing: :trunk(0, 1) }, energy: 4 }
  expect descend(two_trees(), :trunk(0, 1))
    == Move { flight: Flight { landing: :floor(10) }, energy: 1 }
  expect climb(two_trees(), each(:floor(11), :trunk(0, 12), :branch(thin, 1))) is none
  expect descend(two_trees(), each(:floor(10), :branch(thin, 1))) is none
}

test "she steps along any branch a pace at a time, from its fork to its tip and back" (seed: Int) {
  woods = grow.from_seed(seed)
  for id, branch in woods.branches {
    inward = if branch.side == :left { Side.right } else { :left }
    var inner = Load { place: :trunk(branch.tree, branch.fork), grams: 1 }
    for paces in 1..=branch.paces {
      outer = Load { ..inner, place: :branch(id, paces) }
      expect step(woods, inner, branch.side)?.flight == Flight { landing: outer.place }
      expect step(woods, outer, inward)?.flight == Flight { landing: inner.place }
      inner = outer
    }

    expect step(woods, inner, branch.side) is none
  }
}

test "she climbs any trunk a rung at a time, from its foot to its top and back" (seed: Int) {
  woods = grow.from_seed(seed)
  for id, tree in woods.trees {
    var lower = Place.floor(tree.column)
    for level in 1..=tree.rungs {
      upper = Place.trunk(id, level)
      expect climb(woods, lower)?.flight == Flight { landing: upper }
      expect descend(woods, upper)?.flight == Flight { landing: lower }
      lower = upper
    }

    expect climb(woods, lower) is none
  }
}

test "drops are free, and from any branch they end on the floor" (seed: Int, choice: u8) {
  woods = grow.from_seed(seed)
  id = choice % woods.branches.size
  for paces in 1..=woods.branches[id].paces {
    var load = Load { place: :branch(id, paces), grams: 8000 }
    if not woods.supports(load) { break }
    while load.place is not :floor(_) {
      dropped = jump(woods, load, :drop, :right)
      landed = Load { ..load, place: dropped.flight.landing }
      expect dropped.energy == 0
      expect woods.position(landed.place, landed).y < woods.position(load.place, load).y
      load = landed
    }
  }
}
