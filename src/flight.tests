import ./forest { Branch }
import ./grow
import ./samples { across, stout, thin, two_trees }

fn landing(place: Place, grams: Size, kind: Jump) -> Place {
  jump(two_trees(), Load { place, grams }, kind, :right).landing
}

test "one more step outward brings the next tree within a leap" {
  expect landing(:branch(thin, 4), 8000, :leap) == :floor(27)
  expect landing(:branch(thin, 5), 8000, :leap) == :branch(across, 7)
}

test "a branch that's too weak gives way, and she falls on past it" {
  flown = jump(two_trees(), Load { place: :branch(thin, 5), grams: 9000 }, :leap, :right)
  expect flown.snapped == [across] and flown.landing == :floor(28)
}

test "a branch holds at its limit and breaks at a gram more, however far she fell" {
  var woods = two_trees()
  woods.branches[thin] = Branch { ..woods.branches[thin], fork: each(9, 21, 1000), thickness: 90 }
  (grams, caught) = each((30_720, Place.branch(stout, 5)), (30_721, :floor(15)))
  flown = jump(woods, Load { place: :branch(thin, 5), grams }, :drop, :right)
  expect flown.landing == caught and flown.snapped.has(stout) == (caught is :floor(_))
}

// The branches that she can land on with one jump.
fn branches_in_reach(woods: Forest, load: Load) -> Set<Size> {
  var reached = Set<Size>()
  for kind in Jump.all {
    for facing in Side.all {
      flown = jump(woods, load, kind, facing)
      if flown.landing is :branch(id, _) { reached.add(id) }
    }
  }

  reached
}

test "sag alone closes some gaps and opens others" {
  woods = grow.from_seed(each(1..6))
  var closed = 0, opened = 0
  for id, branch in woods.branches {
    // Nothing else can break, so that any difference comes from this branch's sag.
    var strong = copy woods
    for edit other in strong.branches { other.thickness = 90 }
    strong.branches[id] = branch
    for paces in 1..=branch.paces {
      heavy = Load { place: :branch(id, paces), grams: 10_000 }
      if not strong.supports(heavy) { break }
      when_light = branches_in_reach(strong, Load { ..heavy, grams: 7500 })
      when_heavy = branches_in_reach(strong, heavy)
      closed += when_light.count(other => other != id and not when_heavy.has(other))
      opened += when_heavy.count(other => other != id and not when_light.has(other))
    }
  }

  expect closed > 0 and opened > 0
}

test "each jump has its own height and length, the same in either direction" {
  (kind, height, paces) =
    each((Jump.hop, 66, 3), (:dive, 21, 4), (:leap, 136, 7), (:vault, 231, 5), (:spring, 300, 0))
  facing = each(Side.all)
  flown = jump(two_trees(), Load { place: :floor(20), grams: 8000 }, kind, facing)
  expect flown.arc.map(point => point.y).max() == height
  expect flown.landing == :floor(20 + paces * facing.sign)
}

test "a jump starts from her feet and a fall from the next pace, on the branch as it has sagged" {
  load = Load { place: :branch(thin, 8), grams: 8000 }
  expect jump(two_trees(), load, :leap, :right).arc[0] == Point { x: 720, y: 562 }
  expect fall(two_trees(), load, thin, 9).arc[..3].map(point => (point.x, point.y))
    == [(760, 533), (760, 533), (760, 532)]
}

test "a drop lands on whatever is next below" {
  expect landing(:branch(thin, 5), 8000, :drop) == :branch(stout, 5)
  expect landing(:branch(stout, 5), 8000, :drop) == :floor(15)
  expect landing(:trunk(0, 12), 8000, :drop) == :floor(10)
}

test "a spring comes back to where it began, or passes up through a branch and lands on it" {
  expect landing(:branch(thin, 8), 8000, :spring) == :branch(thin, 8)
  var woods = two_trees()
  woods.branches[stout].fork = 8
  expect jump(woods, Load { place: :branch(stout, 2), grams: 8000 }, :spring, :right).landing
    == :branch(thin, 2)
}

test "she grabs a trunk at the rung below her" {
  // These leaps meet it at 45, 91 and 126 cm, and the rungs are 60 cm apart.
  expect landing(:floor(9), 8000, :leap) == :floor(10)
  expect landing(:floor(8), 8000, :leap) == :trunk(0, 1)
  expect landing(:floor(7), 8000, :leap) == :trunk(0, 2)
}

test "she clears a trunk only if she's a whole rung above its top" {
  var woods = two_trees()
  woods.trees[0].rungs = 1
  expect jump(woods, Load { place: :floor(8), grams: 8000 }, :leap, :right).landing == :trunk(0, 1)
  expect jump(woods, Load { place: :floor(7), grams: 8000 }, :leap, :right).landing == :floor(14)
}

test "from any rung, a spring comes back to it, and a drop ends on the floor" (
  seed: Int,
  facing: Side,
) {
  woods = grow.from_seed(seed)
  for id, tree in woods.trees {
    foot = Place.floor(tree.column)
    for level in 0..=tree.rungs {
      load = Load { place: woods.trunk_place(id, level), grams: 8000 }
      expect jump(woods, load, :spring, facing).landing == load.place
      expect jump(woods, load, :drop, facing).landing == foot
    }
  }
}

test "any jump from a branch ends as she meets a trunk, on the nearest rung below her" (
  seed: Int,
  facing: Side,
) {
  woods = grow.from_seed(seed)
  for id, branch in woods.branches {
    // These are the branches from which she can clear a treetop.
    tree = woods.trees[branch.tree]
    if branch.fork < tree.rungs - 2 { continue }
    for paces in 1..=branch.paces {
      for kind in Jump.all {
        flown = jump(woods, Load { place: :branch(id, paces), grams: 7400 }, kind, facing)
        expect flown.arc.all(feet => rung_at(woods, feet) is none)
        last = flown.arc[flown.arc.size - 1]
        next = Point {
          x: last.x + kind.forward * facing.sign,
          y: last.y + kind.upward - (flown.arc.size - 1),
        }

        if rung_at(woods, next) is some(place) { expect flown.landing == place }
        if flown.landing is :trunk(_, _) { expect rung_at(woods, next) == flown.landing }
      }
    }
  }
}

// The rung that's less than a whole rung below this point.
fn rung_at(woods: Forest, point: Point) -> Place? {
  tree = try woods.tree_at((point.x + pace / 2) / pace)
  level = point.y / rung
  if 1 <= level <= woods.trees[tree].rungs { :trunk(tree, level) } else { none }
}

test "of two branches that she crosses in one tick, she meets the higher first" {
  (upper, lower) = each((thin, stout), (stout, thin))
  var woods = two_trees()
  woods.branches[upper] = Branch { ..woods.branches[upper], fork: 6, rise: 1, thickness: 60 }
  woods.branches[lower] = Branch { ..woods.branches[lower], fork: 6, rise: 0, thickness: 80 }

  // They're 5 cm apart, and she passes both in her first tick.
  (grams, caught) = each((8000, upper), (20_000, lower))
  load = Load { place: :floor(0), grams }
  flown = fly(woods, load, Point { x: 600, y: 370 }, Point { x: 0, y: -20 }, [])
  expect flown.landing == :branch(caught, 5) and flown.snapped.has(upper) == (caught == lower)
}

test "the forest's edge stops a jump" { expect landing(:floor(39), 8000, :leap) == :floor(40) }

test "no jump is fast enough to skip a column" { expect Jump.all.all(kind => kind.forward < pace) }

test "a jump lands on a real place, within a tick of its arc's end" (
  seed: Int,
  choice: u8,
  kind: Jump,
  facing: Side,
) {
  woods = grow.from_seed(seed)
  id = choice % woods.branches.size
  for paces in 1..=woods.branches[id].paces {
    load = Load { place: :branch(id, paces), grams: 9000 }
    if not woods.supports(load) { break }
    flown = jump(woods, load, kind, facing)
    last = flown.arc[flown.arc.size - 1]
    spot = woods.position(flown.landing, load)
    last_speed = (kind.upward - flown.arc.size).abs()
    expect (last.x - spot.x).abs() <= pace and (last.y - spot.y).abs() <= rung + last_speed
    expect match flown.landing {
      :floor(column) => 0 <= column <= woods.last_column
      :trunk(tree, level) => 1 <= level <= woods.trees[tree].rungs
      :branch(caught, at) => 1 <= at <= woods.branches[caught].paces
    }
  }
}
