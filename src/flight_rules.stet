// What should catch her in flight. Only claims use this, and it shares no code with flight.stet.
import ./forest { Forest, Load, Place, Point, pace, rung }
import ./wood

// Where her feet are at the start of one tick, and at its end.
pub spec data Tick { from_x: Int, from_y: Int, to_x: Int, to_y: Int }

pub spec fn between(from: Point, to: Point) -> Tick {
  Tick { from_x: from.x, from_y: from.y, to_x: to.x, to_y: to.y }
}

spec fn column_at(x: Int) -> Int { (x + pace / 2) / pace }

spec fn paces_at(woods: Forest, id: Int, x: Int) -> Int {
  branch = woods.branches.get(id) else return 0
  tree = woods.trees.get(branch.tree) else return 0
  if branch.side == :right { column_at(x) - tree.column } else { tree.column - column_at(x) }
}

pub spec fn height_at(woods: Forest, load: Load, id: Int, x: Int) -> Int {
  opaque

  woods.branch_height(id, paces_at(woods, id, x), load)
}

// She goes from on or above a standing branch to below it, somewhere between its fork and its tip.
pub spec fn comes_down_on(woods: Forest, load: Load, tick: Tick, id: Size) -> Bool {
  opaque

  branch = woods.branches.get(id) else return false
  not woods.snapped.has(id)
    and 1 <= paces_at(woods, id, tick.to_x) <= branch.paces
    and tick.from_y >= height_at(woods, load, id, tick.from_x)
    and tick.to_y < height_at(woods, load, id, tick.to_x)
}

// The tree whose column she enters, unless she's a rung or more above its top.
pub spec fn trunk_met(woods: Forest, tick: Tick) -> Int? {
  opaque

  if column_at(tick.from_x) == column_at(tick.to_x) { return none }
  tree = try woods.trees.find_where(tree => tree.column == column_at(tick.to_x))
  if tick.to_y < (woods.trees[tree].rungs + 1) * rung { tree } else { none }
}

// The highest rung of that tree that isn't above her. Below the first, it's the floor.
pub spec fn is_rung_below(woods: Forest, tick: Tick, place: Place) -> Bool {
  opaque

  met = trunk_met(woods, tick) else return false
  match place {
    :trunk(tree, level) => tree == met and level >= 1 and 0 <= tick.to_y - level * rung < rung
    :floor(column) => column == column_at(tick.to_x) and tick.to_y < rung
    :branch(_, _) => false
  }
}

// The rung that catches her from above. It's the top one, unless she took off from this trunk.
spec fn catching_rung(woods: Forest, load: Load, tree: Int) -> Int {
  if load.place is :trunk(own, level) and own == tree { return level }
  woods.trees.get(tree)?.rungs else 0
}

// The tree in whose column she comes down to less than a whole rung above that one.
pub spec fn trunk_under(woods: Forest, load: Load, tick: Tick) -> Int? {
  opaque

  tree = try woods.trees.find_where(tree => tree.column == column_at(tick.to_x))
  reach = (catching_rung(woods, load, tree) + 1) * rung
  if tick.to_y < reach <= tick.from_y { tree } else { none }
}

pub spec fn is_catching_rung(woods: Forest, load: Load, tick: Tick, place: Place) -> Bool {
  place is :trunk(tree, level)
    and trunk_under(woods, load, tick) == tree
    and level == catching_rung(woods, load, tree)
}

// The only trunk that she's ever inside is one that she took off from, or from the foot of.
pub spec fn keeps_out_of_trunks(woods: Forest, load: Load, start: Point, feet: Point) -> Bool {
  tree = woods.trees.find_where(tree => tree.column == column_at(feet.x)) else return true
  feet.y >= (woods.trees[tree].rungs + 1) * rung
    or column_at(feet.x) == column_at(start.x)
    or (load.place is :trunk(own, _) and own == tree)
}

// Her path, if nothing were to catch her.
pub spec data Course { start: Point, speed: Point, last_x: Int }

pub spec fn Course.tick(self, number: Int) -> Tick {
  from_x = if number <= 0 { @start.x } else { @tick(number - 1).to_x }
  from_y = if number <= 0 { @start.y } else { @tick(number - 1).to_y }
  to_x = max(0, min(from_x + @speed.x, @last_x))
  Tick { from_x, from_y, to_x, to_y: from_y + @speed.y - number }
}

// Every branch that she comes down on in this tick has given way.
spec fn passes_branches(woods: Forest, load: Load, tick: Tick, snapped: [Size]) -> Bool {
  every id in 0..woods.branches.size {
    if comes_down_on(woods, load, tick, id) { snapped.has(id) }
  }
}

pub spec fn flies_on(woods: Forest, load: Load, tick: Tick, snapped: [Size]) -> Bool {
  passes_branches(woods, load, tick, snapped)
    and tick.to_y > 0
    and trunk_met(woods, tick) is none
    and trunk_under(woods, load, tick) is none
}

// The highest branch that holds catches her, or else the floor, or else a trunk from the side or
// from above.
pub spec fn is_caught(
  woods: Forest,
  load: Load,
  tick: Tick,
  snapped: [Size],
  landing: Place,
) -> Bool {
  if landing is :branch(id, paces) {
    return is_next_met(woods, load, tick, snapped, id) and paces == paces_at(woods, id, tick.to_x)
  }

  passes_branches(woods, load, tick, snapped)
    and if tick.to_y <= 0 {
      landing is :floor(column) and column == column_at(tick.to_x)
    } else if trunk_met(woods, tick) is not none {
      is_rung_below(woods, tick, landing)
    } else {
      is_catching_rung(woods, load, tick, landing)
    }
}

// She comes down on this branch, and any higher one that she crosses in the tick has given way.
pub spec fn is_next_met(woods: Forest, load: Load, tick: Tick, snapped: [Size], id: Size) -> Bool {
  comes_down_on(woods, load, tick, id) and every other in 0..woods.branches.size {
    if comes_down_on(woods, load, tick, other) and not snapped.has(other) {
      height_at(woods, load, other, tick.to_x) <= height_at(woods, load, id, tick.to_x)
    }
  }
}

// She meets this branch in the tick, at a spot that's too weak for what she'd weigh on landing.
pub spec fn gives_way(woods: Forest, load: Load, tick: Tick, snapped: [Size], id: Size) -> Bool {
  branch = woods.branches.get(id) else return false
  is_next_met(woods, load, tick, snapped, id)
    and not wood.is_strong_enough(
      branch.thickness,
      load.grams + load.added_water,
      paces_at(woods, id, tick.to_x),
    )
}
