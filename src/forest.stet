// The trees, the places in them where she can be, and where those places are under a weight.
import ./wood { Thickness }

// She moves sideways in paces, and along a trunk in rungs. These are their sizes in centimeters.
pub const pace = 40
pub const rung = 60

// How many centimeters above or below her feet she can pick leaves.
const stretch = 90

// In centimeters, from the forest's left edge and up from its floor.
pub data Point { x: Int, y: Int }

pub fn Point.toward(self, target: Point, part: Int, whole: Int) -> Point {
  Point { x: @x + (target.x - @x) * part / whole, y: @y + (target.y - @y) * part / whole }
}

pub table Side | sign: Int {
  left         | -1
  right        | 1
}

// A tree's `column` is in paces from the forest's left edge.
pub data Tree { column: Int, rungs: Int }

pub type Length = Size where it >= 1

pub data Branch {
  tree: Size,
  // The rung where it leaves the trunk.
  fork: Int,
  side: Side,
  paces: Length,
  // Centimeters gained in each pace, with no weight on it.
  rise: Int,
  thickness: Thickness,
}

pub type Place = floor(column: Int) | trunk(tree: Size, level: Int) | branch(id: Size, paces: Size)

// A bunch of leaves that are good to eat.
pub data Sprig { place: Place, leaves: Size }

// A weight at a place. `added_water` is the grams of rain that its next move will add to it.
pub data Load { place: Place, grams: Size, added_water: Size = 0 }

// What a branch has to bear, if that move is to end on it.
pub spec fn Load.landing_grams(self) -> Int { @grams + @added_water }

// The weight that's left at the end of that move.
pub fn Load.landed_at(self, place: Place) -> Load { Load { place, grams: @grams + @added_water } }

pub data Forest {
  // The floor runs from column 0 to this one.
  last_column: Int,
  trees: List<Tree>,
  branches: List<Branch>,
  // Every sprig, as it is on the first morning. `Game.sprigs` gives those that are there now.
  first_sprigs: List<Sprig>,
  // The tree in whose crown she roosts.
  home: Size,
  // The branches that have broken off.
  snapped: List<Size> = [],
}

pub fn Forest.roost(self) -> Place { :trunk(@home, @trees[@home].rungs) }

// She doesn't sleep out on a branch, since the joey's growth in the night might break it.
pub fn Forest.nearest_bed(self, place: Place) -> Place {
  if place is :branch(id, _) { :trunk(@branches[id].tree, @branches[id].fork) } else { place }
}

pub spec fn Forest.is_roost(self, place: Place) -> Bool {
  place is :trunk(tree, level) and tree == @home and @trees.get(tree)?.rungs == level
}

// From a branch she moves to its fork, and anywhere else she sleeps where she is.
pub spec fn Forest.is_bed_for(self, place: Place, bed: Place) -> Bool {
  :branch(id, _) = place else return bed == place
  branch = @branches.get(id) else return false
  bed is :trunk(tree, level) and tree == branch.tree and level == branch.fork
}

// The foot of a trunk is part of the floor.
pub fn Forest.trunk_place(self, tree: Size, level: Int) -> Place {
  if level == 0 { :floor(@trees[tree].column) } else { :trunk(tree, level) }
}

pub fn Forest.tree_at(self, column: Int) -> Size? {
  @trees.find_where(tree => tree.column == column)
}

pub fn Forest.branch_at(self, tree: Size, level: Int, side: Side) -> Size? {
  id = try @branches.find_where(
    branch => branch.tree == tree and branch.fork == level and branch.side == side
  )
  if @snapped.has(id) { none } else { id }
}

pub fn Forest.column(self, place: Place) -> Int {
  match place {
    :floor(column) => column
    :trunk(tree, _) => @trees[tree].column
    :branch(id, paces) => @trees[@branches[id].tree].column + @branches[id].side.sign * paces
  }
}

// How far out along a branch a column is. The answer may be behind the trunk, or beyond the tip.
pub fn Forest.paces_out(self, id: Size, column: Int) -> Int {
  (column - @trees[@branches[id].tree].column) * @branches[id].side.sign
}

pub fn Forest.resting_height(self, place: Place) -> Int {
  match place {
    :floor(_) => 0
    :trunk(_, level) => level * rung
    :branch(id, paces) => @branches[id].fork * rung + @branches[id].rise * paces
  }
}

// A load bends only the branch that it's on.
pub fn Forest.sag(self, place: Place, load: Load) -> Int {
  if place is :branch(id, paces) and load.place is :branch(loaded, load_at) and id == loaded {
    wood.sag(@branches[id].thickness, load.grams, load_at, paces)
  } else {
    0
  }
}

pub spec fn Forest.branch_height(self, id: Int, paces: Int, load: Load) -> Int {
  opaque

  branch = @branches.get(id) else return 0
  unbent = branch.fork * rung + branch.rise * paces
  if load.place is :branch(loaded, load_at) and loaded == id {
    unbent - wood.deflection(branch.thickness, load.grams, load_at, paces)
  } else {
    unbent
  }
}

pub fn Forest.position(self, place: Place, load: Load) -> Point {
  claim if place is :branch(id, paces) { result.y == @branch_height(id, paces, load) }

  Point { x: @column(place) * pace, y: @resting_height(place) - @sag(place, load) }
}

pub spec fn Forest.is_safe(self, place: Place, grams: Int) -> Bool {
  :branch(id, paces) = place else return true
  branch = @branches.get(id) else return false
  not @snapped.has(id) and wood.is_strong_enough(branch.thickness, grams, paces)
}

// The branch would bear this weight all the way out to its tip.
pub spec fn Forest.is_sound(self, id: Size, grams: Int) -> Bool {
  @branches.get(id) is some(branch) and wood.is_strong_enough(branch.thickness, grams, branch.paces)
}

pub fn Forest.supports(self, load: Load) -> Bool {
  claim result == @is_safe(load.place, load.grams)

  :branch(id, paces) = load.place else return true
  not @snapped.has(id) and wood.bears(@branches[id].thickness, load.grams, paces)
}

// Wood is weak if it wouldn't bear her after one more move.
pub fn Forest.is_weak(self, place: Place, her: Load) -> Bool { not @supports(her.landed_at(place)) }

// A sprig whose branch has snapped lies on the floor below where it grew.
pub fn Forest.sprig_position(self, sprig: Sprig, load: Load) -> Point {
  @position(if @is_gone(sprig.place) { :floor(@column(sprig.place)) } else { sprig.place }, load)
}

pub fn Forest.is_gone(self, place: Place) -> Bool { place is :branch(id, _) and @snapped.has(id) }

// The sprig needn't be on her own branch, so a strong one can lower her to a weak one's leaves.
pub fn Forest.is_in_reach(self, sprig: Sprig, load: Load) -> Bool {
  feet = @position(load.place, load)
  leaves = @sprig_position(sprig, load)
  (leaves.x - feet.x).abs() <= pace and (leaves.y - feet.y).abs() <= stretch
}

// This is only here for its claim, which covers all the heights that she stands at or lands on.
pub fn more_weight_lifts_nothing(forest: Forest, place: Place, load: Load, extra: Size) -> Bool {
  claim result

  heavier = Load { ..load, grams: load.grams + extra }
  forest.position(place, heavier).y <= forest.position(place, load).y
}
