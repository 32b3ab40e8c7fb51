// Plans a move from one place to another. Nothing here changes the game, so a plan is also a
// preview.
import ./flight { Flight, Jump }
import ./forest { Forest, Load, Place, Point, Side }

pub const step_energy = 1
pub const climb_energy = 4

// A step or a climb is a flight with no arc.
pub data Move { flight: Flight, energy: Size }

pub fn Move.breaks_a_branch(self) -> Bool { not @flight.snapped.is_empty() }

// She ends up on something that bears her, and no sound wood breaks on the way.
pub spec fn Move.is_fair(self, woods: Forest, grams: Int) -> Bool {
  flight.lands_safely(woods, @flight, grams)
    and flight.spares_sound_wood(woods, @flight.snapped, grams)
}

// Returns none if there's nothing to step onto.
pub fn step(woods: Forest, load: Load, side: Side) -> Move? {
  // She never weighs less than her own 7 kg, and no move adds more than 40 g of rain.
  spec least_grams = 7000
  spec most_added_water = 40

  claim if result is some(planned) {
    flight.lands_safely(woods, planned.flight, load.landing_grams())
  }

  claim if result is some(planned) and not woods.is_gone(load.place) {
    flight.spares_sound_wood(woods, planned.flight.snapped, load.landing_grams())
  }

  claim if result is some(planned) { planned.energy == 1 }

  // A step breaks her branch just if the next pace wouldn't bear her once she's there.
  claim (result is none) == (place_beside(woods, load.place, side) is none)
  claim if result is some(planned) and place_beside(woods, load.place, side) is some(place) {
    if woods.is_safe(place, load.landing_grams()) {
      planned.flight.landing == place and not planned.breaks_a_branch()
    } else {
      place is :branch(id, _) and planned.flight.snapped.has(id)
    }
  }

  // She then falls from the spot that she stepped on, where the player saw it.
  claim if result is some(planned)
      and planned.breaks_a_branch()
      and place_beside(woods, load.place, side) is some(place)
      and place is :branch(id, _) {
    flight.obeys_rules(
      woods,
      load,
      woods.position(place, load),
      Point { x: 0, y: 0 },
      planned.flight,
      [id],
    )
  }

  // A pace toward the trunk takes more strain off her branch than a move's water puts on.
  claim if load.place is :branch(id, _)
      and woods.is_safe(load.place, load.grams)
      and side != woods.branches[id].side
      and load.grams >= least_grams
      and load.added_water <= most_added_water {
    not (result is some(planned) and planned.breaks_a_branch())
  }

  next = load.landed_at(try place_beside(woods, load.place, side))
  if next.place is :branch(id, paces) and not woods.supports(next) {
    return Move { flight: flight.fall(woods, load, id, paces), energy: step_energy }
  }

  Move { flight: Flight { landing: next.place }, energy: step_energy }
}

fn place_beside(woods: Forest, place: Place, side: Side) -> Place? {
  match place {
    :floor(column) if 0 <= column + side.sign <= woods.last_column => :floor(column + side.sign)
    :floor(_) => none
    :trunk(tree, level) => :branch(try woods.branch_at(tree, level, side), 1)
    :branch(id, paces) => {
      branch = woods.branches[id]
      next = if side == branch.side { paces + 1 } else { paces - 1 }
      if next > branch.paces { return none }
      if next == 0 { :trunk(branch.tree, branch.fork) } else { :branch(id, next) }
    }
  }
}

// Returns none if there's no trunk above her.
pub fn climb(woods: Forest, place: Place) -> Move? {
  claim if result is some(planned) { planned.energy == 4 }

  (tree, level) = match place {
    :floor(column) => (try woods.tree_at(column), 0)
    :trunk(tree, level) => (tree, level)
    :branch(_, _) => return none
  }

  if level == woods.trees[tree].rungs { return none }
  Move { flight: Flight { landing: :trunk(tree, level + 1) }, energy: climb_energy }
}

// Returns none unless she's on a trunk.
pub fn descend(woods: Forest, place: Place) -> Move? {
  claim if result is some(planned) { planned.energy == 1 }

  :trunk(tree, level) = place else return none
  Move { flight: Flight { landing: woods.trunk_place(tree, level - 1) }, energy: step_energy }
}

pub fn jump(woods: Forest, load: Load, kind: Jump, facing: Side) -> Move {
  claim result.energy == match kind {
    :drop => 0
    :hop => 3
    :dive => 4
    :leap => 6
    :vault => 9
    :spring => 11
  }

  Move { flight: flight.jump(woods, load, kind, facing), energy: kind.energy }
}
