// A simple player, which checks that the game is neither hopeless nor a walkover.
import ./flight { Jump }
import ./forest { Load, Place, Side }
import ./game { Action, Game, leaf_grams }
import ./grow
import ./moves { Move }
import ./rain
import ./samples { fed_until }

data Leg { from: Place, facing: Side, aim: Jump = :drop, action: Action }

// The cheapest known way to a place, and the water that she'd have there.
data Way { energy: Int, water: Size, last_leg: Leg? = none }

fn load_at(played: Game, place: Place, water: Size) -> Load {
  grams = played.load().grams - played.water + water
  Load { place, grams, added_water: rain.added_water(played.joey.day, water) }
}

fn legs_from(played: Game, load: Load, jumps: [Jump]) -> List<(Leg, Move?)> {
  from = load.place
  var legs: List<(Leg, Move?)> = [
    (Leg { from, facing: :right, action: :climb }, moves.climb(played.woods, from)),
    (Leg { from, facing: :right, action: :descend }, moves.descend(played.woods, from)),
  ]
  for facing in Side.all {
    legs.push((Leg { from, facing, action: :walk(facing) }, moves.step(played.woods, load, facing)))
    for aim in jumps {
      legs.push(
        (Leg { from, facing, aim, action: :jump }, moves.jump(played.woods, load, aim, facing))
      )
    }
  }

  legs
}

// The cheapest route that breaks nothing to a place that's wanted, if she has the energy for one.
fn find_route(played: Game, jumps: [Jump], is_wanted: fn(Load) -> Bool) -> List<Leg>? {
  var ways = Map.of_pairs([(played.place, Way { energy: 0, water: played.water })])
  var open: List<Place> = [played.place]
  loop {
    place = open.swap_remove(try open.find_min_by(candidate => ways[candidate].energy))
    load = load_at(played, place, ways[place].water)
    if is_wanted(load) { return route_to(ways, place) }
    for (leg, possible) in legs_from(played, load, jumps) {
      planned = possible else continue
      energy = ways[place].energy + planned.energy
      if planned.breaks_a_branch() or energy > played.energy { continue }
      if ways.get(planned.flight.landing) is some(known) and known.energy <= energy { continue }
      ways[planned.flight.landing] = Way {
        energy,
        water: ways[place].water + load.added_water,
        last_leg: leg,
      }

      open.push_unique(planned.flight.landing)
    }
  }
}

fn route_to(ways: Map<Place, Way>, place: Place) -> List<Leg> {
  leg = ways[place].last_leg else return []
  route_to(ways, leg.from) + [leg]
}

fn follow(edit played: Game, route: [Leg], edit actions: List<Action>) {
  for leg in route {
    if played.facing != leg.facing { perform(edit played, :walk(leg.facing), edit actions) }
    perform(edit played, :aim(leg.aim), edit actions)
    perform(edit played, leg.action, edit actions)
  }
}

fn perform(edit played: Game, action: Action, edit actions: List<Action>) {
  played.act(action)
  actions.push(action)
}

fn can_pick_at(played: Game, load: Load) -> Bool {
  sprig =
    played.sprigs().first_where(sprig => played.woods.is_in_reach(sprig, load)) else return false
  played.woods.supports(Load { ..load, grams: load.grams + sprig.leaves * leaf_grams })
}

// Picks the nearest sprig until there's enough for supper, and goes home if it can. For that it
// eats any leaves that wouldn't save a heart. Returns what it did before it slept.
fn play_day(edit played: Game, jumps: [Jump]) -> List<Action> {
  var actions = List<Action>()
  while played.pouch.carried < played.joey.appetite() {
    route = find_route(played, jumps, load => can_pick_at(played, load)) else break
    follow(edit played, route, edit actions)
    perform(edit played, :pick, edit actions)
  }

  loop {
    if find_route(played, jumps, load => load.place == played.woods.roost()) is some(route) {
      follow(edit played, route, edit actions)
      break
    }

    if played.pouch.carried == played.joey.appetite() { break }
    perform(edit played, :eat, edit actions) catch _ { break }
  }

  played.act(:sleep)
  actions
}

fn raises_the_joey(seed: Int, jumps: [Jump]) -> Bool {
  var played = Game.new(grow.from_seed(seed))
  while played.joey.ending() is none { _ = play_day(edit played, jumps) }
  played.joey.ending() == :grown
}

const seeds = [1, 2, 3, 4, 5, 6, 7, 8]

test "a player who finds the cheap jumps raises the joey" {
  set_time_limit(120s)
  for seed in seeds { expect raises_the_joey(seed, Jump.all) }
}

test "a player who only climbs and drops seldom does" {
  set_time_limit(120s)
  expect seeds.count(seed => raises_the_joey(seed, [:drop])) <= 2
}

// The route's sprigs are all there on the ninth day, so only the joey's weight can spoil it.
fn old_route_still_works(seed: Int) -> Bool {
  var played = Game.new(grow.from_seed(seed))
  route = play_day(edit played, Jump.all)
  played = fed_until(9, grow.from_seed(seed))
  expect played.place == played.woods.roost()
  for action in route {
    played.act(action) catch _ { return false }
    if played.warning is not none { return false }
  }

  true
}

test "in most forests, the first day's route no longer works on the ninth" {
  set_time_limit(120s)
  expect seeds.count(seed => old_route_still_works(seed)) < 4
}
