// Jumps and falls: the arc that she follows, and what catches her.
import ./flight_rules {
  Course, between, comes_down_on, flies_on, gives_way, height_at, is_catching_rung, is_caught,
  is_next_met, is_rung_below, keeps_out_of_trunks, trunk_met, trunk_under,
}
import ./forest { Forest, Load, Place, Point, Side, pace, rung }

// From the lowest aim to the steepest. Speeds are in centimeters per tick.
pub table Jump | forward: Int | upward: Int | energy: Size {
  drop         | 0            | 0           | 0
  hop          | 5            | 11          | 3
  dive         | 13           | 6           | 4
  leap         | 9            | 16          | 6
  vault        | 5            | 21          | 9
  spring       | 0            | 24          | 11
}

// What each tick takes off her upward speed.
const gravity = 1

pub data Flight {
  // Where her feet are at each tick, until she touches down.
  arc: List<Point> = [],
  // The branches that give way under her.
  snapped: List<Size> = [],
  // The tick at which each of those breaks.
  crack_ticks: List<Size> = [],
  landing: Place,
}

// She ends up on something that bears her, and that didn't break on the way.
pub spec fn lands_safely(woods: Forest, flight: Flight, grams: Int) -> Bool {
  woods.is_safe(flight.landing, grams)
    and not (flight.landing is :branch(id, _) and flight.snapped.has(id))
}

// She follows her course until the first tick in which something catches her.
spec fn follows(woods: Forest, load: Load, course: Course, flight: Flight) -> Bool {
  last = flight.arc.size - 1
  last >= 0
    and (every n, point in flight.arc {
      point.x == course.tick(n).from_x and point.y == course.tick(n).from_y
    })
    and (every n in 0..last { flies_on(woods, load, course.tick(n), flight.snapped) })
    and is_caught(woods, load, course.tick(last), flight.snapped, flight.landing)
}

// Only her weight breaks a branch in flight, however far she fell.
spec fn breaks_by_weight(
  woods: Forest,
  load: Load,
  course: Course,
  flight: Flight,
  already_snapped: [Size],
) -> Bool {
  every id in flight.snapped {
    already_snapped.has(id)
      or any n in 0..flight.arc.size { gives_way(woods, load, course.tick(n), flight.snapped, id) }
  }
}

pub spec fn obeys_rules(
  woods: Forest,
  load: Load,
  start: Point,
  speed: Point,
  flight: Flight,
  already_snapped: [Size],
) -> Bool {
  course = Course { start, speed, last_x: woods.last_column * pace }
  follows(woods, load, course, flight)
    and breaks_by_weight(woods, load, course, flight, already_snapped)
}

// Nothing breaks that would have borne her at its very tip.
pub spec fn spares_sound_wood(woods: Forest, snapped: [Size], grams: Int) -> Bool {
  every id in snapped { not woods.is_sound(id, grams) }
}

spec fn has_no_repeats(ids: [Size]) -> Bool {
  every id in ids { ids.count_of(id) == 1 }
}

pub fn jump(woods: Forest, load: Load, kind: Jump, facing: Side) -> Flight {
  spec feet = woods.position(load.place, load)
  claim terminates
  claim lands_safely(woods, result, load.landing_grams())
  claim spares_sound_wood(woods, result.snapped, load.landing_grams())
  claim obeys_rules(
    woods,
    load,
    Point { ..feet, y: if kind == :drop { feet.y - 1 } else { feet.y } },
    Point { x: kind.forward * facing.sign, y: kind.upward },
    result,
    [],
  )
  claim has_no_repeats(result.snapped)
  claim every point in result.arc { keeps_out_of_trunks(woods, load, feet, point) }

  var start = woods.position(load.place, load)

  // To drop, she lets go from underneath, so that her own branch doesn't catch her.
  if kind == :drop { start.y -= 1 }
  fly(woods, load, start, Point { x: kind.forward * facing.sign, y: kind.upward }, [])
}

// The fall after she steps to `paces` on branch `id`, which breaks before it can sag any farther.
pub fn fall(woods: Forest, load: Load, id: Size, paces: Size) -> Flight {
  spec spot = woods.position(:branch(id, paces), load)
  claim terminates
  claim lands_safely(woods, result, load.landing_grams())
  claim obeys_rules(woods, load, spot, Point { x: 0, y: 0 }, result, [id])
  claim result.snapped.has(id) and has_no_repeats(result.snapped)
  claim if not woods.is_sound(id, load.landing_grams()) {
    spares_sound_wood(woods, result.snapped, load.landing_grams())
  }

  fly(woods, load, woods.position(:branch(id, paces), load), Point { x: 0, y: 0 }, [id])
}

// Branches catch her where they were when she took off, which is where the player saw them. But
// one only holds if it bears what she'll weigh once the move has ended.
fn fly(woods: Forest, load: Load, start: Point, speed: Point, already_snapped: [Size]) -> Flight {
  spec course = Course { start, speed, last_x: woods.last_column * pace }
  claim terminates
  claim lands_safely(woods, result, load.landing_grams())
  claim follows(woods, load, course, result)
  claim breaks_by_weight(woods, load, course, result, already_snapped)
  claim every point in result.arc { keeps_out_of_trunks(woods, load, start, point) }
  claim every id in result.snapped {
    already_snapped.has(id) or not woods.is_sound(id, load.landing_grams())
  }

  claim every id in already_snapped { result.snapped.has(id) }

  // The warning counts these, so none may be listed twice.
  claim if has_no_repeats(already_snapped) { has_no_repeats(result.snapped) }

  var arc = List<Point>(), snapped = copy already_snapped
  var crack_ticks: List<Size> = List.filled(already_snapped.size, 0)
  var from = start, upward = speed.y
  loop {
    // She stops rising, and then nears the floor.
    decreases (max(upward + 1, 0), max(from.y, 0))

    spec tick = course.tick(arc.size)
    arc.push(from)

    // The thicket at each edge of the forest stops her, and she slides down it.
    to = Point { x: (from.x + speed.x).clamp(0, woods.last_column * pace), y: from.y + upward }
    column = nearest_column(to)
    prove tick == between(from, to)
    crossed = branches_crossed(woods, load, from, to)
    for at, id in crossed {
      invariant every higher in crossed[..at] { snapped.has(higher) }
      invariant every broken in snapped {
        already_snapped.has(broken)
          or any n in 0..arc.size { gives_way(woods, load, course.tick(n), snapped, broken) }
      }

      // They're in order of height, so every higher one has already given way.
      prove is_next_met(woods, load, tick, snapped, id)
      if snapped.has(id) { continue }
      place = Place.branch(id, woods.paces_out(id, column))
      if woods.supports(load.landed_at(place)) {
        return Flight { arc, snapped, crack_ticks, landing: place }
      }

      snapped.push(id)
      crack_ticks.push(arc.size)
      prove gives_way(woods, load, course.tick(arc.size - 1), snapped, id)
    }

    if to.y <= 0 {
      return Flight { arc, snapped, crack_ticks, landing: :floor(column) }
    }

    if (trunk_reached(woods, from, to) else rung_reached(woods, load, from, to)) is some(landing) {
      return Flight { arc, snapped, crack_ticks, landing }
    }

    from = to
    upward -= gravity
  }
}

fn nearest_column(point: Point) -> Int { (point.x + pace / 2) / pace }

// The branches that she comes down on in one tick, highest first. She passes those that she meets
// from below.
fn branches_crossed(woods: Forest, load: Load, from: Point, to: Point) -> List<Size> {
  spec tick = between(from, to)
  claim every id: Size { result.has(id) == comes_down_on(woods, load, tick, id) }

  claim every later in 0..result.size {
    every earlier in 0..later {
      height_at(woods, load, result[earlier], to.x) >= height_at(woods, load, result[later], to.x)
    }
  }

  var crossed = List<(Size, Int)>()
  for id, branch in woods.branches {
    invariant every other in 0..id {
      if comes_down_on(woods, load, tick, other) { crossed.any(pair => pair.0 == other) }
    }

    invariant every pair in crossed {
      comes_down_on(woods, load, tick, pair.0) and pair.1 == height_at(woods, load, pair.0, to.x)
    }

    paces = woods.paces_out(id, nearest_column(to))
    if not 1 <= paces <= branch.paces or woods.snapped.has(id) { continue }

    // A branch slopes, so each end of the tick is compared with the height in its own column.
    height_before = woods.position(:branch(id, woods.paces_out(id, nearest_column(from))), load).y
    height = woods.position(:branch(id, paces), load).y
    if from.y >= height_before and to.y < height { crossed.push((id, height)) }
  }

  crossed.sorted_by(((_, height)) => -height).map(((id, _)) => id)
}

// She grabs a trunk as she enters its column, at the rung below her.
fn trunk_reached(woods: Forest, from: Point, to: Point) -> Place? {
  proved require to.y > 0
  claim match result {
    some(place) => is_rung_below(woods, between(from, to), place)
    none => trunk_met(woods, between(from, to)) is none
  }

  if nearest_column(from) == nearest_column(to) { return none }
  tree = try woods.tree_at(nearest_column(to))
  level = to.y / rung
  if level <= woods.trees[tree].rungs { woods.trunk_place(tree, level) } else { none }
}

// From above, a trunk's top rung catches her. On the trunk that she took off from it's the rung
// that she left, so a spring gains no height, and a drop, which starts below it, lets go.
fn rung_reached(woods: Forest, load: Load, from: Point, to: Point) -> Place? {
  claim match result {
    some(place) => is_catching_rung(woods, load, between(from, to), place)
    none => trunk_under(woods, load, between(from, to)) is none
  }

  tree = try woods.tree_at(nearest_column(to))
  level = match load.place {
    :trunk(own, left) if own == tree => left
    else => woods.trees[tree].rungs
  }

  if to.y < (level + 1) * rung <= from.y { :trunk(tree, level) } else { none }
}
