import extra/tui { Frame }
import ./flight { Jump }
import ./forest { Place, Side, pace }
import ./game { Game }
import ./grow
import ./scene
import ./samples { across, stout, thin, two_trees, two_weak_branches }

test "the replay follows the arc, and then bounces on the branch that catches her" {
  takeoff = Load { place: :branch(thin, 5), grams: 8000 }
  flown = flight.jump(two_trees(), takeoff, :leap, :right)
  frames = poses(two_trees(), takeoff, flown)
  in_air = flown.arc.size.ceil_div(ticks_per_frame)
  for at, pose in frames[..in_air] { expect pose.feet == flown.arc[at * ticks_per_frame] }
  expect frames.size > in_air and frames[in_air..].all(pose => pose.load.place == flown.landing)
}

test "in the rain, she bounces with the water that the jump added" {
  takeoff = Load { place: :branch(thin, 5), grams: 8000, added_water: 40 }
  frames = poses(two_trees(), takeoff, flight.jump(two_trees(), takeoff, :leap, :right))
  expect frames[0].load.grams == 8000 and frames[frames.size - bounce.size].load.grams == 8040
}

test "when she springs and lands where she was, she isn't seen to fall through her branch" {
  takeoff = Load { place: :branch(thin, 8), grams: 8000 }
  for pose in poses(two_trees(), takeoff, flight.jump(two_trees(), takeoff, :spring, :right)) {
    expect pose.feet.y >= two_trees().position(takeoff.place, pose.load).y
  }
}

test "a branch that she breaks doesn't fall until she has reached it" {
  takeoff = Load { place: :branch(thin, 5), grams: 9000 }
  frames = poses(two_trees(), takeoff, flight.jump(two_trees(), takeoff, :leap, :right))
  tip = two_trees().position(:branch(across, 7), takeoff)
  first = frames.first_where(pose => fallen(pose, across) > 0)
  expect first is some(pose)
    and pose.debris.map(piece => piece.id) == [across]
    and pose.feet.x >= tip.x
    and pose.feet.y < tip.y
}

fn fallen(pose: Pose, id: Size) -> Int {
  pose.debris.first_where(piece => piece.id == id)?.drop else 0
}

test "a second branch that she breaks doesn't fall until she has reached it too" {
  woods = two_weak_branches()
  takeoff = Load { place: :branch(thin, 8), grams: 7400 }
  frames = poses(woods, takeoff, flight.fall(woods, takeoff, thin, 9))
  height = woods.position(:branch(stout, 9), takeoff).y
  expect frames.all(pose => pose.feet.y < height or fallen(pose, stout) == 0)
  expect frames.any(pose => fallen(pose, stout) > 0)
}

// The row that has the stout branch's 20 leaves. She's moved aside, or she'd cover them.
fn row_of_leaves(played: Game, pose: Pose) -> Size {
  var frame = Frame.new((80, 60))
  scene.draw(edit frame, played, Pose { ..pose, feet: Point { x: 0, y: 0 } })
  frame.text().lines().find_where(line => line.contains("20")) else panic("they're in sight")
}

test "a branch's leaves hang on it until it breaks, and then fall with it" {
  var played = Game.new(two_weak_branches())
  for _ in 0..9 { played.act(:walk(:right)) }
  takeoff = played.load()
  flown = played.warning?.flight else panic("the ninth step is warned of")
  hanging = row_of_leaves(played, resting_pose(played.woods, takeoff))
  played.act(:go_ahead)

  // The screen is so tall that the camera never moves up or down.
  rows = poses(played.woods, takeoff, flown).map(pose => row_of_leaves(played, pose))
  expect rows[0] == hanging and rows.is_sorted() and rows.last() != hanging
}

// Each jump from the last pace that bears her on one branch, and the fall from one step more.
fn flights_from(woods: Forest, id: Size, grams: Size) -> (Load, List<Flight>) {
  tip = woods.branches[id].paces
  var takeoff = Load { place: :branch(id, tip), grams }, paces = tip
  while not woods.supports(takeoff) {
    paces -= 1
    takeoff.place = :branch(id, paces)
  }

  var flights = List<Flight>()
  for kind in Jump.all {
    for side in Side.all { flights.push(flight.jump(woods, takeoff, kind, side)) }
  }

  if paces < tip { flights.push(flight.fall(woods, takeoff, id, paces + 1)) }
  (takeoff, flights)
}

fn is_below(woods: Forest, load: Load, id: Size, feet: Point) -> Bool {
  paces = woods.paces_out(id, (feet.x + pace / 2) / pace)
  paces >= 0 and feet.y < woods.position(:branch(id, paces), load).y
}

test "in any replay, a branch falls just if she has come down through it" (seed: Int, choice: u8) {
  woods = grow.from_seed(seed)
  own = choice % woods.branches.size
  (takeoff, flights) = flights_from(woods, own, 10_700)
  for at, flown in flights {
    is_step = at == 2 * Jump.all.size
    frames = poses(woods, takeoff, flown)
    for id in flown.snapped {
      var is_broken = is_step and id == own
      for tick, feet in flown.arc {
        if tick % ticks_per_frame == 0 {
          expect (fallen(frames[tick / ticks_per_frame], id) > 0) == (is_broken and tick > 0)
        }

        if tick > 0
            and 1 <= woods.paces_out(id, (feet.x + pace / 2) / pace) <= woods.branches[id].paces
            and is_below(woods, takeoff, id, feet)
            and not is_below(woods, takeoff, id, flown.arc[tick - 1]) {
          is_broken = true
        }
      }
    }
  }
}

test "in any replay, the wood that she meets is drawn where she meets it" (seed: Int, choice: u8) {
  woods = grow.from_seed(seed)
  (takeoff, flights) = flights_from(woods, choice % woods.branches.size, 8900)
  for flown in flights {
    frames = poses(woods, takeoff, flown)
    in_air = flown.arc.size.ceil_div(ticks_per_frame)
    for at, id in flown.snapped {
      tip = Place.branch(id, woods.branches[id].paces)
      at_crack = frames[min(flown.crack_ticks[at] / ticks_per_frame, in_air - 1)]
      expect woods.position(tip, at_crack.load) == woods.position(tip, takeoff)
    }

    // From where it catches her, she only moves toward where she'll come to rest.
    caught = woods.position(flown.landing, takeoff).y
    rest = woods.position(flown.landing, Load { ..takeoff, place: flown.landing }).y
    expect woods.position(flown.landing, frames[in_air - 1].load).y == caught
    if frames.get(in_air) is some(landed) {
      expect min(caught, rest) <= landed.feet.y <= max(caught, rest)
    }
  }
}
