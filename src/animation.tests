import extra/tui { Frame }
import ./flight
import ./game { Game }
import ./scene
import ./samples { across, stout, thin, two_trees, two_weak_branches }

test "the replay follows the arc, and then bounces on the branch that catches her" {
  takeoff = Load { place: :branch(thin, 5), grams: 8000 }
  flown = flight.jump(two_trees(), takeoff, :leap, :right)
  frames = poses(two_trees(), takeoff, flown)
  in_air = flown.arc.size.ceil_div(ticks_per_frame)
  for at, pose in frames[..in_air] { expect pose.feet == flown.arc[at * ticks_per_frame] }
  expect frames.size > in_air and frames[in_air..].all(pose => pose.load.place == flown.landing)
}

test "a branch that she breaks doesn't fall until she has reached it" {
  takeoff = Load { place: :branch(thin, 5), grams: 9000 }
  frames = poses(two_trees(), takeoff, flight.jump(two_trees(), takeoff, :leap, :right))
  tip = two_trees().position(:branch(across, 7), takeoff)
  first = frames.first_where(pose => pose.debris_drop > 0)
  expect first is some(pose)
    and pose.debris == [across]
    and pose.feet.x >= tip.x
    and pose.feet.y < tip.y
}

fn fallen(pose: Pose, id: Size) -> Int {
  if pose.debris.has(id) { pose.debris_drop } else { 0 }
}

test "a second branch that she breaks doesn't fall until she has reached it too" {
  woods = two_weak_branches()
  takeoff = Load { place: :branch(thin, 8), grams: 7400 }
  frames = poses(woods, takeoff, flight.fall(woods, takeoff, thin, 9))
  height = woods.position(:branch(stout, 9), takeoff).y
  expect frames.all(pose => pose.feet.y < height or fallen(pose, stout) == 0)
  expect frames.any(pose => fallen(pose, stout) > 0)
}

// The row that has the stout branch's 20 leaves.
fn row_of_leaves(played: Game, pose: Pose) -> Size? {
  var frame = Frame.new((80, 60))
  scene.draw(edit frame, played, pose)
  frame.text().lines().find_where(line => line.contains("20"))
}

test "a branch's leaves hang on it until it breaks, and then fall with it" {
  var played = Game.new(two_weak_branches())
  for _ in 0..9 { played.act(:walk(:right)) }
  takeoff = played.load()
  flown = played.warning?.flight else panic("the ninth step is warned of")
  hanging = row_of_leaves(played, resting_pose(played.woods, takeoff))
  played.act(:go_ahead)

  // The screen is so tall that the camera never moves up or down.
  rows = poses(played.woods, takeoff, flown).map(pose => row_of_leaves(played, pose) else 0)
  expect rows[0] == hanging and rows.is_sorted() and rows.last() != hanging
}
