import ./flight
import ./samples { across, thin, two_trees }

test "the replay follows the arc, and then bounces on the branch that catches her" {
  takeoff = Load { place: :branch(thin, 5), grams: 8000 }
  flown = flight.jump(two_trees(), takeoff, :leap, :right)
  frames = poses(two_trees(), takeoff, flown)
  in_air = flown.arc.size.ceil_div(ticks_per_frame)
  for at, pose in frames[..in_air] { expect pose.feet == flown.arc[at * ticks_per_frame] }
  expect frames.size > in_air and frames[in_air..].all(pose => pose.load.place == flown.landing)
}

test "a branch that she breaks doesn't fall until she has reached it" {
  takeoff = Load { place: :branch(thin, 5), grams: 9000 }
  frames = poses(two_trees(), takeoff, flight.jump(two_trees(), takeoff, :leap, :right))
  tip = two_trees().position(:branch(across, 7), takeoff)
  first = frames.first_where(pose => pose.debris_drop > 0)
  expect first is some(pose)
    and pose.debris == [across]
    and pose.feet.x >= tip.x
    and pose.feet.y < tip.y
}
