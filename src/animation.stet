// Replays a jump that has already been made, a frame at a time.
import ./art
import ./flight { Flight }
import ./forest { Forest, Load, Point }
import ./scene { Debris, Pose, resting_pose }

pub const frame_time = 30ms
const ticks_per_frame = 2

// How many centimeters she may rise above the camera's focus before it follows her.
const headroom = 160

// The percentage of her weight that's on a branch in each frame as she leaves it, as it takes her
// weight, and as it settles.
const rebound = [100, 55, 15, 0, 12, 22, 12]
const sinking = [0, 50]
const bounce = [100, 125, 130, 115, 95, 88, 94]

// It's empty for a step or a climb, which have no arc.
pub fn poses(woods: Forest, takeoff: Load, flown: Flight) -> List<Pose> {
  if flown.arc.is_empty() { return [] }
  start = resting_pose(woods, takeoff)
  end = resting_pose(woods, takeoff.landed_at(flown.landing))

  // Her own branch meets her where it had sagged to, so it only springs back if she's leaving it.
  lands_on_own = takeoff.place is :branch(own, _) and flown.landing is :branch(id, _) and id == own
  stays_bent = lands_on_own or (takeoff.place is :branch(own, _) and flown.snapped.has(own))

  var frames = List<Pose>()
  for tick in 0..flown.arc.size by ticks_per_frame {
    focus = start.focus.toward(end.focus, tick * tick, flown.arc.size * flown.arc.size)
    frames.push(Pose {
      sprite: art.leaping,
      feet: flown.arc[tick],
      load: if stays_bent { takeoff } else { scaled(takeoff, rebound.get(frames.size) else 0) },
      focus: Point { ..focus, y: max(focus.y, flown.arc[tick].y - headroom) },
      debris: debris_at(flown, tick),
    })
  }

  if flown.landing is :branch(_, _) {
    if not lands_on_own {
      for percent in sinking { frames.push(resting_pose(woods, scaled(end.load, percent))) }
    }

    for percent in bounce { frames.push(resting_pose(woods, scaled(end.load, percent))) }
  }

  frames
}

fn debris_at(flown: Flight, tick: Size) -> List<Debris> {
  var debris = List<Debris>()
  for at, id in flown.snapped {
    ticks_falling = max(tick - flown.crack_ticks[at], 0)
    debris.push(Debris { id, drop: ticks_falling * ticks_falling })
  }

  debris
}

fn scaled(load: Load, percent: Int) -> Load { Load { ..load, grams: load.grams * percent / 100 } }
