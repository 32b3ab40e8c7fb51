// The screen as a whole. Each of its parts is tested beside the module that draws it.
import extra/tui { Frame }
import ./flight { Flight }
import ./forest { Place }
import ./game { Game }
import ./moves { Move }
import ./picture { Cell }
import ./samples { RandomLeg, thinned_forest }
import ./screens { cells_of, first_cell_of, picture_in }
import ./tester { Tester }

// ## Any play

test "no keys and no size of screen make it panic" (
  seed: Int,
  columns: u8,
  rows: u8,
  choices: [u8; 12],
) {
  keys = ["llll", "hhhh", "jj", "kk", "w", "s", " ", "y", "f", "e", "z", "m", "?", "q", "n"]
  var tester = Tester { state: App.new(seed), session: ui.Session.new((columns % 64, rows % 16)) }
  for choice in choices { expect tester.type_keys(keys[choice % keys.size]) succeeds }
}

// This is tall enough to show the floor from any crown.
const tall_screen = (90, 68)

// Where the X belongs on a tall screen, for a move that's going to end at `landing`.
fn target_cell(played: Game, landing: Place) -> Cell {
  var frame = Frame.new((tall_screen.0, tall_screen.1 - 4))
  pose = scene.resting_pose(played.woods, played.load())
  scene.draw(edit frame, played, pose, Move { flight: Flight { landing }, energy: 0 })
  target = first_cell_of('X', frame.text()) else panic("the landing is in sight")
  target.moved(0, 1)
}

// Presses space or y. If that makes a move, it has to be the one that was on the screen.
fn Tester.move_as_shown(edit self, key: Str) {
  shown = @type_keys("")
  before = @state.played
  _ = @type_keys(key)
  after = @state.played
  broken = after.woods.snapped.size - before.woods.snapped.size
  spent = before.energy - after.energy
  expect (broken > 0) == (key == "y" and shown.contains("CREAK!"))
  if broken > 0 {
    expect shown.contains("CREAK! That would break {broken} branch")
  }

  if after.place != before.place or spent != 0 {
    expect shown.contains("Costs {spent},") and shown.contains("BREAKS WOOD") == (broken > 0)
    expect first_cell_of('X', shown) == target_cell(before, after.place)
  }
}

test "in any play, space and y do just what the screen showed" (seed: Int, legs: [RandomLeg; 2]) {
  set_time_limit(120s)

  var tester = Tester.new(thinned_forest(seed))
  is_raining = each(false, true)
  if is_raining { tester.state.act(:sleep) }
  tester.session.resize(tall_screen)
  for leg in legs {
    step = if leg.side == :left { "h" } else { "l" }
    tester.session.send_keys("{Int(leg.jump) + 1}" + step.repeat(leg.paces))
    for key in ["y", " ", "y"] { tester.move_as_shown(key) }
  }
}

// ## What both pictures show

test "two sprigs that fall on one spot show one above the other, in the view and on the map" {
  (keys, spot) =
    each(("h3 hy", Cell { column: 44, row: 18 }), ("h3 hym", Cell { column: 34, row: 21 }))
  var tester = Tester.in_forest(20)
  screen = tester.play(keys)
  expect cells_of('1', screen).has(spot) and cells_of('2', screen).has(spot.moved(0, -1))
}

test "both views show a dot where the 3 hung" {
  (open, close) = each(("", ""), ("m", "x"))
  var tester = Tester.in_forest(7)
  before = picture_in(tester.play("2 l" + open))
  after = picture_in(tester.play(close + "f" + open))
  gone = cells_of('3', before).difference(cells_of('3', after))
  expect gone.size == 1 and cells_of('.', after) == gone
}
