import ./flight { Jump }
import ./forest { Side }
import ./grow
import ./samples { two_trees }

fn drawn(played: Game, size: (Int, Int) = (80, 20)) -> Frame {
  var frame = Frame.new(size)
  draw(edit frame, played, resting_pose(played.woods, played.load()))
  frame
}

fn has_color(frame: Frame, color: Color) -> Bool {
  frame.runs().any(row => row.any(run => run.style.color == color or run.style.background == color))
}

test "wood is red only if it's standing, and wouldn't bear her" {
  expect has_color(drawn(Game.new(two_trees())), art.danger)
  expect not has_color(
    drawn(Game.new(Forest { ..two_trees(), snapped: [samples.thin] })),
    art.danger,
  )
}

test "a sprig shows its number of leaves until it's picked" {
  var played = Game.new(two_trees())
  expect drawn(played).text().count("2") == 3
  for _ in 0..3 { played.act(:walk(:right)) }
  played.act(:pick)
  expect drawn(played).text().count("2") == 2
}

test "it can be drawn at any size" {
  expect drawn(Game.new(two_trees()), (each(0, 1, 300), each(0, 1, 90))) succeeds
}

test "after each jump, her feet are in the cell that had the X" (
  seed: Int,
  jumps: [(Jump, Side); 4],
) {
  var played = Game.new(grow.from_seed(seed))
  for (kind, side) in jumps {
    if side != played.facing { played.act(:walk(side)) }
    played.act(:aim(kind))
    pose = resting_pose(played.woods, played.load())

    // This is tall enough to show the floor from any crown.
    var frame = Frame.new((90, 64))
    draw(edit frame, played, pose, played.preview())

    played.act(:jump)
    if played.warning is not none { played.act(:go_ahead) }
    (x, y) = Scene.new(90, 64, pose.focus).project(resting_pose(played.woods, played.load()).feet)
    expect frame.text().lines()[(y - 1) / 2].char_list()[x] == 'X'
  }
}

test "an arrow points to a landing that's out of sight" {
  (x, y, glyph) = each((1, 1, "X"), (1, 6, "▼"), (1, -1, "▲"), (3, 1, "►"), (-1, 1, "◄"))
  var scene = Scene.new(3, 3, Point { x: 0, y: 0 }), frame = Frame.new((3, 3))
  scene.draw_target(x, y, art.gold)
  scene.canvas.show(edit frame)
  expect frame.text().trim() == glyph
}
