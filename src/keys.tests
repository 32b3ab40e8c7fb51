import ./animation
import ./forest { Place, pace }
import ./samples { across, thin, two_trees, two_weak_branches }
import ./scene
import ./tester { Tester, screen_in_two_trees }

// ## Moving and aiming

test "the arrows do what h, j, k and l do" {
  (arrow, letter) = each(("\x1b[D", "h"), ("\x1b[B", "j"), ("\x1b[A", "k"), ("\x1b[C", "l"))
  expect screen_in_two_trees("jjjjjj{arrow}") == screen_in_two_trees("jjjjjj{letter}")
  expect screen_in_two_trees("jjjjjj{arrow}") != screen_in_two_trees("jjjjjj")
}

test "she aims with w, s and the digits, and jumps with space" {
  var tester = Tester.new()
  _ = tester.type_keys(each("ssssswww", "wwwwss", "14", "079") + "lllll ")
  expect tester.state.played.place == :branch(across, 7)
}

// ## At a warning

test "a key that's held down stops at the warning, and y goes on" {
  var tester = Tester.new()
  expect tester.type_keys("l".repeat(40)).contains("CREAK! That would break 1 branch for good.")
  expect tester.state.played.woods.snapped.is_empty()
  _ = tester.type_keys("y")
  expect tester.state.played.woods.snapped == [thin]
}

test "a step and a jump both warn, and count the branches that y then breaks" {
  (keys, words, count) =
    each(("lllllllll", "2 branches", 2), ("lll1 ", "1 branch", 1), ("lll5 ", "2 branches", 2))
  var tester = Tester.new(two_weak_branches())
  expect tester.type_keys(keys).contains("CREAK! That would break {words} for good. Press y")
  expect tester.state.played.woods.snapped.is_empty()

  screen = tester.type_keys("y")
  expect screen.contains("CRACK!") and not screen.contains("CREAK!")
  expect tester.state.played.woods.snapped.size == count
}

test "any other action takes the warning off the screen, and then y breaks nothing" {
  var tester = Tester.new()
  expect tester.type_keys(each("lllllllll", "llllll2 ")).contains("CREAK!")
  expect not tester.type_keys(each("w", "s", "2", "h", "k", "j", "f", "e", "zy")).contains("CREAK!")
  expect tester.type_keys("y").contains("There's nothing to say yes to.")
  expect tester.state.played.woods.snapped.is_empty()
}

test "a key with no job leaves a warning waiting, even a capital Y" {
  var tester = Tester.in_forest(7)
  _ = tester.play("2 ll")
  warned = tester.render()
  expect warned.text().contains("CREAK!") and warned.text().contains(" 146 ")
  _ = tester.play(each("Y", "\r", "7"))
  expect tester.render().runs() == warned.runs()
  broken = tester.play("y")
  expect broken.contains("CRACK!") and broken.contains(" 145 ")
}

test "a y that closes the map or answers a dialog doesn't answer a warning too" {
  var tester = Tester.new()
  _ = tester.type_keys("lllllllll" + each("m", "?", "z", "q") + "y")
  expect tester.state.played.woods.snapped.is_empty()
}

test "a question about sleeping or quitting withdraws a warning, even if she then plays on" {
  (keys, question) = each(("z", "y to sleep"), ("q", "y to quit"), ("?q", "y to quit"))
  var tester = Tester.in_forest(59)
  expect tester.play("4 l").contains("Press y to do it anyway")

  screen = tester.play(keys)
  expect screen.contains(question) and not screen.contains("CREAK!")
  expect screen.count("Press y") == 1 and not tester.play("x").contains("Press y")
  expect tester.play("y").contains("There's nothing to say yes to.")
  expect tester.state.played.energy == 144 and tester.state.played.woods.snapped.is_empty()
}

test "the map and the help leave a warning waiting" {
  var tester = Tester.in_forest(59)
  warned = tester.play("4 l")
  expect warned.contains("CREAK!") and tester.play(each("mx", "?x", "mz", "mq", "?z")) == warned
}

// ## In a replay

test "a jump is played out, and then the next one is previewed" {
  var tester = Tester.new()
  expect not tester.type_keys("lllll ").contains("•")
  for _ in 0..40 {
    tester.session.advance(animation.frame_time)
    _ = tester.type_keys("")
  }

  expect tester.type_keys("").contains("•") and tester.session.next_timeout() is none
}

test "going ahead plays out the fall that she was warned of" {
  var tester = Tester.new()
  _ = tester.type_keys("llllllllly")
  expect tester.state.is_animating() and tester.state.poses.all(pose => pose.feet.x == 19 * pace)
}

test "three quick spaces make one leap, and its whole replay runs" {
  var once = Tester.in_forest(7), thrice = Tester.in_forest(7)
  expect thrice.type_keys("4   ") == once.type_keys("4 ")
  expect thrice.state.is_animating() and thrice.state.poses == once.state.poses
  thrice.watch_replay()
  expect thrice.type_keys("").contains("Branch 62 mm, sag 31 cm")
  expect thrice.state.played.energy == 144
}

test "a held space doesn't slow the replay, and jumps again once it has ended" {
  var tester = Tester.new()
  _ = tester.type_keys("6 ")
  for _ in 0..tester.state.poses.size {
    _ = tester.type_keys(" ")
    tester.session.advance(animation.frame_time)
    _ = tester.type_keys("")
  }

  expect not tester.state.is_animating() and tester.state.played.energy == 150 - 11
  _ = tester.type_keys(" ")
  expect tester.state.is_animating() and tester.state.played.energy == 150 - 22
}

test "space doesn't jump while she's in the air, or while a step's fall is previewed" {
  (keys, place, is_in_air) =
    each(("lllll  ", Place.branch(across, 7), true), ("lllllllll ", Place.branch(thin, 8), false))
  var tester = Tester.new()
  _ = tester.type_keys(keys)
  expect tester.state.played.place == place
  expect tester.state.is_animating() == is_in_air and tester.state.played.warning is none
}

test "she doesn't wake in the middle of yesterday's jump" {
  var tester = Tester.new()
  expect tester.type_keys("lllll zy").contains("by tonight.")
  expect tester.state.pose() == scene.resting_pose(two_trees(), tester.state.played.load())
}

// ## Combinations, and other things that a terminal sends

const shift_left = "\x1b[1;2D"

// Shift-Left, Ctrl-A, Ctrl-Left and Shift-Tab.
const combinations = [shift_left, "\x01", "\x1b[1;5D", "\x1b[Z"]

test "a combination answers no at bedtime, so a y after it doesn't sleep" {
  var tester = Tester.in_forest(7)
  expect tester.play("z").contains("any other key to stay up")
  expect not tester.type_keys(each(combinations)).contains("any other key to stay up")
  screen = tester.play("y")
  expect screen.starts_with("Day 1/10") and screen.contains("Joey ♥♥♥")
  expect screen.contains("There's nothing to say yes to.")
}

test "a combination closes the help, the map and the question about quitting" {
  var tester = Tester.in_forest(7)
  start = tester.play("")
  expect tester.play(each("?", "m", "q")) != start
  expect tester.type_keys(each(combinations)) == start and not tester.session.has_quit()
}

test "a combination cuts a replay short" {
  var tester = Tester.in_forest(7)
  _ = tester.type_keys("6 {shift_left} ")
  expect tester.state.played.energy == 128
}

test "Shift-Right isn't a step" {
  var tester = Tester.in_forest(7)
  screen = tester.play("2 l")
  expect tester.type_keys("\x1b[1;2C") == screen
  expect tester.state.played.warning is none and tester.state.played.energy == 146
}

test "pasted text does nothing, on any screen" {
  var tester = Tester.in_forest(7)
  screen = tester.play(each("2 ll", "m", "?", "z", "q"))
  expect tester.type_keys("\x1b[200~yy\x1b[201~") == screen and not tester.session.has_quit()
}

// The second keys come before any replay has ended.
fn screen_in_forest_7(first: Str, second: Str) -> Text {
  var tester = Tester.in_forest(7)
  _ = tester.type_keys(first)
  tester.type_keys(second)
}

test "a key that term_ui has no name for counts as any other key too" {
  // Shift-F1 and Ctrl-F4 as some terminals send them, and the keypad's 5 with Ctrl and alone.
  key = each("\x1bO2P", "\x1bO5S", "\x1b[1;5E", "\x1b[E")
  keys = each("z", "q", "?", "m", "6 ", "2 ll", "zyzyzy")
  expect screen_in_forest_7(keys, key) == screen_in_forest_7(keys, "x")
}

test "a terminal's report isn't a key" {
  report = each("\x1b[I", "\x1b[?62;c", "\x1b]11;rgb:0/0/0\x07")
  keys = each("z", "m")
  expect screen_in_forest_7(keys, report) == screen_in_forest_7(keys, "")
}
