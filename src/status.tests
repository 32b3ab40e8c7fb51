import ./samples { across, fed_until, thin, two_trees, two_weak_branches }
import ./screens { advice_line, picture_in, top_line }
import ./tester { Tester, screen_in_two_trees }

// ## The top line

test "the energy bar turns red when it's down to two blocks" {
  (last_keys, bar, energy, color) =
    each(("jjjj", "■■■·······", 31, Color.green), ("jk", "■■········", 30, Color.red))
  var tester = Tester.in_forest(7)
  expect top_line(tester.play("jk".repeat(23) + last_keys)).contains("Energy {bar} {energy} ")
  expect tester.color_in_top_line(bar) == color
}

test "with no energy the bar is empty, and she's too tired to climb but can drop" {
  var tester = Tester.in_forest(7)
  spent = tester.play("jk".repeat(30))
  expect spent.contains("In her roost.") and spent.contains("Energy ·········· 0 ")
  expect tester.play("j").contains("She's too tired for that. Eat a leaf (e), or sleep (z).")
  dropped = tester.play("1 ")
  expect dropped.contains("On the forest floor.") and dropped.contains("Energy ·········· 0 ")
}

test "the top line says when it rains, and the question says so the night before" {
  day = each(1..=joey.last_day)
  var tester = Tester.on_day(day, 0)
  start = if [2, 5, 8].has(day) { "Day {day}/10 Rain  Energy" } else { "Day {day}/10   Energy" }
  expect tester.type_keys("").starts_with(start)
  question = tester.type_keys("z")
  expect question.contains("│ It will rain tomorrow.  ") == [1, 4, 7].has(day)
  expect question.contains("rain") == [1, 4, 7].has(day)
}

test "on a rainy day the top line is whole at 80 columns, however much she carries" {
  (leaves, weight) = each((1, "9.6"), (14, "10.4"), (200, "21.5"))
  var woods = two_trees()
  woods.first_sprigs = [Sprig { place: :floor(10), leaves }]
  var tester = Tester.new()
  tester.state.played = fed_until(8, woods)
  expect top_line(tester.type_keys("1 f"))
    == "Day 8/10 Rain  Energy ■■■■■■■■■■ 150   Leaves {leaves}/14   Joey ♥♥♥   Weight {weight} kg"
}

test "once the game is won or lost, the top line gives only the last day and the hearts" {
  (first_hungry, title, top) = each(
    (2, "Too many hungry nights", "Day 4/10   Joey ···"),
    (3, "Too many hungry nights", "Day 5/10   Joey ···"),
    (7, "Too many hungry nights", "Day 9/10   Joey ···"),
    (8, "Too many hungry nights", "Day 10/10   Joey ···"),
    (9, "The joey is grown!", "Day 10/10   Joey ♥··"),
  )
  var tester = Tester.on_day(first_hungry, 0)
  screen = tester.type_keys("zyzyzy")
  expect screen.contains(title) and top_line(screen) == top and not screen.contains("by tonight")
}

// ## The aim

test "the preview names the jump, what would catch her, and how far up or down that is" {
  // She drops to the floor, walks three paces from the trunk and turns back to it.
  expect screen_in_two_trees("1 lllh4").contains(" 3  4 leap    5  6  Costs 6, to a trunk 1.2 m up")
  expect screen_in_two_trees("1")
    .contains(" 1 drop    2  3  4  5  6  Costs 0, to the floor 7.2 m down")
}

test "the preview follows each step, and points down at a landing that's out of sight" {
  expect screen_in_two_trees("llll").contains("Costs 6, to the floor 7.0 m down")
    and screen_in_two_trees("llll").contains("▼")
  expect screen_in_two_trees("lllll").contains("Costs 6, to a branch 0.8 m down")
    and screen_in_two_trees("lllll").contains("X")
}

test "in the rain, the preview says how far down she'll be with the jump's own water" {
  var woods = two_trees()
  woods.branches[across].thickness = each(60..=66)
  var tester = Tester.new(woods)
  shown = tester.type_keys("zy" + "jk".repeat(each(0..4)) + "lllll")
  before = tester.state.played.load()
  tester.state.act(:jump)
  after = tester.state.played.load()
  down = woods.position(before.place, before).y - woods.position(after.place, after).y
  expect shown.contains("to a branch {(F64(down) / 100.0).to_fixed(1)} m down")
}

test "a jump that would break a branch says so before space is pressed" {
  expect not screen_in_two_trees("2lllll").contains("BREAKS WOOD")
    and screen_in_two_trees("2llllll").contains("BREAKS WOOD")
}

// ## Her footing

test "on a trunk, it says whether there's a branch to step onto" {
  expect screen_in_two_trees("").contains("In her roost. She can step right.")
  expect screen_in_two_trees("j").lines().any(line => line.trim() == "On a trunk, 6.6 m up.")
}

test "on a rung with a branch on each side, it names both" {
  var tester = Tester.in_forest(16)
  expect advice_line(tester.play("")) == "In her roost. She can step left or right."
}

test "walking out shows the sag and the strain" {
  screen = screen_in_two_trees(each("l", "\x1b[C").repeat(6))
  expect screen.contains("Branch 60 mm, sag 61 cm, strain 69%.") and screen.contains(" 144 ")
}

test "a branch creaks at the last pace that bears her" {
  expect not screen_in_two_trees("l".repeat(7)).contains("It creaks!")
  expect screen_in_two_trees("l".repeat(8)).contains("It creaks!")
}

test "a branch that points left creaks too" {
  var woods = two_trees()
  woods.branches[thin].side = :left
  var tester = Tester.new(woods)
  expect not tester.type_keys("h".repeat(8)).contains("It creaks!")
  expect tester.type_keys("h").contains("It creaks!")
}

test "in the rain, a branch creaks and is ~ on the map if the next step's water is too much" {
  // The thin branch ends at its eighth pace, and she's one short of it, after nine moves or ten.
  (keys, is_weak) = each(("jk", false), ("jk6 ", true))
  var woods = two_trees()
  woods.branches[thin].paces = 8
  woods.branches[across].thickness = 90
  var tester = Tester.new(woods)
  expect tester.type_keys("zy{keys}lllllll").contains("It creaks!") == is_weak
  expect picture_in(tester.type_keys("m")).contains("~") == is_weak
  expect tester.type_keys("xl").contains("CREAK!") == is_weak
}

// ## Sprigs and buds in reach

test "leaves are offered, picked and counted" {
  expect screen_in_two_trees("lll").contains("Press f to pick 2 leaves.")
  expect screen_in_two_trees("lllf").contains("Leaves 2/7")
  expect screen_in_two_trees("lllf").contains("Weight 7.5 kg")
  expect screen_in_two_trees("lllff").contains("No leaves are within reach.")
  expect screen_in_two_trees("lllfllle").contains("Leaves 1/7")
}

test "a picked sprig's bud is in reach, but f is refused" {
  var tester = Tester.in_forest(7)
  screen = tester.play("2 lf")
  expect screen.contains("Leaves 3/7") and screen.contains("It creaks!  Bud: 3 leaves in 3 nights.")
  expect tester.play("f").contains("No leaves are within reach.")
}

test "with a bud in reach and no sprig, the line gives the soonest bud, and then the smallest" {
  // She picks the 1 and the 2 on the first day, and the others on the second.
  var woods = two_trees()
  woods.first_sprigs = [30, 2, 1, 20].map(leaves => Sprig { place: :branch(thin, 2), leaves })
  var tester = Tester.new(woods)
  for (keys, prompt) in [
    ("lff", "Press f to pick 20 leaves."),
    ("zylff", "Bud: 1 leaf in 2 nights."),
    ("zyl", "Bud: 1 leaf in 1 night."),
    ("zyl", "Press f to pick 1 leaf."),
    ("ff", "Bud: 20 leaves in 1 night."),
  ] {
    line = advice_line(tester.type_keys(keys))
    expect line.cut_text("%.  ").1 == prompt
  }

  expect not tester.type_keys("lll").contains("Bud")
}

// ## Warnings, refusals and the morning's news

test "at 40 columns, a warning gives the count and the key" {
  var tester = Tester.in_forest(59)
  tester.session.resize((40, 24))
  line = advice_line(tester.play("4 l"))
  expect line.contains("3 branches") and line.contains("Press y")
}

test "a warning is whole on any screen that's 40 columns or wider" {
  (keys, count) = each(("lll1 ", "1 branch"), ("lll5 ", "2 branches"))
  var tester = Tester.new(two_weak_branches())
  _ = tester.type_keys(keys)
  for columns in 40..=80 {
    tester.session.resize((columns, 8))
    line = advice_line(tester.type_keys(""))
    expect line.contains(count) and line.contains("Press y") and line.ends_with(".")
  }
}

test "a refused action says why, and costs nothing" {
  (keys, reason) = each(
    ("k", "There's no trunk that way. To let go, aim a drop (1) and press space."),
    ("hh", "There's nothing to step onto. Jump, or climb to where a branch starts."),
    ("e", "She has no leaves to eat."),
  )
  var tester = Tester.in_forest(7)
  screen = tester.play(keys)
  expect advice_line(screen) == reason and top_line(screen).contains(" 150 ")
}

test "she keeps a leaf that she isn't hungry for" {
  var tester = Tester.in_forest(7)
  screen = tester.play("2 lfe")
  expect advice_line(screen) == "She isn't hungry yet."
  expect top_line(screen).contains(" 146   Leaves 3/7")
}

test "the morning's line says if the joey went hungry in that night" {
  fed = "jjjjjjlllllllllfzy"
  (keys, line) = each(
    (fed, "Morning. The joey weighs 0.7 kg, and needs 8 leaves by tonight."),
    ("zy", "The joey went hungry, and lost a heart. It needs 8 leaves by tonight."),
    ("zy" + fed, "Morning. The joey weighs 1.0 kg, and needs 9 leaves by tonight."),
    ("zyzyzy", ""),
  )
  expect advice_line(screen_in_two_trees(keys)) == line
}
