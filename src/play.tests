// Follows the rules through whole days and games, by the keys and what the screen then says.
import ./app { App }
import ./grow
import ./joey
import ./screens { labels_in, top_line }
import ./tester { Tester }

// ## Starting

test "a game starts in the forest that its seed grows" (seed: Int) {
  expect App.new(seed).played.woods == grow.from_seed(seed)
}

test "the first day in README.md goes as it says" {
  var tester = Tester.in_forest(7)
  tester.state.mode = :help
  expect not tester.play("\r").contains("Press any key to play.")
  for (keys, words) in [
    ("2", "Costs 3, to a branch 1.5 m down"),
    (" l", "It creaks!  Press f to pick 3 leaves."),
    ("f", "Leaves 3/7"),
    (" ", "Press f to pick 4 leaves."),
    ("f", "Leaves 7/7"),
    ("z", "That's enough."),
    ("y", "Morning. The joey weighs 0.7 kg, and needs 8 leaves by tonight."),
  ] {
    expect tester.play(keys).contains(words)
  }
}

// ## Jumps onto trunks

test "a spring from the roost comes back to it" {
  var tester = Tester.in_forest(7)
  expect tester.play("6").lines().any(line => line.trim().ends_with("Costs 11, to a trunk"))
  expect tester.play(" ").contains("In her roost.") and tester.state.played.energy == 139
}

test "a spring from lower down comes back to its own rung, and a drop still lets go" {
  var tester = Tester.in_forest(7)
  expect tester.play("jj6 ").contains("On a trunk, 8.4 m up.") and tester.state.played.energy == 137
  expect tester.play("1").contains("Costs 0, to the floor 8.4 m down")
}

test "the roost catches a vault that comes down on it" {
  var tester = Tester.in_forest(23)
  expect tester.play("3 h5").contains("Costs 9, to a trunk 0.3 m up")
  expect tester.play(" ").contains("In her roost.") and tester.state.played.energy == 137
}

// ## Keeping leaves

test "she keeps what's beyond supper, and it weighs on her in the morning" {
  var tester = Tester.in_forest(9)
  expect tester.play("2 lfllh1 fl2 f").contains("Leaves 10/7")
  expect tester.play("z").contains("That's enough. She'll keep 3.")
  morning = tester.play("y")
  expect morning.contains("Leaves 3/8") and morning.contains("Weight 7.9 kg")
}

test "she keeps five at most, and on a hungry night the joey eats those too" {
  var tester = Tester.in_forest(9)
  expect tester.play("2 lfllh1 fl2 fl4 ll3 f").contains("Leaves 14/7")
  expect tester.play("z").contains("She'll keep 5.")
  expect tester.play("y").contains("Leaves 5/8")
  morning = tester.play("zy")
  expect morning.contains("Leaves 0/9   Joey ♥♥·")
  expect morning.contains("The joey went hungry, and lost a heart. It needs 9 leaves by tonight.")
}

test "kept leaves count toward the next supper" {
  var tester = Tester.on_day(1, 12)
  expect tester.type_keys("zyfffz").contains("needs 8 leaves, and she has 8.")
  expect tester.type_keys("y").contains("Leaves 0/9   Joey ♥♥♥")
}

test "kept leaves can break a branch, and she can eat them to lighten up" {
  var tester = Tester.in_forest(21)
  morning = tester.play("h3 1 f2 f4 h3 fzy")
  expect morning.contains("Leaves 5/8") and morning.contains("Weight 8.0 kg")
  expect tester.play("3 1 h").contains("CREAK! That would break 1 branch for good.")

  place = tester.state.played.place

  // It's raining, and her three moves soak up the weight of two leaves.
  expect tester.play("eeeh").contains("CREAK!")
  screen = tester.play("eeh")
  expect not screen.contains("CREAK!") and screen.contains(" 125   Leaves 0/8")
  expect tester.state.played.place != place and tester.state.played.woods.snapped.is_empty()
}

// ## Buds

test "a bud goes with its branch, and only the sprig falls" {
  var tester = Tester.in_forest(79)
  expect tester.play("h3 fh").contains("CREAK! That would break 2 branches")
  expect labels_in(tester.play("m")).count(".") == 1
  _ = tester.play("xy")
  played = tester.state.played
  expect played.sprigs()
      .filter(sprig => played.woods.is_gone(sprig.place))
      .map(sprig => sprig.leaves)
    == [3]
  expect tester.play("f").contains("Leaves 7/7")
  for keys in ["", "m", "xzy", "m"] {
    expect labels_in(tester.play(keys)).chars.all(glyph => glyph.is_digit())
  }
}

test "a bud shows its nights even if the game will end first, and a new game has none" {
  var tester = Tester.in_forest(7)
  expect tester.play("2 lf2 fzyzyzyh3 hhf").contains("Bud: 4 leaves in 3 nights.")
  lost = tester.play("zy")
  expect lost.contains("Too many hungry nights") and lost.contains("Day 4/10")

  map = tester.play("rm")
  expect map.contains("Day 1/10") and map.contains("Leaves 0/7")
  expect labels_in(map).size == 24 and labels_in(map).chars.all(glyph => glyph.is_digit())
}

test "a bud that's left on the last day shows three nights, and no spare leaf reaches a new game" {
  (key, seed) = each(("r", 0), ("n", 1))
  var tester = Tester.on_day(joey.last_day, 20)
  expect labels_in(tester.play("m")).contains(".")
  expect tester.play("xzy").contains("Left over: 4.")
  expect tester.play(key).contains("Leaves 0/7") and tester.state.played == App.new(seed).played
}

// ## Rain

test "rain is forecast on the first night, and she wakes to it dry" {
  var tester = Tester.in_forest(7)
  screen = tester.play("2 lf")
  expect screen.contains("Weight 7.6 kg") and not screen.contains("Rain")
  expect tester.play("z").contains("It will rain tomorrow.")
  morning = tester.play("y")
  expect morning.starts_with("Day 2/10 Rain") and morning.contains("Weight 7.7 kg")
}

test "five rungs in the rain add 200 g, and keys that don't move her add nothing" {
  var tester = Tester.in_forest(7)
  top = top_line(tester.play("zyjjjjj"))
  expect top.contains(" 145 ") and top.contains("Weight 7.9 kg")
  expect top_line(tester.play("hl2wfe")) == top
}

test "her fur holds no more after twenty moves, and is dry after a night on the floor" {
  var tester = Tester.in_forest(7)
  var screen = tester.play("zy1 " + "l".repeat(19))
  expect screen.contains("On the forest floor.")
  expect screen.contains(" 131 ") and screen.contains("Weight 8.5 kg")
  screen = tester.play("llllll")
  expect screen.contains(" 125 ") and screen.contains("Weight 8.5 kg")

  expect not tester.play("z").contains("rain")
  morning = tester.play("y")
  expect morning.starts_with("Day 3/10") and not morning.contains("Rain")
  expect morning.contains("Weight 8.0 kg")
  expect morning.contains("The joey went hungry, and lost a heart. It needs 9 leaves by tonight.")
  screen = tester.play("lllll")
  expect screen.contains(" 95 ") and screen.contains("Weight 8.0 kg")
}

test "a step that holds early on a rainy day warns once she's soaked" {
  var early = Tester.in_forest(7), late = Tester.in_forest(7)
  var screen = early.play("zy2 l")
  expect screen.contains("Weight 7.8 kg") and screen.contains("Branch 51 mm, sag 71 cm")
  screen = late.play("zy" + "jk".repeat(10) + "2 l")
  expect screen.contains("Weight 8.5 kg") and screen.contains("CREAK! That would break 1 branch")
}

test "a sprig that she can pick early on a rainy day is too heavy once she's soaked" {
  var early = Tester.in_forest(2), late = Tester.in_forest(2)
  var screen = early.play("zy3 2 f")
  expect screen.contains("Leaves 3/8") and screen.contains("Weight 8.0 kg")
  screen = late.play("zy" + "jk".repeat(10) + "3 2 f")
  expect screen.contains("Leaves 0/8") and screen.contains("Those leaves would break her branch.")
}

test "a lost game's top line is short, and the next game starts dry" {
  var tester = Tester.in_forest(7)
  lost = tester.play("zyzyzy")
  expect lost.contains("Too many hungry nights") and top_line(lost) == "Day 3/10   Joey ···"
  screen = tester.play("r")
  expect screen.starts_with("Day 1/10") and screen.contains("Weight 7.4 kg")
  expect not screen.contains("Rain")
}
