import extra/tui { Color }
import ./forest { Sprig }
import ./samples { stout, two_trees }
import ./screens { top_line }
import ./tester { Tester, screen_in_two_trees }

// ## The help

test "the help explains weak wood, buds, spare leaves and rain, and is whole at 80 by 24" {
  screen = screen_in_two_trees("?")
  for words in [
    "╭ Out on a Limb",
    "a red ~, won't bear you",
    "leaves a bud",
    ". then o then O",
    "in 3 nights",
    "5 spare ones",
    "rain adds 40 g a move",
    "see the whole forest",
    "Press any key to play.",
    "╰",
  ] {
    expect screen.contains(words)
  }

  expect not screen.contains("…") and top_line(screen) == top_line(screen_in_two_trees(""))
}

test "the key that closes the help does nothing else" {
  expect screen_in_two_trees("?").contains("Press any key to play.")
    and screen_in_two_trees("? ") == screen_in_two_trees("")
}

// ## Bedtime

test "sleeping asks first, and says what the night would bring" {
  expect screen_in_two_trees("z").contains("It would go hungry")
    and screen_in_two_trees("z").contains("with 150 energy")
  expect screen_in_two_trees("jz").contains("with 100 energy")
    and screen_in_two_trees("zz").contains("Day 1/10")
}

test "the night brings what the question said it would" {
  // She's on the roost's own branch with 2 leaves, or on a lower one with 20.
  (keys, verdict, energy, kept, hearts) = each(
    ("lllf", "It would go hungry", 150, 0, "♥♥·"),
    ("jjjjjjlllllllllf", "That's enough. She'll keep 5.", 100, 5, "♥♥♥"),
  )
  question = screen_in_two_trees(keys + "z")
  morning = screen_in_two_trees(keys + "zy")
  expect question.contains(verdict) and question.contains("wake with {energy} energy")
  expect morning.contains(" {energy}   Leaves {kept}/8   Joey {hearts}")
}

test "six leaves of seven aren't enough, and seven are" {
  (seed, keys, count, color, verdict) = each(
    (27, "2 lflh1 f", "6/7", Color.yellow, "It would go hungry, and lose a heart."),
    (7, "2 lf2 f", "7/7", Color.green, "That's enough."),
  )
  var tester = Tester.in_forest(seed)
  expect tester.play(keys).contains("Leaves {count}") and tester.color_in_top_line(count) == color
  expect tester.play("z").contains(verdict)
}

test "on any day, the screen says that supper is enough just if sleeping then costs no heart" {
  day = each(1..=joey.last_day)
  for leaves in 0..=20 {
    var tester = Tester.on_day(day, leaves)
    color = tester.color_in_top_line("{leaves}/{6 + day}")
    question = tester.type_keys("z")
    is_fed = tester.type_keys("y").contains("Joey ♥♥♥")
    expect is_fed == (tester.state.played.joey.health == joey.full_health)
    expect color == if is_fed { Color.green } else { :yellow }
    expect question.contains("That's enough.") == is_fed
    expect question.contains("It would go hungry, and lose a heart.") == not is_fed
  }
}

test "on any day, she wakes with just the leaves that the question said she'd keep" {
  day = each(1..=joey.last_day)
  for (beyond_supper, kept) in [(-1, 0), (0, 0), (1, 1), (4, 4), (5, 5), (6, 5), (9, 5)] {
    var tester = Tester.on_day(day, 6 + day + beyond_supper)
    question = tester.type_keys("z")
    expect if kept == 0 {
      not question.contains("keep")
    } else {
      question.contains("That's enough. She'll keep {kept}.")
    }

    morning = tester.type_keys("y")
    expect tester.state.played.pouch.carried == kept
    expect morning.contains("Leaves {kept}/") == (day < joey.last_day)
    expect morning.contains("Left over: {kept}.") == (day == joey.last_day)
  }
}

// ## Quitting

test "quitting asks first" {
  (keys, quits) = each(("q", false), ("qny", false), ("qy", true), ("?qy", true))
  var tester = Tester.new()
  _ = tester.type_keys(keys)
  expect tester.session.has_quit() == quits
}

// ## The endings

test "ten good suppers win, and the leaves add up" {
  // The stout branch has three sprigs, so one is back each day. She walks out, picks it and eats
  // one leaf. She wakes at its fork.
  var woods = two_trees()
  woods.first_sprigs = List.filled(3, Sprig { place: :branch(stout, 10), leaves: 20 })
  var tester = Tester.new(woods)
  screen = tester.type_keys("jjjjjj" + "lllllllllfezy".repeat(10))
  expect screen.contains("The joey is grown!")
  expect screen.contains("Leaves picked: 200. She ate 10, and the joey ate 185.")
  expect screen.contains("Left over: 5.")
}

test "three hungry nights lose, and then she can start again" {
  expect screen_in_two_trees("zyzyzy").contains("Too many hungry nights")
  expect screen_in_two_trees("zyzyzyr?").contains("forest 0")
    and screen_in_two_trees("zyzyzyn?").contains("forest 1")
}

test "a lost game gives the last day that was played, and what was left over" {
  var tester = Tester.in_forest(27)
  expect tester.play("2 lflh1 fzyzy").contains("Day 3/10")
  screen = tester.play("zy")
  expect screen.contains("Too many hungry nights") and screen.contains("Day 3/10")
  (_, some(below)) = screen.cut_text("Leaves picked: 6. She ate 0, and the joey ate 6.")
    else panic("it gives the leaves")
  expect below.lines()[1].contains("Left over: 0.")
}

test "an ending stays on the screen at any key that it doesn't offer" {
  var tester = Tester.in_forest(7)
  expect tester.play("zyzyzy").contains("Too many hungry nights")
  lost = tester.render()
  _ = tester.play(each("m", "?", "z", " ", "y", "\r", "\x1b"))
  expect tester.render().runs() == lost.runs()
  expect tester.play("n?").contains("forest 8 ")
}

test "after the last forest comes the first" {
  var tester = Tester.in_forest(9223372036854775807)
  expect tester.play("zyzyzyn?").contains("forest -9223372036854775808 ")
}
