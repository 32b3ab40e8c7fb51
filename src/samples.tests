// The forests and games that the tests share.
import ./app { App }
import ./flight { Jump }
import ./forest { Branch, Forest, Side, Sprig, Tree }
import ./game { Action, Game }
import ./grow
import ./screens { cells_of }

pub const thin = 0
pub const stout = 1
pub const across = 2

// Two trees. The first has a thin branch above a stout one, and the second reaches toward them.
pub fn two_trees() -> Forest {
  Forest {
    last_column: 40,
    trees: [Tree { column: 10, rungs: 12 }, Tree { column: 29, rungs: 14 }],
    branches: [
      Branch { tree: 0, fork: 12, side: :right, paces: 10, rise: 0, thickness: 60 },
      Branch { tree: 0, fork: 6, side: :right, paces: 10, rise: 5, thickness: 80 },
      Branch { tree: 1, fork: 12, side: :left, paces: 7, rise: 0, thickness: 58 },
    ],
    first_sprigs: [
      Sprig { place: :branch(thin, 4), leaves: 2 },
      Sprig { place: :branch(thin, 9), leaves: 12 },
      Sprig { place: :branch(stout, 10), leaves: 20 },
    ],
    home: 0,
  }
}

// The same, but the lower branch is too weak to catch her if the thin one breaks.
pub fn two_weak_branches() -> Forest {
  var woods = two_trees()
  woods.branches[stout].thickness = 40
  woods
}

// A new game among the two trees, after each action has been taken that many times.
pub fn game_after(runs: [(Action, Int)]) -> Game {
  var played = Game.new(two_trees())
  for (action, times) in runs {
    for _ in 0..times { played.act(action) }
  }

  played
}

// The same, after she has walked this far along the thin branch. For rain, she first sleeps a
// night.
pub fn out_on_the_limb(paces: Int, in_rain: Bool = false) -> Game {
  game_after([(:sleep, if in_rain { 1 } else { 0 }), (:walk(:right), paces)])
}

// A grown forest with thinner wood, as if on a later day, so that warnings are common.
pub fn thinned_forest(seed: Int, millimeters: Int = 10) -> Forest {
  var woods = grow.from_seed(seed)
  for edit branch in woods.branches { branch.thickness -= millimeters }
  woods
}

// A game in which each branch has broken today if its bit in `broken` is set.
pub fn after_breaking(seed: Int, broken: u64) -> Game {
  var woods = grow.from_seed(seed)
  for id in 0..woods.branches.size {
    if ((broken >> id) & 1) == 1 { woods.snapped.push(id) }
  }

  Game.new(woods)
}

// A game on this day's morning, with no leaves kept and no heart lost. Her roost is full of single
// leaves, and she has only picked enough of those for each supper.
pub fn fed_until(day: Int, take woods: Forest) -> Game {
  woods.first_sprigs.append(List.filled(60, Sprig { place: woods.roost(), leaves: 1 }))
  var played = Game.new(woods)
  for earlier in 1..day {
    for _ in 0..6 + earlier { played.act(:pick) }
    played.act(:sleep)
  }

  played
}

// One part of a random game, in which she walks and then jumps.
pub data RandomLeg { side: Side, paces: Paces, jump: Jump }

pub type Paces = u8 where it <= 8

// The states of a short game in a thinned forest, in which she picks what she can and goes ahead at
// every warning. There's one after each walk and jump, and one on each side of a crash, so they
// have warnings, fallen sprigs, buds and replays.
pub fn states_in(seed: Int, nights: u8, legs: [RandomLeg]) -> List<App> {
  var state = App { seed, played: Game.new(thinned_forest(seed)) }, states = List<App>()
  for _ in 0..nights % 3 { state.act(:sleep) }
  for leg in legs {
    for actions in [List.filled(leg.paces, Action.walk(leg.side)), [:pick, :aim(leg.jump), :jump]] {
      for action in actions {
        state.poses.clear()
        state.act(action)
        if state.played.warning is none { continue }
        states.push(state)
        state.act(:go_ahead)
        states.push(state)
      }

      states.push(state)
    }
  }

  states.dedup()
  states
}

// A game with a warning waiting, and the same game once she has gone ahead.
pub data Crash { before: Game, after: Game }

pub fn Crash.broken(self) -> [Size] { @after.woods.snapped[@before.woods.snapped.size..] }

pub fn crashes_among(states: [App]) -> List<Crash> {
  var crashes = List<Crash>()
  for at, state in states {
    if state.played.warning is none { continue }
    crashes.push(Crash { before: state.played, after: states[at + 1].played })
  }

  crashes
}

// Three games that differ only in a few sprigs, to show what buds change in a picture. Those sprigs
// have no leaves, and so no weight. In `budded` they come first and she picked them, in `grown`
// they come last and she didn't, and `bare` has none.
pub data BudComparison { budded: Game, grown: Game, bare: Game, bud_glyph: Char }

// The thin branch is crowded with sprigs. She walks out to pick, sleeps up to two nights, and walks
// out again, perhaps as far as a warning.
pub fn BudComparison.new(empty: [u8], full: [u8], nights: u8, paces: u8) -> BudComparison {
  zeros = empty.map(at => Sprig { place: :branch(thin, at % 9 + 1), leaves: 0 })
  others = full.map(at => Sprig { place: :branch(thin, at % 9 + 1), leaves: at % 4 + 1 })
  BudComparison {
    budded: walk_twice(zeros + others, true, nights % 3, paces % 12),
    grown: walk_twice(others + zeros, false, nights % 3, paces % 12),
    bare: walk_twice(others, false, nights % 3, paces % 12),
    bud_glyph: ['.', 'o', 'O'][nights % 3],
  }
}

fn walk_twice(sprigs: [Sprig], picks: Bool, nights: Int, paces: Int) -> Game {
  var played = Game.new(Forest { ..two_trees(), first_sprigs: copy sprigs })
  for _ in 0..8 {
    played.act(:walk(:right))
    while picks and played.sprig_in_reach() is some(at) and played.shoots[at].sprig.leaves == 0 {
      played.act(:pick)
    }
  }

  for _ in 0..9 { played.act(:walk(:left)) }
  for _ in 0..nights { played.act(:sleep) }
  for _ in 0..paces { played.act(:walk(:right)) }
  played
}

// Each bud has to be where its number would hang, and all else has to be as if it weren't there.
pub fn BudComparison.expect_buds_in_place(self, view: fn(Game) -> Text) {
  (budded, bare) = (view(@budded), view(@bare))
  buds = cells_of(@bud_glyph, budded)
  expect buds == cells_of('0', view(@grown))
  for glyph in "1234#~".chars { expect cells_of(glyph, budded) == cells_of(glyph, bare) }
  for glyph in "▀▄█─┃".chars {
    expect cells_of(glyph, budded) == cells_of(glyph, bare).difference(buds)
  }
}
