import ./grow
import ./samples { across, fed_until, out_on_the_limb, stout, thin, two_trees }

test "a jump lands where its preview showed, and costs its energy" {
  var played = out_on_the_limb(5)
  expect played.aimed_jump().flight.landing == :branch(across, 7)
  played.act(:jump)
  expect played.place == :branch(across, 7) and played.energy == full_energy - 5 - 6
}

test "each jump costs what README.md says, even a spring that ends where it began" {
  (kind, cost) = each((Jump.drop, 0), (:hop, 3), (:dive, 4), (:leap, 6), (:vault, 9), (:spring, 11))
  var played = Game { ..Game.new(two_trees()), place: :floor(15), energy: cost }
  played.act(:aim(kind))
  played.act(:jump)
  expect played.energy == 0
}

test "a move that breaks a branch is paid for when she goes ahead" {
  (paces, action, cost) = each((8, Action.walk(:right), 1), (6, :jump, 3))
  var played = out_on_the_limb(paces)
  for next in [Action.aim(:hop), action, :go_ahead] { played.act(next) }
  expect played.energy == full_energy - paces - cost
}

test "turning around is free, and doesn't move her" {
  var played = out_on_the_limb(2)
  played.act(:walk(:left))
  expect played.place == :branch(thin, 2) and played.energy == full_energy - 2
  played.act(:walk(:left))
  expect played.place == :branch(thin, 1)
}

test "walking on and on stops at the warning, and only going ahead breaks the branch" {
  var played = out_on_the_limb(30)
  expect played.place == :branch(thin, 8) and played.energy == full_energy - 8
  expect played.warning is not none and played.woods.snapped.is_empty()
  played.act(:go_ahead)
  expect played.place == :branch(stout, 9) and played.woods.snapped == [thin]
}

test "a jump onto weak wood waits as a warning, and then lands where its preview showed" {
  var played = out_on_the_limb(6)
  played.act(:aim(:hop))
  shown = played.aimed_jump()
  played.act(:jump)
  expect played.warning == shown and played.place == :branch(thin, 6)
  played.act(:go_ahead)
  expect played.place == shown.flight.landing and played.woods.snapped == [thin]
}

test "aiming, turning or sleeping withdraws a warning" {
  var played = out_on_the_limb(30)
  played.act(each(Action.aim(:hop), :aim(played.aim), :walk(:left), :sleep))
  expect played.act(:go_ahead) fails :no_warning
}

test "any other action withdraws a warning, even one that's refused" {
  var played = out_on_the_limb(30)
  expect played.act(:climb) fails :no_trunk
  expect played.act(:go_ahead) fails :no_warning
}

test "with no energy she can still drop, but not climb back" {
  var played = Game { ..Game.new(two_trees()), energy: 0 }
  expect played.act(:jump) fails :too_tired
  played.act(:aim(:drop))
  played.act(:jump)
  expect played.place == :floor(10)
  expect played.act(:climb) fails :too_tired
}

test "she picks a sprig from a pace away, and only once" {
  var played = out_on_the_limb(2)
  expect played.act(:pick) fails :nothing_in_reach
  played.act(:walk(:right))
  unladen = played.load().grams
  played.act(:pick)
  expect played.pouch.carried == 2 and played.load().grams == unladen + 120
  expect played.act(:pick) fails :nothing_in_reach
}

test "she won't pick leaves whose weight would break her branch" {
  var played = out_on_the_limb(30)
  expect played.act(:pick) fails :too_heavy
  expect played.pouch.picked == 0 and played.sprigs() == two_trees().first_sprigs
}

test "a sprig that's too heavy doesn't keep her from a smaller one" {
  var played = out_on_the_limb(8)
  played.shoots.push(Shoot { sprig: Sprig { place: :branch(thin, 7), leaves: 1 } })
  played.act(:pick)
  expect played.pouch.carried == 1
}

test "a broken branch's leaves can be picked up from the floor" {
  var played = out_on_the_limb(30)
  for action in [Action.go_ahead, :aim(:drop), :jump, :pick] { played.act(action) }
  expect played.place is :floor(_) and played.pouch.carried == 12
}

test "a leaf restores energy, and none is eaten in vain" {
  var played = out_on_the_limb(5)
  expect played.act(:eat) fails :pouch_empty
  played.act(:pick)
  expect played.act(:eat) fails :not_hungry
  played.act(:walk(:right))
  played.act(:eat)
  expect played.energy == full_energy and played.pouch.carried == 1 and played.pouch.eaten() == 1
}

test "overnight the joey eats and grows, a picked sprig stays a bud, and she leaves the limb" {
  var played = out_on_the_limb(4)
  played.act(:pick)
  played.act(:sleep)
  expect played.joey.day == 2 and played.pouch.eaten_by_joey == 2 and played.load().grams == 7700
  expect played.sprigs() == two_trees().first_sprigs[1..] and played.place == :trunk(0, 12)
}

test "she only sleeps well in her roost" {
  var played = Game.new(two_trees())
  for action in [Action.descend, :sleep] { played.act(action) }
  expect played.energy == 100
  for action in [Action.climb, :sleep] { played.act(action) }
  expect played.energy == 150
}

test "a branch counts as the roost only if that's its fork, and another tree's top doesn't" {
  (place, energy) = each(
    (Place.branch(thin, 3), 150),
    (:branch(stout, 3), 100),
    (:branch(across, 3), 100),
    (:trunk(1, 14), 100),
    (:floor(10), 100),
  )
  var played = Game { ..Game.new(two_trees()), place, energy: 120 }
  played.act(:sleep)
  expect played.energy == energy
}

test "a broken branch stays broken, and grows no more leaves" {
  var played = out_on_the_limb(30)
  for action in [Action.go_ahead, :sleep] { played.act(action) }
  expect played.woods.snapped == [thin]
  expect played.sprigs() == [Sprig { place: :branch(stout, 10), leaves: 20 }]
}

// A new game, with sprigs of these sizes in her roost.
fn with_sprigs_at_hand(sizes: [Size]) -> Game {
  var woods = two_trees()
  woods.first_sprigs = sizes.map(leaves => Sprig { place: woods.roost(), leaves })
  Game.new(woods)
}

test "a sprig that's picked on day 1 is a bud until day 4, and then is back in its old order" {
  var played = with_sprigs_at_hand([30, 20, 40])
  first = played.sprigs()
  played.act(:pick)
  for nights in [3, 2, 1] {
    expect played.buds() == [Shoot { sprig: first[1], nights }]
    expect played.sprigs() == [first[0], first[2]]
    played.act(:sleep)
  }

  expect played.joey.day == 4 and played.sprigs() == first and played.buds().is_empty()
}

test "a bud can't be picked, and doesn't keep her from a larger sprig or from its twin" {
  var played = with_sprigs_at_hand([1, 1, 4])
  for carried in [1, 2, 6] {
    played.act(:pick)
    expect played.pouch.carried == carried
  }

  expect played.act(:pick) fails :nothing_in_reach
}

test "a branch's buds go when it breaks, and a fallen sprig leaves none" {
  var played = out_on_the_limb(3)
  played.act(:pick)
  for _ in 0..6 { played.act(:walk(:right)) }
  expect played.buds().size == 1
  played.act(:go_ahead)
  expect played.buds().is_empty() and played.sprigs() == two_trees().first_sprigs[1..]
  for action in [Action.aim(:drop), :jump, :pick] { played.act(action) }
  expect played.pouch.carried == 14
  for _ in 0..3 {
    expect played.buds().is_empty()
    played.act(:sleep)
    expect played.sprigs() == two_trees().first_sprigs[2..]
  }
}

// A plain model of what grows, which goes by the day on which each thing happened. A grown forest
// has at most one sprig on a branch, so the keys are the sprigs themselves.
type Diary { picked_on: Map<Sprig, Int> = Map(), fell_on: Map<Sprig, Int> = Map() }

fn Diary.nights_to_wait(self, sprig: Sprig, day: Int) -> Int {
  if @picked_on.get(sprig) is some(picked) { max(picked + 3 - day, 0) } else { 0 }
}

fn Diary.check(edit self, played: Game) {
  day = played.joey.day
  var sprigs = List<Sprig>(), buds = List<Shoot>()
  for sprig in played.woods.first_sprigs {
    if played.woods.is_gone(sprig.place) { _ = @fell_on.get_or_insert(sprig, day) }
    nights = @nights_to_wait(sprig, day)
    if @fell_on.get(sprig) is some(fell) {
      if fell == day and nights == 0 { sprigs.push(sprig) }
    } else if nights == 0 {
      sprigs.push(sprig)
    } else {
      buds.push(Shoot { sprig, nights })
    }
  }

  expect played.sprigs() == sprigs and played.buds() == buds
}

test "in any game, the sprigs and buds are those that a diary of her picking gives" (
  seed: Int,
  days: [[(u8, Bool); 6]; 10],
) {
  var played = Game.new(grow.from_seed(seed)), diary = Diary {}
  for visits in days {
    // She's put by a sprig's place, which may be on the floor, and first may break its branch.
    for (choice, breaks) in visits {
      sprig = played.woods.first_sprigs[choice % played.woods.first_sprigs.size]
      :branch(id, _) = sprig.place else panic("it grows on a branch")
      played.place = :floor(played.woods.column(sprig.place))
      if breaks and choice % 5 == 0 { played.woods.snapped.push_unique(id) }
      diary.check(played)

      // Her own branch is made strong, so that she can stand at its tip.
      played.woods.branches[id].thickness = 90
      if not played.woods.is_gone(sprig.place) { played.place = sprig.place }
      at = played.sprig_in_reach() else continue
      diary.picked_on[played.shoots[at].sprig] = played.joey.day
      played.act(:pick)
      diary.check(played)
    }

    played.act(:sleep)
    diary.check(played)
    if played.joey.ending() is not none { return }
  }
}

test "on days 2, 5 and 8 each move adds 40 g, up to 800 g, and she wakes dry" {
  day = each(1..=10)
  var played = fed_until(day, two_trees())
  dry = played.load().grams
  for made in 1..=25 {
    played.act(if made % 2 == 1 { :descend } else { :climb })
    water = if [2, 5, 8].has(day) { min(40 * made, 800) } else { 0 }
    expect played.water == water and played.load().grams == dry + water
  }

  expect played.energy == 150 - 13 - 12 * 4
  played.act(:sleep)
  expect played.water == 0 and played.load().grams == dry + 300
}

test "a jump of any kind adds water, even a drop or one that ends where it began" {
  var played = out_on_the_limb(0, in_rain: true)
  for action in [Action.aim(each(Jump.all)), :jump] { played.act(action) }
  expect played.water == 40
}

test "turning, aiming, picking, eating and a refused move add no water" {
  var played = out_on_the_limb(5, in_rain: true)
  played.energy = 0
  expect played.act(:jump) fails :too_tired
  expect played.act(:climb) fails :no_trunk
  for action in [Action.walk(:left), :aim(:hop), :pick, :eat] { played.act(action) }
  expect played.water == 200
}

test "a step warns if its own water would break the branch, and then adds that just once" {
  // She weighs 8,100 g at the seventh pace, which is just what the eighth bears.
  var played = out_on_the_limb(3, in_rain: true)
  played.act(:pick)
  for _ in 0..30 { played.act(:walk(:right)) }
  expect played.place == :branch(thin, 7) and played.load().grams == 8100
  expect played.doomed_branches() == [thin] and played.water == 280
  played.act(:go_ahead)
  expect played.place == :branch(stout, 8) and played.water == 320
}

test "water counts when she picks, but only what she already carries" {
  // She weighs 8,020 g at the eighth pace, which bears 8,100 g.
  var played = out_on_the_limb(8, in_rain: true)
  played.shoots = [1, 1].map(leaves => Shoot { sprig: Sprig { place: played.place, leaves } })
  played.act(:pick)
  expect played.act(:pick) fails :too_heavy
}

test "in any play in the rain, she lands as previewed, on wood that bears her wet" (
  seed: Int,
  runs: List<(Action, u8)>,
) {
  var played = Game.new(grow.from_seed(seed))
  played.act(:sleep)
  for (action, repeats) in runs.filter(run => run.0 is not :sleep) {
    for _ in 0..=repeats % 9 {
      planned = if action is :go_ahead { played.warning } else { played.move_for(action) }
      before = played.load()
      played.act(action) catch _ { break }
      if planned is some(made) and played.warning is none {
        expect Load { ..played.load(), added_water: 0 } == before.landed_at(made.flight.landing)
      }

      expect played.woods.supports(played.load())
    }
  }
}

test "nothing more happens once the game is over" (action: Action) {
  var played = Game.new(two_trees())
  for _ in 0..3 { played.act(:sleep) }
  expect played.act(action) fails :game_over
}

test "in any play, a refused action changes nothing but the warning" (
  seed: Int,
  runs: List<(Action, u8)>,
) {
  var played = Game.new(grow.from_seed(seed))

  // Each action is repeated, since single ones would seldom get her far from the roost.
  for (action, repeats) in runs {
    for _ in 0..=repeats % 9 {
      before = Game { ..played, warning: none }
      played.act(action) catch _ { expect played == before }
      if action is :sleep { break }
    }
  }

  expect played.woods.supports(played.load())
}
