// The state of a game, and what the player can do to it.
import ./flight { Jump }
import ./forest { Forest, Load, Place, Side, Sprig }
import ./joey { Joey }
import ./moves { Move }
import ./pouch { Pouch }
import ./rain
import ./shoot { Shoot, nights_to_grow, overnight }

// She wakes with full energy in her roost, and with less anywhere else.
pub const full_energy = 150
pub const restless_energy = 100
pub const leaf_energy = 6
pub const leaf_grams = 60
const mother_grams = 7000

pub type Action =
  | walk(Side)
  | climb
  | descend
  | aim(Jump)
  | jump
  | pick
  | eat
  | sleep
  // Makes the move that she was just warned about.
  | go_ahead

pub type Refusal =
  | no_footing
  | no_trunk
  | too_tired
  | no_warning
  | nothing_in_reach
  | too_heavy
  | pouch_empty
  | not_hungry
  | game_over

pub type Game {
  pub readonly woods: Forest,
  pub readonly place: Place,
  pub readonly facing: Side = :right,
  pub readonly aim: Jump = :leap,
  pub readonly energy: Int = full_energy,
  pub readonly joey: Joey = Joey.new(),
  pub readonly pouch: Pouch = Pouch.new(),
  // The grams of rain in her fur.
  pub readonly water: Size = 0,
  // How far each sprig has grown, in the forest's order. A broken branch's stay here until night.
  pub readonly shoots: List<Shoot>,
  // The move that was just held back, because it would break a branch.
  pub readonly warning: Move? = none,
}
  claim 0 <= @energy <= full_energy
  claim @water <= 800
  claim is_rainy(@joey.day) or @water == 0
  // She's never left on a branch that's gone, or that can't bear her.
  claim @woods.is_safe(@place, weight(@joey, @pouch.carried, @water))
  claim if @warning is some(risky) {
    risky.is_fair(@woods, landing_weight(@joey, @pouch.carried, @water))
      and risky.energy <= @energy
      and @joey.ending() is none
  }

fn weight(young: Joey, leaves: Size, water: Size) -> Int {
  claim result == 7000 + 400 + 300 * (young.day - 1) + 60 * leaves + water

  mother_grams + young.grams() + leaves * leaf_grams + water
}

spec fn is_rainy(day: Int) -> Bool { day == 2 or day == 5 or day == 8 }

spec fn water_after_move(day: Int, water: Int) -> Int {
  if is_rainy(day) { min(water + 40, 800) } else { 0 }
}

// What she'll weigh when her next move ends.
spec fn landing_weight(young: Joey, leaves: Int, water: Int) -> Int {
  7000 + 400 + 300 * (young.day - 1) + 60 * leaves + water_after_move(young.day, water)
}

pub fn Game.new(take woods: Forest) -> Game {
  claim result.sprigs() == woods.first_sprigs
    and result.buds().is_empty()
    and result.pouch.carried == 0
  claim result.water == 0

  Game { place: woods.roost(), shoots: woods.first_sprigs.map(sprig => Shoot { sprig }), woods }
}

// The sprigs that are there to be picked, whether they hang or have fallen.
pub fn Game.sprigs(self) -> List<Sprig> {
  claim every shoot in @shoots { shoot.nights > 0 or result.has(shoot.sprig) }
  claim every sprig in result { @shoots.has(Shoot { sprig, nights: 0 }) }

  @shoots.filter(shoot => not shoot.is_bud()).map(shoot => shoot.sprig)
}

// There's no bud on a broken branch, so a fallen sprig leaves none either.
pub fn Game.buds(self) -> List<Shoot> {
  claim every shoot: Shoot {
    result.has(shoot)
      == (@shoots.has(shoot) and shoot.nights > 0 and not @woods.is_gone(shoot.sprig.place))
  }

  @shoots.filter(shoot => shoot.is_bud() and not @woods.is_gone(shoot.sprig.place))
}

// Every move is planned from this.
pub fn Game.load(self) -> Load {
  claim result.place == @place and result.grams == weight(@joey, @pouch.carried, @water)
  claim result.landing_grams() == landing_weight(@joey, @pouch.carried, @water)

  // On a day without rain, a move is planned for just her, the joey and the leaves.
  claim is_rainy(@joey.day)
    or (result.grams == weight(@joey, @pouch.carried, 0) and result.added_water == 0)

  Load {
    place: @place,
    grams: weight(@joey, @pouch.carried, @water),
    added_water: rain.added_water(@joey.day, @water),
  }
}

// The jump that she's aiming now.
pub fn Game.aimed_jump(self) -> Move { moves.jump(@woods, @load(), @aim, @facing) }

// The position in `shoots` of the sprig that she'd pick. It's the smallest in reach, so that one
// that's too heavy for her branch doesn't keep her from another.
pub fn Game.sprig_in_reach(self) -> Size? {
  claim if result is some(at) {
    at < @shoots.size and @shoots[at].nights == 0 and @woods.is_in_reach(@shoots[at].sprig, @load())
  }

  // No bud keeps her from a sprig.
  claim every sprig in @sprigs() {
    if @woods.is_in_reach(sprig, @load()) {
      result is some(at) and @shoots[at].sprig.leaves <= sprig.leaves
    }
  }

  at = try @shoots.find_min_by(shoot => (not @can_pick(shoot), shoot.sprig.leaves))
  if @can_pick(@shoots[at]) { at } else { none }
}

fn Game.can_pick(self, shoot: Shoot) -> Bool {
  not shoot.is_bud() and @woods.is_in_reach(shoot.sprig, @load())
}

// Of the buds in reach, the one that's back soonest, and of those the smallest.
pub fn Game.bud_in_reach(self) -> Shoot? {
  claim if result is some(bud) { @buds().has(bud) and @woods.is_in_reach(bud.sprig, @load()) }
  claim every other in @buds() {
    if @woods.is_in_reach(other.sprig, @load()) {
      result is some(bud)
        and bud.nights <= other.nights
        and (bud.nights < other.nights or bud.sprig.leaves <= other.sprig.leaves)
    }
  }

  buds = @buds()
  at = try buds.find_min_by(
    bud => (not @woods.is_in_reach(bud.sprig, @load()), bud.nights, bud.sprig.leaves)
  )
  if @woods.is_in_reach(buds[at].sprig, @load()) { buds[at] } else { none }
}

pub fn Game.is_at_roost(self) -> Bool { @woods.nearest_bed(@place) == @woods.roost() }

// The leaves that she'd keep if she slept now.
pub fn Game.spare_leaves(self) -> Size { @joey.spares(@pouch.carried) }

// The branches that going ahead would break. There are none unless a warning is waiting.
pub fn Game.doomed_branches(self) -> List<Size> {
  claim if @warning is none { result.is_empty() }

  if @warning is some(risky) { risky.flight.snapped } else { [] }
}

pub fn Game.withdraw_warning(edit self) {
  claim self == Game { ..old self, warning: none }

  @warning = none
}

pub fn Game.act(edit self, action: Action) {
  // ## Moves

  // Every move is refused just if she can't pay for it, and otherwise it warns or goes as planned.
  // So a jump lands where its preview showed.
  claim if (old @joey).ending() is none and (old self).move_for(action) is some(planned) {
    if planned.energy > old @energy {
      fails
    } else if planned.breaks_a_branch() {
      succeeds and @warning == planned and @place == old @place and @energy == old @energy
    } else {
      succeeds and @place == planned.flight.landing and @energy == old @energy - planned.energy
    }
  }

  // Climbing always costs energy, and dropping never does.
  claim if action is :climb and succeeds { @energy < old @energy }
  claim if action is :jump and @aim == :drop { @energy == old @energy }

  // Aiming, picking and turning are free, as is anything that's refused, and they don't move her.
  claim if fails or action is :aim(_) | :pick or (action is :walk(side) and side != old @facing) {
    @energy == old @energy and @place == old @place
  }

  // Only walking turns her, and only aiming changes her aim.
  claim @facing == if succeeds and action is :walk(side) { side } else { old @facing }
  claim @aim == if succeeds and action is :aim(kind) { kind } else { old @aim }

  // ## Warnings and broken branches

  // A warning is only ever for the move that was just asked for, so any other action withdraws it.
  claim if @warning is some(risky) {
    succeeds and risky.breaks_a_branch() and (old self).move_for(action) == risky
  }

  // She can go ahead if there's a warning, and only then.
  claim if action is :go_ahead { succeeds == (old @warning is not none) }

  // Only going ahead after a warning breaks anything, and it does just what the warning said.
  claim if action is :go_ahead and succeeds and old @warning is some(risky) {
    @woods == Forest { ..old @woods, snapped: old @woods.snapped + risky.flight.snapped }
      and @place == risky.flight.landing
      and @energy == old @energy - risky.energy
  } else {
    @woods == old @woods
  }

  // The branches that it breaks are exactly those that the screen was given to mark.
  claim if action is :go_ahead {
    @woods.snapped == old @woods.snapped + (old self).doomed_branches()
  }

  // Whatever she does, a branch that would bear her if she landed at its tip stays standing.
  claim every id in @woods.snapped {
    (old @woods.snapped).has(id)
      or not @woods.is_sound(id, landing_weight(old @joey, old @pouch.carried, old @water))
  }

  // ## Water

  // Water comes once with each move that's made, even one that breaks branches, and in no other
  // way. She's then at just the weight that the move was planned for.
  claim if succeeds
      and @warning is none
      and (action is :go_ahead or (old self).move_for(action) is not none) {
    @water == water_after_move(@joey.day, old @water)
      and weight(@joey, @pouch.carried, @water)
        == landing_weight(old @joey, old @pouch.carried, old @water)
  } else if action is not :sleep {
    @water == old @water
  }

  // Rain never traps her on a limb, since a step back toward the trunk breaks nothing.
  claim if action is :walk(side)
      and old @place is :branch(id, _)
      and side != (old @woods).branches[id].side {
    @warning is none
  }

  // ## Leaves

  // She picks all of the sprig that's offered, and is refused just if it would break her branch.
  claim if action is :pick and (old @joey).ending() is none {
    if (old self).sprig_in_reach() is some(at)
        and @woods.is_safe(
          @place,
          weight(@joey, old @pouch.carried + (old @shoots)[at].sprig.leaves, @water),
        ) {
      succeeds and is_picked(old @shoots, @shoots, at)
    } else {
      fails
    }
  }

  // Eating turns one leaf into energy, and is refused just if she has none or would waste some.
  claim if action is :eat and (old @joey).ending() is none {
    if old @pouch.carried > 0 and old @energy + 6 <= 150 {
      succeeds
        and @pouch.carried == old @pouch.carried - 1
        and @pouch.eaten_by_mother == old @pouch.eaten_by_mother + 1
        and @energy == old @energy + 6
        and @place == old @place
    } else {
      fails
    }
  }

  // Every leaf that's counted as picked came off a sprig, and none leaves a sprig uncounted.
  claim if action is :sleep {
    @pouch.picked == old @pouch.picked
  } else {
    @pouch.picked + leaves_on(@shoots) == old @pouch.picked + leaves_on(old @shoots)
  }

  // No fall, however hard, costs her a leaf.
  claim if action is not :eat | :sleep { @pouch.eaten() == (old @pouch).eaten() }

  // A refusal leaves every leaf where it was, and only picking and the night change what grows.
  claim if fails { @pouch == old @pouch and @shoots == old @shoots }
  claim if action is not :pick | :sleep { @shoots == old @shoots }

  // ## The night

  // Until the game ends she can always sleep, and nothing else passes a night.
  claim if action is :sleep and (old @joey).ending() is none {
    succeeds and is_morning_after(old self, self) and @shoots == overnight(old @shoots, @woods)
  } else {
    @joey == old @joey
  }

  // She wakes with just the leaves that the question at bedtime was given to promise.
  claim if action is :sleep and succeeds { @pouch.carried == (old self).spare_leaves() }

  // The joey never goes hungry on a night when she keeps a leaf.
  claim if @joey.health < old @joey.health { @pouch.carried == 0 }

  // She wakes dry, wherever she sleeps.
  claim if action is :sleep and succeeds { @water == 0 }

  // Each night takes one off every bud's wait, and after its last night the sprig is back.
  claim if action is :sleep and succeeds {
    every bud in (old self).buds() {
      if bud.nights == 1 {
        @sprigs().has(bud.sprig)
      } else {
        @buds().any(later => later.sprig == bud.sprig and later.nights == bud.nights - 1)
      }
    }
  }

  // No sprig appears in any other way, and so none comes back early, larger or on a broken branch.
  claim every sprig in @sprigs() {
    (old self).sprigs().has(sprig)
      or (action is :sleep and (old self).buds().has(Shoot { sprig, nights: 1 }))
  }

  // The night takes the sprigs that have fallen, and no others.
  claim if action is :sleep and succeeds {
    every sprig in (old self).sprigs() { @sprigs().has(sprig) == not @woods.is_gone(sprig.place) }
  }

  warned = @warning.take()
  if @joey.ending() is not none { fail Refusal.game_over }
  match action {
    :walk(side) => @walk(side)
    :climb => @attempt(moves.climb(@woods, @place) else fail Refusal.no_trunk)
    :descend => @attempt(moves.descend(@woods, @place) else fail Refusal.no_trunk)
    :aim(kind) => @aim = kind
    :jump => @attempt(@aimed_jump())
    :pick => @pick()
    :eat => @eat()
    :sleep => @sleep()
    :go_ahead => @make(warned else fail Refusal.no_warning)
  }
}

// The move that an action asks for, if it has one. This is only for the claims on `act`.
fn Game.move_for(self, action: Action) -> Move? {
  match action {
    :walk(side) if side == @facing => moves.step(@woods, @load(), side)
    :climb => moves.climb(@woods, @place)
    :descend => moves.descend(@woods, @place)
    :jump => @aimed_jump()
    else => none
  }
}

spec fn is_morning_after(evening: Game, morning: Game) -> Bool {
  beyond_supper = evening.pouch.carried - (6 + evening.joey.day)
  hearts_lost = if beyond_supper < 0 { 1 } else { 0 }
  kept = max(0, min(beyond_supper, 5))
  evening.woods.is_bed_for(evening.place, morning.place)
    and morning.energy == (if evening.woods.is_roost(morning.place) { 150 } else { 100 })
    and morning.pouch.carried == kept
    and morning.pouch.eaten_by_joey == evening.pouch.eaten_by_joey + evening.pouch.carried - kept
    and morning.joey.day == evening.joey.day + 1
    and morning.joey.health == evening.joey.health - hearts_lost
}

// The one at `at` has three nights to wait, and no other has changed.
spec fn is_picked(before: [Shoot], after: [Shoot], at: Int) -> Bool {
  after.size == before.size and every other, shoot in before {
    after[other].sprig == shoot.sprig
      and after[other].nights == if other == at { 3 } else { shoot.nights }
  }
}

spec fn leaves_on(shoots: [Shoot]) -> Int {
  shoots.sum(shoot => if shoot.nights == 0 { shoot.sprig.leaves } else { 0 })
}

// She turns on the spot first, so that she can aim either way from anywhere.
fn Game.walk(edit self, side: Side) {
  proved require @warning is none and @joey.ending() is none

  if side == @facing {
    @attempt(moves.step(@woods, @load(), side) else fail Refusal.no_footing)
  } else {
    @facing = side
  }
}

fn Game.attempt(edit self, take planned: Move) {
  proved require planned.is_fair(@woods, landing_weight(@joey, @pouch.carried, @water))
  proved require @warning is none and @joey.ending() is none

  if planned.energy > @energy { fail Refusal.too_tired }
  if planned.breaks_a_branch() { @warning = planned } else { @make(planned) }
}

fn Game.make(edit self, planned: Move) {
  proved require planned.is_fair(@woods, landing_weight(@joey, @pouch.carried, @water))
  proved require @warning is none and planned.energy <= @energy

  @energy -= planned.energy
  @place = planned.flight.landing
  @water += rain.added_water(@joey.day, @water)
  @woods.snapped.extend(planned.flight.snapped)
}

fn Game.pick(edit self) {
  proved require @warning is none

  at = @sprig_in_reach() else fail Refusal.nothing_in_reach
  leaves = @shoots[at].sprig.leaves
  laden = Load { place: @place, grams: weight(@joey, @pouch.carried + leaves, @water) }
  if not @woods.supports(laden) { fail Refusal.too_heavy }
  @shoots[at].nights = nights_to_grow
  @pouch.add(leaves)
}

fn Game.eat(edit self) {
  proved require @warning is none

  if @pouch.carried == 0 { fail Refusal.pouch_empty }
  if @energy + leaf_energy > full_energy { fail Refusal.not_hungry }
  @pouch.feed_mother()
  @energy += leaf_energy
}

fn Game.sleep(edit self) {
  proved require @warning is none and @joey.ending() is none

  @energy = if @is_at_roost() { full_energy } else { restless_energy }
  @place = @woods.nearest_bed(@place)
  @water = 0
  supper = @pouch.carried - @spare_leaves()
  @joey.pass_night(supper)
  @pouch.feed_joey(supper)
  @shoots = overnight(@shoots, @woods)
}
