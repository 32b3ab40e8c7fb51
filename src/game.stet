// The state of a game, and what the player can do to it.
import ./flight { Jump }
import ./forest { Forest, Load, Place, Side }
import ./moves { Move }

pub const full_energy = 150
const mother_grams = 7000

pub type Action =
  | walk(Side)
  | climb
  | descend
  | aim(Jump)
  | jump
  // Makes the move that she was just warned about.
  | go_ahead

pub type Refusal = no_footing | no_trunk | too_tired | no_warning

pub type Game {
  pub readonly woods: Forest,
  pub readonly place: Place,
  pub readonly facing: Side = :right,
  pub readonly aim: Jump = :leap,
  pub readonly energy: Int = full_energy,
  // The move that was just held back, because it would break a branch.
  pub readonly warning: Move? = none,
}
  claim 0 <= @energy <= full_energy
  // She's never left on a branch that's gone, or that can't bear her.
  claim @woods.supports(Load { place: @place, grams: mother_grams })
  claim if @warning is some(risky) {
    flight.lands_safely(@woods, risky.flight, mother_grams) and risky.energy <= @energy
  }

pub fn Game.new(take woods: Forest) -> Game { Game { place: woods.roost(), woods } }

pub fn Game.load(self) -> Load { Load { place: @place, grams: mother_grams } }

// The jump that she's aiming now.
pub fn Game.preview(self) -> Move { moves.jump(@woods, @load(), @aim, @facing) }

pub fn Game.act(edit self, action: Action) {
  // A jump that she has the energy for lands where its preview showed, or else waits as a warning.
  claim if action is :jump and (old self).preview().energy <= old @energy {
    succeeds
      and if (old self).preview().breaks_a_branch() {
        @warning == (old self).preview() and @place == old @place
      } else {
        @place == (old self).preview().flight.landing
      }
  }

  // Only going ahead after a warning breaks anything, and it does just what the warning said.
  claim if action is :go_ahead and old @warning is some(risky) {
    @woods == Forest { ..old @woods, snapped: old @woods.snapped + risky.flight.snapped }
      and @place == risky.flight.landing
  } else {
    @woods == old @woods
  }

  claim if action is :climb and succeeds { @energy < old @energy }
  claim if action is :jump and @aim == :drop { @energy == old @energy }

  warned = @warning.take()
  match action {
    :walk(side) => @walk(side)
    :climb => @attempt(moves.climb(@woods, @place) else fail Refusal.no_trunk)
    :descend => @attempt(moves.descend(@woods, @place) else fail Refusal.no_trunk)
    :aim(kind) => @aim = kind
    :jump => @attempt(@preview())
    :go_ahead => @make(warned else fail Refusal.no_warning)
  }
}

// She turns on the spot first, so that she can aim either way from anywhere.
fn Game.walk(edit self, side: Side) {
  proved require @warning is none

  if side == @facing {
    @attempt(moves.step(@woods, @load(), side) else fail Refusal.no_footing)
  } else {
    @facing = side
  }
}

fn Game.attempt(edit self, take planned: Move) {
  proved require @warning is none and flight.lands_safely(@woods, planned.flight, @load().grams)

  if planned.energy > @energy { fail Refusal.too_tired }
  if planned.breaks_a_branch() { @warning = planned } else { @make(planned) }
}

fn Game.make(edit self, planned: Move) {
  proved require @warning is none and flight.lands_safely(@woods, planned.flight, @load().grams)
  proved require planned.energy <= @energy

  @energy -= planned.energy
  @place = planned.flight.landing
  @woods.snapped.extend(planned.flight.snapped)
}
