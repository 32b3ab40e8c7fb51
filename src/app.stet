// The state of the interface: a game, and what's being shown of it.
import ./game { Action, Game, Refusal }
import ./grow
import ./moves { Move }

pub data App {
  seed: Int,
  played: Game,
  // Why the last action didn't happen.
  refusal: Refusal? = none,
}

pub fn App.new(seed: Int) -> App { App { seed, played: Game.new(grow.from_seed(seed)) } }

pub fn App.act(edit self, action: Action) {
  @refusal = none
  @played.act(action) catch reason { @refusal = reason }
}

// The move that y would make if there's a warning, and otherwise the one that space would.
pub fn App.preview(self) -> Move { @played.warning else @played.preview() }
