// The state of the interface: a game, and what's being shown of it.
import ./animation
import ./game { Action, Game, Refusal }
import ./grow
import ./moves { Move }
import ./scene { Pose }

pub type Mode = playing | map | help | bedtime | leaving

// What came of the last action, where the picture doesn't say.
pub type Notice = refused(Refusal) | morning | hungry_morning | crash

pub data App {
  seed: Int,
  played: Game,
  mode: Mode = :playing,
  notice: Notice? = none,
  // What's still to be shown of the last jump.
  poses: List<Pose> = [],
}

pub fn App.new(seed: Int) -> App { App { seed, played: Game.new(grow.from_seed(seed)) } }

pub fn App.act(edit self, action: Action) {
  takeoff = @played.load()
  planned = @preview()
  hearts = @played.joey.health
  @played.act(action) catch reason {
    @notice = :refused(reason)
    return
  }

  @notice = match action {
    :sleep if @played.joey.health < hearts => :hungry_morning
    :sleep => :morning
    :go_ahead => :crash
    else => none
  }

  if action is :jump | :go_ahead and @played.warning is none {
    @poses = animation.poses(@played.woods, takeoff, planned.flight)
  }
}

// A question takes the y key, so a warning can't go on asking for it.
pub fn App.ask(edit self, question: Mode) {
  @played.withdraw_warning()
  @mode = question
}

pub fn App.is_animating(self) -> Bool { not @poses.is_empty() }

pub fn App.pose(self) -> Pose {
  @poses.first() else scene.resting_pose(@played.woods, @played.load())
}

// The move that y would make if there's a warning, and otherwise the one that space would.
pub fn App.preview(self) -> Move { @played.warning else @played.aimed_jump() }
