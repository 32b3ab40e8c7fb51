// Plays the game by its keys for the tests, at 80 by 24 and with no terminal.
import extra/term_ui as ui
import extra/tui { Color, Frame }
import ./animation
import ./app { App }
import ./forest { Forest }
import ./game { Game }
import ./samples { fed_until, two_trees }
import ./view

pub data Tester { state: App, session: ui.Session }

pub fn Tester.new(woods: Forest = two_trees()) -> Tester {
  Tester { state: App { seed: 0, played: Game.new(woods) }, session: ui.Session.new((80, 24)) }
}

// A new game in a numbered forest, with the help closed.
pub fn Tester.in_forest(seed: Int) -> Tester {
  Tester { state: App.new(seed), session: ui.Session.new((80, 24)) }
}

// A game on this day, in which she's in her roost with these leaves, and no night has been hungry.
pub fn Tester.on_day(day: Int, leaves: Size) -> Tester {
  var tester = Tester.new()
  tester.state.played = fed_until(day, two_trees())
  for _ in 0..leaves { tester.state.act(:pick) }
  tester
}

pub fn Tester.render(edit self) -> Frame {
  @session.render((edit provider) => with ui.View = edit provider { view.show(edit @state) })
}

// Returns the text on the screen after these keys are typed, with no wait for a replay.
pub fn Tester.type_keys(edit self, keys: Str) -> Text {
  @session.send_keys(keys)
  @render().text()
}

// Types each key once the last one's replay has ended, and returns the screen after them all.
pub fn Tester.play(edit self, keys: Str) -> Text {
  for key in keys.chars {
    _ = @type_keys("{key}")
    @watch_replay()
  }

  @type_keys("")
}

pub fn Tester.watch_replay(edit self) {
  while @state.is_animating() {
    @session.advance(animation.frame_time)
    _ = @type_keys("")
  }
}

pub fn Tester.color_in_top_line(edit self, text: Str) -> Color? {
  @render().runs()[0].first_where(run => run.text == text)?.style.color
}

pub fn screen_in_two_trees(keys: Str) -> Text {
  var tester = Tester.new()
  tester.type_keys(keys)
}
