// Lays out the screen: a picture between lines of status, and any dialog over them.
import extra/term_ui as ui
import ./animation
import ./app { App }
import ./dialogs { Dialog }
import ./keys
import ./overview
import ./scene
import ./status

// This runs again after every key or timer, so it changes the state only inside a handler.
pub fn show(edit state: App) {
  keys.listen(edit state)
  if state.is_animating() and ui.every("frame", animation.frame_time) { _ = state.poses.remove(0) }
  show_game(state)
  if dialog_for(state) is some(dialog) {
    dialog.show(() => keys.listen_for_unnamed(edit state))
  } else {
    keys.listen_for_unnamed(edit state)
  }
}

fn show_game(state: App) {
  played = state.played
  preview = state.preview()
  ui.styled_text(status.summary(played), wraps: false)
  if state.mode is :map {
    ui.canvas((edit frame) => overview.draw(edit frame, played, preview.flight.landing))
    ui.label(overview.bud_legend)
    return ui.label(overview.legend(played))
  }

  arc = if state.is_animating() { none } else { some(preview) }
  ui.canvas((edit frame) => scene.draw(edit frame, played, state.pose(), arc))
  ui.styled_text(status.aim(played, preview), wraps: false)
  ui.with_size(height: :fixed(1), (columns, _) => {
    ui.styled_text(status.advice(played, state.notice, columns), wraps: false)
  })

  ui.label(
    "←→↑↓ move  w/s aim  space jump  f pick  e eat  z sleep  m map  ? help  q quit",
    style: ui.theme().muted,
  )
}

fn dialog_for(state: App) -> Dialog? {
  if state.played.joey.ending() is some(outcome) {
    return dialogs.ending(state.played, outcome, state.seed)
  }

  match state.mode {
    :playing | :map => none
    :help => dialogs.help(state.seed)
    :bedtime => dialogs.bedtime(state.played)
    :leaving => dialogs.leaving()
  }
}
