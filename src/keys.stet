// What each key does. A key goes down this file, until one of these deals with it:
//
// 1. `listen` gets it from term_ui, or `listen_for_unnamed` does if term_ui has no name for it.
// 2. `handle` leaves Ctrl-C and Ctrl-Z to term_ui, and turns any other combination into `idle_key`.
// 3. `press` deals with a replay, and opens, answers or closes a dialog or the map.
// 4. `press_at_ending` takes it once the game is over. Until then `press_in_play` does, and gives
//    the game the action that `action_for` finds.
import extra/term_ui as ui
import extra/tui { Event, Key }
import ./app { App }
import ./flight { Jump }
import ./game { Action }

// A key that has no job of its own.
const idle_key = Key.char('x')

pub fn listen(edit state: App) { ui.intercept_keys(event => handle(edit state, event)) }

// `intercept_keys` isn't offered the sequences that term_ui has no name for. Those that begin with
// Esc O are keys, such as Shift-F1 on some terminals, and those that end in E are the keypad's 5.
// While a dialog is open, this has to be called inside it.
pub fn listen_for_unnamed(edit state: App) {
  ui.on_event(event => {
    :unknown(bytes) = event else return false
    is_key = bytes.starts_with("\x1bO") or (bytes.starts_with("\x1b[") and bytes.ends_with("E"))
    is_key and handle(edit state, :key(idle_key, :plain))
  })
}

// Returns false for an event that term_ui should have too.
fn handle(edit state: App, event: Event) -> Bool {
  spec before = old state

  // Only a plain key moves her, breaks a branch, sleeps, starts a new game or answers yes to quit.
  claim event is :key(_, :plain) or state.played == before.played
  claim if event is not :key(_, :plain) { ui.quit never called }

  // Any combination but Ctrl-C and Ctrl-Z goes back to play and ends a replay, and does no more.
  claim if event is :key(key, mods)
      and mods != :plain
      and not (mods == :ctrl and key is :char('c') | :char('z'))
      and before.played.joey.ending() is none {
    state == App { ..before, mode: :playing, poses: [] }
  }

  // Those two are left to term_ui, to stop or suspend the program, and pasted text is ignored.
  claim if event is :key(:char('c') | :char('z'), :ctrl) | :paste(_) {
    state == before and not result
  }

  :key(key, mods) = event else return false
  if mods == :ctrl and key is :char('c') | :char('z') { return false }
  press(edit state, if mods == :plain { key } else { idle_key })

  // term_ui redraws the screen at Ctrl-L.
  not (mods == :ctrl and key == :char('l'))
}

fn press(edit state: App, key: Key) {
  spec before = old state
  spec is_live = before.played.joey.ending() is none

  // Only y changes the trees, and only if a warning is waiting, with no dialog or map over it.
  claim if is_live and state.played.woods != before.played.woods {
    key == :char('y') and before.mode is :playing and before.played.warning is not none
  }

  // No question opens with a warning waiting under it, since both would ask for y.
  claim if state.mode is :bedtime | :leaving and state.mode != before.mode {
    state.played.warning is none
  }

  // Opening the map or the help, or going back from one, leaves the game and its warning alone.
  claim if is_live
      and (state.mode is :map | :help or (before.mode is :map | :help and state.mode is :playing)) {
    state.played == before.played
  }

  // Space moves her only as the preview on the screen said, and so never while she's in the air.
  claim if key == :char(' ') and state.played.place != before.played.place {
    before.mode is :playing
      and before.poses.is_empty()
      and state.played.place == before.preview().flight.landing
  }

  // While a replay runs, space changes nothing at all, so it can't lead to a jump later either. Any
  // other key cuts it short. So a replay never outlives its move, and only a jump or the y that
  // answers a warning starts one.
  claim if key == :char(' ') and not before.poses.is_empty() {
    state == before
  } else if not state.poses.is_empty() {
    before.mode is :playing
      and (key == :char(' ') or (key == :char('y') and before.played.warning is not none))
  }

  if key == :char(' ') and state.is_animating() { return }
  state.poses.clear()
  if state.played.joey.ending() is not none { return press_at_ending(edit state, key) }

  // Any key closes a dialog or the map.
  match (replace(edit state.mode, :playing), key) {
    (:playing, :char('m')) => state.mode = :map
    (:playing, :char('?')) => state.mode = :help
    (:playing, :char('z')) => state.ask(:bedtime)
    (:bedtime, :char('y')) => state.act(:sleep)
    (:leaving, :char('y')) => ui.quit()
    (:playing | :help, :char('q')) => state.ask(:leaving)
    (:playing, _) => press_in_play(edit state, key)
    else => {}
  }
}

fn press_at_ending(edit state: App, key: Key) {
  // An ending stands until r or n starts a new game, and that game doesn't open in a replay.
  claim if key is :char('r') | :char('n') {
    state.poses.is_empty()
  } else {
    state.played == old state.played
  }

  match key {
    :char('r') => state = App.new(state.seed)
    :char('n') => state = App.new(state.seed +% 1)  // After the last forest comes the first.
    :char('q') => ui.quit()
    else => {}
  }
}

fn press_in_play(edit state: App, key: Key) {
  is_jump_shown = state.preview() == state.played.aimed_jump()
  action = action_for(key, state.played.aim) else return

  // She never makes a jump whose preview isn't on the screen, so then space just brings it back.
  state.act(if action is :jump and not is_jump_shown { :aim(state.played.aim) } else { action })
}

// Going ahead has a key of its own, so that one that's held down can't run through a warning.
fn action_for(key: Key, aim: Jump) -> Action? {
  match key {
    :left | :char('h') => :walk(:left)
    :right | :char('l') => :walk(:right)
    :up | :char('k') => :climb
    :down | :char('j') => :descend
    :char('w') => :aim(try Jump.all.get(Int(aim) + 1))
    :char('s') => :aim(try Jump.all.get(Int(aim) - 1))
    :char(digit) if digit.is_digit() => :aim(try Jump.all.get(Int(digit) - Int('1')))
    :char(' ') => :jump
    :char('f') => :pick
    :char('e') => :eat
    :char('y') => :go_ahead
    else => none
  }
}
