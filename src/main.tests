// These tests run the real main on a fake terminal. Time is simulated, so waiting takes no time.
import sockets { FakeSignals }
import system { FakeEnv, FakeLog, FakeStdin, FakeStdout }
import unix { FakeTerminal }
import extra/tui

with Env = FakeEnv.new(),
  Log = FakeLog.new(),
  Signals = FakeSignals.new(),
  Stdin = FakeStdin { input: [], stays_open: true },
  Stdout, Console = FakeStdout.new(),
  Terminal = FakeTerminal.new()

test "q quits, and the terminal is put back" {
  // If the q were lost, the program would rightly keep running.
  run_as_written()
  Stdin.after(1s, "j")
  Stdin.after(2s, "qy")
  expect main() == 0 and Terminal.mode is :normal
  expect Stdout.out.contains("Energy")
}

test "--seed chooses the forest" with Env = FakeEnv { arguments: ["--seed", "7"] } {
  run_as_written()
  Stdin.after(1s, "qy")
  expect main() == 0 and Stdout.out.contains("forest 7 ")
}

test "a seed that isn't a number is refused" with Env = FakeEnv { arguments: ["--seed", "x"] } {
  expect main() == 2 and Stdout.out.is_empty()
  expect Log.lines == ["limb: --seed has to be an integer (see --help)"]
}

// Keys that lead from the opening help to itself, play, the map and each question.
const ways_to_screens = ["", "x", "xm", "xz", "xq"]

test "Ctrl-C isn't a success, on any screen" {
  run_as_written()
  Stdin.after(1s, each(ways_to_screens) + "\x03")
  expect main() == 130
}

test "Ctrl-L closes the help as Ctrl-A does, and also clears the screen to draw it again" {
  run_as_written()
  (key, clears_again) = each(("\x0c", true), ("\x01", false))
  Stdin.after(1s, key)
  Stdin.after(2s, "zyzyzyq")
  expect main() == 0 and (Stdout.out.utf8_lossy().count("\x1b[2J") > 1) == clears_again
}

test "the terminal is put back after SIGTERM" {
  run_as_written()  // If the signal were lost, the program would rightly keep running.
  Signals.after(1s, :term)
  _ = main()
  expect Terminal.mode is :normal and Signals.exit_signal == :term
}

test "it says so if there's no terminal" {
  Terminal.attached = false
  expect main() == 1 and Log.lines.any(line => line.contains("can't use the terminal"))
}

// Runs a new game in forest 7, and returns what the terminal shows after these bursts of bytes.
// Each replay ends before the next burst.
fn terminal_after(bursts: [Str]) -> Text {
  Env.arguments = ["--seed", "7"]
  Stdout.out.clear()
  for at, burst in bursts { Stdin.after(3s * (at + 1), burst) }
  Stdin.after(3s * (bursts.size + 1), "\x03")
  expect main() == 130

  var terminal = tui.Pane.new(80, 24, 0)
  (until_exit, _) = Stdout.out.cut_bytes("\x1b[?1049l")
  _ = terminal.push(until_exit)
  terminal.frame(0).text()
}

test "Alt-y only closes the map or the help, and leaves a warning waiting" {
  run_as_written()
  (cover, alt_y) = (each("m", "?"), "\x1by")
  warned = terminal_after(["x2 ", "ll"])
  expect warned.contains("CREAK!") and warned.contains(" 146 ")
  expect terminal_after(["x2 ", "ll", cover, alt_y]) == warned
  expect terminal_after(["x2 ", "ll", cover, alt_y, alt_y]) == warned
  broken = terminal_after(["x2 ", "ll", cover, alt_y, alt_y, "y"])
  expect broken.contains("CRACK!") and broken.contains(" 145 ")
}

// Every key that has a job on some screen. Ctrl-C and Ctrl-Z come last.
const keys_with_jobs = "hjklws123456 fezm?qyrn".char_list().map(key => "{key}")
  + ["\x1b[A", "\x1b[B", "\x1b[C", "\x1b[D", "\x03", "\x1a"]

test "on any screen, Alt with any key does just what x does" {
  run_as_written()

  // The last two lead to a warning and to an ending.
  way = each(ways_to_screens.map(keys => "{keys}") + ["x2 ll", "xzyzyzy"])
  after_x = terminal_after([way, "x"])
  for key in keys_with_jobs { expect terminal_after([way, "\x1b{key}"]) == after_x }
}

test "Esc and a second key that comes a little later are two keys" {
  run_as_written()
  Stdin.after(1s, "\x1b")
  Stdin.after(1100ms, "zyzyzyq")
  Stdin.after(2s, "\x03")
  expect main() == 0
}
