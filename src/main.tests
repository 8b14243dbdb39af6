// These tests run the real main on a fake terminal. Time is simulated, so waiting takes no time.
import sockets { FakeSignals }
import system { FakeEnv, FakeLog, FakeStdin, FakeStdout }
import unix { FakeTerminal }
import extra/tui
import ./grid { Tile }
import ./readback { Screen }
import ./seed_zero { to_the_clearing }

with Env = FakeEnv.new(),
  Log = FakeLog.new(),
  Signals = FakeSignals.new(),
  Stdin = FakeStdin { input: [], stays_open: true },
  Stdout, Console = FakeStdout.new(),
  Terminal = FakeTerminal.new()

test "q quits, and the terminal is put back" {
  // If the q were lost, the program would rightly keep running.
  run_as_written()
  Stdin.after(1s, " j")
  Stdin.after(2s, "qq")
  expect main() == 0 and Terminal.mode is :normal
  expect Stdout.out.contains("walk")
}

test "quitting after a hunt and the help is a success" {
  run_as_written()
  Env.arguments = ["--seed", "0"]
  Stdin.after(1s, " qg?nq")
  Stdin.after(2s, "q")
  expect main() == 0
}

test "--seed chooses the forest" {
  run_as_written()
  Env.arguments = ["--seed", "4242"]
  Stdin.after(1s, " qg")
  Stdin.after(2s, "q")
  expect main() == 0 and Stdout.out.contains("4242")
}

test "with TERM=xterm, the map is drawn for 16 colors" {
  run_as_written()
  Env.arguments = ["--seed", "0"]
  Env.vars["TERM"] = "xterm"
  Stdin.after(1s, " " + to_the_clearing + "\r".repeat(7))
  Stdin.after(2s, "\x03")
  _ = main()

  // The last screen is gone once the program leaves the alternate one.
  var pane = tui.Pane.new(80, 24, 0)
  _ = pane.push(Stdout.out.cut_bytes("\x1b[?1049l").0)
  screen = Screen.on_terminal(pane.frame(0), :ansi16)
  expect screen.contains("Daylight   0:26:30")
  expect screen.at(Tile { x: 23, y: 10 }).all(look => look.paper() == :green)
}

test "a seed that's out of range is refused" {
  Env.arguments = ["--seed", each("-1", "1000000", "oak")]
  expect main() == 2
}

test "Ctrl-C isn't a success" {
  run_as_written()
  Stdin.after(1s, "\x03")
  expect main() == 130
}

test "the terminal is put back after SIGTERM" {
  run_as_written()  // If the signal were lost, the program would rightly keep running.
  Signals.after(1s, :term)
  _ = main()
  expect Terminal.mode is :normal and Signals.exit_signal == :term
}

test "it says so if there's no terminal" {
  Terminal.attached = false
  expect main() == 1 and Log.lines.any(line => line.contains("can't use the terminal"))
}
