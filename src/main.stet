// beacon-hunt [--seed N]
//
// Runs the game on the terminal until the player quits.
import cli
import io
import screen_io { ScreenIo }
import terminal
import extra/term_ui as ui
import ./app { App }
import ./view

// Find a hidden radio beacon before dark. Press ? in the game for the keys.
data Options {
  seed: app.Seed?,  // play this forest, which is the same on any terminal of the same size
}

Options is cli.Cli { seed as "--seed N" }

// How long the program has to finish after a signal such as SIGTERM.
const time_to_stop = 5s

// Takes over the terminal, runs the view until it ends, and then puts the terminal back.
fn run_on_screen(seed: app.Seed) -> ui.Ending {
  (ending, received) = terminal.full_screen(time_to_stop, screen => with ScreenIo = screen.io() {
    (columns, rows) = screen.size()
    var state = App(seed, view.extent_for(columns, rows))
    state.dialog = :help
    depth = ScreenIo.palette()
    ui.run(
      edit state,
      ui.Options { uses_mouse: false },
      (edit draft, edit provider) => with ui.View = edit provider { view.show(edit draft, depth) },
    )
  })

  // If a signal stopped the program, it exits by that signal once main has returned.
  if received is some(signal) { Signals.exit_with_signal(signal) }
  ending
}

fn main() -> u8 {
  options = cli.read<Options>("beacon-hunt") catch e { return cli.report(e) }
  seed = options.seed else Random.below(app.seed_count)
  ending = run_on_screen(seed) catch e {
    return io.report(1, "beacon-hunt: can't use the terminal: {e}")
  }

  match ending {
    :quit => 0
    :interrupted => 130  // as a shell reports Ctrl-C
  }
}
