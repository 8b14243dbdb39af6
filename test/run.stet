// Types into the built program, PROGRAM, on a terminal of its own, and checks what it draws.
//
// It guards what only the built program shows: that it starts, takes keys and quits on a terminal,
// from a small window up to the largest forest with a full log. The tests in src/ check the screens
// in detail, with no terminal.
import exec
import net
import settings
import tasks
import extra/tui

// Plays the program's output on `screen`, which is a terminal emulator, until that shows `text`.
fn wait_for(terminal: net.Conn, edit screen: tui.Pane, text: Str) {
  while screen.is_updating() or not screen.frame(0).text().contains(text) {
    output = tasks.limit_waits(10s, () => terminal.next()) catch _ { none }
    _ = screen.push(output else panic("it didn't show {text}, but {screen.frame(0).text()}"))
  }
}

// Starts the game, types each group of keys and waits for its text, and then quits.
fn play(columns: tui.Dimension, rows: tui.Dimension, steps: [(Text, Text)]) {
  program = settings.program("PROGRAM") else panic("PROGRAM isn't set")
  options = exec.Start {
    input: :terminal,
    output: :terminal,
    rows: u16(rows),
    columns: u16(columns),
    input_permit: exec.any_input(),
  }

  :started(child) = exec.start(program, options) else panic("it didn't start")
  terminal = Exec.stream(child, :input) else panic("it has no terminal")
  var screen = tui.Pane.new(columns, rows, 0)
  wait_for(terminal, edit screen, "Forest Beacon Hunt")
  for (keys, text) in steps {
    terminal.add(keys.bytes)
    wait_for(terminal, edit screen, text)
  }

  terminal.add("q".bytes)

  // Read to the end, since it can't end while the terminal's buffer is full.
  while tasks.limit_waits(10s, () => terminal.next()) is not none {}
  if not exec.wait_for_end(child) is :exited(0) { panic("it didn't end cleanly") }
}

fn main() {
  play(80, 24, [
    (" ddd ", "Bearing 1 is plotted at 045°"),
    ("\tt", "▸  1 045° true"),
    ("qg", "YOU GAVE UP"),
  ])

  // The smallest window in which all of the help can be read.
  play(40, 9, [
    ("", "↑↓ to scroll. Press Space to go on."),
    ("j".repeat(60), "20° of it."),
    (" ", "Daylight   1:20:00"),
    ("qg", "YOU GAVE UP"),
  ])

  // The largest forest, with as many bearings as its 340 minutes of daylight allow.
  var steps: List<(Text, Text)> = [(" ", "5:40:00")]
  for batch in 1..=16 {
    steps.push((" ".repeat(20), "Bearing {20 * batch} is plotted"))
  }

  // 20 minutes are left, and a search would take 8 of them.
  steps.push(("", "Find now       517"))

  // The choice wraps round to the first twenty, whose calls all repeat the first.
  steps.push(("\t", "▸320 000° none"))
  steps.push(("je".repeat(20), "▸ 20 000° echo"))
  steps.push(("\t", "Antenna"))
  steps.push(("", "Find   517 ± calls"))
  steps.push((" ".repeat(20), "NIGHT HAS FALLEN"))
  steps.push(("n", "A beacon is transmitting"))
  steps.push(("qg", "YOU GAVE UP"))
  play(440, 110, steps)
}
