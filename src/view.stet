// What the screen shows, and what each key does.
import colors { ColorSupport }
import extra/term_ui as ui
import extra/tui { Key, Run, Style }
import ./app { App }
import ./debrief_panel
import ./grid { Tile }
import ./help
import ./hunt { Action, Debrief }
import ./hunt_panel
import ./landscape { Extent }
import ./log_panel
import ./logbook { Call }
import ./map_view
import ./panel
import ./picture { Picture }

// The notice and the list of keys.
const footer_rows = 2

// The forest that fills a terminal of this size, as nearly as a forest can.
pub fn extent_for(columns: Int, rows: Int) -> Extent {
  Extent {
    width: ((columns - panel.columns) / 2).clamp(landscape.min_width, landscape.max_width),
    height: (rows - footer_rows).clamp(landscape.min_height, landscape.max_height),
  }
}

const action_keys: List<(Key, Action)> = [
  (:up, :walk(:north)),
  (:right, :walk(:east)),
  (:down, :walk(:south)),
  (:left, :walk(:west)),
  (:char('k'), :walk(:north)),
  (:char('l'), :walk(:east)),
  (:char('j'), :walk(:south)),
  (:char('h'), :walk(:west)),
  (:char('a'), :turn(-3)),
  (:char('d'), :turn(3)),
  (:char('A'), :turn(-1)),
  (:char('D'), :turn(1)),
  (:char(' '), :plot),
  (:enter, :search),
]

const call_keys: List<(Key, Call?)> = [(:char('t'), :true), (:char('e'), :echo), (:char('u'), none)]

// This runs again after every key, so the state changes only inside `if ui.is_pressed(…)`.
pub fn show(edit state: App, depth: ColorSupport) {
  var size: (Size, Size) = (0, 0)
  ui.with_size((columns, rows) => {
    size = (columns, rows)
    if state.debrief is not none and ui.is_pressed(:char('n')) {
      state = state.next_forest(extent_for(columns, rows))
    }

    if state.debrief is some(debrief) {
      debrief_screen(state, debrief, depth)
      if pressed_step() is some(by) { state.move_choice(by) }
    } else if state.chosen is some(chosen) {
      log_screen(edit state, chosen, depth)
    } else {
      hunt_screen(edit state, depth)
    }
  })

  if ui.is_pressed(:char('?')) { state.dialog = :help }

  // q is next to a, so one press doesn't throw a hunt away.
  if ui.is_pressed(:char('q')) {
    if state.debrief is none { state.dialog = :leaving } else { ui.quit() }
  }

  match state.dialog {
    some(:help) => help_dialog(edit state, size.0, size.1)
    some(:leaving) => leaving_dialog(edit state)
    none => {}
  }
}

fn hunt_screen(edit state: App, depth: ColorSupport) {
  game = state.game
  map_and_panel(
    game.position,
    depth,
    () => map_view.hunt_map(game, depth: depth),
    rows => hunt_panel.draw(game, rows),
  )
  footer(
    state.notice,
    [
      ("←↑↓→", "walk"),
      ("a/d/A/D", "turn"),
      ("Space", "plot"),
      ("Enter", "search"),
      ("Tab", "log"),
      ("t/e/u", "call"),
    ],
    gap: " ",
  )

  for (key, action) in action_keys {
    if ui.is_pressed(key) { state.act(action) }
  }

  take_calls(edit state)
  if ui.is_pressed(:tab) { state.open_log() }
}

fn log_screen(edit state: App, chosen: Size, depth: ColorSupport) {
  game = state.game
  map_and_panel(
    game.bearings[chosen].from,
    depth,
    () => map_view.hunt_map(game, chosen, depth),
    rows => log_panel.draw(game, chosen, rows),
  )
  footer(app.describe_call(game, chosen), [
    ("↑↓", "choose"),
    ("t", "true"),
    ("e", "echo"),
    ("u", "take back"),
    ("Tab/Esc", "shut the log"),
  ])

  take_calls(edit state)
  if pressed_step() is some(by) { state.move_choice(by) }
  if ui.is_pressed(:tab) or ui.is_pressed(:escape) { state.shut_log() }
}

fn take_calls(edit state: App) {
  for (key, call) in call_keys {
    if ui.is_pressed(key) { state.call(call) }
  }
}

// Which way a key moves through a list of bearings.
fn pressed_step() -> Int? {
  if ui.is_pressed(:up) or ui.is_pressed(:char('k')) { return -1 }
  if ui.is_pressed(:down) or ui.is_pressed(:char('j')) { 1 } else { none }
}

fn debrief_screen(state: App, debrief: Debrief, depth: ColorSupport) {
  (game, chosen) = (state.game, state.chosen)
  map_and_panel(
    debrief.beacon,
    depth,
    () => map_view.debrief_map(game, debrief, chosen, depth),
    rows => debrief_panel.draw(game, debrief, chosen, state.seed, rows),
  )
  footer(app.describe_verdict(debrief, chosen), [("↑↓", "choose a bearing"), ("n", "new forest")])
}

fn map_and_panel(
  focus: Tile,
  depth: ColorSupport,
  draw_map: fn() -> Picture,
  draw_panel: fn(Size) -> Picture,
) {
  ui.row(() => {
    ui.canvas((edit frame) => map_view.show(draw_map(), focus, edit frame, depth))
    ui.canvas(width: :fixed(panel.columns), (edit frame) => {
      draw_panel(frame.rows).copy_to(edit frame, 0, 0, depth)
    })
  })
}

// The keys of a hunt fit in 80 columns only with a narrow gap, so each is brighter than its effect.
fn footer(notice: Str, keys: [(Str, Str)], gap: Str = "  ") {
  ui.label(notice, style: Style { bold: true })
  var runs = List<Run>()
  for (key, effect) in keys + [("?", "help"), ("q", "quit")] {
    runs.push(Run { text: if runs.is_empty() { "{key}" } else { "{gap}{key}" } })
    runs.push(Run { text: " {effect}", style: Style { dim: true } })
  }

  ui.styled_text(runs, wraps: false)
}

// The help scrolls if it doesn't fit, above a prompt that always shows.
fn help_dialog(edit state: App, columns: Size, rows: Size) {
  // The border and its margins take four columns, and a scroll bar one more. The border and the
  // prompt take three rows.
  width = min(columns, 80)
  whole = help.lines(width - 4)
  spare_rows = rows - 3 - whole.size
  ui.dialog(
    "help",
    "Forest Beacon Hunt",
    width: :fixed(width),
    height: :fixed(min(rows, whole.size + 4)),
    () => {
      if spare_rows >= 0 {
        for line in whole { ui.label(line) }
        ui.spacer()
        ui.label("Press Space to go on.", style: Style { bold: true })
      } else {
        lines = help.lines(width - 5)
        ui.scroll_list("text", lines.size, index => ui.label(lines[index]))
        ui.label("↑↓ to scroll. Press Space to go on.", style: Style { bold: true })
        if pressed_step() is some(by) { ui.scroll_by("text", by) }
      }

      for key in [Key.char(' '), :enter, :escape, :char('?')] {
        if ui.is_pressed(key) { state.dialog = none }
      }

      if ui.is_pressed(:char('q')) {
        state.dialog = if state.debrief is none { :leaving } else { none }
      }
    },
  )
}

fn leaving_dialog(edit state: App) {
  ui.dialog("leaving", "Leave the hunt?", width: :fixed(40), () => {
    ui.text(" q    quit\n g    give up, and see the beacon\n Esc  keep hunting")
    if ui.is_pressed(:char('q')) { ui.quit() }
    if ui.is_pressed(:escape) { state.dialog = none }
    if ui.is_pressed(:char('g')) {
      state.dialog = none
      state.act(:give_up)
    }
  })
}
