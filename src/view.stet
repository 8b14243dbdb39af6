// What the screen shows, and what each key does.
import extra/term_ui as ui
import extra/tui { Key, Style }
import ./app { App }
import ./hunt { Action }
import ./landscape { Extent }
import ./map_view
import ./panel

// The notice and the list of keys.
const footer_rows = 2

// The forest that fills a terminal of this size, as nearly as a forest can.
pub fn extent_for(columns: Int, rows: Int) -> Extent {
  Extent {
    width: ((columns - panel.columns) / 2).clamp(landscape.min_width, landscape.max_width),
    height: (rows - footer_rows).clamp(landscape.min_height, landscape.max_height),
  }
}

const action_keys: List<(Key, Action)> = [
  (:up, :walk(:north)),
  (:right, :walk(:east)),
  (:down, :walk(:south)),
  (:left, :walk(:west)),
  (:char('k'), :walk(:north)),
  (:char('l'), :walk(:east)),
  (:char('j'), :walk(:south)),
  (:char('h'), :walk(:west)),
  (:char('a'), :turn(-3)),
  (:char('d'), :turn(3)),
  (:char('A'), :turn(-1)),
  (:char('D'), :turn(1)),
  (:char(' '), :plot),
]

// This runs again after every key, so the state changes only inside `if ui.is_pressed(…)`.
pub fn show(edit state: App) {
  game = state.game
  ui.row(() => {
    ui.canvas((edit frame) => map_view.show(map_view.during_hunt(game), game.position, edit frame))
    ui.canvas(width: :fixed(panel.columns), (edit frame) => {
      panel.during_hunt(game, frame.rows).copy_to(edit frame, 0, 0)
    })
  })

  ui.label(state.notice, style: Style { bold: true })
  ui.label("←↑↓→ walk  a/d turn  A/D fine  Space plot  q quit", style: Style { dim: true })

  for (key, action) in action_keys {
    if ui.is_pressed(key) { state.act(action) }
  }

  if ui.is_pressed(:char('q')) { ui.quit() }
}
