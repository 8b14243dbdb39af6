// What the screen shows, and what each key does.
import extra/term_ui as ui
import extra/tui { Key, Style }
import ./app { App, Review }
import ./grid { Tile }
import ./hunt { Action, Hunt }
import ./landscape { Extent }
import ./map_view
import ./panel
import ./picture { Picture }

// The notice and the list of keys.
const footer_rows = 2

// The forest that fills a terminal of this size, as nearly as a forest can.
pub fn extent_for(columns: Int, rows: Int) -> Extent {
  Extent {
    width: ((columns - panel.columns) / 2).clamp(landscape.min_width, landscape.max_width),
    height: (rows - footer_rows).clamp(landscape.min_height, landscape.max_height),
  }
}

const action_keys: List<(Key, Action)> = [
  (:up, :walk(:north)),
  (:right, :walk(:east)),
  (:down, :walk(:south)),
  (:left, :walk(:west)),
  (:char('k'), :walk(:north)),
  (:char('l'), :walk(:east)),
  (:char('j'), :walk(:south)),
  (:char('h'), :walk(:west)),
  (:char('a'), :turn(-3)),
  (:char('d'), :turn(3)),
  (:char('A'), :turn(-1)),
  (:char('D'), :turn(1)),
  (:char(' '), :plot),
  (:enter, :search),
]

// This runs again after every key, so the state changes only inside `if ui.is_pressed(…)`.
pub fn show(edit state: App) {
  if edit state.review is some(review) {
    review_screen(state.game, state.seed, edit review)
  } else {
    hunt_screen(edit state)
  }

  if ui.is_pressed(:char('q')) { ui.quit() }
}

fn hunt_screen(edit state: App) {
  game = state.game
  map_and_panel(
    game.position,
    () => map_view.during_hunt(game),
    rows => panel.during_hunt(game, rows),
  )
  footer(state.notice, "←↑↓→ walk  a/d turn  A/D fine  Space plot  Enter search  q quit")

  for (key, action) in action_keys {
    if ui.is_pressed(key) { state.act(action) }
  }
}

fn review_screen(game: Hunt, seed: app.Seed, edit review: Review) {
  if ui.is_pressed(:up) or ui.is_pressed(:char('k')) { review.move_selection(-1) }
  if ui.is_pressed(:down) or ui.is_pressed(:char('j')) { review.move_selection(1) }

  (truth, selected) = (review.truth, review.selected)
  map_and_panel(
    truth.beacon,
    () => map_view.revealed(game, truth, selected),
    rows => panel.revealed(game, truth, selected, seed, rows),
  )
  footer(review.explanation(), "↑↓ choose a bearing  q quit")
}

fn map_and_panel(focus: Tile, draw_map: fn() -> Picture, draw_panel: fn(Size) -> Picture) {
  ui.row(() => {
    ui.canvas((edit frame) => map_view.show(draw_map(), focus, edit frame))
    ui.canvas(width: :fixed(panel.columns), (edit frame) => {
      draw_panel(frame.rows).copy_to(edit frame, 0, 0)
    })
  })
}

fn footer(notice: Str, keys: Str) {
  ui.label(notice, style: Style { bold: true })
  ui.label(keys, style: Style { dim: true })
}
