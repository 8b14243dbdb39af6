// How the plotted lines look on a terminal, in full color, 256 colors, 16 and none.
import ./grid { Tile }
import ./player { Player }
import ./readback { Look, Screen, depths }

// Whether a cell has the same backdrop as the cliffs that nothing is drawn on.
fn looks_like_rock(look: Look, screen: Screen) -> Bool {
  row = screen.rows.first_where(cells => cells.any(cell => cell.glyph == '▲'))
    else panic("a cliff shows")
  row.any(cell => cell.glyph == '▲' and cell.backdrop() == look.backdrop())
}

test "the chosen line shows the nine rocks that it crosses, however it's called" {
  var player = Player.on_seed_zero()
  _ = player.play("aaaaaa_\t" + each("", "t", "e") + each("", "qg"))
  screen = player.screen_in(each(depths))
  for x in 0..26 {
    is_rock = x is 2 | 3 | 11 | 19..=24
    for look in screen.at(Tile { x, y: 9 }) { expect looks_like_rock(look, screen) == is_rock }
  }
}
