// How shadow looks on the revealed map, in full color, 256 colors, 16 and none.
import ./grid { Tile }
import ./player { Player }
import ./readback { Look, Screen, depths }

// The cells that come before the legend's words.
fn samples_of_shadow(screen: Screen) -> List<Look> {
  row = screen.rows[7][61..]
  expect row[6..].map(look => "{look.glyph}").join("").contains("radio shadow")
  row[..6]
}

test "each ground has the legend's look in shadow, and not in sight of the beacon" {
  var player = Player.on_seed_zero()
  _ = player.play("qg")
  screen = player.screen_in(each(depths))
  samples = samples_of_shadow(screen)
  for (x, y) in [(16, 13), (1, 12), (14, 19)] {
    expect screen.at(Tile { x, y }).all(look => samples.has(look))
  }

  for (x, y) in [(1, 1), (10, 7), (7, 4)] {
    expect not screen.at(Tile { x, y }).any(look => samples.has(look))
  }
}
