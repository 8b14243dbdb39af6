// How the revealed map's lines show their verdicts, and which one is chosen.
import extra/tui { Style }
import ./grid { Tile }
import ./player { Player, down, echo_then_true }
import ./readback { Look, Screen }

fn expect_every_dot_to_show(player: Player, screen: Screen) {
  for tile in player.state.game.woods().tiles() {
    for look in screen.at(tile).filter(look => look.has_dots()) {
      expect look.style.color != look.style.background
    }
  }
}

fn line_at(screen: Screen, tile: Tile) -> Look {
  screen.at(tile).first_where(look => look.has_dots()) else panic("a line crosses the tile")
}

test "with 16 colors, a true line that isn't chosen shows over the trees" {
  (ending, result) = each(("qg", "YOU GAVE UP"), ("jhhhjhhkhhkkkhhhhhhhk!", "Score          794"))
  var player = Player.on_seed_zero()
  text = player.play(echo_then_true + ending)
  expect text.contains(result) and text.contains("Bearing 1 was an echo")

  screen = player.screen_in(:ansi16)
  for (x, y) in [(14, 9), (12, 8), (8, 7), (1, 5)] {
    look = line_at(screen, Tile { x, y })
    expect look.style.background == :green and look.style.color != :green
  }

  expect_every_dot_to_show(player, screen)
}

test "with 16 colors, a stray, an echo and a true line all show, and change when they're chosen" {
  var player = Player.on_seed_zero(), seen = List<Style>()
  _ = player.play("_" + echo_then_true + "qg")
  for notice in ["Bearing 3 was true", "Bearing 1 was a stray", "Bearing 2 was an echo"] {
    expect player.press(down).contains(notice)
    screen = player.screen_in(:ansi16)
    expect_every_dot_to_show(player, screen)
    for (x, y) in [(26, 3), (27, 8), (12, 8)] {
      seen.push_unique(Style { ..line_at(screen, Tile { x, y }).style, background: :usual })
    }
  }

  // Each of the three has one look while it's chosen, and another while it isn't.
  expect seen.size == 6
}
