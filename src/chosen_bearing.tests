// How the revealed map picks out the bearing that's chosen.
import ./grid { Tile }
import ./player { Outing, Player, down, up }
import ./readback { depths }

test "a shared tile has the chosen bearing's tag" {
  var player = Player.on_seed(0)
  for (keys, tag) in [("dddDD_" + "d".repeat(12) + "_qg", "01"), (down, "02"), (up, "01")] {
    _ = player.play(keys)
    expect player.screen_in(:true_color).text_at(Tile { x: 26, y: 9 }) == tag
  }
}

test "of four echoing cliffs, only the chosen echo's stands out" {
  var player = Player.on_seed(0)
  depth = each(depths)
  _ = player.play("_" + "dd_".repeat(9) + "qg")
  for (notice, marks) in [
    ("Bearing 2 was an echo", "»« )) )) ))"),
    ("Bearing 3 was an echo", ")) »« )) ))"),
    ("Bearing 4 was a stray", ")) )) )) ))"),
  ] {
    expect player.press("").contains(notice)
    screen = player.screen_in(depth)
    cliffs = [(28, 6), (28, 8), (25, 14), (29, 14)]
    expect cliffs.map(((x, y)) => screen.text_at(Tile { x, y })).join(" ") == marks
    _ = player.press(down)
  }
}

test "whichever bearing is chosen, its tag shows, and no cliff stands out but its own" (
  outing: Outing,
) {
  var player = Player.after(outing)

  // A fan of bearings from one tile, so that tags and cliffs are shared.
  for _ in 0..8 {
    player.state.act(:turn(4))
    player.state.act(:plot)
  }

  player.state.act(:give_up)
  for _ in 0..player.state.game.bearings.size {
    _ = player.press(down)
    (some(debrief), some(index)) =
      (player.state.debrief, player.state.chosen) else panic("the hunt is over")
    chosen = debrief.verdicts[index]
    screen = player.screen_in(:no_color)
    tag = if chosen.bearing.from == debrief.beacon { "◆◆" } else { (index + 1).zero_pad(2) }

    expect screen.text_at(chosen.bearing.from) == tag
    for verdict in debrief.verdicts {
      some(:echo(face)) = verdict.source else continue
      is_its_own = chosen.source is some(:echo(own)) and own.rock == face.rock
      expect screen.text_at(face.rock) == if is_its_own { "»«" } else { "))" }
    }
  }
}
