// Plays the hunt that README.md shows, so that it runs as shown.
import ./compass
import ./grid { Tile }
import ./player { Player }
import ./seed_zero { to_the_clearing }

test "in the first hunt, an echo misleads, two true bearings cross, and the search wins" {
  var player = Player.on_seed(0)
  steps: List<(Text, List<Text>)> = [
    ("dddDD_", ["Antenna 055°", "Signal 46", "Bearing 1 is plotted"]),
    ("e", ["Bearing 1 is called an echo."]),
    (to_the_clearing, ["Open ground: sharp"]),
    ("aaaaaaaaAA_t", ["Antenna 285°", "Signal 71", "Bearing 2 is called true."]),
    ("hhhhhhhkkkkkkk", ["Open ground: sharp"]),
    ("aaAA_t", ["Antenna 245°", "Signal 80", "Bearing 3 is called true."]),
    ("jjjjhhhhhh", ["Pinned: very close"]),
    ("!", ["BEACON FOUND!", "Score 832", "Calls 3 of 3 right", "Bearing 1 was an echo"]),
  ]

  for (keys, texts) in steps {
    words = player.play(keys).words()
    for text in texts { expect words.contains(text) }
  }

  // The last two lines cross on the beacon's tile.
  (screen, beacon) = (player.press(""), Tile { x: 5, y: 6 })
  expect screen.text_at(beacon) == "◆◆"
  for bearing in player.state.game.bearings[1..] {
    aim = compass.direction(bearing.from.center(), beacon.center())
    expect compass.angle_between(bearing.heading, aim) <= 2
  }
}
