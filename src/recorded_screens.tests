// Guards against any change to the screen that wasn't meant. It holds every cell of five hunts to a
// record, in full color, 256 colors, 16 and none. If a screen is meant to change, look at the new
// one, and then record the new digest.
import codec
import colors { ColorSupport }
import sha256
import ./player { Player }
import ./seed_zero { echo_then_true, on_to_the_beacon, to_the_clearing }

// Each is a hunt in seed 0, with a screen after each group of keys.
const hunts: List<List<Text>> = [
  [echo_then_true, "qg"],
  [echo_then_true, on_to_the_beacon + "!"],
  ["_", echo_then_true, "qg", "j", "j"],
  [to_the_clearing] + List<Text>.filled(10, "!"),
  ["aaaaaa_ !!!!!!!!!!", "t", "e", "\t", "t", "u"],
]

fn digest_of_screens(depth: ColorSupport) -> Text {
  var seen = ""
  for hunt in hunts {
    var player = Player.on_seed(0)
    for keys in hunt {
      _ = player.play(keys)
      seen.add("{player.screen_in(depth)}")
    }
  }

  codec.hex(sha256.sha256(seen)[..8])
}

expect digest_of_screens(:true_color) == "e1861de93707099e"
expect digest_of_screens(:ansi256) == "b98cf6808c2994ed"
expect digest_of_screens(:ansi16) == "9f70121775a6889f"
expect digest_of_screens(:no_color) == "cad7c3da1edaa3a5"
