// Plays by the keys, and reads the panel's colors and its layouts off the screen.
import ./palette
import ./picture { Rgb }
import ./player { Player }
import ./readback { Screen }
import ./seed_zero { walk }

// A gauge is a row with a label and a figure, over a bar.
fn expect_a_gauge(screen: Screen, label: Str, figure: Str, ink: Rgb) {
  panel = screen.panel()
  row = panel.lines().find_where(line => line.words().list() == [label, figure])
    else panic("the panel has this figure")
  digits = panel.rows[row].filter(look => look.glyph.is_digit())
  bar = panel.rows[row + 1].filter(look => look.glyph != ' ')
  expect not bar.is_empty() and (digits + bar).all(look => look.ink() == ink.color())
}

test "the daylight turns from amber to red when a fifth of it is left" {
  var player = Player.on_seed(0)
  screen = player.play("!".repeat(8) + "_".repeat(7) + "ddddd")
  expect_a_gauge(screen, "Daylight", "0:18:10", palette.amber)
  expect_a_gauge(player.play("d"), "Daylight", "0:18:00", palette.red)
}

test "the signal turns from green to red when the meter is pinned" {
  var player = Player.on_seed(0)
  expect_a_gauge(player.play(walk[..24]), "Signal", "27", palette.green)
  expect_a_gauge(player.play("h"), "Signal", "100", palette.red)
}

test "the tally of calls goes without its label if that doesn't fit" {
  (count, row) = each((8, "Calls 5 of 9 right"), (9, "5 of 10 right"))
  var player = Player.on_seed(0)
  screen = player.play("_e" + "dd_e".repeat(count) + "qg")
  expect screen.panel().row_with(" of ")?.words() == row
}

test "a search in the last minutes wins 500, and leaves no daylight" {
  var player = Player.on_seed(0)
  before = player.play("!".repeat(8) + walk)
  expect before.contains("Daylight   0:01:30") and before.contains("Find now       500")
  expect player.play("!").panel().lines()[..6] == [
    " BEACON FOUND!",
    " Score          500",
    "   the find     500",
    "   daylight      +0",
    "   calls         +0",
    " Daylight   0:00:00",
  ]
}

test "with no room for the chosen bearing, a win's parts share a row and the legend goes" {
  var player = Player.on_seed(0)
  _ = player.play("dddDD_e" + walk + "!")
  player.session.resize((80, 16))
  expect player.press("").panel().lines() == [
    " BEACON FOUND!",
    " Score          834",
    "   the find     500",
    "   daylight    +309",
    "   calls        +25",
    " Daylight   0:55:40",
    " Seed             0",
    " Calls 1 of 1 right",
    " ◆◆ the beacon",
    " »« )) echoing cliff",
    " ░░♣░♠░ radio shadow",
    " No. Aim  Was   Call",
    "▸  1 055° echo  echo",
    "               right",
  ]

  player.session.resize((80, 15))
  expect player.press("").panel().text().trim_end().lines() == [
    " BEACON FOUND!",
    " 500+309+25 = 834",
    " Daylight   0:55:40",
    " Seed             0",
    " Calls 1 of 1 right",
    "▸  1 055° echo  echo",
    "               right",
  ]
}
