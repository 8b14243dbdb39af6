// Plays by the keys, and reads "Find now" off the screen.
import ./player { Player }
import ./readback { Screen }
import ./seed_zero { walk }

fn figure_row(screen: Screen) -> Text? { screen.panel().row_with("Find ")?.words() }

fn figure(screen: Screen) -> Int? {
  row = try figure_row(screen)
  [number] = row.words().filter_map(word => word.to_int()) else panic("the row has one number")
  number
}

fn expect_a_win(screen: Screen, score: Int) {
  expect screen.contains("BEACON FOUND!") and screen.contains("Score          {score}")
  expect figure(screen) is none
}

test "a step lowers the figure, and walking into a cliff doesn't" {
  var player = Player.on_seed(0)
  expect figure(player.play("")) == 955
  expect figure(player.play("l")) == 950
  screen = player.play("l")
  expect screen.contains("too steep") and figure(screen) == 950
}

test "the figure is the same with the log open" {
  var player = Player.on_seed(0)
  expect figure(player.play("dddDD_")) == 945
  screen = player.play("\t")
  expect screen.contains("▸  1 055°") and figure(screen) == 945
}

test "a find scores what the figure showed" {
  var player = Player.on_seed(0)
  (keys, clock, score) = each(
    (walk, "1:05:30", 819),
    ("!".repeat(8) + walk, "0:01:30", 500),
    (walk + "_t", "1:04:30", 813),
  )
  screen = player.play(keys)
  expect screen.contains("Daylight   {clock}") and figure(screen) == score
  expect_a_win(player.play("!"), score)
}

test "searches that fail bring the figure down to 500, and it's gone at nightfall" {
  var player = Player.on_seed(0)
  expect figure(player.play("!")) == 911
  expect figure(player.play("!".repeat(9))) == 511
  expect figure(player.play("!")) == 500
  screen = player.play("!")
  expect screen.contains("NIGHT HAS FALLEN") and figure(screen) is none
}

test "the figure is gone after giving up, and starts again in the next forest" {
  var player = Player.on_seed(0)
  screen = player.play("dddDD_" + each("", "\t") + "qg")
  expect screen.contains("Score            0") and figure(screen) is none
  expect figure(player.play("n")) == 955
}

test "the figure doesn't tell a right call from a wrong one, though the final score does" {
  var player = Player.on_seed(0)
  (call, score) = each(("e", 834), ("t", 784), ("u", 809))
  expect figure(player.play("dddDD_" + call)) == 945
  expect figure(player.play("\t")) == 945
  expect figure(player.play("\t" + walk)) == 809
  expect_a_win(player.play("!"), score)
}

test "at 40 by 9, the figure gives way to the meter and the chosen entry" {
  var player = Player.on_seed(0)
  _ = player.play("dddDD_")
  player.session.resize((40, 9))
  screen = player.play("")
  for text in [
    "Daylight   1:28:10",
    "Antenna       055°",
    "Signal          46",
    " ████████▍",
    "Best so far     46",
    "Trees: blurred",
  ] {
    expect screen.contains(text)
  }

  log = player.play("\t")
  expect log.contains("▸  1 055°") and log.contains("Under trees")
  expect figure(screen) is none and figure(log) is none
}

test "the figure shows with 20 rows or more, and with 19 in a log of one bearing" {
  (rows, bearings) = (each(9..=26), each(1, 2, 12))
  var player = Player(size: (each(40, 80), rows))
  expect (figure(player.play("_".repeat(bearings))) is not none) == (rows >= 20)
  expect (figure(player.play("\t")) is not none) == (rows >= 20 or (rows == 19 and bearings == 1))
}

test "with 24 rows, the whole legend still shows, and the log lists six entries" {
  var player = Player()
  screen = player.play("_".repeat(12))
  expect [" 30s", " 60s", " 150s", " echoes"].all(note => screen.contains(note))
  expect player.play("\t").text().count("000° none") == 6
}

test "while a call counts, the figure says so wherever it shows, whichever the call is" {
  var player = Player.on_seed(0)
  expect figure_row(player.play("dddDD_")) == "Find now 945"
  expect figure_row(player.play(each("t", "e"))) == "Find 945 ± calls"
  expect figure_row(player.play(each("", "\t"))) == "Find 945 ± calls"
  player.session.resize((80, 20))
  expect figure_row(player.play("")) == "Find 945 ± calls"
  expect figure_row(player.play("u")) == "Find now 945"
}

test "the words stay up to the find, and a call with the meter pinned doesn't bring them" {
  var player = Player.on_seed(0)
  (keys, row, score) = each(
    ("dddDD_t" + walk, "Find 809 ± calls", 784),
    ("dddDD_e" + walk, "Find 809 ± calls", 834),
    (walk + "_t", "Find now 813", 813),
  )
  expect figure_row(player.play(keys)) == row
  expect_a_win(player.play("!"), score)
}

type Stop {
  steps: Int where 0 <= it < 16,
  turns: Int where 0 <= it < 6,
  call: Int where 0 <= it < 3,
}

type Stops = List<Stop> where it.size <= 4

test "a find scores just the figure, unless the screen warned of calls that count" (stops: Stops) {
  var player = Player.on_seed(0), keys = "", rest = walk[..]
  for stop in stops {
    stretch = rest.first_bytes(stop.steps)
    keys += stretch + "d".repeat(stop.turns) + "_" + ["t", "e", "u"][stop.call]
    rest = rest[stretch.size..]
  }

  before = player.play(keys + rest)
  (after, is_warned) = (player.play("!"), before.contains("± calls"))
  expect is_warned == not after.contains("0 of 0 right")
  if not is_warned { expect_a_win(after, figure(before) else panic("it shows")) }
}
