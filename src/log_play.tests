// Keeps a log and makes calls by the keys, and reads the results off the screen.
import ./logbook { Call }
import ./player { Player, down, escape, left, right, up }
import ./readback { Screen }
import ./seed_zero { on_to_the_beacon, to_the_clearing, walk }

fn expect_all(screen: Screen, texts: [Str]) {
  for text in texts { expect screen.contains(text) }
}

// Two bearings, of which the first is an echo and the second is true, and their right calls.
const two_bearings = "dddDD_e dd" + to_the_clearing + "aaaaaaaaaaAA_t"

// This stops a few tiles short of the beacon.
const most_of_the_walk = walk[..21]

test "with no bearings, the log stays shut and says why" {
  var player = Player.on_seed(0)
  expect_all(player.play("\t"), ["The log is empty", "Daylight   1:30:00", "Antenna"])
  expect_all(player.play("e"), ["no bearing to call", "Daylight   1:30:00", "Antenna"])
  expect player.state.game == Player.on_seed(0).state.game
}

test "while the log is open, no key walks, turns, plots or searches" {
  var player = Player.on_seed(0)
  expect_all(player.play("dddDD_\t"), [
    "▸  1 055° none  46",
    "Under trees",
    "Bearing 1 is uncalled.",
  ])

  var before = copy player.state.game
  before.call(0, :echo)
  _ = player.play("e l d _ ! hjk aAD" + up + down + left + right)
  expect_all(player.press(each("\t", escape)), ["Antenna       055°", "Daylight   1:28:10"])
  expect player.state.game == before
}

test "the log opens on the newest bearing, and the choice wraps round" {
  var player = Player.on_seed(0)
  newest = ["▸  2 285° true  71", "In a clearing", "Daylight   1:17:20"]
  expect_all(player.play(two_bearings + "\t"), newest)

  key = each(up, down, "k", "j")
  expect_all(player.press(key), ["▸  1 055° echo  46", "Under trees"])
  expect player.state.game.bearings[0].readings.swept.map(((heading, _)) => heading)
    == [0, 15, 30, 45, 50, 55]
  expect_all(player.press(key), newest)
  expect_all(player.press(key + "\t\t"), newest)
}

test "Up goes to an older bearing, and Down to a newer one" {
  var player = Player()
  expect player.play("___\t" + each(up, "k")).contains("▸  2 000°")
  expect player.play(each(down, "j")).contains("▸  3 000°")
}

fn Player.calls(self) -> List<Call?> { @state.game.bearings.map(bearing => bearing.call) }

test "a call goes to the chosen bearing, or with the log shut to the newest, and says so" {
  var player = Player()
  expect player.play("___t").contains("Bearing 3 is called true.")
  expect_all(player.play("\tke"), ["▸  2 000° echo", "Bearing 2 is called an echo."])
  expect player.calls() == [none, :echo, :true]
  expect player.play("\tu").contains("Bearing 3 is uncalled.")
  expect player.calls() == [none, :echo, none]
  expect_all(player.play("\tku"), ["▸  2 000° none", "Daylight   0:57:00"])
  expect player.calls() == [none, none, none]
}

test "no call is taken behind a dialog" {
  var player = Player()
  _ = player.play("_" + each("", "\t") + each("?", "q") + "te")
  expect player.calls() == [none]
}

// The numbers of the entries that the log marks as not counting.
fn marked(screen: Screen) -> List<Int> {
  screen.panel()
    .lines()
    .filter(line => line.contains("°") and line.ends_with("×"))
    .filter_map(line => line.cut_text("°").0.words().list().reversed()[1].to_int())
}

test "a repeat doesn't count, unless the call that it repeats is taken back" {
  var player = Player.on_seed(0)
  _ = player.play(walk[..12] + "dddD_e")
  expect player.play(walk[12..17] + "dD_e").contains("count: it repeats bearing 1.")
  screen = player.play(walk[17..18] + "_e \tk")
  expect marked(screen) == [2] and screen.contains("× repeats no. 1")

  var repeats: List<Int> = [2]
  if each(false, true) {
    repeats = [3]
    expect player.play("kuk").contains("× repeats no. 2")
  }

  expect player.play("\t DDDDD_e").contains("Bearing 4 is called an echo.")
  last = player.play("\t")
  expect marked(last) == repeats
    and last.contains("▸  4 095° echo")
    and not last.contains("repeats")
}

test "a call with the meter pinned doesn't count, and the shortest window says why" {
  var player = Player.on_seed(0)
  expect player.play(walk + "_t").contains("count: the meter was pinned.")
  player.session.resize(each((80, 24), (40, 9)))
  expect_all(player.play("\t"), ["▸  1 000° true 100 ×", "× meter was pinned"])
  expect marked(player.play("u")).is_empty()
}

test "right calls add to a win, wrong ones take away, and none can be changed afterward" {
  var player = Player.on_seed(0)
  (changes, score, calls, tally) = each(
    ("", 840, "+50", "2 of 2 right"),
    ("ekt", 740, "-50", "0 of 2 right"),
    ("uku", 790, " +0", "0 of 0 right"),
  )
  screen = player.play(two_bearings + "\t{changes}\t" + on_to_the_beacon + "!")
  expect_all(screen, ["BEACON FOUND!", "Score          {score}", "Daylight   0:52:20", tally])
  expect_all(screen, ["the find     500", "daylight    +290", "calls        {calls}"])

  before = player.state
  expect player.play(each("t", "e", "u", "\t")) == screen and player.state == before
}

test "giving up scores 0 whatever was called, and the next hunt starts with its log shut" {
  var player = Player.on_seed(0)
  screen = player.play(two_bearings + "\tqg")
  expect_all(screen, ["YOU GAVE UP", "Score            0", "2 of 2 right"])
  expect screen.panel().words().contains("▸ 1 055° echo echo right 2 285° true true right")
  expect not screen.contains("the find")
  expect player.play("n").contains("Antenna") and player.calls().is_empty()
  expect player.play("\t").contains("The log is empty")
}

test "a call on a stray is wrong, and one with the meter pinned earns nothing" {
  var player = Player.on_seed(0)
  screen = player.play("_e" + walk + "_t!")
  expect_all(screen, ["Score          783", "daylight    +308", "calls        -25", "0 of 1 right"])
  expect screen.panel().words().contains("1 000° stray echo wrong 2 000° true true not counted")
}

test "wrong calls cost 200 at most" {
  var player = Player.on_seed(0)
  screen = player.play("_tdd".repeat(9) + walk + "!")
  expect_all(screen, ["Score          552", "daylight    +252", "calls       -200", "0 of 9 right"])
}

test "afterward, the score and each call's mark can be seen down to 9 rows" {
  var player = Player.on_seed(0)
  (ending, score) = each((walk + "!", "552"), (most_of_the_walk + "qg", "Score 0"))
  _ = player.play("_tdd".repeat(9) + ending)
  player.session.resize((80, each(9..=24)))
  var seen = Set<Int>()
  for _ in 0..9 {
    text = player.press(down).panel().words()
    for part in [score, "Seed 0", "0 of 9 right"] { expect text.contains(part) }
    chosen = (text.cut_text("▸").1 else panic("one is chosen")).words().list()
    expect chosen[3] == "true" and chosen[4] == "wrong"
    seen.add(chosen[0].to_int() else panic("it has a number"))
  }

  expect seen.size == 9
}

test "help and leaving work with the log open, and Esc shuts only the dialog" {
  var player = Player()
  (key, title) = each(("?", "Forest Beacon Hunt"), ("q", "Leave the hunt?"))
  expect player.play("__\tk" + key + "\tj").contains(title)
  screen = player.press(escape)
  expect not screen.contains(title) and screen.contains("▸  1 000°")
  _ = player.press("qq")
  expect player.session.has_quit()
}

test "in a small window, each entry and its tile show when it's chosen" {
  var player = Player.on_seed(0)
  _ = player.play("_dd".repeat(9) + most_of_the_walk)
  player.session.resize((40, each(9, 10, 18, 19)))
  _ = player.press("\t")
  for index in 0..9 {
    screen = player.press(down)
    expect_all(screen, ["▸  {index + 1} {(30 * index).zero_pad(3)}°", "Under trees", "Daylight"])
    expect screen.map().contains("0{index + 1}") and not screen.contains("@")
  }

  expect player.press(escape).contains("@")
}

type Press = Int where 0 <= it < 12
type Presses = List<Press> where it.size <= 40

// The log is kept here by hand, from what the panel showed before each plot.
test "whatever is pressed, an entry keeps what the panel showed, and its last call" (
  presses: Presses,
) {
  var player = Player(), entries = List<(Text, Text)>(), calls = List<Text>(), chosen: Int? = none
  var screen = player.press("")
  for key in ("_d_\t" + presses.map(press => "__\t\tjkldteu!"[press..press + 1]).join("")).chars {
    (before, shown) = (player.state.game, screen.panel().text().words().list())
    screen = player.play("{key}")
    if player.state.debrief is not none { return }

    match (key, chosen) {
      ('_', none) => {
        entries.push((word_after(shown, "Antenna"), word_after(shown, "Signal")))
        calls.push("none")
      }
      ('\t', none) => chosen = entries.size - 1
      ('\t', some(_)) => chosen = none
      ('j', some(index)) => chosen = (index + 1) % entries.size
      ('k', some(index)) => chosen = (index + entries.size - 1) % entries.size
      ('t', _) => calls[chosen else (calls.size - 1)] = "true"
      ('e', _) => calls[chosen else (calls.size - 1)] = "echo"
      ('u', _) => calls[chosen else (calls.size - 1)] = "none"
      else => {}
    }

    if key is 't' | 'e' | 'u' or chosen is not none {
      expect player.state.game.seconds_left == before.seconds_left
    }

    expect screen.contains("▸") == (chosen is not none)
    if chosen is some(index) {
      (heading, level) = entries[index]
      expect screen.panel().words().contains("▸ {index + 1} {heading} {calls[index]} {level} ")
    }
  }
}

fn word_after(words: [Str], label: Str) -> Text {
  words[(words.find(label) else panic("the panel has this label")) + 1]
}

test "the log can be drawn on a screen of any size" (columns: u8, rows: u8) {
  var player = Player(size: (Int(columns), Int(rows)))
  _ = player.play("___\tk")
}
