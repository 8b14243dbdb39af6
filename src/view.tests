import ./dealer
import ./player { Player, down, left, right, up }
import ./readback { Look, Screen }
import ./sketch { valley }

fn screen_after(keys: Str) -> Screen {
  var player = Player()
  player.press(keys)
}

test "the arrows and hjkl walk" {
  var player = Player()
  _ = player.press(each(right.repeat(3) + down.repeat(4) + left + up, "llljjjjhk"))
  expect player.state.game.position == Tile { x: 5, y: 7 }
}

test "the map shows the player beside the cliff that stopped them" {
  screen = screen_after(right.repeat(8))
  expect screen.contains("@↑▲") or screen.contains("@↑▴")
  expect screen.contains("too steep")
  expect screen_after(left.repeat(4)).contains("edge of the forest")
}

test "a and d turn the antenna by 15 degrees, and by 5 with Shift" {
  var player = Player()
  expect player.press("dddDA ").contains("Bearing 1 is plotted at 045°")
  expect player.press("aaaaA ").contains("Bearing 2 is plotted at 340°")
}

test "the panel shows the meter, and the daylight that listening uses" {
  var player = Player()
  start = player.press("")
  expect start.contains("Daylight   1:00:00") and start.contains("Antenna       000°")

  echo = player.press("dddd")
  expect echo.contains("Daylight   0:59:20") and echo.contains("Antenna       060°")
  expect echo.contains("Signal          {player.state.game.readings().now}")
  peak = player.state.game.readings().now
  expect peak > 40 and player.press("dddd").contains("Best so far     {peak}")
}

test "the panel says what the ground does to the signal" {
  expect screen_after("").contains("Open ground: sharp")
  expect screen_after("j".repeat(9)).contains("Trees: blurred")
  expect screen_after("jj" + "l".repeat(14)).contains("Pinned: very close")
  var shaded = Player("a.#..B")
  expect shaded.press("").contains("Silent: in shadow")
}

test "a search that fails is marked on the map" {
  screen = screen_after("\r")
  expect screen.contains("××@↑××") and screen.contains("The beacon isn't here.")
}

// An echo from the start, a stray and a true bearing from the south, and a search beside the
// beacon.
const winning_keys = "dddd " + "jjjjjjjj" + "aaaaaaaa " + "dddddddd " + "l".repeat(15) + "kkkkkkk\r"

test "finding the beacon reveals it, and which bearings were echoes" {
  var player = Player()
  screen = player.press(winning_keys)
  score = player.state.game.debrief()?.score else panic("it's over")
  expect screen.contains("BEACON FOUND!") and screen.contains("Score          {score.total()}")
  expect screen.contains("▸  1 060° echo")
    and screen.contains("2 300° stray")
    and screen.contains("3 060° true")
  expect screen.contains("Bearing 1 was an echo")

  // The map is centered, 6 columns in and 3 rows down.
  expect screen.map().rows[3 + 4][6 + 2 * 19].glyph == '◆'
  expect screen.lines()[3].contains("»«")

  expect player.press(down).contains("Bearing 2 was a stray")
  expect player.press(up + up).contains("Bearing 3 was true")
}

test "nightfall reveals the beacon too" {
  expect not screen_after("\r".repeat(7)).contains("◆")
  screen = screen_after("\r".repeat(8) + down)
  expect screen.contains("NIGHT HAS FALLEN") and screen.contains("You plotted no bearings.")
  expect screen.lines()[3 + 4].contains("◆◆")
}

test "a long list of bearings scrolls to the one that's chosen" {
  expect screen_after(" ".repeat(60) + up).contains("▸ 60 000° stray")
}

test "the help fits on the screen, and no time passes while it's open" {
  var player = Player()
  screen = player.press("?dj")
  expect help.lines(76).all(line => screen.contains(line))
  expect not player.press(" ").contains("Forest Beacon Hunt")
  expect player.state.game == Player().state.game
}

test "all of the keys are listed at the foot of 80 columns" {
  expect screen_after("").footer().lines()[1]
    == "←↑↓→ walk a/d/A/D turn Space plot Enter search Tab log t/e/u call ? help q quit"
  expect screen_after(" \t").footer().lines()[1]
    == "↑↓ choose  t true  e echo  u take back  Tab/Esc shut the log  ? help  q quit"
}

test "q asks before it ends a hunt" {
  var player = Player()
  expect player.press("q").contains("Leave the hunt?") and not player.session.has_quit()
  expect not player.press("\x1b").contains("Leave the hunt?")
  _ = player.press("qq")
  expect player.session.has_quit()
}

test "after giving up, n deals a forest that fills the terminal" {
  var player = Player(size: (100, 30))
  _ = player.press("n")
  expect player.state.seed == 1
  expect player.press("qg").contains("YOU GAVE UP")
  expect player.press("n").contains("A beacon is transmitting")
  expect player.state.seed == 2
  expect player.state.game.woods().width == 40 and player.state.game.woods().height == 28
}

test "the seed after the last one is 0" {
  var player = Player()
  player.state.seed = 999_999
  _ = player.press("qgn")
  expect player.state.seed == 0 and player.state.game.status == :hunting
}

test "any keys can be pressed, and the beacon shows only once the hunt is over" (
  choices: List<u8>,
) {
  var player = Player()
  _ = player.press("")
  for choice in choices.first_items(40) {
    events = player.session.active_events()
    player.session.send_event(events[choice % events.size])
    screen = player.press("")
    is_over = player.state.game.status is not :hunting
    expect (player.state.debrief is not none) == is_over
    if player.state.dialog is none { expect screen.contains("◆") == is_over }
  }
}

// Whether this cell of a panel at 80 by 24 is on the dial, or reports one of the meter's readings.
fn shows_a_reading(state: App, column: Int, row: Int) -> Bool {
  if state.chosen is none {
    (is_dial, is_meter) = (row is 3..=11, row is 13..=16)
    return is_dial or is_meter
  }

  list_end = 3 + min(state.game.bearings.size, 6)
  (is_level, is_dial) = (column is 15..=17 and 3 <= row < list_end, 3 <= row - list_end < 12)
  is_level or is_dial
}

fn apart_from_the_meter(screen: Screen, state: App) -> (Screen, Screen, List<Look>) {
  var rest_of_panel = List<Look>()
  for row, looks in screen.panel().rows {
    for column, look in looks {
      if not shows_a_reading(state, column, row) { rest_of_panel.push(look) }
    }
  }

  (screen.map(), screen.footer(), rest_of_panel)
}

// Plays the same keys in the valley and in a copy whose beacon is elsewhere, until one hunt ends.
fn expect_the_same_screens(beacon: Tile, keys: [Char]) {
  var first = Player(), second = Player()
  second.state.game = hunt.Hunt(dealer.Course { ..sketch.course_of(valley), beacon })
  for key in keys {
    (one, other) = (first.press("{key}"), second.press("{key}"))
    if first.state.game.status is not :hunting or second.state.game.status is not :hunting {
      return
    }

    expect apart_from_the_meter(one, first.state) == apart_from_the_meter(other, second.state)
  }
}

test "until the hunt is over, only the meter depends on where the beacon is" {
  // These lines are an echo, a stray and a true bearing in the valley, and not in its copies.
  keys = "dddd jjjjjjjjaaaaaaaa dddddddd \r? q\x1b"
  expect_the_same_screens(each(Tile { x: 0, y: 0 }, Tile { x: 3, y: 6 }), keys.char_list())
}

test "until the hunt is over, a right call looks just like a wrong one" {
  // The meter is never pinned on this walk, for any of these beacons.
  keys = "dddd et\tejq\x1b\tD tjjjjjjjjaaaaaaaa edddddddd t\tkkeukt\t"
  expect_the_same_screens(each(Tile { x: 14, y: 2 }, Tile { x: 20, y: 12 }), keys.char_list())
}

type KeyNumber = Int where 0 <= it < 13
type KeyNumbers = List<KeyNumber> where it.size <= 12

test "no keys make the screen give the beacon away" (numbers: KeyNumbers, place: u16) {
  woods = sketch.forest_of(valley)
  ground = woods.tiles().filter(tile => woods.is_walkable(tile))
  keys = "hjkladAD \r?n\x1b".char_list()
  expect_the_same_screens(ground[place % ground.size], numbers.map(number => keys[number]))
}

test "resizing the terminal doesn't change the hunt" {
  var player = Player()
  _ = player.press("dd l")
  before = player.state.game
  player.session.resize(each((30, 8), (120, 50)))
  expect player.press("").contains("@") and player.state.game == before
}

test "the map follows the player on a terminal that's too small for it" {
  var player = Player(size: (30, 8))
  for key in ("j".repeat(11) + "l".repeat(20)).chars { expect player.press("{key}").contains("@") }
}

test "a terminal with 9 rows or more shows the daylight and all of the meter" {
  var player = Player(size: (each(30, 100), each(9..=24)))
  screen = player.press("ddddd")
  for text in [
    "Daylight   0:59:10",
    "Antenna       075°",
    "Signal          49",
    " ████████▉",
    "Best so far     53",
    "Open ground: sharp",
  ] {
    expect screen.contains(text)
  }
}

test "a terminal that's too small for the map scrolls to the beacon afterward" {
  var player = Player(size: (30, 8))
  expect player.press("\r".repeat(8)).map().contains("◆")
}

test "a screen of any size can be drawn" (columns: u8, rows: u8) {
  var player = Player(size: (Int(columns), Int(rows)))
  _ = player.press("")
}
