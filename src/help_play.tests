// Reads the help off the screen, in windows of all sizes.
import ./player { Player, down, up }
import ./readback { Screen }

// The rows inside the help's border, without their margins or a scroll bar.
fn help_rows(screen: Screen) -> List<Text> {
  screen.dialog().lines().map(line => "{line.replace("│", "").replace("┃", "").trim()}")
}

test "in a small window, the help says how to go on, and the keys scroll to its end and back" {
  var player = Player(size: each((80, 20), (72, 24), (40, 9)))
  (onward, back) = each((down, up), ("j", "k"), ("\x1b[6~", "\x1b[5~"))
  first = player.press("?")
  expect first.contains("Find the hidden") and first.contains("Press Space to go on.")
  last = player.press(onward.repeat(60))
  expect help_rows(last).any(row => row.ends_with("of it.") or row == "it.")
  expect first.contains("scroll") == (last != first)
  expect player.press(back.repeat(60)) == first
  expect not player.press(" ").contains("Forest Beacon Hunt")
  expect player.state.game == Player().state.game
}

test "at 72 by 24, no word is left on a row of its own in mid-sentence" {
  var player = Player(size: (72, 24))
  expect not help_rows(player.press("?")).any(row => row == "the" or row == "signal")
}

test "the help says that a badly aimed line is a stray, as one with a signal of 26 can be" {
  var player = Player.on_seed(0)
  expect player.play("_").contains("Signal          26")
  expect player.play("qg").contains("1 000° stray")
  expect help_rows(player.press("?")).join(" ").contains("stray, a line that's badly aimed or")
}

// All of the help's text, as it's read by scrolling a row at a time. The last row of each screen
// must say how to go on, and how to scroll just if there's more to see.
fn read_through(edit player: Player) -> List<Text> {
  var rows = List<Text>(), prompts = List<Text>(), screen = player.press("")
  loop {
    shown = help_rows(screen)
    prompts.push(shown[shown.size - 1])
    text = shown[..shown.size - 1]
    rows.extend(if rows.is_empty() { text } else { text.last_items(1) })
    next = player.press("j")
    if next == screen { break }
    screen = next
  }

  for prompt in prompts {
    expect prompt.contains("Press Space to go on.")
    expect prompt.contains("↑↓ to scroll") == (prompts.size > 1)
  }

  rows
}

fn expect_readable_help(edit player: Player, columns: Int) {
  var roomy = Player()
  expect not roomy.press("?").contains("scroll")
  rows = read_through(edit player)
  expect rows.join(" ").words().list() == read_through(edit roomy).join(" ").words().list()

  // The border, its margins and a scroll bar take five columns. The second part is the table of
  // keys.
  for index, part in rows.join("\n").trim().split_text("\n\n").list() {
    if index == 1 { continue }
    lines = part.lines()
    for i in 1..lines.size {
      expect "{lines[i - 1]} {lines[i].cut(' ').0}".char_count() > min(columns, 80) - 5
    }
  }
}

type Columns = Int where 40 <= it <= 90
type Rows = Int where 9 <= it <= 50

test "in any window down to 40 by 9, all of the help can be read, and it flows" (
  columns: Columns,
  rows: Rows,
) {
  var player = Player(size: (columns, rows))
  _ = player.press("?")
  expect_readable_help(edit player, columns)
}

test "the help flows again when the window is resized, even to where it only just fits" {
  var player = Player(size: each((40, 9), (120, 40)))
  _ = player.press("?")
  columns = each(40, 72, 80)
  player.session.resize((columns, each(9, 20, 22, 23, 24)))
  expect_readable_help(edit player, columns)
}

test "scrolling the help changes nothing behind it, and it opens again at the top" {
  var player = Player(size: (40, 9))
  _ = player.play("___" + each("", "\t", "qg"))
  before = player.state
  top = player.press("?")
  expect player.press("jjk" + down + down + up) != top
  _ = player.press(" ")
  expect player.state == before and player.press("?") == top
}

test "in a window that's too small to read it, Space still dismisses the help" {
  var player = Player(size: (each(1, 4, 19, 20), each(1, 3, 4)))
  _ = player.press("?j ")
  expect player.state == Player().state
}

test "after a hunt, n deals no forest behind the help, and q shuts the help before it quits" {
  var player = Player.on_seed(0)
  (revealed, help) = (player.press("qg"), player.press("?"))
  expect help.contains("Forest Beacon Hunt") and player.press("n") == help
  expect player.press("q") == revealed and not player.session.has_quit()
  _ = player.press("q")
  expect player.session.has_quit()
}
