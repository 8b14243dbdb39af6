// Reads the help off the screen, in windows of all sizes.
import ./player { Player, down, up }

// The rows inside the help's border, without their margins or a scroll bar.
fn help_rows(screen: Str) -> List<Text> {
  lines = screen.lines().map(line => line.char_list())
  top = lines.find_where(line => line.has('╭')) else panic("the help has a top")
  foot = lines.find_where(line => line.has('╰')) else panic("the help has a foot")
  (some(left), some(right)) =
    (lines[top].find('╭'), lines[top].find('╮')) else panic("it has two sides")
  lines[top + 1..foot].map(line => {
    row = line[left + 1..right]
      .filter(glyph => glyph is not '│' | '┃')
      .map(glyph => "{glyph}")
      .join("")
    "{row.trim()}"
  })
}

test "in a small window, the help says how to go on, and the keys scroll to its end and back" {
  var player = Player(size: each((80, 20), (72, 24), (40, 9)))
  (onward, back) = each((down, up), ("j", "k"), ("\x1b[6~", "\x1b[5~"))
  first = player.press("?")
  expect first.contains("Find the hidden") and first.contains("Press Space to go on.")
  last = player.press(onward.repeat(60))
  expect help_rows(last).any(row => row.ends_with("of it.") or row == "it.")
  expect first.contains("scroll") == (last != first)
  expect player.press(back.repeat(60)) == first
  expect not player.press(" ").contains("Forest Beacon Hunt")
  expect player.state.game == Player().state.game
}

test "at 72 by 24, no word is left on a row of its own in mid-sentence" {
  var player = Player(size: (72, 24))
  expect not help_rows(player.press("?")).any(row => row == "the" or row == "signal")
}

test "the help says that a badly aimed line is a stray, as one with a signal of 26 can be" {
  var player = Player.on_seed_zero()
  expect player.play("_").contains("Signal          26")
  expect player.play("qg").contains("1 000° stray")
  expect help_rows(player.press("?")).join(" ").contains("stray, a line that's badly aimed or")
}
