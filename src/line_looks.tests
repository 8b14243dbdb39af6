// How the plotted lines look on a terminal, in full color, 256 colors, 16 and none.
import colors
import ./grid { Tile }
import ./player { Outing, Player }
import ./readback { Look, Screen, depths }
import ./seed_zero { to_the_clearing }

// Whether a cell has the same backdrop as the cliffs that nothing is drawn on.
fn looks_like_rock(look: Look, screen: Screen) -> Bool {
  row = screen.rows.first_where(cells => cells.any(cell => cell.glyph == '▲'))
    else panic("a cliff shows")
  row.any(cell => cell.glyph == '▲' and cell.backdrop() == look.backdrop())
}

test "the chosen line shows the nine rocks that it crosses, however it's called" {
  var player = Player.on_seed(0)
  _ = player.play("aaaaaa_\t" + each("", "t", "e") + each("", "qg"))
  screen = player.screen_in(each(depths))
  for x in 0..26 {
    is_rock = x is 2 | 3 | 11 | 19..=24
    for look in screen.at(Tile { x, y: 9 }) { expect looks_like_rock(look, screen) == is_rock }
  }
}

fn expect_plain_crossings(edit player: Player) {
  for depth in depths {
    screen = player.screen_in(depth)
    if depth is not :no_color { screen.expect_every_line_to_show() }
    woods = player.state.game.woods()
    for tile in woods.tiles() {
      for look in screen.at(tile).filter(look => look.has_dots()) {
        expect looks_like_rock(look, screen) == woods.rocks.has(tile)
      }
    }
  }
}

test "on every map, a line shows everywhere, and only rock looks like rock under it" (
  outing: Outing,
) {
  var player = Player.after(outing)
  expect_plain_crossings(edit player)
  _ = player.press("\t")
  expect_plain_crossings(edit player)
  player.state.act(:give_up)
  expect_plain_crossings(edit player)
}

test "at dusk, the trail under a line or the antenna doesn't pass for rock" {
  var player = Player.on_seed(0)
  _ = player.play(to_the_clearing + "h dddddd" + each("_", "") + "!".repeat(each(5..=9)))
  expect_plain_crossings(edit player)
}

test "the gray line of an echo or a stray doesn't vanish on gray rock" {
  var player = Player.on_seed(0)
  _ = player.play("aaaaaa_" + each("e", "e\t", "qg", "dddddddd_qg"))
  expect_plain_crossings(edit player)
}

test "every cell of the chosen line stands out, even if it runs only over rock" {
  var player = Player.on_seed(0)
  depth = each(depths)

  // The antenna is turned away, so that it covers none of the line.
  _ = player.play(each("aaaaaa_", "ljj dddddd_") + each("", "t", "e") + "dddddd")
  shut = player.screen_in(depth)
  _ = player.press("\t")
  open = player.screen_in(depth)
  line = player.state.game.woods()
    .tiles()
    .flat_map(tile => [0, 1].map(half => (open.at(tile)[half], shut.at(tile)[half])))
    .filter(((chosen, _)) => chosen.has_dots())
  expect line.size >= 2 and line.all(((chosen, plain)) => chosen.style != plain.style)
}

fn expect_a_look_for_each_call(edit player: Player, depth: colors.ColorSupport) {
  var seen = List<List<Look>>()
  for key in ["u", "t", "e"] { seen.push_unique(player.screen_in(depth, key).line_cells()) }

  expect seen.size == 3
}

test "with no color, a line that's called true differs from an uncalled one and from an echo" {
  var player = Player.on_seed(0)
  _ = player.play("dddDD_")
  expect_a_look_for_each_call(edit player, :no_color)
}

test "with any colors, each call has its own look at every heading, chosen or not" {
  var player = Player.on_seed(0)
  player.state.act(:turn(i8(each(0..72))))
  _ = player.play("_" + each("", "\t"))
  for depth in depths { expect_a_look_for_each_call(edit player, depth) }
}

test "with no color, a true line is thicker, but keeps every dot and enters no other cell" {
  var player = Player.on_seed(0)
  player.state.act(:turn(i8(each(0..72))))
  _ = player.play("_\t")
  thin = player.screen_in(:no_color)
  _ = player.press("t")
  thick = player.screen_in(:no_color)
  for tile in player.state.game.woods().tiles() {
    for half, look in thin.at(tile) {
      (before, after) = (Int(look.glyph), Int(thick.at(tile)[half].glyph))
      expect if look.has_dots() {
        after > before and (after & before) == before
      } else {
        after == before
      }
    }
  }
}
