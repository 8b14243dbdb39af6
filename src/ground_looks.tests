// How the ground and the cliffs look as the light fades, above all with 16 colors.
import extra/tui { Color }
import ./chart { Terrain }
import ./grid { Tile }
import ./player { Outing, Player }
import ./readback { Look, Screen, depths }
import ./seed_zero { to_the_clearing }

fn has_background(screen: Screen, tile: Tile, color: Color) -> Bool {
  screen.at(tile).all(look => look.paper() == color)
}

fn shows_a_peak(look: Look) -> Bool {
  look.glyph is '▲' | '▴' and (look.ink() is :usual or look.differs_from_paper())
}

const cliff = Tile { x: 22, y: 9 }

test "with 16 colors, my trail at dusk is still trees, and the cliff beside it has its peaks" {
  var player = Player.on_seed(0)
  expect player.play(to_the_clearing + "!!!!!!!").contains("Daylight   0:26:30")
  screen = player.screen_in(:ansi16)
  trees = screen.legend_paper(:trees)
  expect trees != screen.legend_paper(:cliff)
  for x in 21..=25 { expect has_background(screen, Tile { x, y: 10 }, trees) }
  expect screen.at(cliff).all(look => shows_a_peak(look))
}

test "with 16 colors, each ground has the legend's background until the last minutes" {
  var player = Player.on_seed(0)
  _ = player.play(to_the_clearing)
  tiles = [Tile { x: 1, y: 1 }, Tile { x: 10, y: 7 }, Tile { x: 7, y: 4 }, cliff]
  for _ in 0..10 {
    _ = player.play("!")
    screen = player.screen_in(:ansi16)
    legend = Terrain.all.map(terrain => screen.legend_paper(terrain))
    for index, tile in tiles {
      expect has_background(screen, tile, legend[index]) and legend.find(legend[index]) == index
    }

    expect screen.at(cliff).all(look => shows_a_peak(look))
  }

  expect player.press("").contains("Daylight   0:02:30")
}

test "with 16 colors, a line at dusk shows in every cell, and so do the nine rocks under it" {
  var player = Player.on_seed(0)
  expect player.play("aaaaaa_ !!!!!!!!!!").contains("Daylight   0:08:00")
  rock = player.screen_in(:ansi16).legend_paper(:cliff)
  call = each("", "t", "e")
  _ = player.play(each("", "\t") + call)
  screen = player.screen_in(:ansi16)
  screen.expect_every_line_to_show()
  for x in 0..26 {
    dotted = screen.at(Tile { x, y: 9 }).filter(look => look.has_dots())
    expect dotted.size == 2 or (call == "e" and dotted.size == 1)  // An echo is dashed.
    for look in dotted { expect (look.paper() == rock) == (x is 2 | 3 | 11 | 19..=24) }
  }
}

// The player, the tags, and once the hunt is over, the beacon and the echoing cliffs.
fn marked_tiles(player: Player) -> List<Tile> {
  game = player.state.game
  var tiles = game.bearings.map(bearing => bearing.from) + [game.position]
  if game.debrief() is some(debrief) {
    tiles.push(debrief.beacon)
    for verdict in debrief.verdicts {
      if verdict.source is some(:echo(face)) { tiles.push(face.rock) }
    }
  }

  tiles
}

fn expect_ground_as_in_legend(edit player: Player, legend: [Color]) {
  (screen, marked) = (player.screen_in(:ansi16), marked_tiles(player))
  for tile in player.state.game.woods().tiles() {
    terrain = player.terrain_at(tile)
    for look in screen.at(tile) {
      background = look.paper()
      if terrain is not :cliff { expect background != legend[Int(Terrain.cliff)] }
      if marked.has(tile) { continue }

      is_on_band = player.state.chosen is not none and look.has_dots() and background == :blue
      if terrain is :cliff {
        expect background == legend[Int(terrain)] and (look.has_dots() or shows_a_peak(look))
      } else if player.state.debrief is none and not is_on_band {
        expect background == legend[Int(terrain)]
      }
    }
  }
}

// With the log shut, with it open, and after giving up.
fn expect_ground_as_in_legend_throughout(edit player: Player) {
  var at_dawn = Player.on_seed(0)
  first_screen = at_dawn.screen_in(:ansi16)
  legend = Terrain.all.map(terrain => first_screen.legend_paper(terrain))
  expect_ground_as_in_legend(edit player, legend)
  _ = player.press("\t")
  expect_ground_as_in_legend(edit player, legend)
  player.state.act(:give_up)
  expect_ground_as_in_legend(edit player, legend)
}

test "with 16 colors, cliffs have peaks, only they are gray, and a hunt keeps the legend's colors" (
  outing: Outing,
) {
  var player = Player.after(outing)
  expect_ground_as_in_legend_throughout(edit player)
}

// The walk down the west side crosses each ground.
const strata = """
  a...........
  tttttttttttt
  %%%%%%%%%%%%
  ............
  ....##.....B
  ............
  """

test "with 16 colors, that's so for a trail on every ground, at every time of day" {
  var player = Player(strata, size: (2 * 12 + 20, 6 + 2))
  _ = player.play("jjjj ddddddd" + each("", "_", "_e"))

  // A step to and fro in the clearing takes a minute, and the longest wait leaves under three.
  _ = player.play("jk".repeat(4 * each(0..=13)))
  expect player.state.debrief is none
  expect_ground_as_in_legend_throughout(edit player)
}

test "with 16 colors, the tag of an echo or a stray doesn't give its ground the cliffs' gray" {
  var player = Player.on_seed(0)
  _ = player.play(each("dddDD_e", "_") + "hj")
  expect_ground_as_in_legend_throughout(edit player)
}

test "with any colors and at any time of day, only the cliffs show peaks, and they all do" {
  var player = Player.on_seed(0)
  _ = player.play(to_the_clearing + "!".repeat(each(0..=10)))
  screen = player.screen_in(each(depths))
  woods = player.state.game.woods()
  for tile in woods.tiles() {
    for look in screen.at(tile).filter(look => not look.has_dots()) {
      expect shows_a_peak(look) == woods.rocks.has(tile)
    }
  }
}
