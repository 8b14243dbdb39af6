// How shadow looks on the revealed map, in full color, 256 colors, 16 and none.
import ./forest { Cover }
import ./grid { Tile }
import ./player { Outing, Player }
import ./readback { Look, Screen, depths }

// The legend has a tile of each ground.
fn samples_of_shadow(screen: Screen) -> List<Look> {
  screen.samples_of("radio shadow", 2 * Cover.all.size)
}

test "each ground has the legend's look in shadow, and not in sight of the beacon" {
  var player = Player.on_seed(0)
  _ = player.play("qg")
  screen = player.screen_in(each(depths))
  samples = samples_of_shadow(screen)
  for (x, y) in [(16, 13), (1, 12), (14, 19)] {
    expect screen.at(Tile { x, y }).all(look => samples.has(look))
  }

  for (x, y) in [(1, 1), (10, 7), (7, 4)] {
    expect not screen.at(Tile { x, y }).any(look => samples.has(look))
  }
}

data Patch { look: Look, cover: Cover, is_in_shadow: Bool }

// Each way that the ground looks on the revealed map, even under a line, the trail or a search. A
// tag, the player or the beacon hides it altogether.
fn patches(player: Player, screen: Screen) -> List<Patch> {
  (game, debrief) = (player.state.game, player.state.debrief else panic("the hunt is over"))
  hidden = game.bearings.map(bearing => bearing.from) + [game.position, debrief.beacon]
  var found = List<Patch>()
  for tile in game.woods().tiles() {
    if not game.woods().is_walkable(tile) or hidden.has(tile) { continue }
    for look in screen.at(tile) {
      found.push_unique(Patch {
        look,
        cover: game.woods().cover(tile),
        is_in_shadow: debrief.shadow.has(tile),
      })
    }
  }

  found
}

fn expect_shadow_unlike_sight(edit player: Player) {
  for depth in depths {
    screen = player.screen_in(depth)
    all = patches(player, screen)
    in_sight = all.filter(patch => not patch.is_in_shadow).map(patch => patch.look)
    for patch in all.filter(patch => patch.is_in_shadow) {
      expect not in_sight.has(patch.look)
      if depth is not :no_color {
        expect in_sight.all(look => look.backdrop() != patch.look.backdrop())
      }
    }
  }
}

test "ground in shadow never looks like ground in sight, whatever is drawn on it" (outing: Outing) {
  var player = Player.after(outing)
  player.state.act(:give_up)
  expect_shadow_unlike_sight(edit player)
}

test "a trail through a thicket in shadow doesn't pass for one under trees in sight" {
  (seed, keys) = each((0, "_jjjj_hhhhh"), (80, "_hhh"))
  var player = Player.on_seed(seed)
  _ = player.play(keys + "qg")
  expect_shadow_unlike_sight(edit player)
}

// Each ground lies on both sides of a cliff, and all that's east of the cliff is in shadow.
const divide = """
  B....#...a..
  ttttt#tttttt
  %%%%%#%%%%%%
  .....#......
  .....#......
  ............
  """

// The trail crosses each ground in shadow and in sight. These keys are typed once on each side.
fn after_crossing_the_divide(keys: Str) -> Player {
  var player = Player(divide, size: (2 * 12 + 20, 6 + 2))
  _ = player.play("jjjj" + keys + "jhhhhhhkk" + keys + "kkkqg")
  player
}

test "on every ground, a trail in shadow is unlike any in sight, even searched or under a line" {
  var player = after_crossing_the_divide(each("", "_", "kk!jj"))
  expect_shadow_unlike_sight(edit player)
}

test "with 256 colors or more, the trail still shows on every ground in shadow" {
  var player = after_crossing_the_divide("")
  screen = player.screen_in(each(:true_color, :ansi256))
  for y in 0..3 {
    (trodden, beside) = (screen.at(Tile { x: 9, y }), screen.at(Tile { x: 10, y }))
    expect trodden[1].glyph == '░' and trodden[1].backdrop() != beside[1].backdrop()
  }
}

fn expect_grounds_apart_in_shadow(edit player: Player) {
  for depth in depths.filter(depth => depth is not :no_color) {
    screen = player.screen_in(depth)
    shaded = patches(player, screen).filter(patch => patch.is_in_shadow)
    for patch in shaded {
      expect patch.look.differs_from_paper()
      expect shaded.all(other => other.cover == patch.cover or other.look.style != patch.look.style)
    }
  }
}

test "in color, no two grounds have the same colors in shadow" (seed: u8) {
  var player = Player.on_seed(seed)
  player.state.act(:give_up)
  expect_grounds_apart_in_shadow(edit player)
}

test "the trail doesn't make two grounds alike in shadow" {
  var player = after_crossing_the_divide("")
  expect_grounds_apart_in_shadow(edit player)
}

test "no shadow shows until the hunt is over" (outing: Outing) {
  var player = Player.after(outing)
  if player.state.debrief is not none { return }
  depth = each(depths)
  shut = player.screen_in(depth)
  player.state.open_log()
  open = player.screen_in(depth)
  player.state.act(:give_up)
  samples = samples_of_shadow(player.screen_in(depth))
  for tile in player.state.game.woods().tiles() {
    expect not (shut.at(tile) + open.at(tile)).any(look => samples.has(look))
  }
}
