// How the revealed map's lines show their verdicts, and which one is chosen.
import colors { ColorSupport }
import extra/tui { Style }
import ./chart { Terrain }
import ./grid { Point, Tile }
import ./hunt { Debrief }
import ./picture { Dot }
import ./player { Outing, Player, down }
import ./readback { Look, Screen, depths }
import ./seed_zero { echo_then_true, on_to_the_beacon, to_the_clearing }

fn line_at(screen: Screen, tile: Tile) -> Look {
  screen.at(tile).first_where(look => look.has_dots()) else panic("a line crosses the tile")
}

test "with 16 colors, a true line that isn't chosen shows over the trees" {
  (ending, result) = each(("qg", "YOU GAVE UP"), (on_to_the_beacon + "!", "Score          794"))
  var player = Player.on_seed(0)
  text = player.play(echo_then_true + ending)
  expect text.contains(result) and text.contains("Bearing 1 was an echo")

  screen = player.screen_in(:ansi16)
  for (x, y) in [(14, 9), (12, 8), (8, 7), (1, 5)] {
    look = line_at(screen, Tile { x, y })
    expect look.paper() == :green and look.ink() != :green
  }

  screen.expect_every_line_to_show()
}

test "with 16 colors, a stray, an echo and a true line all show, and change when they're chosen" {
  var player = Player.on_seed(0), seen = List<Style>()
  _ = player.play("_" + echo_then_true + "qg")
  for notice in ["Bearing 3 was true", "Bearing 1 was a stray", "Bearing 2 was an echo"] {
    expect player.press(down).contains(notice)
    screen = player.screen_in(:ansi16)
    screen.expect_every_line_to_show()
    for (x, y) in [(26, 3), (27, 8), (12, 8)] {
      seen.push_unique(Style { ..line_at(screen, Tile { x, y }).style, background: :usual })
    }
  }

  // Each of the three has one look while it's chosen, and another while it isn't.
  expect seen.size == 6
}

// How one cell of a line looks, and what it's drawn on.
data Stroke { style: Style, verdict: Text, is_chosen: Bool, terrain: Terrain, is_in_shadow: Bool }

fn dot_at(point: Point) -> Dot { Dot { x: 2 * point.x + 2, y: 2 * point.y + 2 } }

fn cells_under(dots: [Dot]) -> Set<(Int, Int)> {
  Set.of(dots.map(dot => (dot.x.floor_div(2), dot.y.floor_div(4))))
}

// Longer than the diagonal of a forest that's dealt at 80 by 24, in dots.
const past_any_edge = 160

// The cells in which a line is on top: the chosen line's, and another's if it has them to itself.
fn owners(debrief: Debrief, chosen: Size) -> Map<(Int, Int), Size?> {
  var found = Map<(Int, Int), Size?>()
  lines = debrief.verdicts.map(verdict => {
    cells_under(
      picture.ray(dot_at(verdict.bearing.from.center()), verdict.bearing.heading, past_any_edge)
    )
  })

  for index, line in lines {
    for cell in line {
      found[cell] = if found.has(cell) { none } else { index }
    }
  }

  if debrief.verdicts[chosen].source is some(:echo(face)) {
    trace = picture.segment(dot_at(debrief.beacon.center()), dot_at(face.middle()))
    for cell in cells_under(trace) { found[cell] = none }
  }

  for cell in lines[chosen] { found[cell] = chosen }
  found
}

// Each way that a line looks, as every bearing is chosen in turn.
fn strokes(edit player: Player, depth: ColorSupport) -> List<Stroke> {
  var found = List<Stroke>()
  for _ in 0..player.state.game.bearings.size {
    _ = player.press(down)
    screen = player.screen_in(depth)
    screen.expect_every_line_to_show()
    woods = player.state.game.woods()
    (some(debrief), some(chosen)) =
      (player.state.debrief, player.state.chosen) else panic("the hunt is over")
    for (column, row), owner in owners(debrief, chosen) {
      index = owner else continue
      tile = grid.tile_at(column.floor_div(2), row) else continue
      if not woods.has(tile) or not screen.rows[row][column].has_dots() { continue }
      found.push_unique(Stroke {
        style: screen.rows[row][column].style,
        verdict: match debrief.verdicts[index].source {
          some(:true) => "true"
          some(:echo(_)) => "echo"
          none => "stray"
        },
        is_chosen: index == chosen,
        terrain: player.terrain_at(tile),
        is_in_shadow: woods.is_walkable(tile) and debrief.shadow.has(tile),
      })
    }
  }

  found
}

// A look stands for one verdict, and tells whether the line is chosen.
fn expect_no_two_alike(all: [Stroke]) {
  for stroke in all {
    for twin in all.filter(other => other.style == stroke.style) {
      expect (twin.verdict, twin.is_chosen) == (stroke.verdict, stroke.is_chosen)
    }
  }
}

const depths_in_color = depths.filter(depth => depth is not :no_color)

test "in color, every line shows, and its look tells its verdict and whether it's chosen" (
  outing: Outing,
) {
  var player = Player.after(outing)

  // A fan of bearings, so that one is true if the beacon is in sight.
  for _ in 0..9 {
    player.state.act(:turn(8))
    player.state.act(:plot)
  }

  player.state.act(:give_up)
  expect_no_two_alike(strokes(edit player, each(depths_in_color)))
}

test "in color, every verdict shows, chosen or not, on rock and each ground, in sight or in shadow" {
  var all = List<Stroke>()
  depth = each(depths_in_color)
  for seed in [0, 2] {
    var player = Player.on_seed(seed)
    _ = player.play("dd_".repeat(12) + to_the_clearing + "dd_".repeat(12) + "qg")
    all += strokes(edit player, depth)
  }

  // These two hunts leave out none of the pairs.
  pairs = all.map(stroke => (stroke.verdict, stroke.is_chosen, stroke.terrain, stroke.is_in_shadow))
  expect Set.of(pairs).size == 3 * 2 * 7
  expect_no_two_alike(all)
}
