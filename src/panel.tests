import extra/tui
import ./dealer
import ./forest { Forest }
import ./grid { Tile }
import ./hunt_panel
import ./log_panel
import ./readback { Screen, ScreenDot }
import ./sketch { after }

// The middle of the dial, in dots. It's under the N, and level with the W and the E.
const hub = (20.0, 30.0)

// The beacon is 10 tiles east of the start, and in the second, a cliff silences it.
const field = "a.........B\n..........."
const silent = "a....#....B\n.....#....."

fn dots_of(game: Hunt) -> List<ScreenDot> { Screen.of(hunt_panel.draw(game, 22)).dots() }

fn places_of(game: Hunt) -> List<(F64, F64)> { dots_of(game).map(dot => (dot.x, dot.y)) }

// Whether a dot is part of the needle, or of a spoke that has 16 dots at a reading of 100.
fn is_explained(dot: ScreenDot, game: Hunt) -> Bool {
  radius = (dot.x - hub.0).hypot(dot.y - hub.1)
  (dot.is_on_ray(hub, game.heading) and 11.0 < radius < 18.0)
    or game.readings().swept
      .any(((heading, level)) => dot.is_on_ray(hub, heading) and radius <= F64(level) * 0.16)
}

fn reaches_along(dots: [ScreenDot], heading: Degrees) -> List<F64> {
  dots
    .filter(dot => dot.is_on_ray(hub, heading))
    .map(dot => dot.against_line(hub, F64(heading)).0)
    .sorted()
}

fn expect_a_true_dial(game: Hunt) {
  // The rim is what's left in silence, whichever way the needle points.
  (north, south) = (places_of(after(silent, [])), places_of(after(silent, [:turn(36)])))
  rim = north.filter(place => south.has(place))
  dots = dots_of(game)
  expect dots.all(dot => rim.has((dot.x, dot.y)) or is_explained(dot, game))

  needle = dots.filter(dot => dot.ink == palette.white.color())
  expect reaches_along(needle, game.heading).count(reach => reach > 11.0) >= 4

  for (heading, level) in game.readings().swept {
    reaches = reaches_along(dots, heading)
    for length in 1..level * 16 / 100 {
      expect reaches.any(reach => (reach - F64(length)).abs() <= 1.3)
    }
  }
}

test "the dial is labeled with north up and east to the right" {
  labels = Screen.of(hunt_panel.draw(after(field, []), 22))
    .glyphs_where(look => look.glyph is 'A'..='Z')
    .filter(((_, _, row)) => row is 2..=11)
  expect labels == [('N', 10, 2), ('W', 0, 7), ('E', 19, 7)]
}

test "the needle and the spoke point the way that the antenna does" {
  expect_a_true_dial(after(each(field, silent), [:turn(i8(each(0..72))), :walk(:south)]))
}

test "a pinned meter's spoke reaches the rim at every heading" {
  game = after("a.B\n...", [:turn(i8(each(0..72))), :walk(:south)])
  reaches = reaches_along(dots_of(game), game.heading)
  expect reaches[0] < 1.0 and reaches[reaches.size - 1] > 16.0
  expect every i in 1..reaches.size { reaches[i] - reaches[i - 1] < 1.5 }
}

test "after a full sweep, each spoke is as long as its reading, and the lobe points at the beacon" {
  (picture, toward_beacon) =
    each((field, 90), ("B......\n.......\n.......\n.......\n.......\n.......\n......a", 315))
  game = after(picture, List<hunt.Action>.filled(24, :turn(3)))
  expect_a_true_dial(game)

  spokes = dots_of(game).filter(dot => dot.ink == palette.green.color())
  tip = spokes.max_by(dot => (dot.x - hub.0).hypot(dot.y - hub.1)) else panic("there's a signal")
  expect tip.is_on_ray(hub, toward_beacon)
}

test "a strong signal's lobe comes to a point in the largest forest" {
  var game = Hunt(dealer.Course {
    woods: Forest.filled(200, 100, :clearing),
    start: Tile { x: 0, y: 0 },
    beacon: Tile { x: 5, y: 0 },
    daylight: 3600,
  })

  for notches in [i8(18), 2, 34] { game.act(:turn(notches)) }
  expect game.readings().swept[1..3] == [(90, 97), (100, 87)]

  // The rim is further out than any spoke, and 10 points are worth a dot and a half.
  tips = [90, 100].map(heading => {
    reaches_along(dots_of(game), heading).last_where(reach => reach < 16.0) else panic("it's drawn")
  })

  expect tips[0] - tips[1] >= 1.5
}

fn dial_of(sheet: Picture) -> List<(F64, F64, tui.Color)> {
  screen = Screen.of(sheet)
  north = screen.rows.find_where(looks => looks[10].glyph == 'N') else panic("the dial has an N")
  screen.dots().map(dot => (dot.x, dot.y - F64(4 * north), dot.ink))
}

test "the log shows the whole dial just as it was at the plot, with 17 rows or more" {
  plotted: List<hunt.Action> = [:turn(9), :turn(i8(each(3, 9, 40))), :plot]
  later = plotted + [:turn(3), :walk(:south)] + List<hunt.Action>.filled(each(0, 20), :plot)
  expect dial_of(log_panel.draw(after(field, later), 0, each(17, 22, 50)))
    == dial_of(hunt_panel.draw(after(field, plotted), 22))
}

test "nothing is written over the top or the foot of the dial" {
  // The needle points north or south, and so reaches the dial's first row or its last.
  game =
    after(field, [hunt.Action.turn(each(0, 36))] + List.filled(each(1, 2, 20), hunt.Action.plot))
  alone = dial(game.heading, game.readings())
  rows = each(17..=23)
  expect dial_of(hunt_panel.draw(game, rows)) == dial_of(alone)
  expect dial_of(log_panel.draw(game, 0, rows)) == dial_of(alone)
}

fn dots_on_dial(swept: List<(Degrees, meter.Level)>) -> Int {
  Screen.of(dial(45, Readings { now: 0, swept })).dots().size
}

test "every reading's spoke is its share of a pinned meter's, to within a dot" {
  (heading, level) = (each(0, 90, 180, 270), each(0..=meter.full_scale))
  bare = dots_on_dial([])
  (spoke, pinned) = (dots_on_dial([(heading, level)]) - bare, dots_on_dial([(heading, 100)]) - bare)
  expect pinned == 16 and (F64(spoke) - F64(pinned * level) / 100.0).abs() < 1.0
}
