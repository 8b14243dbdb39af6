import ./dealer
import ./forest { Forest }
import ./readback { Screen, ScreenDot, tile_at }
import ./sketch { after, valley }

// A tile is 4 dots square.
fn middle_of(tile: Tile) -> (F64, F64) { (F64(4 * tile.x + 2), F64(4 * tile.y + 2)) }

// Each dot is measured from the middle of `origin`.
fn dots_on(sheet: Picture, origin: Tile) -> List<(F64, F64)> {
  (x, y) = middle_of(origin)
  Screen.of(sheet).dots().map(dot => (dot.x - x, dot.y - y))
}

fn hunt_from(start: Tile) -> Hunt {
  Hunt(dealer.Course {
    woods: Forest.filled(24, 16, :trees),
    start,
    beacon: Tile { x: 0, y: 0 },
    daylight: 3600,
  })
}

test "a plotted line runs unbroken to the edge of the map, the way the antenna pointed" {
  (notches, start) = (each(0..72), each(Tile { x: 12, y: 8 }, Tile { x: 2, y: 13 }))
  var game = hunt_from(start)
  game.act(:turn(i8(notches)))
  game.act(:plot)

  dots = dots_on(hunt_map(game), start)
  angle = F64(5 * notches).to_radians()
  (east, south) = (angle.sin(), -angle.cos())
  expect dots.all(((x, y)) => (x * south - y * east).abs() <= 0.501)

  distances = dots.map(((x, y)) => x * east + y * south).sorted()
  expect 0.0 < distances[0] < 4.0
  expect every i in 1..distances.size { distances[i] - distances[i - 1] < 1.5 }
  expect dots.any(((x, y)) => {
    (across, down) = (x + 1.5 + F64(4 * start.x), y + 1.5 + F64(4 * start.y))
    across == 0.0 or across == 95.0 or down == 0.0 or down == 63.0
  })
}

test "a line stays where it was plotted when the player turns and walks away" {
  start = Tile { x: 12, y: 8 }
  var game = hunt_from(start)
  game.act(:turn(7))
  game.act(:plot)
  plotted = dots_on(hunt_map(game), start)

  game.act(:turn(30))
  game.act(:walk(:south))
  expect dots_on(hunt_map(game), start).filter(((_, y)) => y < 0.0) == plotted
}

test "the arrow beside the player is the one that's nearest to the antenna's heading" {
  (notches, glyph) = each(
    (0, '↑'),
    (4, '↑'),
    (5, '↗'),
    (18, '→'),
    (27, '↘'),
    (36, '↓'),
    (45, '↙'),
    (54, '←'),
    (67, '↖'),
    (68, '↑'),
  )
  var game = hunt_from(Tile { x: 12, y: 8 })
  game.act(:turn(i8(notches)))
  expect Screen.of(hunt_map(game)).text_at(game.position) == "@{glyph}"
}

fn debrief_of(game: Hunt) -> Debrief { game.debrief() else panic("the hunt is over") }

test "the chosen line, and no other, runs on a band except over rock, or is underlined" {
  game = after(valley, [:turn(i8(each(0..72))), :plot, :turn(30), :plot, :walk(:south)])
  (other, sheet) = (hunt_map(game, chosen: 1), hunt_map(game, chosen: 0))
  expect Screen.of(sheet).dots().map(dot => (dot.x, dot.y, dot.ink))
    == Screen.of(other).dots().map(dot => (dot.x, dot.y, dot.ink))

  bearing = game.bearings[0]
  line = Screen.of(sheet)
    .dots()
    .filter(dot => dot.is_on_ray(middle_of(bearing.from), bearing.heading))
    .map(dot => (dot.column, dot.row))
  colorless = hunt_map(game, chosen: 0, depth: :no_color)
  for row, looks in Screen.of(sheet).rows {
    for column, look in looks {
      (is_on_line, is_rock) =
        (line.has((column, row)), game.woods().rocks.has(tile_at(column, row)))
      expect (look.paper() == palette.violet.color()) == (is_on_line and not is_rock)
      expect look.style.underline == (is_on_line and is_rock)
      expect colorless.cell(column, row)?.is_underlined == is_on_line
    }
  }

  expect line.size >= 8
  expect Screen.of(sheet).text_at(bearing.from) == "01"
}

// A hunt with a bearing from the middle of the map for each of these turns and calls. The player
// then walks to the west edge and points off the map, so that the antenna is clear of the lines.
fn with_calls(plots: [(Int, Call?)]) -> Hunt {
  var game = hunt_from(Tile { x: 12, y: 8 })
  for index, (notches, call) in plots {
    game.act(:turn(i8(notches)))
    game.act(:plot)
    game.call(index, call)
  }

  game.act(:turn(i8(-game.heading / 5)))
  for _ in 0..12 { game.act(:walk(:west)) }
  game.act(:turn(54))
  game
}

fn line_dots(sheet: Picture) -> List<ScreenDot> {
  Screen.of(sheet).dots().filter(dot => dot.column >= 2)
}

fn places(dots: [ScreenDot]) -> List<(F64, F64)> { dots.map(dot => (dot.x, dot.y)) }

test "a line's color shows its call, and only an echo's is faint and broken" {
  (notches, chosen) = (each(0..72), each(none, some(Size(0))))
  [uncalled, called_true, echo] = [none, some(Call.true), some(Call.echo)].map(
    call => line_dots(hunt_map(with_calls([(notches, call)]), chosen))
  ) else panic("there are three")
  expect uncalled.all(dot => dot.ink == palette.amber.color())
  expect called_true.all(dot => dot.ink == palette.sky.color())
  expect echo.all(dot => dot.ink == palette.ash.color())

  expect places(called_true) == places(uncalled)
  expect places(echo).all(place => places(uncalled).has(place))
  expect uncalled.size < 3 * echo.size < 2 * uncalled.size

  reaches = echo.map(dot => dot.against_line((50.0, 34.0), F64(5 * notches)).0).sorted()
  gaps = List.filled_by(reaches.size - 1, i => reaches[i + 1] - reaches[i])
  expect gaps.count(gap => gap > 4.0) >= 3
}

expect [palette.amber, palette.sky].all(
  ink => brightness(palette.ash.color()) < brightness(ink.color())
)

test "an echo hides nothing of another line, whichever is newer or chosen" {
  (call, apart) = (each(none, some(Call.true)), each(0, 1, 2, 18))
  alone = line_dots(hunt_map(with_calls([(7, call)])))
  game = with_calls(each([(7, call), (apart, :echo)], [(7 + apart, :echo), (-apart, call)]))
  both = line_dots(hunt_map(game, each(none, some(Size(0)), some(Size(1)))))
  expect alone.all(
    dot => both.any(other => (other.x, other.y, other.ink) == (dot.x, dot.y, dot.ink))
  )
}

test "with the log open, the antenna doesn't cover a line that's just been plotted" {
  var game = after(valley, [:turn(i8(each(0, 11, 54))), :plot])
  game.call(0, :echo)
  dots = Screen.of(hunt_map(game, chosen: 0)).dots()
  expect not dots.is_empty()
  for dot in dots {
    ink = if game.woods().rocks.has(dot.tile()) { chart.Terrain.cliff.ink } else { palette.ash }
    expect dot.ink == ink.color()
  }
}

test "an echo's tag covers another on its tile only while it's chosen" {
  game = with_calls([(0, none), (9, :echo)])
  expect Screen.of(hunt_map(game)).text_at(game.bearings[0].from) == "01"
  expect Screen.of(hunt_map(game, chosen: 1)).text_at(game.bearings[0].from) == "02"
}

test "two echoes along one line leave the same gaps" {
  var game = hunt_from(Tile { x: 12, y: 8 })
  game.act(:turn(18))
  for index in 0..2 {
    game.act(:plot)
    game.call(index, :echo)
    game.act(:walk(:west))
  }

  expect dots_on(hunt_map(game), Tile { x: 12, y: 8 }).count(((x, _)) => 6.0 < x < 46.0) == 20
}

test "the revealed map is the same whatever was called" {
  var called = with_calls([(9, :echo), (9, :true)]), uncalled = with_calls([(9, none), (9, none)])
  called.act(:give_up)
  uncalled.act(:give_up)
  expect debrief_map(called, debrief_of(called), 0)
    == debrief_map(uncalled, debrief_of(uncalled), 0)
}

// The dots that aren't under the beacon or an echoing cliff, which are only marked afterward.
fn unmarked_dots(sheet: Picture, debrief: Debrief) -> List<(F64, F64)> {
  Screen.of(sheet)
    .dots()
    .filter(dot => {
      tile = dot.tile()
      tile != debrief.beacon
        and not debrief.verdicts.any(
          verdict => verdict.source is some(:echo(face)) and face.rock == tile
        )
    })
    .map(dot => (dot.x, dot.y))
}

test "the revealed map has each line where it was plotted" {
  plotted: List<hunt.Action> = [:turn(i8(each(0..72))), :plot]
  (before, over) = (after(valley, plotted), after(valley, plotted + [:give_up]))
  debrief = debrief_of(over)
  line = unmarked_dots(hunt_map(before), debrief)
  expect unmarked_dots(debrief_map(over, debrief, chosen: none), debrief) == line

  // Choosing it can only add the trace of an echo.
  chosen = unmarked_dots(debrief_map(over, debrief, chosen: 0), debrief)
  if debrief.verdicts[0].source is some(:echo(_)) {
    expect line.all(dot => chosen.has(dot))
  } else {
    expect chosen == line
  }
}

// An echo at 060° from the start, and then a stray at 300° and a true bearing at 065° from the
// south.
fn three_bearings() -> Hunt {
  south = List<hunt.Action>.filled(8, :walk(:south))
  after(
    valley,
    [hunt.Action.turn(12), :plot] + south + [:turn(-24), :plot, :turn(25), :plot, :give_up],
  )
}

test "an echo's line and tag are red, a stray's gray and a true one's green, and brightest if chosen" {
  (game, chosen) = (three_bearings(), each(0..3))
  sheet = debrief_map(game, debrief_of(game), chosen)
  dots = Screen.of(sheet).dots()
  for index, color in [palette.red, palette.muted, palette.green] {
    bearing = game.bearings[index]
    line = dots.filter(dot => dot.is_on_ray(middle_of(bearing.from), bearing.heading))
    ink = if index == chosen { color } else { color.blend(palette.night, 30) }
    expect line.size >= 10 and line.all(dot => dot.ink == ink.color())
  }

  // The last two share a tile, which shows the later one unless the earlier is chosen.
  shared = if chosen == 1 { (1, '2', palette.muted) } else { (2, '3', palette.green) }
  for (index, glyph, color) in [(0, '1', palette.red), shared] {
    tag = Screen.of(sheet).at(game.bearings[index].from)
    expect tag.any(look => look.glyph == glyph and look.paper() == color.color())
  }
}

test "the beacon and the echoing cliff are marked, and only a chosen echo is traced" {
  (game, chosen) = (three_bearings(), each(0..3))
  debrief = debrief_of(game)
  sheet = debrief_map(game, debrief, chosen)
  some(:echo(face)) = debrief.verdicts[0].source else panic("the first is an echo")
  marked = Screen.of(sheet).glyphs_where(look => look.glyph is '◆' | ')' | '»' | '«')
  (left, right) = if chosen == 0 { ('»', '«') } else { (')', ')') }
  expect marked.map(((glyph, column, row)) => (tile_at(column, row), glyph))
    == [(face.rock, left), (face.rock, right), (debrief.beacon, '◆'), (debrief.beacon, '◆')]
  expect Screen.of(sheet).dots().any(dot => dot.ink == palette.pink.color()) == (chosen == 0)
}

fn brightness(color: tui.Color) -> Int {
  :rgb(red, green, blue) = color else panic("a picture's colors are all RGB")
  Int(red) + Int(green) + Int(blue)
}

test "the revealed map hatches just the ground that the cliffs hide from the beacon" {
  game = after(valley, [:give_up])
  (woods, beacon) = (game.woods(), sketch.find(valley, 'B'))
  by_day = Screen.of(hunt_map(after(valley, [])))
  shaded = Screen.of(debrief_map(game, debrief_of(game), none))
  expect shaded.rows.map(looks => looks.size) == List.filled(woods.height, 2 * woods.width)
  for tile in woods.tiles() {
    if tile == beacon or tile == game.position { continue }
    for half, look in shaded.at(tile) {
      if woods.is_walkable(tile) and not woods.is_clear(beacon.center(), tile.center()) {
        expect look.paper() != by_day.at(tile)[half].paper() and shaded.at(tile)[1].glyph == '░'
      } else {
        expect look.paper() == by_day.at(tile)[half].paper() and look.glyph != '░'
      }
    }
  }
}

// Plots an echo off a lone rock's east face from just south of it, and expects an unbroken,
// straight trace from the beacon to that face.
fn expect_a_trace(rock: Tile, beacon: Tile) {
  var woods = Forest.filled(beacon.x + 1, 16, :clearing)
  woods.rocks.add(rock)
  start = Tile { x: rock.x + 1, y: rock.y + 3 }
  var game = Hunt(dealer.Course { woods, start, beacon, daylight: 3600 })
  for action in [hunt.Action.turn(-2), :plot, :give_up] { game.act(action) }
  debrief = debrief_of(game)
  expect debrief.verdicts[0].source == :echo(radio.Face { rock, side: :east })

  (from, middle) = (middle_of(beacon), middle_of(rock))
  (right, up) = (middle.0 + 2.0 - from.0, from.1 - middle.1)
  (degrees, length) = (right.atan2(up).to_degrees(), right.hypot(up))
  dots = Screen.of(debrief_map(game, debrief, chosen: 0)).dots()
  for dot in dots.filter(dot => not dot.is_on_ray(middle_of(start), 350)) {
    (along, aside) = dot.against_line(from, degrees)
    expect aside <= 0.501 and 0.0 < along < length
  }

  // The beacon's mark covers the first two dots or three.
  places = dots.map(dot => dot.against_line(from, degrees))
  distances = places.filter(((_, aside)) => aside <= 0.501).map(((along, _)) => along).sorted()
  expect distances[0] < 4.0 and distances[distances.size - 1] > length - 1.5
  expect every i in 1..distances.size { distances[i] - distances[i - 1] < 1.5 }
}

test "an echo is traced from the beacon right to the face that it bounced off" {
  expect_a_trace(Tile { x: 0, y: each(1, 6) }, Tile { x: each(9, 23), y: each(0, 6, 9) })
}

test "the trace still lands on its cliff from across the widest forest" {
  expect_a_trace(Tile { x: 0, y: each(1, 5) }, Tile { x: 199, y: 0 })
}
