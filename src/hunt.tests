import ./landscape { Extent }
import ./sketch { after }

const strip = """
  at%......
  #.......B
  """

fn east(count: Size) -> List<Action> { List<Action>.filled(count, :walk(:east)) }

test "each action takes its time" {
  expect after(strip, east(3)).seconds_left == 3600 - 60 - 150 - 30
  expect after(strip, [:turn(3), :turn(-1)]).seconds_left == 3600 - 20
  expect after(strip, [:plot]).seconds_left == 3600 - 60
  expect after(strip, [:search]).seconds_left == 3600 - 480
}

test "walking into a cliff or the edge changes nothing" {
  expect after(strip, [:walk(each(:south, :west, :north))]) == after(strip, [])
}

test "the antenna turns both ways, and keeps its heading on a walk" {
  expect after(strip, [:turn(3), :walk(:east)]).heading == 15
  expect after(strip, [:turn(-1)]).heading == 355
}

test "the sweep shows only what was heard from this tile" {
  swept = after(strip, [:walk(:east), :turn(18), :turn(2), :turn(-2)]).readings()
  expect swept == Readings { now: 53, swept: [(0, 6), (90, 53), (100, 53)] }
  expect after(strip, [:turn(18), :turn(2), :walk(:east)]).readings().swept == [(100, 53)]
}

test "a bearing keeps what the meter showed, whatever is heard afterward" {
  game = after(strip, [:walk(:east), :turn(18), :plot, :turn(2), :plot, :turn(9), :walk(:east)])
  expect game.bearings.map(bearing => bearing.readings) == [
    Readings { now: 53, swept: [(0, 6), (90, 53)] },
    Readings { now: 53, swept: [(0, 6), (90, 53), (100, 53)] },
  ]
}

test "a call can't be changed once the hunt is over" {
  var game = after(strip, [:plot])
  game.call(0, :echo)
  game.act(:give_up)
  game.call(0, each(some(Call.true), none))
  expect game.bearings[0].call == :echo
}

test "a search finds the beacon from the next tile, and walking over it doesn't" {
  expect after(strip, east(6) + [:search]).status == :hunting
  expect after(strip, east(7) + [:search]).status == :found
  expect after(strip, east(8) + [:walk(:south)]).status == :hunting
}

test "night ends the hunt, but a search that's begun in daylight counts" {
  expect after(strip, east(7) + [:search], daylight: 360).status == :benighted
  expect after(strip, east(7) + [:search], daylight: 361).status == :found
}

test "a quicker find scores more" {
  expect after(strip, east(7) + [:search]).debrief()?.score.total() == 883
  expect after(strip, east(7) + [:search], daylight: 361).debrief()?.score.total() == 500
  expect after(strip, [:give_up]).debrief()?.score.total() == 0
}

test "the score if found allows for the search, and is what the search then scores" {
  // The walk takes 6 minutes, so the first three leave 1 second, 8 minutes, and 2 seconds more.
  (daylight, score) = each((361, 500), (840, 500), (842, 501), (3600, 883))
  expect after(strip, east(7), daylight).score_if_found() == score
  expect after(strip, east(7) + [:search], daylight).debrief()?.score.total() == score
}

test "the dealer's solution wins, with two of the slowest sweeps on the way" (seed: Int) {
  dealer.Deal { course, solution } = dealer.deal(seed, Extent { width: 30, height: 22 })
  var game = Hunt.new(course)
  for leg in [solution.to_first, solution.to_second] {
    for side in leg { game.act(:walk(side)) }
    for _ in 0..72 { game.act(:turn(1)) }
    game.act(:plot)
  }

  for side in solution.to_beacon { game.act(:walk(side)) }
  game.act(:search)
  expect game.status == :found and game.seconds_left > 0
}

test "the dealer's solution wins in the smallest, largest and narrowest forests" {
  extent = Extent {
    width: each(landscape.min_width, landscape.max_width),
    height: each(landscape.min_height, landscape.max_height),
  }

  dealer.Deal { course, solution } = dealer.deal(2, extent)
  (plots, turns) = (List<Action>.filled(20, :plot), List<Action>.filled(119, :turn(1)))
  expect fair_hunts_are_won(course, solution, plots, turns)
}

test "there's no debrief until the hunt is over" {
  expect after(strip, [:plot, :search]).debrief() is none
  expect after(strip, [:give_up]).debrief()?.beacon == Tile { x: 8, y: 1 }
}

test "the debrief tells an echo, a stray and a true bearing apart" {
  picture = """
    ......#......
    .............
    .............
    a.....#.....B
    .............
    .............
    """
  actions: List<Action> = [
    :turn(13),
    :plot,
    :turn(23),
    :plot,
    :walk(:south),
    :walk(:south),
    :turn(-20),
    :plot,
    :give_up,
  ]

  debrief = after(picture, actions).debrief() else panic("it's over")
  expect debrief.verdicts.map(verdict => verdict.bearing.heading) == [65, 180, 80]
  expect debrief.verdicts[0].source == :echo(radio.Face { rock: Tile { x: 6, y: 0 }, side: :south })
  expect debrief.verdicts[1].source is none
  expect debrief.verdicts[2].source == :true
  expect debrief.shadow.has(Tile { x: 0, y: 3 }) and not debrief.shadow.has(Tile { x: 0, y: 5 })
}

// The meter is pinned at a, and the cliff's echo comes from about 055°.
const close_by = """
  ..###..
  .......
  a.B....
  """

// What the last of these actions, which has to plot a bearing, is afterward said to have been on.
fn last_source(drawing: Str, actions: [Action]) -> Source? {
  game = after(drawing, actions + [:give_up])
  (game.debrief()?.verdicts.last() else panic("a bearing was plotted")).source
}

test "no cliff is blamed for a line that was plotted while the beacon pinned the meter" {
  expect last_source(close_by, [:turn(11), :plot]) is none
  expect last_source(close_by, [:turn(18), :plot]) == :true
}

test "a line from the beacon's own tile is true whichever way it points" {
  expect last_source(close_by, east(2) + [:turn(each(0, 18, 36, 54)), :plot]) == :true
}

test "a line that points at one of two equally loud signals is a bearing on that one" {
  // The other is more than 20° away in the first forest, and on another cliff in the second.
  (seed, notches, face) = each(
    (13, i8(5), radio.Face { rock: Tile { x: 15, y: 13 }, side: :west }),
    (120, i8(51), radio.Face { rock: Tile { x: 16, y: 19 }, side: :north }),
  )
  var game = Hunt.new(dealer.deal(seed, Extent { width: 30, height: 22 }).course)
  for action in [Action.turn(notches), :plot, :give_up] { game.act(action) }
  expect game.debrief()?.verdicts.first()?.source == :echo(face)
}

test "all over a dealt forest, the loudest direction is the beacon unless a cliff hides it" {
  course = dealer.deal(each(0..6), Extent { width: 30, height: 22 }).course
  for spot in course.woods.tiles().filter(tile => course.woods.is_walkable(tile)) {
    heard = meter.reception_at(course.woods, course.beacon, spot)
    if heard.is_pinned or heard.arrivals.is_empty() { continue }

    is_in_sight = course.woods.is_clear(course.beacon.center(), spot.center())
    levels = List.filled_by(72, notches => heard.level(5 * notches))
    for notches, level in levels {
      if level != levels.max() { continue }
      source = heard.source_along(5 * notches) else panic("a peak has a source")
      expect (source is :true) == is_in_sight
    }
  }
}
