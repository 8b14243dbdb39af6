// Plays whole hunts as a person might, knowing only the map and the meter. The dealer's solution
// knows where the beacon is, so it can't show that the beacon can be found.
import ./compass { Degrees }
import ./dealer
import ./grid { Tile }
import ./hunt { Hunt }
import ./landscape { Extent }
import ./meter
import ./route

// Sweeps in steps of 15°, then finely around the best, and plots the middle of the peak.
fn take_bearing(edit game: Hunt) {
  if game.readings().now is 0 | 100 { return }
  for _ in 0..23 { game.act(:turn(3)) }
  turn_to(edit game, compass.turned(loudest_headings(game)[0], -20))
  for _ in 0..8 { game.act(:turn(1)) }

  first = compass.turned(game.heading, -40)
  peak = loudest_headings(game).sorted_by(heading => compass.turned(heading, -first))
  turn_to(edit game, peak[peak.size / 2])
  game.act(:plot)
}

fn loudest_headings(game: Hunt) -> List<Degrees> {
  swept = game.readings().swept
  peak = swept.map(((_, level)) => level).max()
  swept.filter(((_, level)) => level == peak).map(((heading, _)) => heading)
}

// A key turns the antenna by 15° or 5°, and each press takes time.
fn turn_to(edit game: Hunt, heading: Degrees) {
  while game.heading != heading and game.status is :hunting {
    clockwise = compass.turned(heading, 180 - game.heading) - 180
    notches = if clockwise.abs() >= 10 { 3 } else { 1 }
    game.act(:turn(i8(clockwise.sign() * notches)))
  }
}

// How badly the lines miss a tile. One that misses widely, or crosses rock, may just be an echo.
fn misfit(game: Hunt, tile: Tile) -> Int {
  game.bearings.sum(bearing => {
    (from, to) = (bearing.from.center(), tile.center())
    miss = compass.angle_between(bearing.heading, compass.direction(from, to))
    if miss < 12 and game.woods().is_clear(from, to) { miss } else { 12 }
  })
}

// Walks halfway to where the lines agree best, listens again, and searches once it's close.
fn play(edit game: Hunt) {
  var suspects = game.woods().tiles().filter(tile => game.woods().is_walkable(tile))
  while game.status is :hunting {
    is_pinned = game.readings().now == meter.full_scale
    suspects.retain(tile => meter.is_pinned(game.woods(), tile, game.position) == is_pinned)
    take_bearing(edit game)

    best = suspects.map(tile => misfit(game, tile)).min()
    likeliest = suspects.filter(tile => misfit(game, tile) == best)
    guess = likeliest[likeliest.size / 2]
    steps = route.quickest(game.woods(), game.position, guess) else {
      suspects.retain(tile => tile != guess)
      continue
    }

    for side in steps.first_items(if is_pinned { steps.size } else { steps.size / 2 + 1 }) {
      game.act(:walk(side))
    }

    if is_pinned and game.readings().now == meter.full_scale {
      game.act(:search)
      if game.status is :hunting {
        suspects.retain(tile => not tile.is_within(1, game.position))
      }
    }
  }
}

test "a player who crosses bearings usually wins, and is often fooled by an echo on the way" {
  var wins = 0, fooled = 0
  for seed in 0..40 {
    var game = Hunt(dealer.deal(seed, Extent { width: 30, height: 22 }).course)
    play(edit game)
    if game.status is :found { wins += 1 }
    debrief = game.debrief() else panic("it's over")
    if debrief.verdicts.any(verdict => verdict.source is some(:echo(_))) { fooled += 1 }
  }

  expect wins >= 30 and fooled >= 20
}
