// Deals hunts. It draws forests at random, and keeps the first in which it can show a way to win.
import random { Rng }
import ./compass
import ./effort
import ./forest { Cover, Forest }
import ./grid { Side, Tile }
import ./landscape { Extent, Landscape }
import ./meter
import ./radio
import ./route

pub type Daylight = Int where 1 <= it <= 24 * 60 * 60

// All that sets one hunt apart. `daylight` is in seconds.
pub data Course { woods: Forest, start: Tile, beacon: Tile, daylight: Daylight }
  where woods.is_walkable(start) and woods.is_walkable(beacon)

// A way to win: take a bearing in one clearing, cross it from another, and walk to the beacon.
pub data Solution { to_first: List<Side>, to_second: List<Side>, to_beacon: List<Side> }

pub data Deal { course: Course, solution: Solution }

// What's left after the solution's walk, in seconds. It's enough for four bearings, each with a
// full sweep of the antenna, and two searches.
pub const time_to_spare = 40 * 60

// This depends on the forest's size alone, so that the clock is no clue to where the beacon is.
fn daylight_for(extent: Extent) -> Daylight {
  time_to_spare + (extent.width + extent.height) / 5 * 5 * 60
}

pub fn deal(seed: Int, extent: Extent) -> Deal {
  claim result.course.woods.width == extent.width and result.course.woods.height == extent.height
  claim result.course.woods.has_every_rock()
  claim can_be_won(result.course, result.solution)
  claim is_less_shaded(result.course, :clearing, :trees)
  claim is_less_shaded(result.course, :clearing, :thicket)

  // There's something to hear at the start, and the clock says nothing of where the beacon is.
  claim not radio.arrivals(result.course.woods, result.course.beacon, result.course.start)
    .is_empty()
  claim result.course.daylight == 60 * (40 + (extent.width + extent.height) / 5 * 5)

  var rng = random.new(seed)
  loop {
    land = landscape.grow(edit rng, extent)
    for _ in 0..10 {
      (start, beacon) =
        (landscape.any_tile(edit rng, land.woods), landscape.any_tile(edit rng, land.woods))
      if not land.woods.is_walkable(start) or not land.woods.is_walkable(beacon) { continue }

      course = Course { woods: land.woods, start, beacon, daylight: daylight_for(extent) }
      if not is_worth_hunting(edit rng, course, land.clearings) { continue }
      solution = propose_solution(course, land.clearings) else continue
      if is_fair(course, solution) and favors_open_ground(course) {
        return Deal { course, solution }
      }
    }
  }
}

// The solution leads to the beacon with 40 minutes to spare, by way of two spots whose bearings
// cross at 30° to 150°. `hunt.fair_hunts_are_won` shows that it wins when it's played.
pub spec fn can_be_won(course: Course, solution: Solution) -> Bool {
  (woods, beacon) = (course.woods, course.beacon)
  first = route.end_of(woods, course.start, solution.to_first) else return false
  second = route.end_of(woods, first, solution.to_second) else return false
  seconds = route.seconds_of(woods, course.start, solution.to_first)
    + route.seconds_of(woods, first, solution.to_second)
    + route.seconds_of(woods, second, solution.to_beacon)
  crossing = compass.angle_between(
    compass.direction(first.center(), beacon.center()),
    compass.direction(second.center(), beacon.center()),
  )

  route.end_of(woods, second, solution.to_beacon) == beacon
    and course.daylight - seconds >= 40 * 60
    and 30 <= crossing <= 150
    and gives_a_true_bearing(course, first)
    and gives_a_true_bearing(course, second)
}

// The spot is in a clearing, in sight of the beacon, and too far from it to pin the meter.
spec fn gives_a_true_bearing(course: Course, spot: Tile) -> Bool {
  course.woods.has(spot)
    and course.woods.cover(spot) is :clearing
    and course.woods.is_clear(course.beacon.center(), spot.center())
    and not meter.is_pinned(course.woods, course.beacon, spot)
}

// Whether the solution can be walked with time to spare, and its two bearings fix the beacon.
pub fn is_fair(course: Course, solution: Solution) -> Bool {
  claim result == can_be_won(course, solution)

  first = route.follow(course.woods, course.start, solution.to_first) else return false
  second = route.follow(course.woods, first.end, solution.to_second) else return false
  last = route.follow(course.woods, second.end, solution.to_beacon) else return false

  last.end == course.beacon
    and first.seconds + second.seconds + last.seconds + time_to_spare <= course.daylight
    and gives_a_fix(course, first.end, second.end)
}

// Whether both spots give sharp, true bearings, which cross at a useful angle.
fn gives_a_fix(course: Course, first: Tile, second: Tile) -> Bool {
  beacon = course.beacon.center()
  crossing = compass.angle_between(
    compass.direction(first.center(), beacon),
    compass.direction(second.center(), beacon),
  )
  30 <= crossing <= 150 and is_good_station(course, first) and is_good_station(course, second)
}

fn is_good_station(course: Course, spot: Tile) -> Bool {
  course.woods.cover(spot) == :clearing
    and is_in_sight(course, spot)
    and not meter.is_pinned(course.woods, course.beacon, spot)
}

fn is_in_sight(course: Course, spot: Tile) -> Bool {
  course.woods.is_clear(course.beacon.center(), spot.center())
}

// Whether a greater share of the ground under `cover` is in sight of the beacon than under `other`.
spec fn is_less_shaded(course: Course, cover: Cover, other: Cover) -> Bool {
  area_in_sight(course, cover) * area(course.woods, other)
    > area_in_sight(course, other) * area(course.woods, cover)
}

spec fn area(woods: Forest, cover: Cover) -> Int {
  woods.tiles().count(tile => woods.is_walkable(tile) and woods.cover(tile) == cover)
}

spec fn area_in_sight(course: Course, cover: Cover) -> Int {
  woods = course.woods
  woods.tiles().count(tile => {
    woods.is_walkable(tile)
      and woods.cover(tile) == cover
      and woods.is_clear(course.beacon.center(), tile.center())
  })
}

// Clearings grow away from cliffs, but a beacon can still lie where cliffs hide most of them. This
// looks at every tile, so it's the dealer's last check.
fn favors_open_ground(course: Course) -> Bool {
  claim result
    == (is_less_shaded(course, :clearing, :trees) and is_less_shaded(course, :clearing, :thicket))

  open = survey(course, :clearing)
  open.is_better_than(survey(course, :trees)) and open.is_better_than(survey(course, :thicket))
}

// How many tiles have one kind of cover, and how many of those are in sight of the beacon.
data Survey { tiles: Size, in_sight: Size }

fn survey(course: Course, cover: Cover) -> Survey {
  claim result.tiles == area(course.woods, cover)
  claim result.in_sight == area_in_sight(course, cover)

  woods = course.woods
  var found = Survey { tiles: 0, in_sight: 0 }
  for tile in woods.tiles() {
    if not woods.is_walkable(tile) or woods.cover(tile) != cover { continue }
    found.tiles += 1
    if is_in_sight(course, tile) { found.in_sight += 1 }
  }

  found
}

fn Survey.is_better_than(self, other: Survey) -> Bool {
  @in_sight * other.tiles > other.in_sight * @tiles
}

// Chooses the pair of clearings that's nearest as the crow flies. `is_fair` has the last word.
fn propose_solution(course: Course, clearings: [Tile]) -> Solution? {
  pairs = clearings.flat_map(first => clearings.map(second => (first, second)))
  (first, second) = try pairs
    .filter(((a, b)) => gives_a_fix(course, a, b))
    .min_by(((a, b)) => { span(course.start, a) + span(a, b) + span(b, course.beacon) })

  Solution {
    to_first: try route.quickest(course.woods, course.start, first),
    to_second: try route.quickest(course.woods, first, second),
    to_beacon: try route.quickest(course.woods, second, course.beacon),
  }
}

fn span(from: Tile, to: Tile) -> Int { grid.distance(from.center(), to.center()) }

// The beacon is a good way off, there's something to hear at the start, heading for a clearing
// usually pays, and echoes fool a listener in a fair share of the forest.
fn is_worth_hunting(edit rng: Rng, course: Course, clearings: [Tile]) -> Bool {
  woods = course.woods
  if span(course.start, course.beacon) < 3 * (woods.width + woods.height) { return false }
  if 3 * clearings.count(middle => is_in_sight(course, middle)) < 2 * clearings.size {
    return false
  }

  if radio.arrivals(woods, course.beacon, course.start).is_empty() { return false }

  var fooled = 0
  for _ in 0..40 {
    if hears_only_echoes(course, landscape.any_tile(edit rng, woods)) { fooled += 1 }
  }

  fooled >= 12
}

fn hears_only_echoes(course: Course, spot: Tile) -> Bool {
  course.woods.is_walkable(spot)
    and not is_in_sight(course, spot)
    and not radio.arrivals(course.woods, course.beacon, spot).is_empty()
}
