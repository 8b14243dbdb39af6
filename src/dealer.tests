import ./forest { Cover }
import ./sketch { course_of }

const usual = Extent { width: 30, height: 22 }

test "every seed deals a forest of the size that's asked for" (seed: Int) {
  woods = deal(seed, usual).course.woods
  expect woods.width == 30 and woods.height == 22
}

test "the smallest, largest and narrowest forests can be dealt" {
  extent = Extent {
    width: each(landscape.min_width, landscape.max_width),
    height: each(landscape.min_height, landscape.max_height),
  }

  Deal { course, solution } = deal(each(0..2), extent)
  expect is_fair(course, solution)
}

test "a seed always deals the same hunt" {
  expect deal(7, usual) == deal(7, usual) and deal(7, usual) != deal(8, usual)
}

test "the time to spare covers four full sweeps with their bearings, and two searches" {
  sweep = 360 / 15 * effort.listening
  expect 4 * (sweep + effort.plotting) + 2 * effort.searching <= time_to_spare
}

test "the beacon is heard directly far more often in clearings than under trees" {
  var spots = Map<Cover, Int>(), direct = Map<Cover, Int>()
  for seed in 0..40 {
    course = deal(seed, usual).course
    for tile in course.woods.tiles().filter(spot => course.woods.is_walkable(spot)) {
      spots.increment(course.woods.cover(tile))
      if is_in_sight(course, tile) { direct.increment(course.woods.cover(tile)) }
    }
  }

  percent = Cover.all.map(cover => 100 * (direct.get(cover) else 0) / (spots.get(cover) else 1))
  expect percent[0] >= 65 and percent[1] <= 55 and percent[2] <= 55
}

// Counts the tiles with this cover where the meter picks up the beacon itself, and all of them.
fn heard_directly(course: Course, cover: Cover) -> (Int, Int) {
  woods = course.woods
  spots = woods.tiles().filter(tile => woods.is_walkable(tile) and woods.cover(tile) == cover)
  heard = spots.count(spot => {
    radio.arrivals(woods, course.beacon, spot).any(arrival => arrival.source is :true)
  })

  (heard, spots.size)
}

fn expect_open_ground_to_help(course: Course) {
  (open_heard, open) = heard_directly(course, :clearing)
  for cover in [Cover.trees, :thicket] {
    (leafy_heard, leafy) = heard_directly(course, cover)
    expect F64(open_heard) / F64(open) > F64(leafy_heard) / F64(leafy)
  }
}

test "in every forest, clearings are less often in shadow than trees and thickets are" (seed: Int) {
  expect_open_ground_to_help(deal(seed, usual).course)
}

test "a forest whose clearings are more often in shadow than its trees is passed over" {
  // Each of these seeds draws such a forest first, and it passes the dealer's other checks.
  expect_open_ground_to_help(deal(each(33, 94), usual).course)
}

test "the beacon is a good way from the start" (seed: Int) {
  course = deal(seed, usual).course
  expect not course.start.is_within(10, course.beacon)
}

test "a hunt is passed over unless two thirds of the clearings' middles are in sight" {
  course = deal(0, usual).course
  ground = course.woods.tiles().filter(tile => course.woods.is_walkable(tile))
  lit = ground.first_where(tile => is_in_sight(course, tile)) else panic("some ground is lit")
  dark = ground.first_where(tile => not is_in_sight(course, tile)) else panic("some is in shadow")

  (lit_count, dark_count, is_enough) = each((4, 2, true), (5, 3, false))
  middles = List<Tile>.filled(lit_count, lit) + List<Tile>.filled(dark_count, dark)

  // The dealer also samples the echoes at random, so it gets several tries.
  var rng = random.new(0), is_accepted = false
  for _ in 0..20 {
    if is_worth_hunting(edit rng, course, middles) { is_accepted = true }
  }

  expect is_accepted == is_enough
}

// The good solution takes bearings at a and b, and walks for 11 minutes.
const open_field = """
  a.......B
  .........
  .........
  .........
  .........
  .........
  .........
  ........b
  """

fn steps(count: Size, side: Side) -> List<Side> { List.filled(count, side) }

const good = Solution {
  to_first: [],
  to_second: steps(7, :south) + steps(8, :east),
  to_beacon: steps(7, :north),
}

test "a hunt is fair only if the walk leaves enough time" {
  expect is_fair(course_of(open_field, 11 * 60 + time_to_spare), good)
  expect not is_fair(course_of(open_field, 11 * 60 + time_to_spare - 1), good)
}

test "a hunt isn't fair if the walk is blocked or stops short" {
  var course = course_of(open_field)
  expect not is_fair(course, Solution { ..good, to_beacon: steps(6, :north) })
  course.woods.rocks.add(Tile { x: 0, y: 4 })
  expect not is_fair(course, good)
}

test "a hunt isn't fair if a bearing is blocked, blurred, too close or parallel" {
  var blocked = course_of(open_field), blurred = course_of(open_field)
  blocked.woods.rocks.add(Tile { x: 4, y: 0 })
  blurred.woods.plant(blurred.start, :trees)
  expect not is_fair(blocked, good) and not is_fair(blurred, good)

  too_close = Solution {
    ..good,
    to_second: steps(4, :south) + steps(8, :east),
    to_beacon: steps(4, :north),
  }

  parallel = Solution { ..good, to_second: steps(2, :east), to_beacon: steps(6, :east) }
  expect not is_fair(course_of(open_field), each(too_close, parallel))
}
