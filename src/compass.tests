const middle = Point { x: 200, y: 200 }

expect turned(355, 15) == 10 and turned(0, -5) == 355
expect angle_between(350, 10) == 20 and angle_between(0, 180) == 180
expect label(45) == "045°"

test "north is up the map, and east is to the right" {
  expect direction(middle, Point { x: 200, y: 0 }) == 0
  expect direction(middle, Point { x: 210, y: 190 }) == 45
  expect direction(middle, Point { x: 300, y: 200 }) == 90
  expect direction(middle, Point { x: 200, y: 201 }) == 180
  expect direction(middle, Point { x: 0, y: 200 }) == 270
}

test "traveling along any heading leads to a point in that direction" {
  heading: Degrees = each(0..360)
  (east, south) = unit_step(heading)
  reached = Point {
    x: (200.0 + 200.0 * east).round().to_int() else panic("it's finite"),
    y: (200.0 + 200.0 * south).round().to_int() else panic("it's finite"),
  }

  expect direction(middle, reached) == heading
}

// The proofs take `direction` on trust, so this tries it on every offset that a forest has room
// for.
test "the direction to any point is right to the nearest degree" {
  (origin, half_a_degree) =
    (Point { x: each(-1, 399), y: each(-1, 199) }, 0.5001.to_radians().tan())
  for y in -1..200 {
    for x in -1..400 {
      (east, north) = (F64(x - origin.x), F64(origin.y - y))
      angle = F64(direction(origin, Point { x, y })).to_radians()
      ahead = east * angle.sin() + north * angle.cos()
      aside = east * angle.cos() - north * angle.sin()
      expect aside.abs() <= ahead * half_a_degree
    }
  }
}
