const middle = Point { x: 200, y: 200 }

expect turned(355, 15) == 10 and turned(0, -5) == 355
expect angle_between(350, 10) == 20 and angle_between(0, 180) == 180
expect label(45) == "045°"

test "north is up the map, and east is to the right" {
  expect direction(middle, Point { x: 200, y: 0 }) == 0
  expect direction(middle, Point { x: 210, y: 190 }) == 45
  expect direction(middle, Point { x: 300, y: 200 }) == 90
  expect direction(middle, Point { x: 200, y: 201 }) == 180
  expect direction(middle, Point { x: 0, y: 200 }) == 270
}

test "traveling along any heading leads to a point in that direction" {
  heading: Degrees = each(0..360)
  (east, south) = unit_step(heading)
  reached = Point {
    x: (200.0 + 200.0 * east).round().to_int() else panic("it's finite"),
    y: (200.0 + 200.0 * south).round().to_int() else panic("it's finite"),
  }

  expect direction(middle, reached) == heading
}
