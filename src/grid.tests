fn center(x: Coordinate, y: Coordinate) -> Point { Tile { x, y }.center() }

expect Tile { x: 3, y: 3 }.neighbor(:north) == Tile { x: 3, y: 2 }
expect Tile { x: 3, y: 3 }.neighbor(:east) == Tile { x: 4, y: 3 }
expect Tile { x: 0, y: 3 }.neighbor(:west) is none
expect distance(center(1, 1), center(4, 5)) == 50

test "a line meets a tile that it crosses or whose corner it touches" {
  tile = Tile { x: 2, y: 2 }
  expect tile.is_between(center(0, 2), center(5, 2))
  expect tile.is_between(center(0, 3), center(3, 0))
  expect not tile.is_between(center(0, 2), center(2, 0))
  expect not tile.is_between(center(0, 1), center(5, 1))
  expect not tile.is_between(center(3, 2), center(5, 2))
}

test "a line reaches the near side of a tile, but not the far side" {
  tile = Tile { x: 2, y: 2 }
  expect not tile.is_between(center(9, 1), tile.middle_of(:north))
  expect tile.is_between(center(9, 1), tile.middle_of(:south))
}

type Near = Int where 0 <= it <= 5

test "a tile is only between two others if the line touches it" (
  x: Near,
  y: Near,
  to_x: Near,
  to_y: Near,
) {
  (from, to) = (center(x, y), center(to_x, to_y))

  // Every length from 1 to 10 divides this, so the samples include each edge that the line crosses.
  samples = 2520
  var is_touched = false
  for part in 0..=samples {
    across = (from.x - 4) * samples + (to.x - from.x) * part
    down = (from.y - 6) * samples + (to.y - from.y) * part
    if across.abs() <= samples and down.abs() <= samples { is_touched = true }
  }

  expect Tile { x: 2, y: 3 }.is_between(from, to) == is_touched
}
