import ./sketch

const picture = """
  a.#.b
  t%#..
  c...d
  """

fn can_see(from: u8, to: u8) -> Bool {
  sketch.forest_of(picture)
    .is_clear(sketch.find(picture, from).center(), sketch.find(picture, to).center())
}

test "rock stops a signal, and trees don't" {
  expect not can_see('a', 'b') and not can_see('a', 'd')
  expect can_see('a', 'c') and can_see('c', 'd')
}

test "a step can't enter rock or leave the map" {
  drawn = sketch.forest_of(picture)
  expect drawn.step(Tile { x: 1, y: 0 }, :south) == Tile { x: 1, y: 1 }
  expect drawn.step(Tile { x: 1, y: 0 }, :east) is none
  expect drawn.step(Tile { x: 1, y: 0 }, :north) is none
  expect drawn.step(Tile { x: 4, y: 2 }, each(:east, :south)) is none
}

test "each tile has its own cover" {
  drawn = sketch.forest_of(picture)
  expect drawn.tiles().size == 15
  expect drawn.tiles().filter(tile => drawn.cover(tile) == :thicket) == [Tile { x: 1, y: 1 }]
}
