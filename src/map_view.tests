import ./dealer

// Reads the braille back off the screen. Each dot is measured from the middle of `origin`, in dots.
fn dots_on(sheet: Picture, origin: Tile) -> List<(F64, F64)> {
  var frame = Frame.new((sheet.columns, sheet.rows)), dots = List<(F64, F64)>()
  show(sheet, origin, edit frame)

  // Where dots 1 to 8 of a braille cell are.
  places = [(0, 0), (0, 1), (0, 2), (1, 0), (1, 1), (1, 2), (0, 3), (1, 3)]
  for row, line in frame.text().lines() {
    for column, glyph in line.char_list() {
      if Int(glyph) / 256 != 0x28 { continue }
      for bit, (across, down) in places {
        if Int(glyph) / 2.pow(bit) % 2 == 0 { continue }
        dots.push(
          (F64(2 * column + across - 4 * origin.x) - 1.5, F64(4 * row + down - 4 * origin.y) - 1.5)
        )
      }
    }
  }

  dots
}

fn hunt_from(start: Tile) -> Hunt {
  Hunt(dealer.Course {
    woods: Forest.filled(24, 16, :trees),
    start,
    beacon: Tile { x: 0, y: 0 },
    daylight: 3600,
  })
}

test "a plotted line runs unbroken to the edge of the map, the way the antenna pointed" {
  (notches, start) = (each(0..72), each(Tile { x: 12, y: 8 }, Tile { x: 2, y: 13 }))
  var game = hunt_from(start)
  game.act(:turn(i8(notches)))
  game.act(:plot)

  dots = dots_on(during_hunt(game), start)
  angle = F64(5 * notches).to_radians()
  (east, south) = (angle.sin(), -angle.cos())
  expect dots.all(((x, y)) => (x * south - y * east).abs() <= 0.501)

  distances = dots.map(((x, y)) => x * east + y * south).sorted()
  expect 0.0 < distances[0] < 4.0
  expect every i in 1..distances.size { distances[i] - distances[i - 1] < 1.5 }
  expect dots.any(((x, y)) => {
    (across, down) = (x + 1.5 + F64(4 * start.x), y + 1.5 + F64(4 * start.y))
    across == 0.0 or across == 95.0 or down == 0.0 or down == 63.0
  })
}

test "a line stays where it was plotted when the player turns and walks away" {
  start = Tile { x: 12, y: 8 }
  var game = hunt_from(start)
  game.act(:turn(7))
  game.act(:plot)
  plotted = dots_on(during_hunt(game), start)

  game.act(:turn(30))
  game.act(:walk(:south))
  expect dots_on(during_hunt(game), start).filter(((_, y)) => y < 0.0) == plotted
}
