import ./sketch

// The beacon is at B. The short cliff hides it from s, and the long one bounces it there.
const picture = """
  ...#######...
  .............
  .............
  ......#......
  B.....#.....s
  ......#......
  .............
  .............
  ......o......
  """

fn heard_at(drawing: Str, mark: u8) -> List<Arrival> {
  arrivals(sketch.forest_of(drawing), sketch.find(drawing, 'B'), sketch.find(drawing, mark))
}

test "with no cliffs there's only the beacon, which fades with distance" {
  drawing = "B....a....b"
  expect heard_at(drawing, 'a') == [Arrival { source: :true, direction: 270, strength: 66 }]
  expect heard_at(drawing, 'b') == [Arrival { source: :true, direction: 270, strength: 55 }]
}

test "behind a cliff there are only echoes, from the face that's turned to both" {
  heard = heard_at(picture, 's')
  expect not heard.is_empty()
  expect heard.all(
    arrival => arrival.source is :echo(face) and face.rock.y == 0 and face.side == :south
  )
  expect heard.all(arrival => 290 <= arrival.direction <= 320)
}

test "in the open the beacon is heard over its echoes" {
  heard = heard_at(picture, 'o')
  (first, echoes) = (heard[0], heard[1..])
  expect first.source == :true and first.direction == 304
  expect not echoes.is_empty() and echoes.all(arrival => arrival.strength < first.strength)
}

test "a shadow that no echo reaches is silent" { expect heard_at("B..#..q", 'q').is_empty() }

type Near = Int where 0 <= it < 8
type Spot = (Near, Near)

fn tile(spot: Spot) -> Tile { Tile { x: spot.0, y: spot.1 } }

test "no echo is as strong as the direct signal" (
  rocks: List<Spot>,
  beacon: Spot,
  listener: Spot,
  cover: Cover,
) {
  var woods = Forest.filled(8, 8, cover)
  woods.rocks.extend(rocks.filter(spot => spot != beacon and spot != listener).map(tile))
  heard = arrivals(woods, tile(beacon), tile(listener))
  if heard is [first, ..] and first.source == :true {
    expect heard[1..].all(arrival => arrival.strength < first.strength)
  }
}
