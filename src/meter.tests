import ./sketch

fn heard_at(picture: Str, mark: u8) -> Reception {
  reception_at(sketch.forest_of(picture), sketch.find(picture, 'B'), sketch.find(picture, mark))
}

fn loudest_headings(heard: Reception) -> List<Degrees> {
  headings = List<Degrees>.filled_by(72, notches => notches * compass.notch)
  peak = headings.map(heading => heard.level(heading)).max()
  headings.filter(heading => heard.level(heading) == peak)
}

test "the meter rises and falls as the antenna sweeps past the beacon" {
  heard = heard_at("a.........B", 'a')
  expect [0, 60, 85, 90, 95, 120, 270].map(heading => heard.level(heading))
    == [6, 25, 50, 55, 50, 25, 6]
}

test "the peak is louder and sharper in a clearing than under leaves" {
  (cover, peak, first, last) =
    each((Cover.clearing, 55, 90, 90), (:trees, 49, 85, 95), (:thicket, 43, 75, 105))
  heard = reception_at(Forest.filled(11, 1, cover), Tile { x: 10, y: 0 }, Tile { x: 0, y: 0 })
  expect heard.level(90) == peak
  expect loudest_headings(heard).first() == first and loudest_headings(heard).last() == last
}

test "the loudest direction leads to bare rock in a shadow, and to the beacon outside it" {
  picture = """
    ......#......
    .............
    .............
    B.....#.....s
    .............
    ............o
    """
  shaded = heard_at(picture, 's')
  expect loudest_headings(shaded) == [295]
  expect shaded.source_along(295) == :echo(radio.Face { rock: Tile { x: 6, y: 0 }, side: :south })
  expect shaded.source_along(270) is none

  open = heard_at(picture, 'o')
  expect loudest_headings(open) == [280]
  expect open.source_along(280) == :true
}

test "within four tiles the meter is pinned, unless a cliff is in the way" {
  picture = "ba...B#c"
  expect heard_at(picture, each('a', 'B')).level(each(0, 90, 270)) == full_scale
  expect heard_at(picture, 'b').level(90) < full_scale
  expect heard_at(picture, 'c').level(270) == 0
}
