import ./sketch

fn quickest_walk(picture: Str) -> Walk? {
  (woods, start) = (sketch.forest_of(picture), sketch.find(picture, 'a'))
  follow(woods, start, try quickest(woods, start, sketch.find(picture, 'b')))
}

expect quickest_walk("a.t%b") == Walk { end: Tile { x: 4, y: 0 }, seconds: 30 + 60 + 150 + 30 }

test "the quickest way goes around cliffs and thickets" {
  picture = """
    a#b
    .%.
    ...
    """
  expect quickest_walk(picture) == Walk { end: Tile { x: 2, y: 0 }, seconds: 6 * 30 }
}

test "there's no way between rocks that touch at a corner" {
  expect quickest_walk("a#\n#b") is none
}

test "steps that run into rock or off the map lead nowhere" {
  woods = sketch.forest_of("..#.")
  expect follow(woods, Tile { x: 0, y: 0 }, [:east, each(:east, :north)]) is none
}
