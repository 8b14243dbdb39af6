expect [0, 98, 99, 100].map(index => number_tag(index)) == ["01", "99", "00", "01"]

test "a mark doesn't pass for rock under a line that's plotted after it" {
  var woods = Forest.filled(4, 1, :clearing)
  woods.rocks.add(Tile { x: 3, y: 0 })
  var map = Chart(woods, gloom: 0, scheme: Scheme {})
  map.mark(Tile { x: 1, y: 0 }, "01", palette.white)
  map.plot(map.dots_along(Tile { x: 0, y: 0 }, 90), palette.ash)
  sheet = map.finish()
  expect sheet.cell(2, 0)?.ink == palette.ash and sheet.cell(6, 0)?.ink == Terrain.cliff.ink
}
