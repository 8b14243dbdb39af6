// Lets a test draw its forest: '.' is a clearing, 't' trees, '%' a thicket and '#' rock. Any other
// character marks a tile in a clearing, which `find` looks up.
import ./dealer
import ./forest { Forest }
import ./grid { Tile }
import ./hunt { Action, Hunt }

// From a, the short cliff hides the beacon and the long one echoes it. Each ground lies both in
// shadow and in sight.
pub const valley = """
  ........######..........
  ........................
  ........................
  ...........#............
  ...a.......#.......B....
  ...........#............
  t%......................
  ........................
  ........................
  ........................
  ........................
  ........................
  ........................
  tttttttttttttttttttttttt
  tttttttttttttttttttttttt
  %%%%%%%%%%%%%%%%%%%%%%%%
  """

pub fn forest_of(picture: Str) -> Forest {
  rows = picture.lines()
  var drawn = Forest.filled(rows[0].size, rows.size, :clearing)
  for tile in drawn.tiles() {
    match rows[tile.y][tile.x] {
      't' => drawn.plant(tile, :trees)
      '%' => drawn.plant(tile, :thicket)
      '#' => drawn.rocks.add(tile)
      else => {}
    }
  }

  drawn
}

pub fn find(picture: Str, mark: u8) -> Tile {
  for y, row in picture.lines() {
    if row.find(mark) is some(x) { return Tile { x, y } }
  }

  panic("the picture has no such mark")
}

// The player starts at 'a', and the beacon is at 'B'.
pub fn course_of(picture: Str, daylight: dealer.Daylight = 3600) -> dealer.Course {
  dealer.Course {
    woods: forest_of(picture),
    start: find(picture, 'a'),
    beacon: find(picture, 'B'),
    daylight,
  }
}

// A hunt in this forest, after these actions.
pub fn after(picture: Str, actions: [Action], daylight: dealer.Daylight = 3600) -> Hunt {
  var game = Hunt(course_of(picture, daylight))
  for action in actions { game.act(action) }
  game
}
