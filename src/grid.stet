// Square tiles, and straight lines between them. x grows to the east, and y to the south.

pub const max_side = 256

pub type Coordinate = Int where 0 <= it < max_side
pub data Tile { x: Coordinate, y: Coordinate }

pub table Side | dx: Int | dy: Int {
  north        | 0       | -1
  east         | 1       | 0
  south        | 0       | 1
  west         | -1      | 0
}

// Points are measured in half tiles, so that a tile's center and the middles of its sides are all
// whole numbers, and whether a line meets a tile has an exact answer.
pub type HalfTiles = Int where -1 <= it < 2 * max_side
pub data Point { x: HalfTiles, y: HalfTiles }

pub fn tile_at(x: Int, y: Int) -> Tile? {
  Tile { x: try Coordinate.of(x), y: try Coordinate.of(y) }
}

pub fn Tile.neighbor(self, side: Side) -> Tile? { tile_at(@x + side.dx, @y + side.dy) }

pub fn Tile.center(self) -> Point { Point { x: 2 * @x, y: 2 * @y } }

pub fn Tile.middle_of(self, side: Side) -> Point {
  Point { x: 2 * @x + side.dx, y: 2 * @y + side.dy }
}

// Whether `other` is in the square that reaches `radius` tiles out from this one.
pub fn Tile.is_within(self, radius: Int, other: Tile) -> Bool {
  (@x - other.x).abs() <= radius and (@y - other.y).abs() <= radius
}

// In tenths of a tile, rounded down.
pub fn distance(from: Point, to: Point) -> Int {
  (dx, dy) = (to.x - from.x, to.y - from.y)
  (25 * (dx * dx + dy * dy)).isqrt()
}

// Whether the straight line between two points meets the tile. Passing through a corner counts, so
// that nothing slips between tiles that touch diagonally. Ending on the tile's edge doesn't.
pub fn Tile.is_between(self, from: Point, to: Point) -> Bool {
  center = @center()
  if max(from.x, to.x) < center.x or min(from.x, to.x) > center.x { return false }
  if max(from.y, to.y) < center.y or min(from.y, to.y) > center.y { return false }

  (dx, dy) = (to.x - from.x, to.y - from.y)
  (dx * (center.y - from.y) - dy * (center.x - from.x)).abs() <= dx.abs() + dy.abs()
}

// Whether the point that's `part / whole` of the way along the line is inside the tile.
pub spec fn is_inside_at(tile: Tile, from: Point, to: Point, part: Int, whole: Int) -> Bool {
  0 <= part <= whole
    and -whole < (from.x - 2 * tile.x) * whole + (to.x - from.x) * part < whole
    and -whole < (from.y - 2 * tile.y) * whole + (to.y - from.y) * part < whole
}

// If any point of a line is inside a tile, `is_between` notices.
pub proof fn no_tile_is_missed(tile: Tile, from: Point, to: Point, part: Int, whole: Int) {
  require is_inside_at(tile, from, to, part, whole)
  claim tile.is_between(from, to)
}

// Whether the point that's `part / whole` of the way along the line is in the tile or on its edge.
spec fn touches_at(tile: Tile, from: Point, to: Point, part: Int, whole: Int) -> Bool {
  0 <= part <= whole
    and whole > 0
    and -whole <= (from.x - 2 * tile.x) * whole + (to.x - from.x) * part <= whole
    and -whole <= (from.y - 2 * tile.y) * whole + (to.y - from.y) * part <= whole
}

// `is_between` only notices a tile that the line touches, so no shadow falls without a cause.
pub proof fn no_tile_is_imagined(tile: Tile, from: Point, to: Point) {
  require tile.is_between(from, to)

  spec part = (2 * tile.x - from.x).abs() + (2 * tile.y - from.y).abs()
  spec whole = max((to.x - from.x).abs() + (to.y - from.y).abs(), 1)
  claim touches_at(tile, from, to, part, whole)
}
