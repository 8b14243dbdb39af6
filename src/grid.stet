// Square tiles, and straight lines between them. x grows to the east, and y to the south.

pub const max_side = 256

pub type Coordinate = Int where 0 <= it < max_side
pub data Tile { x: Coordinate, y: Coordinate }

pub table Side | dx: Int | dy: Int {
  north        | 0       | -1
  east         | 1       | 0
  south        | 0       | 1
  west         | -1      | 0
}

// Points are measured in half tiles, so that a tile's center and the middles of its sides are all
// whole numbers, and whether a line meets a tile has an exact answer.
pub type HalfTiles = Int where -1 <= it < 2 * max_side
pub data Point { x: HalfTiles, y: HalfTiles }

pub fn tile_at(x: Int, y: Int) -> Tile? {
  Tile { x: try Coordinate.of(x), y: try Coordinate.of(y) }
}

pub fn Tile.neighbor(self, side: Side) -> Tile? { tile_at(@x + side.dx, @y + side.dy) }

pub fn Tile.center(self) -> Point { Point { x: 2 * @x, y: 2 * @y } }

pub fn Tile.middle_of(self, side: Side) -> Point {
  Point { x: 2 * @x + side.dx, y: 2 * @y + side.dy }
}

// Whether `other` is in the square that reaches `radius` tiles out from this one.
pub fn Tile.is_within(self, radius: Int, other: Tile) -> Bool {
  (@x - other.x).abs() <= radius and (@y - other.y).abs() <= radius
}

// In tenths of a tile, rounded down.
pub fn distance(from: Point, to: Point) -> Int {
  (dx, dy) = (to.x - from.x, to.y - from.y)
  (25 * (dx * dx + dy * dy)).isqrt()
}

// Whether the straight line between two points meets the tile. Passing through a corner counts, so
// that nothing slips between tiles that touch diagonally. Ending on the tile's edge doesn't.
pub fn Tile.is_between(self, from: Point, to: Point) -> Bool {
  center = @center()
  if max(from.x, to.x) < center.x or min(from.x, to.x) > center.x { return false }
  if max(from.y, to.y) < center.y or min(from.y, to.y) > center.y { return false }

  (dx, dy) = (to.x - from.x, to.y - from.y)
  (dx * (center.y - from.y) - dy * (center.x - from.x)).abs() <= dx.abs() + dy.abs()
}

// Whether the point that's `part / whole` of the way along the line is inside the tile.
pub spec fn is_inside_at(tile: Tile, from: Point, to: Point, part: Int, whole: Int) -> Bool {
  0 <= part <= whole
    and -whole < (from.x - 2 * tile.x) * whole + (to.x - from.x) * part < whole
    and -whole < (from.y - 2 * tile.y) * whole + (to.y - from.y) * part < whole
}

// If any point of a line is inside a tile, `is_between` notices.
pub proof fn no_tile_is_missed(tile: Tile, from: Point, to: Point, part: Int, whole: Int) {
  require is_inside_at(tile, from, to, part, whole)
  claim tile.is_between(from, to)
}

// Whether the point that's `part / whole` of the way along the line is in the tile or on its edge.
spec fn touches_at(tile: Tile, from: Point, to: Point, part: Int, whole: Int) -> Bool {
  0 <= part <= whole
    and whole > 0
    and -whole <= (from.x - 2 * tile.x) * whole + (to.x - from.x) * part <= whole
    and -whole <= (from.y - 2 * tile.y) * whole + (to.y - from.y) * part <= whole
}

// `is_between` only notices a tile that the line touches, so no shadow falls without a cause.
pub proof fn no_tile_is_imagined(tile: Tile, from: Point, to: Point) {
  require tile.is_between(from, to)

  spec part = (2 * tile.x - from.x).abs() + (2 * tile.y - from.y).abs()
  spec whole = max((to.x - from.x).abs() + (to.y - from.y).abs(), 1)
  claim touches_at(tile, from, to, part, whole)
}

// Each distance is rounded down, so the two legs can lose a tenth of a tile.
pub proof fn no_detour_is_shorter(from: Point, via: Point, to: Point) {
  claim distance(from, to) <= distance(from, via) + distance(via, to) + 1

  (x1, y1, x2, y2) = (via.x - from.x, via.y - from.y, to.x - via.x, to.y - via.y)
  (first, second) = (distance(from, via) + 1, distance(via, to) + 1)
  sum_is_shorter(5 * x1, 5 * y1, 5 * x2, 5 * y2, first, second)
}

// The triangle inequality, for two vectors that are shorter than `first` and `second`.
proof fn sum_is_shorter(x1: Int, y1: Int, x2: Int, y2: Int, first: Int, second: Int) {
  require first > 0, x1 * x1 + y1 * y1 < first * first
  require second > 0, x2 * x2 + y2 * y2 < second * second
  claim (x1 + x2) * (x1 + x2) + (y1 + y2) * (y1 + y2) < (first + second) * (first + second)

  (dot, cross) = (x1 * x2 + y1 * y2, x1 * y2 - y1 * x2)
  dot_is_bounded(dot, cross, x1 * x1 + y1 * y1, x2 * x2 + y2 * y2, first, second)
}

// The Cauchy-Schwarz inequality, where `a` and `b` are the vectors' squared lengths.
proof fn dot_is_bounded(dot: Int, cross: Int, a: Int, b: Int, first: Int, second: Int) {
  require dot * dot + cross * cross == a * b
  require first > 0, 0 <= a < first * first
  require second > 0, 0 <= b < second * second
  claim dot <= first * second
}
