// The terrain, which is all that the player's map shows. It knows nothing of the beacon.
import ./grid { Point, Tile }

pub type Length = Int where 1 <= it <= grid.max_side
pub type Cover = clearing | trees | thicket

// `growth` has an item for each tile, row by row. Where there's a rock, it's ignored.
pub data Forest { width: Length, height: Length, growth: List<Cover>, rocks: Set<Tile> }
  where growth.size == width * height

pub fn Forest.filled(width: Length, height: Length, cover: Cover) -> Forest {
  Forest { width, height, growth: List.filled(width * height, cover), rocks: Set() }
}

pub fn Forest.has(self, tile: Tile) -> Bool { tile.x < @width and tile.y < @height }

// Whether no rock lies off the map.
pub spec fn Forest.has_every_rock(self) -> Bool {
  every rock in @rocks { @has(rock) }
}

pub fn Forest.tiles(self) -> List<Tile> {
  claim result.size == @width * @height
  claim every index, tile in result { @has(tile) and index == tile.y * @width + tile.x }

  List.filled_by(@growth.size, index => @tile_numbered(index))
}

pub fn Forest.number_of(self, tile: Tile) -> Size {
  require @has(tile)

  tile.y * @width + tile.x
}

pub fn Forest.tile_numbered(self, index: Size) -> Tile {
  require index < @growth.size

  Tile { x: index % @width, y: index / @width }
}

pub fn Forest.cover(self, tile: Tile) -> Cover {
  require @has(tile)

  @growth[@number_of(tile)]
}

pub fn Forest.plant(edit self, tile: Tile, cover: Cover) {
  require @has(tile)

  index = @number_of(tile)
  @growth[index] = cover
}

pub fn Forest.is_walkable(self, tile: Tile) -> Bool { @has(tile) and not @rocks.has(tile) }

// Where a step leads, or none if a cliff or the edge of the map is in the way.
pub fn Forest.step(self, from: Tile, side: grid.Side) -> Tile? {
  claim every to: Tile {
    (result == to)
      == (to.x == from.x + side.dx
        and to.y == from.y + side.dy
        and to.x < @width
        and to.y < @height
        and not @rocks.has(to))
  }

  to = try from.neighbor(side)
  if @is_walkable(to) { to } else { none }
}

// Whether a signal can travel straight from one point to the other. Only rock stops it.
pub fn Forest.is_clear(self, from: Point, to: Point) -> Bool {
  claim result == every rock in @rocks { not rock.is_between(from, to) }

  not @rocks.any(rock => rock.is_between(from, to))
}
