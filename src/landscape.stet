// Grows random forests. Whether one makes a fair hunt is for the dealer to decide.
import random { Rng }
import ./compass
import ./forest { Cover, Forest }
import ./grid { Tile }

// A smaller forest has no room for crossing bearings, and a larger one is a chore to walk.
pub const min_width = 24
pub const min_height = 16
pub const max_width = 200
pub const max_height = 100

pub type Width = Int where min_width <= it <= max_width
pub type Height = Int where min_height <= it <= max_height
pub data Extent { width: Width, height: Height }

// `clearings` has the middle of each one.
pub data Landscape { woods: Forest, clearings: List<Tile> }

// Features grow with the forest, so a large one is as open as a small one.
fn typical_side(woods: Forest) -> Int { (woods.width * woods.height).isqrt() }

pub fn grow(edit rng: Rng, extent: Extent) -> Landscape {
  claim result.woods.width == extent.width and result.woods.height == extent.height
  claim result.woods.has_every_rock()

  var woods = Forest.filled(extent.width, extent.height, :trees)
  side = typical_side(woods)
  for _ in 0..side / 2 {
    spread(edit rng, edit woods, any_tile(edit rng, woods), rng.between(1, side / 12 + 1), :thicket)
  }

  for _ in 0..6 + side / 12 { raise_cliff(edit rng, edit woods) }

  var clearings = List<Tile>()
  for _ in 0..5 + side / 12 {
    middle = most_open_site(edit rng, woods, clearings) else continue
    spread(edit rng, edit woods, middle, rng.between(2, side / 14 + 2), :clearing)
    clearings.push(middle)
  }

  Landscape { woods, clearings }
}

pub fn any_tile(edit rng: Rng, woods: Forest) -> Tile {
  woods.tile_numbered(rng.below(woods.growth.size))
}

// Plants a round patch with a ragged edge.
fn spread(edit rng: Rng, edit woods: Forest, middle: Tile, radius: Int, cover: Cover) {
  claim identical(woods, Forest { ..old woods, growth: woods.growth })

  for y in middle.y - radius..=middle.y + radius {
    for x in middle.x - radius..=middle.x + radius {
      tile = grid.tile_at(x, y) else continue
      reach = 10 * radius + rng.between(-5, 7)
      if woods.has(tile) and grid.distance(middle.center(), tile.center()) <= reach {
        woods.plant(tile, cover)
      }
    }
  }
}

// Cliffs keep apart, so that there's a way between any two. A crowded forest may get no new one.
fn raise_cliff(edit rng: Rng, edit woods: Forest) {
  claim woods.width == old woods.width and woods.height == old woods.height
  claim if (old woods).has_every_rock() { woods.has_every_rock() }

  for _ in 0..20 {
    cliff = wandering_line(edit rng, woods)
    is_crowded = cliff.any(tile => woods.rocks.any(rock => rock.is_within(2, tile)))
    if cliff.size >= 4 and not is_crowded { return woods.rocks.extend(cliff) }
  }
}

// A gently curving run of tiles, each of which shares a side with the one before.
fn wandering_line(edit rng: Rng, woods: Forest) -> List<Tile> {
  claim every tile in result { woods.has(tile) }

  side = typical_side(woods)
  var tile = any_tile(edit rng, woods), line = [tile] + List<Tile>()
  var heading = rng.below(360), owed_east = 0.0, owed_south = 0.0
  for _ in 0..rng.between(side / 5, side * 2 / 5) {
    heading = compass.turned(heading, rng.between(-14, 14))
    (east, south) = compass.unit_step(heading)
    owed_east += east / (east.abs() + south.abs())
    owed_south += south / (east.abs() + south.abs())

    toward = main_side(owed_east, owed_south)
    owed_east -= F64(toward.dx)
    owed_south -= F64(toward.dy)
    tile = woods.step(tile, toward) else break
    line.push(tile)
  }

  line
}

fn main_side(east: F64, south: F64) -> grid.Side {
  if east.abs() > south.abs() {
    if east > 0.0 { :east } else { :west }
  } else {
    if south > 0.0 { :south } else { :north }
  }
}

// The best of a few tries at a spot that's far from the cliffs and from other clearings.
fn most_open_site(edit rng: Rng, woods: Forest, clearings: [Tile]) -> Tile? {
  var sites = List<Tile>()
  for _ in 0..12 { sites.push(any_tile(edit rng, woods)) }

  rocks = woods.rocks.keys()
  sites.filter(site => woods.is_walkable(site)).max_by(site => {
    min(2 * room_around(site, rocks), room_around(site, clearings))
  })
}

fn room_around(site: Tile, others: [Tile]) -> Int {
  others.map(other => grid.distance(site.center(), other.center())).min() else (10 * grid.max_side)
}
