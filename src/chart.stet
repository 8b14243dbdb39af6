// A map while it's being drawn, and how land, lines and marks look on it. What's drawn later is on
// top. A tile is two cells wide, which makes it about square, so angles look true.
import splitmix
import ./compass { Degrees }
import ./forest { Cover, Forest }
import ./grid { Point, Tile }
import ./palette
import ./picture { Dot, Percent, Picture, Rgb, Weight }
import ./scheme { Scheme }

// A tile shows one of its terrain's `looks`, and a legend shows the first. The greens are strong
// enough not to turn gray on a terminal that has only 256 colors.
pub table Terrain | looks: [Str; 4]          | ink: Rgb           | paper: Rgb {
  clearing        | [", ", "  ", "  ", " ."] | Rgb(150, 180, 85)  | Rgb(84, 118, 30)
  trees           | ["♣ ", " ♣", "♠ ", "  "] | Rgb(36, 135, 44)   | Rgb(26, 62, 38)
  thicket         | ["♠♣", "♣♠", "♠♠", "♣♣"] | Rgb(14, 98, 40)    | Rgb(10, 32, 26)
  cliff           | ["▲▲", "▲▴", "▴▲", "▲▲"] | Rgb(185, 178, 165) | Rgb(118, 110, 102)
}

pub table terrain_under(cover: Cover) -> Terrain {
  :clearing => :clearing
  :trees    => :trees
  :thicket  => :thicket
}

fn terrain_at(woods: Forest, tile: Tile) -> Terrain {
  if woods.rocks.has(tile) { :cliff } else { terrain_under(woods.cover(tile)) }
}

// `terrain` has an item for each tile, row by row, and `gloom` says how far the land has faded
// toward night.
pub type Chart {
  sheet: Picture,
  width: Size,
  terrain: List<Terrain>,
  gloom: Percent,
  pub readonly scheme: Scheme,
}

// The bare land.
pub fn Chart.new(woods: Forest, gloom: Percent, scheme: Scheme) -> Chart {
  var sheet = Picture(2 * woods.width, woods.height, palette.night), found = List<Terrain>()
  found.reserve(woods.width * woods.height)
  for tile in woods.tiles() {
    terrain = terrain_at(woods, tile)
    look = terrain.looks[Int(splitmix.mix(u64(woods.number_of(tile))) % 4)]
    (ink, paper) = (faded(terrain.ink, gloom), faded(terrain.paper, gloom))
    sheet.write(2 * tile.x, tile.y, look, ink, paper, is_solid: terrain is :cliff)
    found.push(terrain)
  }

  Chart { sheet, width: woods.width, terrain: found, gloom, scheme }
}

pub fn Chart.finish(take self) -> Picture { take @sheet }

pub fn faded(color: Rgb, gloom: Percent) -> Rgb { color.blend(palette.night, gloom) }

// Ground in radio shadow is hatched and blue, as no other ground is. Each paper stays blue with 256
// colors. With 16 they're all one blue, so the inks have different hues.
table shadow_look(cover: Cover) -> (Str, Rgb, Rgb) {
  :clearing => ("░░", Rgb(50, 110, 150), Rgb(10, 50, 116))
  :trees    => ("♣░", Rgb(70, 90, 220), Rgb(20, 32, 118))
  :thicket  => ("♠░", Rgb(95, 50, 135), Rgb(22, 0, 96))
}

// Draws the two cells of a tile in shadow, on the map or in its legend.
pub fn shade(edit sheet: Picture, column: Int, row: Int, cover: Cover) {
  (look, ink, paper) = shadow_look(cover)
  sheet.write(column, row, look, ink, paper)
  for half in 0..2 {
    if edit sheet.cell(column + half, row) is some(cell) { cell.is_shaded = true }
  }
}

pub fn Chart.shade(edit self, tile: Tile, cover: Cover) {
  shade(edit @sheet, 2 * tile.x, tile.y, cover)
}

// Puts the tile on the player's trail. With 256 colors, sand would turn a shadow's blue to gray, so
// there the trail is a brighter blue.
pub fn Chart.tread(edit self, tile: Tile) {
  is_shaded = @sheet.cell(2 * tile.x, tile.y)?.is_shaded == true
  (color, share) = if is_shaded { (palette.cobalt, 30) } else { (palette.sand, 20) }
  for half in 0..2 { @sheet.tint(2 * tile.x + half, tile.y, color, share) }
}

// For ground that's been searched.
pub fn Chart.cross_out(edit self, tile: Tile) {
  @sheet.write(2 * tile.x, tile.y, "××", palette.sand)
}

// A tile is 4 dots square, and so half a tile is 2.
pub fn dot_at(point: Point) -> Dot { Dot { x: 2 * point.x + 2, y: 2 * point.y + 2 } }

// It's none off the map.
fn Chart.terrain_under(self, dot: Dot) -> Terrain? {
  (x, y) = (dot.x.floor_div(4), dot.y.floor_div(4))
  if 0 <= x < @width and 0 <= y < @sheet.rows { @terrain[y * @width + x] } else { none }
}

// A line runs to the edge of the map, since the player can't know how far off its source is.
pub fn Chart.dots_along(self, from: Tile, heading: Degrees) -> List<Dot> {
  (across, down) = (2 * @sheet.columns, 4 * @sheet.rows)
  diagonal = (across * across + down * down).isqrt()
  picture.ray(dot_at(from.center()), heading, diagonal)
}

pub fn Chart.plot(edit self, dots: [Dot], ink: Rgb, weight: Weight? = none) {
  // Gray would vanish on rock, so there a gray line takes the rock's own ink.
  ink_on_rock = if ink.is_gray() { Terrain.cliff.ink } else { ink }
  for dot in dots {
    terrain = @terrain_under(dot) else continue
    @sheet.put_dot(dot, if terrain is :cliff { ink_on_rock } else { ink }, weight)

    // With 256 colors, the trail at dusk is as gray as rock, and would pass for it under a line.
    if @gloom > 0 and edit @sheet.cell_under(dot) is some(cell) {
      cell.paper = faded(terrain.paper, @gloom)
    }
  }
}

// Makes a line that's been plotted stand out. A band would hide the rock that the line crosses, so
// there it's always underlined instead.
pub fn Chart.pick_out(edit self, dots: [Dot], is_underlined: Bool, band: Rgb? = none) {
  for dot in dots {
    is_on_rock = @terrain_under(dot) == :cliff
    edit cell = @sheet.cell_under(dot) else continue
    cell.is_underlined = is_underlined or is_on_rock
    if not is_on_rock and band is some(paper) { cell.paper = paper }
  }
}

// Covers the tile with two characters, on a block of color.
pub fn Chart.mark(edit self, tile: Tile, text: Str, paper: Rgb) {
  @sheet.write(2 * tile.x, tile.y, text, palette.night, paper, is_solid: true)
}

// Marks the tile with a bearing's number, in the color of its line.
pub fn Chart.tag(edit self, tile: Tile, index: Size, ink: Rgb) {
  paper = if @scheme.pales_gray_tags and ink.is_gray() { palette.text } else { ink }
  @mark(tile, number_tag(index), paper)
}

fn number_tag(index: Size) -> Text { ((index + 1) % 100).zero_pad(2) }
