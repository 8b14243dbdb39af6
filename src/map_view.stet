// Draws the map. A tile is two cells wide, which makes it about square, so angles look true.
import colors { ColorSupport }
import splitmix
import extra/tui { Frame }
import ./compass { Degrees }
import ./forest { Cover, Forest }
import ./grid { Tile }
import ./hunt { Debrief, Hunt }
import ./logbook { Call, Line }
import ./palette
import ./radio
import ./picture { Dot, Percent, Picture, Rgb, Weight }
import ./scheme

// A tile shows one of its terrain's `looks`, and a legend shows the first. The greens are strong
// enough not to turn gray on a terminal that has only 256 colors.
pub table Terrain | looks: [Str; 4]          | ink: Rgb           | paper: Rgb {
  clearing        | [", ", "  ", "  ", " ."] | Rgb(150, 180, 85)  | Rgb(84, 118, 30)
  trees           | ["♣ ", " ♣", "♠ ", "  "] | Rgb(36, 135, 44)   | Rgb(26, 62, 38)
  thicket         | ["♠♣", "♣♠", "♠♠", "♣♣"] | Rgb(14, 98, 40)    | Rgb(10, 32, 26)
  cliff           | ["▲▲", "▲▴", "▴▲", "▲▲"] | Rgb(185, 178, 165) | Rgb(118, 110, 102)
}

pub table terrain_under(cover: Cover) -> Terrain {
  :clearing => :clearing
  :trees    => :trees
  :thicket  => :thicket
}

fn terrain_at(woods: Forest, tile: Tile) -> Terrain {
  if woods.rocks.has(tile) { :cliff } else { terrain_under(woods.cover(tile)) }
}

// `gloom` says how far to fade it toward night.
fn land(woods: Forest, gloom: Percent) -> Picture {
  var sheet = Picture(2 * woods.width, woods.height, palette.night)
  for tile in woods.tiles() {
    terrain = terrain_at(woods, tile)
    look = terrain.looks[Int(splitmix.mix(u64(woods.number_of(tile))) % 4)]
    ink = terrain.ink.blend(palette.night, gloom)
    paper = terrain.paper.blend(palette.night, gloom)
    sheet.write(2 * tile.x, tile.y, look, ink, paper, is_solid: terrain is :cliff)
  }

  sheet
}

// Ground in radio shadow is hatched and blue, as no other ground is. Each paper stays blue with 256
// colors. With 16 they're all one blue, so the inks have different hues.
table shadow_look(cover: Cover) -> (Str, Rgb, Rgb) {
  :clearing => ("░░", Rgb(50, 110, 150), Rgb(10, 50, 116))
  :trees    => ("♣░", Rgb(70, 90, 220), Rgb(20, 32, 118))
  :thicket  => ("♠░", Rgb(95, 50, 135), Rgb(22, 0, 96))
}

// Draws the two cells of a tile in shadow, on the map or in its legend.
pub fn shade(edit sheet: Picture, column: Int, row: Int, cover: Cover) {
  (look, ink, paper) = shadow_look(cover)
  sheet.write(column, row, look, ink, paper)
  for half in 0..2 {
    if edit sheet.cell(column + half, row) is some(cell) { cell.is_shaded = true }
  }
}

// The light fades over the second half of the hunt, in steps, since each one redraws every cell.
fn dusk(game: Hunt, depth: ColorSupport) -> Percent {
  if not scheme.for_depth(depth).has_dusk { return 0 }
  max(5 - 10 * game.seconds_left / game.daylight(), 0) * 10
}

fn arrow(heading: Degrees) -> Str {
  ["↑", "↗", "→", "↘", "↓", "↙", "←", "↖"][(heading + 22) / 45 % 8]
}

fn mark(edit sheet: Picture, tile: Tile, text: Str, paper: Rgb) {
  sheet.write(2 * tile.x, tile.y, text, palette.night, paper, is_solid: true)
}

// A bearing's number, in the two cells of a tile.
fn number_tag(index: Size) -> Text { ((index + 1) % 100).zero_pad(2) }

fn tag(edit sheet: Picture, tile: Tile, index: Size, ink: Rgb, depth: ColorSupport) {
  paper = if scheme.for_depth(depth).pales_gray_tags and ink.is_gray() { palette.text } else { ink }
  mark(edit sheet, tile, number_tag(index), paper)
}

// A tile is 4 dots square, and so half a tile is 2.
fn dot_at(point: grid.Point) -> Dot { Dot { x: 2 * point.x + 2, y: 2 * point.y + 2 } }

// The line runs to the edge of the map, since the player can't know how far off its source is.
fn dots_along(line: Line, sheet: Picture) -> List<Dot> {
  past_any_edge = 2 * sheet.columns + 4 * sheet.rows
  picture.ray(dot_at(line.from.center()), line.heading, past_any_edge)
}

// Gray would vanish on rock, so there a gray line takes the rock's own ink. Lines are drawn before
// the marks, while only rock is solid.
fn plot(edit sheet: Picture, dots: [Dot], ink: Rgb, weight: Weight? = none) {
  ink_on_rock = if ink.is_gray() { Terrain.cliff.ink } else { ink }
  for dot in dots {
    is_on_rock = sheet.cell_under(dot)?.is_solid == true
    sheet.put_dot(dot, if is_on_rock { ink_on_rock } else { ink }, weight)
  }
}

// An echo is dashed. The gaps are fixed to the map, so that two echoes along one line don't fill
// each other's, and they straddle the tiles, so that a line one tile long still shows.
fn dots_as_called(line: Line, sheet: Picture) -> List<Dot> {
  dots = dots_along(line, sheet)
  if line.call != :echo { return dots }
  is_steep = (line.heading + 45) % 180 < 90
  dots.filter(dot => (2 + if is_steep { dot.y } else { dot.x }).floor_mod(8) < 4)
}

// These aren't the colors of the verdicts, since a call is only the player's opinion.
pub table call_ink(call: Call?) -> Rgb {
  some(:true) => palette.sky
  some(:echo) => palette.ash
  none        => palette.amber
}

table call_weight(call: Call?) -> Weight {
  some(:true) => :heavy
  some(:echo) => :faint
  none        => :plain
}

const antenna_dots = 12

// The player's trail, and the ground that they've searched. With 256 colors, sand would turn a
// shadow's blue to gray, so there the trail is a brighter blue.
fn tracks(edit sheet: Picture, game: Hunt) {
  for tile in game.visited {
    is_shaded = sheet.cell(2 * tile.x, tile.y)?.is_shaded == true
    (color, share) = if is_shaded { (palette.cobalt, 30) } else { (palette.sand, 20) }
    for half in 0..2 { sheet.tint(2 * tile.x + half, tile.y, color, share) }
  }

  reach = hunt.search_radius
  for spot in game.searches {
    for y in spot.y - reach..=spot.y + reach {
      for x in spot.x - reach..=spot.x + reach {
        if grid.tile_at(x, y) is some(tile) and game.woods().is_walkable(tile) {
          sheet.write(2 * x, y, "××", palette.sand)
        }
      }
    }
  }
}

// With 256 colors, the trail at dusk is as gray as rock, and would pass for it under a line.
fn clear_trail(edit sheet: Picture, dots: [Dot], ground: Picture) {
  for dot in dots {
    bare = ground.cell_under(dot) else continue
    if edit sheet.cell_under(dot) is some(cell) { cell.paper = bare.paper }
  }
}

// The bearing that's chosen in the log runs on a colored band, and its tag is on top of the others.
pub fn hunt_map(game: Hunt, chosen: Size? = none, depth: ColorSupport = :true_color) -> Picture {
  with_lines(game, game.lines(), chosen, depth)
}

// This doesn't read the bearings themselves, whose readings depend on where the beacon is.
fn with_lines(game: Hunt, lines: [Line], chosen: Size?, depth: ColorSupport) -> Picture {
  gloom = dusk(game, depth)
  ground = land(game.woods(), gloom)
  var sheet = ground
  tracks(edit sheet, game)

  // What's drawn later is on top, so an echo goes first, even if it's chosen.
  order = List
    .filled_by(lines.size, index => index)
    .sorted_by(index => (lines[index].call != :echo, index == chosen))
  for index in order {
    dots = dots_as_called(lines[index], sheet)
    if gloom > 0 { clear_trail(edit sheet, dots, ground) }
    plot(edit sheet, dots, call_ink(lines[index].call), call_weight(lines[index].call))
  }

  if chosen is some(index) {
    is_underlined = scheme.for_depth(depth).underlines_chosen_in_log
    for dot in dots_as_called(lines[index], sheet) {
      sheet.highlight(dot, palette.violet, is_underlined)
    }
  }

  // The antenna would cover the start of a line that's just been plotted, so the log leaves it out.
  if chosen is none {
    dots = picture.ray(dot_at(game.position.center()), game.heading, antenna_dots)
    if gloom > 0 { clear_trail(edit sheet, dots, ground) }
    plot(edit sheet, dots, palette.white)
  }

  for index in order.sorted_by(index => index == chosen) {
    tag(edit sheet, lines[index].from, index, call_ink(lines[index].call), depth)
  }

  mark(edit sheet, game.position, "@{arrow(game.heading)}", palette.white)
  sheet
}

// No glyph or color on the map depends on where the beacon is.
pub proof fn map_hides_the_beacon(game: Hunt, other: Hunt, chosen: Size?, depth: ColorSupport) {
  require game.differs_only_in_beacon(other)
  claim if hunt_map(game, chosen, depth) returns first
      and hunt_map(other, chosen, depth) returns second {
    identical(first, second)
  }
}

pub table verdict_ink(source: radio.Source?) -> Rgb {
  some(:true)    => palette.green
  some(:echo(_)) => palette.red
  none           => palette.muted
}

// The ink of a line that isn't chosen.
fn dimmed_ink(source: radio.Source?, depth: ColorSupport) -> Rgb {
  ink = verdict_ink(source)
  if source is some(:true) and not scheme.for_depth(depth).dims_true_lines { return ink }
  ink.blend(palette.night, 30)
}

// Shows the beacon, shades the ground that it couldn't reach, and colors each line by its verdict.
// The chosen bearing stands out, and its tag is on top. If it's an echo, its cliff has a mark of
// its own, and it's traced back to the beacon.
pub fn debrief_map(
  game: Hunt,
  debrief: Debrief,
  chosen: Size?,
  depth: ColorSupport = :true_color,
) -> Picture {
  woods = game.woods()
  var sheet = land(woods, gloom: 0)
  for tile in debrief.shadow {
    if woods.is_walkable(tile) { shade(edit sheet, 2 * tile.x, tile.y, woods.cover(tile)) }
  }

  tracks(edit sheet, game)
  for verdict in debrief.verdicts {
    dots = dots_along(verdict.bearing.line(), sheet)
    plot(edit sheet, dots, dimmed_ink(verdict.source, depth))
  }

  if chosen is some(index) {
    verdict = debrief.verdicts[index]
    if verdict.source is some(:echo(face)) {
      join(edit sheet, debrief.beacon.center(), face.middle())
    }

    dots = dots_along(verdict.bearing.line(), sheet)
    plot(edit sheet, dots, verdict_ink(verdict.source))
    is_underlined = scheme.for_depth(depth).underlines_chosen_in_debrief
    for dot in dots { sheet.highlight(dot, is_underlined: is_underlined) }
  }

  mark(edit sheet, game.position, "@ ", palette.white)
  for index, verdict in debrief.verdicts {
    tag(edit sheet, verdict.bearing.from, index, verdict_ink(verdict.source), depth)
    if verdict.source is some(:echo(face)) { mark(edit sheet, face.rock, "))", palette.red) }
  }

  if chosen is some(index) {
    verdict = debrief.verdicts[index]
    tag(edit sheet, verdict.bearing.from, index, verdict_ink(verdict.source), depth)
    if verdict.source is some(:echo(face)) { mark(edit sheet, face.rock, "»«", palette.amber) }
  }

  mark(edit sheet, debrief.beacon, "◆◆", palette.pink)
  sheet
}

fn join(edit sheet: Picture, from: grid.Point, to: grid.Point) {
  for dot in picture.segment(dot_at(from), dot_at(to)) { sheet.put_dot(dot, palette.pink) }
}

// A map that fits is centered. One that doesn't is scrolled to keep `focus` in view.
pub fn show(sheet: Picture, focus: Tile, edit frame: Frame, depth: ColorSupport) {
  left = offset(sheet.columns, frame.columns, 2 * focus.x + 1)
  sheet.copy_to(edit frame, left, offset(sheet.rows, frame.rows, focus.y), depth)
}

fn offset(size: Int, room: Int, focus: Int) -> Int {
  if size <= room { (room - size) / 2 } else { (room / 2 - focus).clamp(room - size, 0) }
}
