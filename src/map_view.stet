// What goes on the map, and in what order, during a hunt and in its debrief.
import colors { ColorSupport }
import extra/tui { Frame }
import ./chart { Chart, dot_at }
import ./compass { Degrees }
import ./grid { Tile }
import ./hunt { Debrief, Hunt, Verdict }
import ./logbook { Call, Line }
import ./palette
import ./radio
import ./picture { Dot, Percent, Picture, Rgb, Weight }
import ./scheme { Scheme }

// The bearing that's chosen in the log runs on a colored band, and its tag is on top of the others.
pub fn hunt_map(game: Hunt, chosen: Size? = none, depth: ColorSupport = :true_color) -> Picture {
  from_lines(game, game.lines(), chosen, Scheme(depth))
}

// This never reads the bearings themselves, whose readings depend on where the beacon is.
// `map_hides_the_beacon` relies on that.
fn from_lines(game: Hunt, lines: [Line], chosen: Size?, scheme: Scheme) -> Picture {
  var map = Chart(game.woods(), if scheme.has_dusk { dusk(game) } else { 0 }, scheme)
  tracks(edit map, game)

  // An echo goes under the other lines, even if it's chosen.
  order = chosen_last(indexes(lines.size), chosen).sorted_by(index => lines[index].call != :echo)
  for index in order { plot_as_called(edit map, lines[index]) }

  // The antenna would cover the start of a line that's just been plotted, so the log leaves it out.
  if chosen is some(index) {
    map.pick_out(dots_as_called(map, lines[index]), scheme.underlines_chosen_in_log, palette.violet)
  } else {
    map.plot(antenna(game), palette.white)
  }

  for index in chosen_last(order, chosen) {
    map.tag(lines[index].from, index, call_ink(lines[index].call))
  }

  map.mark(game.position, "@{arrow(game.heading)}", palette.white)
  map.finish()
}

// No glyph or color on the map depends on where the beacon is.
pub proof fn map_hides_the_beacon(game: Hunt, other: Hunt, chosen: Size?, depth: ColorSupport) {
  require game.differs_only_in_beacon(other)
  claim if hunt_map(game, chosen, depth) returns first
      and hunt_map(other, chosen, depth) returns second {
    identical(first, second)
  }
}

// The light fades over the second half of the hunt, in steps, since each one redraws every cell.
fn dusk(game: Hunt) -> Percent { max(5 - 10 * game.seconds_left / game.daylight(), 0) * 10 }

fn plot_as_called(edit map: Chart, line: Line) {
  map.plot(dots_as_called(map, line), call_ink(line.call), call_weight(line.call))
}

// An echo is dashed. The gaps are fixed to the map, so that two echoes along one line don't fill
// each other's, and they straddle the tiles, so that a line one tile long still shows.
fn dots_as_called(map: Chart, line: Line) -> List<Dot> {
  dots = map.dots_along(line.from, line.heading)
  if line.call != :echo { return dots }
  is_steep = (line.heading + 45) % 180 < 90
  dots.filter(dot => (2 + if is_steep { dot.y } else { dot.x }).floor_mod(8) < 4)
}

// These aren't the colors of the verdicts, since a call is only the player's opinion.
pub table call_ink(call: Call?) -> Rgb {
  some(:true) => palette.sky
  some(:echo) => palette.ash
  none        => palette.amber
}

table call_weight(call: Call?) -> Weight {
  some(:true) => :heavy
  some(:echo) => :faint
  none        => :plain
}

const antenna_dots = 12

fn antenna(game: Hunt) -> List<Dot> {
  picture.ray(dot_at(game.position.center()), game.heading, antenna_dots)
}

fn arrow(heading: Degrees) -> Str {
  ["↑", "↗", "→", "↘", "↓", "↙", "←", "↖"][(heading + 22) / 45 % 8]
}

// Shows the beacon, shades the ground that it couldn't reach, and colors each line by its verdict.
// The chosen bearing's line, tag and cliff stand out, and are on top of the others.
pub fn debrief_map(
  game: Hunt,
  debrief: Debrief,
  chosen: Size?,
  depth: ColorSupport = :true_color,
) -> Picture {
  (woods, verdicts) = (game.woods(), debrief.verdicts)
  var map = Chart(woods, gloom: 0, scheme: Scheme(depth))
  for tile in debrief.shadow {
    if woods.is_walkable(tile) { map.shade(tile, woods.cover(tile)) }
  }

  tracks(edit map, game)
  order = chosen_last(indexes(verdicts.size), chosen)
  for index in order {
    if index == chosen {
      plot_chosen(edit map, verdicts[index], debrief.beacon)
    } else {
      plot_dimmed(edit map, verdicts[index])
    }
  }

  map.mark(game.position, "@ ", palette.white)
  for index in order {
    mark_verdict(edit map, verdicts[index], index, is_chosen: index == chosen)
  }

  map.mark(debrief.beacon, "◆◆", palette.pink)
  map.finish()
}

pub table verdict_ink(source: radio.Source?) -> Rgb {
  some(:true)    => palette.green
  some(:echo(_)) => palette.red
  none           => palette.muted
}

fn plot_dimmed(edit map: Chart, verdict: Verdict) {
  Verdict { bearing, source } = verdict
  stays_bright = source is some(:true) and not map.scheme.dims_true_lines
  ink = if stays_bright { verdict_ink(source) } else { chart.faded(verdict_ink(source), 30) }
  map.plot(map.dots_along(bearing.from, bearing.heading), ink)
}

// An echo is also traced from its cliff back to the beacon.
fn plot_chosen(edit map: Chart, verdict: Verdict, beacon: Tile) {
  Verdict { bearing, source } = verdict
  if source is some(:echo(face)) {
    map.plot(picture.segment(dot_at(beacon.center()), dot_at(face.middle())), palette.pink)
  }

  dots = map.dots_along(bearing.from, bearing.heading)
  map.plot(dots, verdict_ink(source))
  map.pick_out(dots, map.scheme.underlines_chosen_in_debrief)
}

// The bearing's tag, and an echo's cliff.
fn mark_verdict(edit map: Chart, verdict: Verdict, index: Size, is_chosen: Bool) {
  map.tag(verdict.bearing.from, index, verdict_ink(verdict.source))
  some(:echo(face)) = verdict.source else return
  (text, paper) = if is_chosen { ("»«", palette.amber) } else { ("))", palette.red) }
  map.mark(face.rock, text, paper)
}

// The player's trail, and the ground that they've searched.
fn tracks(edit map: Chart, game: Hunt) {
  for tile in game.visited { map.tread(tile) }

  reach = hunt.search_radius
  for spot in game.searches {
    for y in spot.y - reach..=spot.y + reach {
      for x in spot.x - reach..=spot.x + reach {
        if grid.tile_at(x, y) is some(tile) and game.woods().is_walkable(tile) {
          map.cross_out(tile)
        }
      }
    }
  }
}

fn indexes(count: Size) -> List<Size> { List.filled_by(count, index => index) }

// The others keep their order.
fn chosen_last(order: [Size], chosen: Size?) -> List<Size> {
  order.sorted_by(index => index == chosen)
}

// A map that fits is centered. One that doesn't is scrolled to keep `focus` in view.
pub fn show(sheet: Picture, focus: Tile, edit frame: Frame, depth: ColorSupport) {
  left = offset(sheet.columns, frame.columns, 2 * focus.x + 1)
  sheet.copy_to(edit frame, left, offset(sheet.rows, frame.rows, focus.y), depth)
}

fn offset(size: Int, room: Int, focus: Int) -> Int {
  if size <= room { (room - size) / 2 } else { (room / 2 - focus).clamp(room - size, 0) }
}
