// The panel during a hunt: the daylight, the dial, the meter, what a find would score and a legend.
import ./chart { Terrain }
import ./compass
import ./effort
import ./forest { Cover }
import ./hunt { Hunt }
import ./logbook { Readings }
import ./meter
import ./palette
import ./panel { entry }
import ./picture { Picture }

// The score and the legend come last, since a short terminal cuts them off. If the dial would push
// any of the meter off too, the meter goes above it.
pub fn draw(game: Hunt, rows: Size) -> Picture {
  readings = game.readings()
  daylight = panel.daylight(game)
  (dial, gauges) = (panel.dial(game.heading, readings), meter_gauges(game, readings))
  has_room = daylight.rows + dial.rows + gauges.rows <= rows
  (upper, lower) = if has_room { (dial, gauges) } else { (gauges, dial) }
  panel.fill(rows, [daylight, upper, lower, panel.find_now(game), legend()])
}

// The panel gives away nothing about the beacon except the meter's readings, now and in the log.
pub proof fn panel_hides_the_beacon(game: Hunt, other: Hunt, rows: Size) {
  require game.differs_only_in_beacon(other), game.readings() == other.readings()
  require game.bearings == other.bearings
  claim if draw(game, rows) returns first and draw(other, rows) returns second {
    identical(first, second)
  }
}

fn meter_gauges(game: Hunt, readings: Readings) -> Picture {
  ink = if readings.now == meter.full_scale { palette.red } else { palette.green }
  loudest = readings.swept.map(((_, level)) => level).max() else readings.now
  panel.stack([
    entry("Antenna", compass.label(game.heading), palette.white),
    entry("Signal", "{readings.now}", ink),
    panel.bar(readings.now, meter.full_scale, ink),
    entry("Best so far", "{loudest}", palette.text),
    panel.label(conditions(readings.now, game.woods().cover(game.position)), palette.text),
  ])
}

table conditions(level: meter.Level, cover: Cover) -> Str {
  0   | _         => "Silent: in shadow"
  100 | _         => "Pinned: very close"
  _   | :clearing => "Open ground: sharp"
  _   | :trees    => "Trees: blurred"
  _   | :thicket  => "Thicket: smeared"
}

fn legend() -> Picture {
  grounds =
    Cover.all.map(cover => legend_row(chart.terrain_under(cover), "{effort.walking(cover)}s"))
  panel.stack(grounds + [legend_row(:cliff, "echoes")])
}

fn legend_row(terrain: Terrain, note: Str) -> Picture {
  var row = entry("   {terrain.name}", note, palette.muted)
  row.write(
    panel.margin,
    0,
    terrain.looks[0],
    terrain.ink,
    terrain.paper,
    is_solid: terrain is :cliff,
  )
  row
}
