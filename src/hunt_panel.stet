// The panel during a hunt: the daylight, the dial, the meter, what a find would score and a legend.
import ./chart { Terrain }
import ./compass
import ./effort
import ./forest { Cover }
import ./hunt { Hunt }
import ./meter
import ./palette
import ./panel
import ./picture { Picture }

// The score and the legend come last, since a short terminal cuts them off. If the dial would push
// any of the meter off too, the meter goes above it.
pub fn draw(game: Hunt, rows: Size) -> Picture {
  var sheet = Picture(panel.columns, rows, palette.casing)
  panel.daylight(edit sheet, game)

  readings = game.readings()
  (dial_top, meter_top) = if rows >= 17 { (3, 12) } else { (8, 2) }
  panel.dial(edit sheet, dial_top, game.heading, readings)
  panel.entry(edit sheet, meter_top, "Antenna", compass.label(game.heading), palette.white)

  needle = if readings.now == meter.full_scale { palette.red } else { palette.green }
  panel.entry(edit sheet, meter_top + 1, "Signal", "{readings.now}", needle)
  panel.bar(edit sheet, meter_top + 2, readings.now, meter.full_scale, needle)
  loudest = readings.swept.map(((_, level)) => level).max() else readings.now
  panel.entry(edit sheet, meter_top + 3, "Best so far", "{loudest}", palette.text)
  sheet.write(
    1,
    meter_top + 4,
    conditions(readings.now, game.woods().cover(game.position)),
    palette.text,
  )

  panel.find_now(edit sheet, 17, game)
  for index, cover in Cover.all {
    legend(edit sheet, 18 + index, chart.terrain_under(cover), "{effort.walking(cover)}s")
  }

  legend(edit sheet, 21, :cliff, "echoes")
  sheet
}

// The panel gives away nothing about the beacon except the meter's readings, now and in the log.
pub proof fn panel_hides_the_beacon(game: Hunt, other: Hunt, rows: Size) {
  require game.differs_only_in_beacon(other), game.readings() == other.readings()
  require game.bearings == other.bearings
  claim if draw(game, rows) returns first and draw(other, rows) returns second {
    identical(first, second)
  }
}

table conditions(level: meter.Level, cover: Cover) -> Str {
  0   | _         => "Silent: in shadow"
  100 | _         => "Pinned: very close"
  _   | :clearing => "Open ground: sharp"
  _   | :trees    => "Trees: blurred"
  _   | :thicket  => "Thicket: smeared"
}

fn legend(edit sheet: Picture, row: Int, terrain: Terrain, note: Str) {
  panel.entry(edit sheet, row, "   {terrain.name}", note, palette.muted)
  sheet.write(1, row, terrain.looks[0], terrain.ink, terrain.paper, is_solid: terrain is :cliff)
}
