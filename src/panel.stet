// The parts that the three panels beside the map share.
import ./compass { Degrees }
import ./hunt { Hunt }
import ./logbook { Bearing, Call, Readings }
import ./meter
import ./palette
import ./picture { Dot, Picture, Rgb }

pub const columns = 20

// A blank column is left on each side.
pub const inner = columns - 2

pub fn daylight(edit sheet: Picture, game: Hunt) {
  light = if 5 * game.seconds_left <= game.daylight() { palette.red } else { palette.amber }
  entry(edit sheet, 0, "Daylight", clock(game.seconds_left), light)
  bar(edit sheet, 1, game.seconds_left, game.daylight(), light)
}

pub fn find_now(edit sheet: Picture, row: Int, game: Hunt) {
  (label, note) = if game.has_call_that_counts() { ("Find", " ± calls") } else { ("Find now", "") }
  entry(edit sheet, row, label, "{game.score_if_found()}{note}", palette.amber)
}

// A bearing's number and heading, with which it starts its row in a list.
pub fn title(index: Size, bearing: Bearing) -> Text {
  "{index + 1}".pad_start(3) + " {compass.label(bearing.heading)}"
}

pub table call_word(call: Call?) -> Str {
  some(:true) => "true"
  some(:echo) => "echo"
  none        => "none"
}

pub fn clock(seconds: Int) -> Text {
  "{seconds / 3600}:{(seconds / 60 % 60).zero_pad(2)}:{(seconds % 60).zero_pad(2)}"
}

pub fn entry(edit sheet: Picture, row: Int, name: Str, value: Str, ink: Rgb) {
  sheet.write(1, row, name, palette.muted)
  sheet.write(1 + inner - value.char_count(), row, value, ink)
}

// Drawn to the next eighth of a cell, so that it's empty only at 0.
pub fn bar(edit sheet: Picture, row: Int, value: Int, full: Int, ink: Rgb) {
  eighths = (8 * inner * value).ceil_div(full)
  filled = "█".repeat(eighths / 8) + ["", "▏", "▎", "▍", "▌", "▋", "▊", "▉"][eighths % 8]
  sheet.write(1, row, filled.pad_end(inner), ink, palette.faint)
}

const dial_radius = 16

// A polar chart, north up. Each heading that's been swept has a spoke as long as its reading, so
// the signal's lobes point the same way as on the map.
pub fn dial(edit sheet: Picture, top: Int, heading: Degrees, readings: Readings) {
  hub = Dot { x: columns, y: 4 * top + 18 }
  for degrees in 0..360 by 15 {
    if picture.ray(hub, degrees, dial_radius + 1).last() is some(dot) {
      sheet.put_dot(dot, palette.faint)
    }
  }

  for (swept, level) in readings.swept {
    for dot in picture.ray(hub, swept, spoke_length(level)) { sheet.put_dot(dot, palette.green) }
  }

  // Only the needle's tip is drawn, so that it doesn't hide the spokes.
  for dot in picture.ray(hub, heading, dial_radius + 2).last_items(4) {
    sheet.put_dot(dot, palette.white)
  }

  sheet.write(columns / 2, top - 1, "N", palette.muted)
  sheet.write(0, top + 4, "W", palette.muted)
  sheet.write(columns - 1, top + 4, "E", palette.muted)
}

fn spoke_length(level: meter.Level) -> Int { level * dial_radius / meter.full_scale }
