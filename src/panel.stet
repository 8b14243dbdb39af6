// The parts that the three panels beside the map share. Each part is a picture of the panel's full
// width, and a panel is a stack of them, so no part has to know which row it starts on.
import ./compass { Degrees }
import ./hunt { Hunt }
import ./logbook { Bearing, Call, Readings }
import ./meter
import ./palette
import ./picture { Dot, Picture, Rgb }

pub const columns = 20

// A blank column is left on each side.
pub const margin = 1
pub const inner = columns - 2 * margin

pub fn blank(rows: Size) -> Picture { Picture(columns, rows, palette.casing) }

pub fn height(parts: [Picture]) -> Size { parts.sum(piece => piece.rows) }

// The parts from the top down, in just this many rows. Those that don't fit are cut off.
pub fn fill(rows: Size, parts: [Picture]) -> Picture {
  var sheet = blank(rows), top = 0
  for piece in parts {
    sheet.paste(top, piece)
    top += piece.rows
  }

  sheet
}

pub fn stack(parts: [Picture]) -> Picture { fill(height(parts), parts) }

pub fn label(text: Str, ink: Rgb) -> Picture {
  var row = blank(1)
  row.write(margin, 0, text, ink)
  row
}

// A row with a name on the left, and its value on the right.
pub fn entry(name: Str, value: Str, ink: Rgb) -> Picture {
  var row = label(name, palette.muted)
  row.write(margin + inner - value.char_count(), 0, value, ink)
  row
}

// Drawn to the next eighth of a cell, so that it's empty only at 0.
pub fn bar(value: Int, full: Int, ink: Rgb) -> Picture {
  eighths = (8 * inner * value).ceil_div(full)
  filled = "█".repeat(eighths / 8) + ["", "▏", "▎", "▍", "▌", "▋", "▊", "▉"][eighths % 8]
  var row = blank(1)
  row.write(margin, 0, filled.pad_end(inner), ink, palette.faint)
  row
}

pub fn daylight(game: Hunt) -> Picture {
  light = if 5 * game.seconds_left <= game.daylight() { palette.red } else { palette.amber }
  stack([
    entry("Daylight", clock(game.seconds_left), light),
    bar(game.seconds_left, game.daylight(), light),
  ])
}

pub fn clock(seconds: Int) -> Text {
  "{seconds / 3600}:{(seconds / 60 % 60).zero_pad(2)}:{(seconds % 60).zero_pad(2)}"
}

pub fn find_now(game: Hunt) -> Picture {
  (name, note) = if game.has_call_that_counts() { ("Find", " ± calls") } else { ("Find now", "") }
  entry(name, "{game.score_if_found()}{note}", palette.amber)
}

// A bearing's row in a list: its number and heading, and then `details`.
pub fn bearing_row(
  index: Size,
  bearing: Bearing,
  details: Str,
  ink: Rgb,
  is_chosen: Bool,
) -> Picture {
  number = "{index + 1}".pad_start(3)
  var row = label("{number} {compass.label(bearing.heading)} {details}", ink)
  if is_chosen { row.write(0, 0, "▸", palette.white) }
  row
}

pub table call_word(call: Call?) -> Str {
  some(:true) => "true"
  some(:echo) => "echo"
  none        => "none"
}

// These are in dots, of which a cell has 2 across and 4 down.
const dial_radius = 16
const needle_reach = dial_radius + 2

// A polar chart, north up. Each heading that's been swept has a spoke as long as its reading, so
// the signal's lobes point the same way as on the map.
pub fn dial(heading: Degrees, readings: Readings) -> Picture {
  var face = blank(2 * needle_reach / 4)
  hub = Dot { x: columns, y: needle_reach }
  for degrees in 0..360 by 15 {
    if picture.ray(hub, degrees, dial_radius + 1).last() is some(dot) {
      face.put_dot(dot, palette.faint)
    }
  }

  for (swept, level) in readings.swept {
    for dot in picture.ray(hub, swept, spoke_length(level)) { face.put_dot(dot, palette.green) }
  }

  // Only the needle's tip is drawn, so that it doesn't hide the spokes.
  for dot in picture.ray(hub, heading, needle_reach).last_items(4) {
    face.put_dot(dot, palette.white)
  }

  face.write(0, face.rows / 2, "W", palette.muted)
  face.write(columns - 1, face.rows / 2, "E", palette.muted)
  var north = blank(1)
  north.write(columns / 2, 0, "N", palette.muted)
  stack([north, face])
}

fn spoke_length(level: meter.Level) -> Int { level * dial_radius / meter.full_scale }
