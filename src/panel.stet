// The instruments beside the map: the daylight, the antenna's dial, the meter and a legend.
// The log takes their place while it's open, and the result once the hunt is over.
import ./compass { Degrees }
import ./effort
import ./forest { Cover }
import ./hunt { Debrief, Hunt }
import ./logbook { Bearing, Call, Readings }
import ./map_view { Terrain }
import ./meter
import ./palette
import ./radio
import ./picture { Dot, Picture, Rgb }

pub const columns = 20

// A blank column is left on each side.
const inner = columns - 2

// The legend comes last, since a short terminal cuts it off. If the dial would push any of the
// meter off too, the meter goes above it.
pub fn during_hunt(game: Hunt, rows: Size) -> Picture {
  var sheet = Picture(columns, rows, palette.casing)
  daylight(edit sheet, game)

  readings = game.readings()
  (dial_top, meter_top) = if rows >= 17 { (3, 12) } else { (8, 2) }
  dial(edit sheet, dial_top, game.heading, readings)
  entry(edit sheet, meter_top, "Antenna", compass.label(game.heading), palette.white)

  needle = if readings.now == meter.full_scale { palette.red } else { palette.green }
  entry(edit sheet, meter_top + 1, "Signal", "{readings.now}", needle)
  bar(edit sheet, meter_top + 2, readings.now, meter.full_scale, needle)
  loudest = readings.swept.map(((_, level)) => level).max() else readings.now
  entry(edit sheet, meter_top + 3, "Best so far", "{loudest}", palette.text)
  sheet.write(
    1,
    meter_top + 4,
    conditions(readings.now, game.woods().cover(game.position)),
    palette.text,
  )

  for index, cover in Cover.all {
    legend(edit sheet, 18 + index, map_view.terrain_under(cover), "{effort.walking(cover)}s")
  }

  legend(edit sheet, 21, :cliff, "echoes")
  sheet
}

// The panel gives away nothing about the beacon except the meter's readings.
pub proof fn panel_hides_the_beacon(game: Hunt, other: Hunt, rows: Size) {
  require game.differs_only_in_beacon(other), game.readings() == other.readings()
  claim if during_hunt(game, rows) returns first and during_hunt(other, rows) returns second {
    identical(first, second)
  }
}

fn daylight(edit sheet: Picture, game: Hunt) {
  light = if 5 * game.seconds_left <= game.daylight() { palette.red } else { palette.amber }
  entry(edit sheet, 0, "Daylight", clock(game.seconds_left), light)
  bar(edit sheet, 1, game.seconds_left, game.daylight(), light)
}

// The list of bearings, scrolled to the chosen one, and then that one's ground and dial. The list
// leaves room for the dial, unless it would have fewer than two rows.
pub fn log(game: Hunt, chosen: Size, rows: Size) -> Picture {
  var sheet = Picture(columns, rows, palette.casing)
  daylight(edit sheet, game)

  sheet.write(1, 2, "No. Aim  Call Sig", palette.muted)
  (top, shown) = (3, min(max(rows - 15, 2), game.bearings.size))
  first = max(chosen + 1 - shown, 0)
  standings = logbook.standings(game.bearings)
  for row, bearing in game.bearings[first..first + shown] {
    level = "{bearing.readings.now}".pad_start(3)
    line = "{title(first + row, bearing)} {call_word(bearing.call)} {level}"
    sheet.write(1, top + row, line, map_view.call_ink(bearing.call))
    if why_not_counted(standings[first + row]) is not none {
      sheet.write(1 + inner, top + row, "×", palette.red)
    }
  }

  sheet.write(0, top + chosen - first, "▸", palette.white)

  (bearing, below) = (game.bearings[chosen], top + shown)
  sheet.write(1, below, ground(game.woods().cover(bearing.from)), palette.text)
  if why_not_counted(standings[chosen]) is some(why) {
    sheet.write(1, below + 1, "× {why}", palette.red)
  }

  dial(edit sheet, below + 3, bearing.heading, bearing.readings)
  sheet
}

// A bearing's number and heading, with which it starts its row in a list.
fn title(index: Size, bearing: Bearing) -> Text {
  "{index + 1}".pad_start(3) + " {compass.label(bearing.heading)}"
}

fn why_not_counted(standing: logbook.Standing) -> Text? {
  match standing {
    :uncalled | :counts => none
    :pinned => "meter was pinned"
    :repeats(earlier) => "repeats no. {earlier + 1}"
  }
}

table call_word(call: Call?) -> Str {
  some(:direct) => "true"
  some(:echo)   => "echo"
  none          => "none"
}

table ground(cover: Cover) -> Str {
  :clearing => "In a clearing"
  :trees    => "Under trees"
  :thicket  => "In a thicket"
}

// The result, and as many of the bearings as fit, scrolled to the one that's selected.
pub fn revealed(game: Hunt, truth: Debrief, selected: Size, seed: Int, rows: Size) -> Picture {
  var sheet = Picture(columns, rows, palette.casing)
  sheet.write(
    1,
    0,
    headline(game.status),
    if game.status is :found { palette.green } else { palette.red },
  )
  entry(edit sheet, 1, "Score", "{truth.score.total()}", palette.white)
  entry(edit sheet, 2, "Daylight", clock(game.seconds_left), palette.text)
  entry(edit sheet, 3, "Seed", "{seed}", palette.text)

  sheet.write(1, 5, "◆◆ the beacon", palette.pink)
  sheet.write(1, 6, ")) echoing cliff", palette.red)
  sheet.write(1, 7, "Dark: radio shadow", palette.muted)

  top = 9
  first = max(selected + 1 - max(rows - top, 1), 0)
  for index in first..min(truth.verdicts.size, first + rows) {
    verdict = truth.verdicts[index]
    line = "{title(index, verdict.bearing)} {verdict_word(verdict.source)}"
    sheet.write(1, top + index - first, line, map_view.verdict_ink(verdict.source))
    if index == selected { sheet.write(0, top + index - first, "▸", palette.white) }
  }

  sheet
}

table headline(status: hunt.Status) -> Str {
  :hunting   => "STILL HUNTING"
  :found     => "BEACON FOUND!"
  :benighted => "NIGHT HAS FALLEN"
  :gave_up   => "YOU GAVE UP"
}

table verdict_word(source: radio.Source?) -> Str {
  some(:beacon)  => "true"
  some(:echo(_)) => "echo"
  none           => "stray"
}

table conditions(level: meter.Level, cover: Cover) -> Str {
  0   | _         => "Silent: in shadow"
  100 | _         => "Pinned: very close"
  _   | :clearing => "Open ground: sharp"
  _   | :trees    => "Trees: blurred"
  _   | :thicket  => "Thicket: smeared"
}

fn clock(seconds: Int) -> Text {
  "{seconds / 3600}:{(seconds / 60 % 60).zero_pad(2)}:{(seconds % 60).zero_pad(2)}"
}

fn entry(edit sheet: Picture, row: Int, name: Str, value: Str, ink: Rgb) {
  sheet.write(1, row, name, palette.muted)
  sheet.write(1 + inner - value.char_count(), row, value, ink)
}

// Drawn to the next eighth of a cell, so that it's empty only at 0.
fn bar(edit sheet: Picture, row: Int, value: Int, full: Int, ink: Rgb) {
  eighths = (8 * inner * value).ceil_div(full)
  filled = "█".repeat(eighths / 8) + ["", "▏", "▎", "▍", "▌", "▋", "▊", "▉"][eighths % 8]
  sheet.write(1, row, filled.pad_end(inner), ink, palette.faint)
}

const dial_radius = 16

// A polar chart, north up. Each heading that's been swept has a spoke as long as its reading, so
// the signal's lobes point the same way as on the map.
fn dial(edit sheet: Picture, top: Int, heading: Degrees, readings: Readings) {
  hub = Dot { x: columns, y: 4 * top + 18 }
  for degrees in 0..360 by 15 {
    if picture.ray(hub, degrees, dial_radius + 1).last() is some(dot) {
      sheet.put_dot(dot, palette.faint)
    }
  }

  for (swept, level) in readings.swept {
    for dot in picture.ray(hub, swept, spoke_length(level)) { sheet.put_dot(dot, palette.green) }
  }

  // Only the needle's tip is drawn, so that it doesn't hide the spokes.
  for dot in picture.ray(hub, heading, dial_radius + 2).last_items(4) {
    sheet.put_dot(dot, palette.white)
  }

  sheet.write(columns / 2, top - 1, "N", palette.muted)
  sheet.write(0, top + 4, "W", palette.muted)
  sheet.write(columns - 1, top + 4, "E", palette.muted)
}

fn spoke_length(level: meter.Level) -> Int { level * dial_radius / meter.full_scale }

fn legend(edit sheet: Picture, row: Int, terrain: Terrain, note: Str) {
  entry(edit sheet, row, "   {terrain.name}", note, palette.muted)
  sheet.write(1, row, terrain.looks[0], terrain.ink, terrain.paper, is_solid: terrain is :cliff)
}
