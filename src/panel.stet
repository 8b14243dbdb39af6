// The instruments beside the map: the daylight, the antenna's dial, the meter, what a find would
// score and a legend. The log takes their place while it's open, and the result once the hunt is
// over.
import ./chart { Terrain }
import ./compass { Degrees }
import ./effort
import ./forest { Cover }
import ./hunt { Debrief, Hunt, Verdict }
import ./logbook { Bearing, Call, Readings }
import ./map_view
import ./meter
import ./palette
import ./radio
import ./picture { Dot, Picture, Rgb }
import ./scoring { Mark }

pub const columns = 20

// A blank column is left on each side.
const inner = columns - 2

// The score and the legend come last, since a short terminal cuts them off. If the dial would push
// any of the meter off too, the meter goes above it.
pub fn during_hunt(game: Hunt, rows: Size) -> Picture {
  var sheet = Picture(columns, rows, palette.casing)
  daylight(edit sheet, game)

  readings = game.readings()
  (dial_top, meter_top) = if rows >= 17 { (3, 12) } else { (8, 2) }
  dial(edit sheet, dial_top, game.heading, readings)
  entry(edit sheet, meter_top, "Antenna", compass.label(game.heading), palette.white)

  needle = if readings.now == meter.full_scale { palette.red } else { palette.green }
  entry(edit sheet, meter_top + 1, "Signal", "{readings.now}", needle)
  bar(edit sheet, meter_top + 2, readings.now, meter.full_scale, needle)
  loudest = readings.swept.map(((_, level)) => level).max() else readings.now
  entry(edit sheet, meter_top + 3, "Best so far", "{loudest}", palette.text)
  sheet.write(
    1,
    meter_top + 4,
    conditions(readings.now, game.woods().cover(game.position)),
    palette.text,
  )

  find_now(edit sheet, 17, game)
  for index, cover in Cover.all {
    legend(edit sheet, 18 + index, chart.terrain_under(cover), "{effort.walking(cover)}s")
  }

  legend(edit sheet, 21, :cliff, "echoes")
  sheet
}

// The panel gives away nothing about the beacon except the meter's readings, now and in the log.
pub proof fn panel_hides_the_beacon(game: Hunt, other: Hunt, rows: Size) {
  require game.differs_only_in_beacon(other), game.readings() == other.readings()
  require game.bearings == other.bearings
  claim if during_hunt(game, rows) returns first and during_hunt(other, rows) returns second {
    identical(first, second)
  }
}

fn daylight(edit sheet: Picture, game: Hunt) {
  light = if 5 * game.seconds_left <= game.daylight() { palette.red } else { palette.amber }
  entry(edit sheet, 0, "Daylight", clock(game.seconds_left), light)
  bar(edit sheet, 1, game.seconds_left, game.daylight(), light)
}

fn find_now(edit sheet: Picture, row: Int, game: Hunt) {
  (label, note) = if game.has_call_that_counts() { ("Find", " ± calls") } else { ("Find now", "") }
  entry(edit sheet, row, label, "{game.score_if_found()}{note}", palette.amber)
}

// The list of bearings, scrolled to the chosen one, then that one's ground and dial, and last the
// score. The list leaves room for them all, unless it would have fewer than two rows.
pub fn log(game: Hunt, chosen: Size, rows: Size) -> Picture {
  var sheet = Picture(columns, rows, palette.casing)
  daylight(edit sheet, game)

  sheet.write(1, 2, "No. Aim  Call Sig", palette.muted)
  (top, shown) = (3, min(max(rows - 16, 2), game.bearings.size))
  first = max(chosen + 1 - shown, 0)
  standings = logbook.standings(game.bearings)
  for row, bearing in game.bearings[first..first + shown] {
    level = "{bearing.readings.now}".pad_start(3)
    line = "{title(first + row, bearing)} {call_word(bearing.call)} {level}"
    sheet.write(1, top + row, line, map_view.call_ink(bearing.call))
    if why_not_counted(standings[first + row]) is not none {
      sheet.write(1 + inner, top + row, "×", palette.red)
    }
  }

  sheet.write(0, top + chosen - first, "▸", palette.white)

  (bearing, below) = (game.bearings[chosen], top + shown)
  sheet.write(1, below, ground(game.woods().cover(bearing.from)), palette.text)
  if why_not_counted(standings[chosen]) is some(why) {
    sheet.write(1, below + 1, "× {why}", palette.red)
  }

  dial(edit sheet, below + 3, bearing.heading, bearing.readings)
  find_now(edit sheet, below + 12, game)
  sheet
}

// The log gives away nothing but the readings that it keeps, so it can't tell a right call from a
// wrong one.
pub proof fn log_hides_the_beacon(game: Hunt, other: Hunt, chosen: Size, rows: Size) {
  require game.differs_only_in_beacon(other), game.bearings == other.bearings
  claim if log(game, chosen, rows) returns first and log(other, chosen, rows) returns second {
    identical(first, second)
  }
}

// A bearing's number and heading, with which it starts its row in a list.
fn title(index: Size, bearing: Bearing) -> Text {
  "{index + 1}".pad_start(3) + " {compass.label(bearing.heading)}"
}

fn why_not_counted(standing: logbook.Standing) -> Text? {
  match standing {
    :uncalled | :counts => none
    :pinned => "meter was pinned"
    :repeats(earlier) => "repeats no. {earlier + 1}"
  }
}

table call_word(call: Call?) -> Str {
  some(:true) => "true"
  some(:echo) => "echo"
  none        => "none"
}

table ground(cover: Cover) -> Str {
  :clearing => "In a clearing"
  :trees    => "Under trees"
  :thicket  => "In a thicket"
}

// The result, and as many of the bearings as fit, scrolled to the one that's chosen. If there'd
// be no room for that one, the legend is left out and a win's parts share a row.
pub fn debrief_panel(
  game: Hunt,
  debrief: Debrief,
  chosen: Size?,
  seed: Int,
  rows: Size,
) -> Picture {
  var sheet = Picture(columns, rows, palette.casing)
  (score, is_won) = (debrief.score, game.status is :found)
  is_cramped = not debrief.verdicts.is_empty() and rows < if is_won { 14 } else { 11 }
  sheet.write(1, 0, headline(game.status), if is_won { palette.green } else { palette.red })

  var row = 2
  if is_won and is_cramped {
    sum = "{score.find}+{score.daylight}{signed(score.calls)} = {score.total()}"
    sheet.write(1, 1, sum, palette.white)
  } else {
    entry(edit sheet, 1, "Score", "{score.total()}", palette.white)
    if is_won {
      entry(edit sheet, 2, "  the find", "{score.find}", palette.text)
      entry(edit sheet, 3, "  daylight", signed(score.daylight), palette.text)
      entry(edit sheet, 4, "  calls", signed(score.calls), palette.text)
      row += 3
    }
  }

  entry(edit sheet, row, "Daylight", clock(game.seconds_left), palette.text)
  entry(edit sheet, row + 1, "Seed", "{seed}", palette.text)
  tally(edit sheet, row + 2, debrief.marks)
  row += 3

  if not is_cramped {
    sheet.write(1, row, "◆◆ the beacon", palette.pink)
    sheet.write(1, row + 1, "»«", palette.amber)
    sheet.write(4, row + 1, ")) echoing cliff", palette.red)
    for index, cover in Cover.all { chart.shade(edit sheet, 1 + 2 * index, row + 2, cover) }
    sheet.write(8, row + 2, "radio shadow", palette.muted)
    if not debrief.verdicts.is_empty() {
      sheet.write(1, row + 3, "No. Aim  Was   Call", palette.muted)
    }

    row += 4
  }

  if chosen is some(index) { list_verdicts(edit sheet, row, debrief, index) }
  sheet
}

fn signed(points: Int) -> Text {
  if points < 0 { "{points}" } else { "+{points}" }
}

fn tally(edit sheet: Picture, row: Int, marks: [Mark]) {
  right = marks.count(mark => mark is :right)
  text = "{right} of {right + marks.count(mark => mark is :wrong)} right"
  entry(
    edit sheet,
    row,
    if "Calls {text}".size <= inner { "Calls" } else { "" },
    text,
    palette.text,
  )
}

// A call is beside its verdict, and its mark takes a second row, which ends under the call.
fn list_verdicts(edit sheet: Picture, top: Int, debrief: Debrief, chosen: Size) {
  heights = debrief.marks.map(mark => if mark is :uncalled { 1 } else { 2 })
  var first = chosen, row = top
  while first > 0 and heights[first - 1..=chosen].sum() <= sheet.rows - top { first -= 1 }

  for index in first..min(debrief.verdicts.size, first + sheet.rows) {
    Verdict { bearing, source } = debrief.verdicts[index]
    line = "{title(index, bearing)} {verdict_word(source)}"
    sheet.write(1, row, line, map_view.verdict_ink(source))
    if index == chosen { sheet.write(0, row, "▸", palette.white) }
    if mark_look(debrief.marks[index]) is some((words, ink)) {
      sheet.write(columns - 4, row, call_word(bearing.call), palette.text)
      sheet.write(columns - words.size, row + 1, words, ink)
    }

    row += heights[index]
  }
}

table mark_look(mark: Mark) -> (Str, Rgb)? {
  :uncalled    => none
  :not_counted => ("not counted", palette.muted)
  :right       => ("right", palette.green)
  :wrong       => ("wrong", palette.red)
}

table headline(status: hunt.Status) -> Str {
  :hunting   => "STILL HUNTING"
  :found     => "BEACON FOUND!"
  :benighted => "NIGHT HAS FALLEN"
  :gave_up   => "YOU GAVE UP"
}

table verdict_word(source: radio.Source?) -> Str {
  some(:true)    => "true"
  some(:echo(_)) => "echo"
  none           => "stray"
}

table conditions(level: meter.Level, cover: Cover) -> Str {
  0   | _         => "Silent: in shadow"
  100 | _         => "Pinned: very close"
  _   | :clearing => "Open ground: sharp"
  _   | :trees    => "Trees: blurred"
  _   | :thicket  => "Thicket: smeared"
}

fn clock(seconds: Int) -> Text {
  "{seconds / 3600}:{(seconds / 60 % 60).zero_pad(2)}:{(seconds % 60).zero_pad(2)}"
}

fn entry(edit sheet: Picture, row: Int, name: Str, value: Str, ink: Rgb) {
  sheet.write(1, row, name, palette.muted)
  sheet.write(1 + inner - value.char_count(), row, value, ink)
}

// Drawn to the next eighth of a cell, so that it's empty only at 0.
fn bar(edit sheet: Picture, row: Int, value: Int, full: Int, ink: Rgb) {
  eighths = (8 * inner * value).ceil_div(full)
  filled = "█".repeat(eighths / 8) + ["", "▏", "▎", "▍", "▌", "▋", "▊", "▉"][eighths % 8]
  sheet.write(1, row, filled.pad_end(inner), ink, palette.faint)
}

const dial_radius = 16

// A polar chart, north up. Each heading that's been swept has a spoke as long as its reading, so
// the signal's lobes point the same way as on the map.
fn dial(edit sheet: Picture, top: Int, heading: Degrees, readings: Readings) {
  hub = Dot { x: columns, y: 4 * top + 18 }
  for degrees in 0..360 by 15 {
    if picture.ray(hub, degrees, dial_radius + 1).last() is some(dot) {
      sheet.put_dot(dot, palette.faint)
    }
  }

  for (swept, level) in readings.swept {
    for dot in picture.ray(hub, swept, spoke_length(level)) { sheet.put_dot(dot, palette.green) }
  }

  // Only the needle's tip is drawn, so that it doesn't hide the spokes.
  for dot in picture.ray(hub, heading, dial_radius + 2).last_items(4) {
    sheet.put_dot(dot, palette.white)
  }

  sheet.write(columns / 2, top - 1, "N", palette.muted)
  sheet.write(0, top + 4, "W", palette.muted)
  sheet.write(columns - 1, top + 4, "E", palette.muted)
}

fn spoke_length(level: meter.Level) -> Int { level * dial_radius / meter.full_scale }

fn legend(edit sheet: Picture, row: Int, terrain: Terrain, note: Str) {
  entry(edit sheet, row, "   {terrain.name}", note, palette.muted)
  sheet.write(1, row, terrain.looks[0], terrain.ink, terrain.paper, is_solid: terrain is :cliff)
}
