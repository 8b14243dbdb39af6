// The panel while the log is open.
import ./forest { Cover }
import ./hunt { Hunt }
import ./logbook
import ./map_view
import ./palette
import ./panel
import ./picture { Picture }

// The list of bearings, scrolled to the chosen one, then that one's ground and dial, and last the
// score. The list leaves room for them all, unless it would have fewer than two rows.
pub fn draw(game: Hunt, chosen: Size, rows: Size) -> Picture {
  var sheet = Picture(panel.columns, rows, palette.casing)
  panel.daylight(edit sheet, game)

  sheet.write(1, 2, "No. Aim  Call Sig", palette.muted)
  (top, shown) = (3, min(max(rows - 16, 2), game.bearings.size))
  first = max(chosen + 1 - shown, 0)
  standings = logbook.standings(game.bearings)
  for row, bearing in game.bearings[first..first + shown] {
    level = "{bearing.readings.now}".pad_start(3)
    line = "{panel.title(first + row, bearing)} {panel.call_word(bearing.call)} {level}"
    sheet.write(1, top + row, line, map_view.call_ink(bearing.call))
    if why_not_counted(standings[first + row]) is not none {
      sheet.write(1 + panel.inner, top + row, "×", palette.red)
    }
  }

  sheet.write(0, top + chosen - first, "▸", palette.white)

  (bearing, below) = (game.bearings[chosen], top + shown)
  sheet.write(1, below, ground(game.woods().cover(bearing.from)), palette.text)
  if why_not_counted(standings[chosen]) is some(why) {
    sheet.write(1, below + 1, "× {why}", palette.red)
  }

  panel.dial(edit sheet, below + 3, bearing.heading, bearing.readings)
  panel.find_now(edit sheet, below + 12, game)
  sheet
}

// The log gives away nothing but the readings that it keeps, so it can't tell a right call from a
// wrong one.
pub proof fn log_hides_the_beacon(game: Hunt, other: Hunt, chosen: Size, rows: Size) {
  require game.differs_only_in_beacon(other), game.bearings == other.bearings
  claim if draw(game, chosen, rows) returns first and draw(other, chosen, rows) returns second {
    identical(first, second)
  }
}

fn why_not_counted(standing: logbook.Standing) -> Text? {
  match standing {
    :uncalled | :counts => none
    :pinned => "meter was pinned"
    :repeats(earlier) => "repeats no. {earlier + 1}"
  }
}

table ground(cover: Cover) -> Str {
  :clearing => "In a clearing"
  :trees    => "Under trees"
  :thicket  => "In a thicket"
}
