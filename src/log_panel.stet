// The panel while the log is open.
import ./forest { Cover }
import ./hunt { Hunt }
import ./logbook { Bearing, Standing }
import ./map_view
import ./palette
import ./panel
import ./picture { Picture }

const fewest_listed = 2

// The list of bearings, scrolled to the chosen one, then that one's ground and dial, and last the
// score. The list leaves room for them all, unless it would be too short.
pub fn draw(game: Hunt, chosen: Size, rows: Size) -> Picture {
  (bearing, standings) = (game.bearings[chosen], logbook.standings(game.bearings))
  above = panel.stack([panel.daylight(game), panel.label("No. Aim  Call Sig", palette.muted)])
  below = panel.stack([
    panel.label(ground(game.woods().cover(bearing.from)), palette.text),
    warning(standings[chosen]),
    panel.dial(bearing.heading, bearing.readings),
    panel.find_now(game),
  ])

  room = max(rows - above.rows - below.rows, fewest_listed)
  panel.fill(rows, [above, list(game.bearings, standings, chosen, room), below])
}

// The log gives away nothing but the readings that it keeps, so it can't tell a right call from a
// wrong one.
pub proof fn log_hides_the_beacon(game: Hunt, other: Hunt, chosen: Size, rows: Size) {
  require game.differs_only_in_beacon(other), game.bearings == other.bearings
  claim if draw(game, chosen, rows) returns first and draw(other, chosen, rows) returns second {
    identical(first, second)
  }
}

fn list(bearings: [Bearing], standings: [Standing], chosen: Size, room: Size) -> Picture {
  shown = min(room, bearings.size)
  first = max(chosen + 1 - shown, 0)
  panel.stack(List.filled_by(shown, row => {
    index = first + row
    list_row(index, bearings[index], standings[index], is_chosen: index == chosen)
  }))
}

fn list_row(index: Size, bearing: Bearing, standing: Standing, is_chosen: Bool) -> Picture {
  level = "{bearing.readings.now}".pad_start(3)
  details = "{panel.call_word(bearing.call)} {level}"
  var row = panel.bearing_row(index, bearing, details, map_view.call_ink(bearing.call), is_chosen)
  if why_not_counted(standing) is not none { row.write(panel.columns - 1, 0, "×", palette.red) }
  row
}

// It takes a row even when there's nothing to say, so that the dial stays where it is.
fn warning(standing: Standing) -> Picture {
  why = why_not_counted(standing) else return panel.blank(1)
  panel.label("× {why}", palette.red)
}

fn why_not_counted(standing: Standing) -> Text? {
  match standing {
    :uncalled | :counts => none
    :pinned => "meter was pinned"
    :repeats(earlier) => "repeats no. {earlier + 1}"
  }
}

table ground(cover: Cover) -> Str {
  :clearing => "In a clearing"
  :trees    => "Under trees"
  :thicket  => "In a thicket"
}
