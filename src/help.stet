// The words of the help, and how they flow to a width.
import unicode/wrapping
import ./effort
import ./logbook
import ./scoring

const goal = "Find the hidden beacon before dark. Only the log and calls take no time."

const keys: List<(Text, Text)> = [
  ("←↑↓→ or hjkl", "walk, quickest in clearings and slowest in thickets"),
  ("a d, A D", "turn the antenna 15°, or 5°, and listen ({effort.listening} s)"),
  ("Space", "plot a bearing the way the antenna points ({effort.plotting / 60} min)"),
  ("Enter", "search your tile and the 8 around it ({effort.searching / 60} min)"),
  ("Tab", "open the log: ↑↓ or k j choose, and Tab or Esc shuts it"),
  ("t e, u", "call the chosen or newest bearing true or an echo, or undo"),
]

const key_columns = 15

const on_bearings = "Turn until the signal peaks, and plot a line, best from a clearing. Do that "
  + "again elsewhere, and search where the lines cross. Close to the beacon the meter is pinned, "
  + "so trust your lines. Cliffs block the signal and bounce it, so a line that runs into bare "
  + "rock may be an echo."

const on_calls = "The log keeps each bearing's reading, ground and dial. A line is amber, or blue "
  + "if you call it true, or faint and broken if an echo. Calls can change until the hunt ends. "
  + "Only a win scores: 500, up to 500 for daylight, and +{scoring.points_per_call} a right call "
  + "or -{scoring.points_per_call} a wrong one, up to ±{scoring.calls_limit}. Any call on a stray, "
  + "a line that's badly aimed or at no signal, is wrong. A call doesn't count (×) if the meter "
  + "was pinned, or if an earlier one that counts is within {logbook.repeat_tiles} tiles and "
  + "{logbook.repeat_degrees}° of it."

pub fn lines(width: Int) -> List<Text> {
  var rows = flow(goal, width) + [""]
  for (key, effect) in keys {
    for index, row in flow(effect, width - key_columns) {
      margin = if index == 0 { " {key}" } else { "" }
      rows.push(margin.pad_end(key_columns) + row)
    }
  }

  rows + [""] + flow(on_bearings, width) + [""] + flow(on_calls, width)
}

fn flow(text: Str, width: Int) -> List<Text> {
  wrapping.at_spaces(text, F64(width), word => F64(word.char_count()))
}
