// The panel once the hunt is over: how it ended, the score, a legend and each bearing's verdict.
import ./chart
import ./forest { Cover }
import ./hunt { Debrief, Hunt, Verdict }
import ./map_view
import ./palette
import ./panel { entry, label }
import ./picture { Picture, Rgb }
import ./radio
import ./scoring { Mark, Score }

// A bearing in the list takes a row, and its call's mark takes another.
const tallest_entry = 2

// As many of the bearings as fit are listed, scrolled to the one that's chosen. The summary above
// them is cut short if it would leave no room for that one.
pub fn draw(game: Hunt, debrief: Debrief, chosen: Size?, seed: Int, rows: Size) -> Picture {
  full = full_summary(game, debrief, seed)
  index = chosen else return panel.fill(rows, [full])
  headed = panel.stack([full, label("No. Aim  Was   Call", palette.muted)])
  top = if headed.rows + tallest_entry <= rows {
    headed
  } else {
    short_summary(game, debrief, seed)
  }

  panel.fill(rows, [top, list(debrief, index, room: rows - top.rows)])
}

fn full_summary(game: Hunt, debrief: Debrief, seed: Int) -> Picture {
  score = if game.status is :found { score_in_parts(debrief.score) } else { total(debrief.score) }
  panel.stack([headline(game.status), score, facts(game, debrief.marks, seed), legend()])
}

// It has no legend, and a win's parts share a row.
fn short_summary(game: Hunt, debrief: Debrief, seed: Int) -> Picture {
  score = if game.status is :found { score_as_sum(debrief.score) } else { total(debrief.score) }
  panel.stack([headline(game.status), score, facts(game, debrief.marks, seed)])
}

fn headline(status: hunt.Status) -> Picture {
  label(ending(status), if status is :found { palette.green } else { palette.red })
}

fn total(score: Score) -> Picture { entry("Score", "{score.total()}", palette.white) }

fn score_in_parts(score: Score) -> Picture {
  panel.stack([
    total(score),
    entry("  the find", "{score.find}", palette.text),
    entry("  daylight", signed(score.daylight), palette.text),
    entry("  calls", signed(score.calls), palette.text),
  ])
}

fn score_as_sum(score: Score) -> Picture {
  label("{score.find}+{score.daylight}{signed(score.calls)} = {score.total()}", palette.white)
}

fn signed(points: Int) -> Text {
  if points < 0 { "{points}" } else { "+{points}" }
}

fn facts(game: Hunt, marks: [Mark], seed: Int) -> Picture {
  panel.stack([
    entry("Daylight", panel.clock(game.seconds_left), palette.text),
    entry("Seed", "{seed}", palette.text),
    tally(marks),
  ])
}

fn tally(marks: [Mark]) -> Picture {
  right = marks.count(mark => mark is :right)
  text = "{right} of {right + marks.count(mark => mark is :wrong)} right"
  entry(if "Calls {text}".size <= panel.inner { "Calls" } else { "" }, text, palette.text)
}

fn legend() -> Picture {
  var cliffs = label("»«", palette.amber), shadow = panel.blank(1)
  cliffs.write(sample_column(1) + 1, 0, ")) echoing cliff", palette.red)
  for index, cover in Cover.all { chart.shade(edit shadow, sample_column(index), 0, cover) }
  shadow.write(sample_column(Cover.all.size) + 1, 0, "radio shadow", palette.muted)
  panel.stack([label("◆◆ the beacon", palette.pink), cliffs, shadow])
}

// A sample in the legend is as wide as a tile on the map.
fn sample_column(index: Size) -> Int { panel.margin + 2 * index }

// It starts as far back as it can, while all of the chosen entry fits in `room` rows.
fn list(debrief: Debrief, chosen: Size, room: Int) -> Picture {
  heights = debrief.marks.map(mark => if mark is :uncalled { 1 } else { tallest_entry })
  var first = chosen
  while first > 0 and heights[first - 1..=chosen].sum() <= room { first -= 1 }

  var entries = List<Picture>()
  for index in first..min(debrief.verdicts.size, first + room) {
    entries.push(list_entry(index, debrief.verdicts[index], debrief.marks[index], index == chosen))
  }

  panel.stack(entries)
}

// A call is beside its verdict, and its mark takes a second row, which ends under the call.
fn list_entry(index: Size, verdict: Verdict, mark: Mark, is_chosen: Bool) -> Picture {
  Verdict { bearing, source } = verdict
  row = panel.bearing_row(
    index,
    bearing,
    verdict_word(source),
    map_view.verdict_ink(source),
    is_chosen,
  )
  (words, ink) = mark_look(mark) else return row
  var both = panel.fill(tallest_entry, [row])
  call = panel.call_word(bearing.call)
  both.write(panel.columns - call.size, 0, call, palette.text)
  both.write(panel.columns - words.size, 1, words, ink)
  both
}

table mark_look(mark: Mark) -> (Str, Rgb)? {
  :uncalled    => none
  :not_counted => ("not counted", palette.muted)
  :right       => ("right", palette.green)
  :wrong       => ("wrong", palette.red)
}

table ending(status: hunt.Status) -> Str {
  :hunting   => "STILL HUNTING"
  :found     => "BEACON FOUND!"
  :benighted => "NIGHT HAS FALLEN"
  :gave_up   => "YOU GAVE UP"
}

table verdict_word(source: radio.Source?) -> Str {
  some(:true)    => "true"
  some(:echo(_)) => "echo"
  none           => "stray"
}
