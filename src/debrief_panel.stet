// The panel once the hunt is over: how it ended, the score, a legend and each bearing's verdict.
import ./chart
import ./forest { Cover }
import ./hunt { Debrief, Hunt, Verdict }
import ./map_view
import ./palette
import ./panel
import ./picture { Picture, Rgb }
import ./radio
import ./scoring { Mark }

// The result, and as many of the bearings as fit, scrolled to the one that's chosen. If there'd
// be no room for that one, the legend is left out and a win's parts share a row.
pub fn draw(game: Hunt, debrief: Debrief, chosen: Size?, seed: Int, rows: Size) -> Picture {
  var sheet = Picture(panel.columns, rows, palette.casing)
  (score, is_won) = (debrief.score, game.status is :found)
  is_cramped = not debrief.verdicts.is_empty() and rows < if is_won { 14 } else { 11 }
  sheet.write(1, 0, headline(game.status), if is_won { palette.green } else { palette.red })

  var row = 2
  if is_won and is_cramped {
    sum = "{score.find}+{score.daylight}{signed(score.calls)} = {score.total()}"
    sheet.write(1, 1, sum, palette.white)
  } else {
    panel.entry(edit sheet, 1, "Score", "{score.total()}", palette.white)
    if is_won {
      panel.entry(edit sheet, 2, "  the find", "{score.find}", palette.text)
      panel.entry(edit sheet, 3, "  daylight", signed(score.daylight), palette.text)
      panel.entry(edit sheet, 4, "  calls", signed(score.calls), palette.text)
      row += 3
    }
  }

  panel.entry(edit sheet, row, "Daylight", panel.clock(game.seconds_left), palette.text)
  panel.entry(edit sheet, row + 1, "Seed", "{seed}", palette.text)
  tally(edit sheet, row + 2, debrief.marks)
  row += 3

  if not is_cramped {
    sheet.write(1, row, "◆◆ the beacon", palette.pink)
    sheet.write(1, row + 1, "»«", palette.amber)
    sheet.write(4, row + 1, ")) echoing cliff", palette.red)
    for index, cover in Cover.all { chart.shade(edit sheet, 1 + 2 * index, row + 2, cover) }
    sheet.write(8, row + 2, "radio shadow", palette.muted)
    if not debrief.verdicts.is_empty() {
      sheet.write(1, row + 3, "No. Aim  Was   Call", palette.muted)
    }

    row += 4
  }

  if chosen is some(index) { list_verdicts(edit sheet, row, debrief, index) }
  sheet
}

fn signed(points: Int) -> Text {
  if points < 0 { "{points}" } else { "+{points}" }
}

fn tally(edit sheet: Picture, row: Int, marks: [Mark]) {
  right = marks.count(mark => mark is :right)
  text = "{right} of {right + marks.count(mark => mark is :wrong)} right"
  panel.entry(
    edit sheet,
    row,
    if "Calls {text}".size <= panel.inner { "Calls" } else { "" },
    text,
    palette.text,
  )
}

// A call is beside its verdict, and its mark takes a second row, which ends under the call.
fn list_verdicts(edit sheet: Picture, top: Int, debrief: Debrief, chosen: Size) {
  heights = debrief.marks.map(mark => if mark is :uncalled { 1 } else { 2 })
  var first = chosen, row = top
  while first > 0 and heights[first - 1..=chosen].sum() <= sheet.rows - top { first -= 1 }

  for index in first..min(debrief.verdicts.size, first + sheet.rows) {
    Verdict { bearing, source } = debrief.verdicts[index]
    line = "{panel.title(index, bearing)} {verdict_word(source)}"
    sheet.write(1, row, line, map_view.verdict_ink(source))
    if index == chosen { sheet.write(0, row, "▸", palette.white) }
    if mark_look(debrief.marks[index]) is some((words, ink)) {
      sheet.write(panel.columns - 4, row, panel.call_word(bearing.call), palette.text)
      sheet.write(panel.columns - words.size, row + 1, words, ink)
    }

    row += heights[index]
  }
}

table mark_look(mark: Mark) -> (Str, Rgb)? {
  :uncalled    => none
  :not_counted => ("not counted", palette.muted)
  :right       => ("right", palette.green)
  :wrong       => ("wrong", palette.red)
}

table headline(status: hunt.Status) -> Str {
  :hunting   => "STILL HUNTING"
  :found     => "BEACON FOUND!"
  :benighted => "NIGHT HAS FALLEN"
  :gave_up   => "YOU GAVE UP"
}

table verdict_word(source: radio.Source?) -> Str {
  some(:true)    => "true"
  some(:echo(_)) => "echo"
  none           => "stray"
}
