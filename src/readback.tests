// Reads the screen back, so that a test sees what a player would.
import colors { ColorSupport }
import extra/tui { Color, Frame, Style }
import ./chart { Terrain }
import ./grid { Tile }
import ./picture { Picture }

pub const depths: List<ColorSupport> = [:true_color, :ansi256, :ansi16, :no_color]

// A cell as the eye sees it. In color, reverse video only swaps the two colors, so it's undone.
pub data Look { glyph: Char, style: Style }

fn look_of(glyph: Char, style: Style) -> Look {
  if not style.reverse or style.color is :usual { return Look { glyph, style } }
  Look {
    glyph,
    style: Style { ..style, color: style.background, background: style.color, reverse: false },
  }
}

pub fn Look.ink(self) -> Color { @style.color }

pub fn Look.paper(self) -> Color { @style.background }

// What's behind the glyph. With no color, only reverse video tells one from another.
pub fn Look.backdrop(self) -> (Color, Bool) { (@paper(), @style.reverse) }

pub fn Look.differs_from_paper(self) -> Bool { @ink() != @paper() }

pub fn Look.has_dots(self) -> Bool { Int(@glyph) / 256 == 0x28 }

// The whole screen, or a part of it.
pub data Screen { rows: List<List<Look>> }

pub fn Screen.new(frame: Frame) -> Screen {
  var rows = frame.runs()
    .map(runs => runs.flat_map(run => run.text.char_list().map(glyph => look_of(glyph, run.style))))
  for edit row in rows {
    row.grow_to(frame.columns, Look { glyph: ' ', style: Style {} })
  }

  Screen { rows }
}

// What a terminal with only these colors makes of a frame.
pub fn Screen.on_terminal(frame: Frame, depth: ColorSupport) -> Screen {
  var display = tui.Display.new(tui.Modes { palette: depth })
  var pane = tui.Pane.new(frame.columns, frame.rows, 0)
  _ = pane.push(display.draw(frame))
  Screen(pane.frame(0))
}

// A screen that shows just this picture, in full color.
pub fn Screen.of(sheet: Picture) -> Screen {
  var frame = Frame.new((sheet.columns, sheet.rows))
  sheet.copy_to(edit frame, 0, 0, :true_color)
  Screen(frame)
}

// The layout is written out again here, so that a slip in the view's is caught.
const panel_columns = 20
const footer_rows = 2

pub fn Screen.map(self) -> Screen {
  Screen { rows: @above_footer().map(looks => copy looks[..looks.size - panel_columns]) }
}

pub fn Screen.panel(self) -> Screen {
  Screen { rows: @above_footer().map(looks => copy looks.last_items(panel_columns)) }
}

pub fn Screen.footer(self) -> Screen { Screen { rows: @rows.last_items(footer_rows) } }

fn Screen.above_footer(self) -> [List<Look>] { @rows[..@rows.size - footer_rows] }

// What's inside the open dialog's border.
pub fn Screen.dialog(self) -> Screen {
  corners = @glyphs_where(look => look.glyph is '╭' | '╮' | '╰')
  [(_, left, top), (_, right, _), (_, _, foot)] = corners else panic("one dialog is open")
  Screen { rows: @rows[top + 1..foot].map(looks => copy looks[left + 1..right]) }
}

// The first row that has this text.
pub fn Screen.row_with(self, text: Str) -> Screen? {
  Screen { rows: [try @rows.first_where(looks => spelled(looks).contains(text))] }
}

// The first cells of the legend's row with this label, after the panel's margin.
pub fn Screen.samples_of(self, label: Str, count: Size) -> List<Look> {
  row = @panel().row_with(label) else panic("the legend has this label")
  row.rows[0][1..1 + count]
}

pub fn Screen.legend_paper(self, terrain: Terrain) -> Color {
  @samples_of(terrain.name, 1)[0].paper()
}

// Each row, without the blanks at its end.
pub fn Screen.lines(self) -> List<Text> { @rows.map(looks => "{spelled(looks).trim_end()}") }

pub fn Screen.text(self) -> Text { @lines().join("\n") }

pub fn Screen.contains(self, text: Str) -> Bool { @text().contains(text) }

// All of the words, with one blank between them.
pub fn Screen.words(self) -> Text { @text().words().list().join(" ") }

fn spelled(looks: [Look]) -> Text {
  var text = ""
  for look in looks { text.push_char(look.glyph) }
  text
}

// The glyph, column and row of each cell that passes the test, in reading order.
pub fn Screen.glyphs_where(self, passes: fn(Look) -> Bool) -> List<(Char, Int, Int)> {
  var found = List<(Char, Int, Int)>()
  for row, looks in @rows {
    for column, look in looks {
      if passes(look) { found.push((look.glyph, column, row)) }
    }
  }

  found
}

// Tiles are counted as on a map that starts in the screen's corner.
pub fn tile_at(column: Int, row: Int) -> Tile { Tile { x: column / 2, y: row } }

pub fn Screen.at(self, tile: Tile) -> List<Look> { @rows[tile.y][2 * tile.x..2 * tile.x + 2] }

pub fn Screen.text_at(self, tile: Tile) -> Text { spelled(@at(tile)) }

// The cells of the map that a line runs through.
pub fn Screen.line_cells(self) -> List<Look> {
  @map().rows.flat_map(looks => looks.filter(look => look.has_dots()))
}

// No line has the color of what's behind it.
pub fn Screen.expect_every_line_to_show(self) {
  for look in @line_cells() { expect look.differs_from_paper() }
}

// The middle of a braille dot, in dots from the screen's top left corner.
pub data ScreenDot { x: F64, y: F64, column: Int, row: Int, ink: Color }

pub fn Screen.dots(self) -> List<ScreenDot> {
  // Where dots 1 to 8 of a braille cell are.
  places = [(0, 0), (0, 1), (0, 2), (1, 0), (1, 1), (1, 2), (0, 3), (1, 3)]
  var dots = List<ScreenDot>()
  for (glyph, column, row) in @glyphs_where(look => look.has_dots()) {
    for bit, (across, down) in places {
      if Int(glyph) / 2.pow(bit) % 2 == 0 { continue }
      (x, y) = (F64(2 * column + across) + 0.5, F64(4 * row + down) + 0.5)
      dots.push(ScreenDot { x, y, column, row, ink: @rows[row][column].ink() })
    }
  }

  dots
}

pub fn ScreenDot.tile(self) -> Tile { tile_at(@column, @row) }

// How far a dot is along the line that leaves `origin` at this many degrees clockwise from straight
// up, and how far it is to either side.
pub fn ScreenDot.against_line(self, origin: (F64, F64), degrees: F64) -> (F64, F64) {
  (right, up) = (@x - origin.0, origin.1 - @y)
  (sin, cos) = (degrees.to_radians().sin(), degrees.to_radians().cos())
  (right * sin + up * cos, (right * cos - up * sin).abs())
}

pub fn ScreenDot.is_on_ray(self, origin: (F64, F64), degrees: Int) -> Bool {
  (along, aside) = @against_line(origin, F64(degrees))
  along > 0.0 and aside <= 0.501
}
