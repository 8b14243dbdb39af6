// Reads a picture back off the screen, so that a test sees what a player would.
import colors { ColorSupport }
import extra/tui { Color, Frame, Style }
import ./grid { Tile }
import ./picture { Picture }

pub data ScreenCell { column: Int, row: Int, glyph: Char, ink: Color, paper: Color }

// The middle of a braille dot, in dots from the screen's top left corner.
pub data ScreenDot { x: F64, y: F64, cell: ScreenCell }

pub fn cells_of(sheet: Picture) -> List<ScreenCell> {
  var frame = Frame.new((sheet.columns, sheet.rows)), cells = List<ScreenCell>()
  sheet.copy_to(edit frame, 0, 0, has_color: true)
  for row, runs in frame.runs() {
    var column = 0
    for run in runs {
      (front, back) = (run.style.color, run.style.background)
      (ink, paper) = if run.style.reverse { (back, front) } else { (front, back) }
      for glyph in run.text.chars {
        cells.push(ScreenCell { column, row, glyph, ink, paper })
        column += 1
      }
    }
  }

  cells
}

pub fn dots_of(sheet: Picture) -> List<ScreenDot> {
  // Where dots 1 to 8 of a braille cell are.
  places = [(0, 0), (0, 1), (0, 2), (1, 0), (1, 1), (1, 2), (0, 3), (1, 3)]
  var dots = List<ScreenDot>()
  for cell in cells_of(sheet) {
    if Int(cell.glyph) / 256 != 0x28 { continue }
    for bit, (across, down) in places {
      if Int(cell.glyph) / 2.pow(bit) % 2 == 0 { continue }
      dots.push(ScreenDot {
        x: F64(2 * cell.column + across) + 0.5,
        y: F64(4 * cell.row + down) + 0.5,
        cell,
      })
    }
  }

  dots
}

// How far a dot is along the line that leaves `origin` at this many degrees clockwise from straight
// up, and how far it is to either side.
pub fn ScreenDot.against_line(self, origin: (F64, F64), degrees: F64) -> (F64, F64) {
  (right, up) = (@x - origin.0, origin.1 - @y)
  (sin, cos) = (degrees.to_radians().sin(), degrees.to_radians().cos())
  (right * sin + up * cos, (right * cos - up * sin).abs())
}

pub fn ScreenDot.is_on_ray(self, origin: (F64, F64), degrees: Int) -> Bool {
  (along, aside) = @against_line(origin, F64(degrees))
  along > 0.0 and aside <= 0.501
}

pub const depths: List<ColorSupport> = [:true_color, :ansi256, :ansi16, :no_color]

// A cell as the eye sees it. In color, reverse video only swaps the two colors, so it's undone.
pub data Look { glyph: Char, style: Style }

fn look_of(glyph: Char, style: Style) -> Look {
  if not style.reverse or style.color is :usual { return Look { glyph, style } }
  Look {
    glyph,
    style: Style { ..style, color: style.background, background: style.color, reverse: false },
  }
}

pub fn Look.has_dots(self) -> Bool { Int(@glyph) / 256 == 0x28 }

// What's behind the glyph.
pub fn Look.backdrop(self) -> (Color, Bool) { (@style.background, @style.reverse) }

pub data Screen { rows: List<List<Look>> }

// What a terminal with only these colors makes of a frame.
pub fn Screen.new(frame: Frame, depth: ColorSupport) -> Screen {
  var display = tui.Display.new(tui.Modes { palette: depth })
  var pane = tui.Pane.new(frame.columns, frame.rows, 0)
  _ = pane.push(display.draw(frame))
  var rows = pane.frame(0)
    .runs()
    .map(runs => runs.flat_map(run => run.text.char_list().map(glyph => look_of(glyph, run.style))))
  for edit row in rows {
    row.grow_to(frame.columns, Look { glyph: ' ', style: Style {} })
  }

  Screen { rows }
}

// The two cells of a tile, on a map that starts in the screen's corner.
pub fn Screen.at(self, tile: Tile) -> List<Look> { @rows[tile.y][2 * tile.x..2 * tile.x + 2] }
