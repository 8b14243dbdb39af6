// Reads a picture back off the screen, so that a test sees what a player would.
import extra/tui { Color, Frame }
import ./picture { Picture }

pub data ScreenCell { column: Int, row: Int, glyph: Char, ink: Color, paper: Color }

// The middle of a braille dot, in dots from the screen's top left corner.
pub data ScreenDot { x: F64, y: F64, cell: ScreenCell }

pub fn cells_of(sheet: Picture) -> List<ScreenCell> {
  var frame = Frame.new((sheet.columns, sheet.rows)), cells = List<ScreenCell>()
  sheet.copy_to(edit frame, 0, 0)
  for row, runs in frame.runs() {
    var column = 0
    for run in runs {
      (front, back) = (run.style.color, run.style.background)
      (ink, paper) = if run.style.reverse { (back, front) } else { (front, back) }
      for glyph in run.text.chars {
        cells.push(ScreenCell { column, row, glyph, ink, paper })
        column += 1
      }
    }
  }

  cells
}

pub fn dots_of(sheet: Picture) -> List<ScreenDot> {
  // Where dots 1 to 8 of a braille cell are.
  places = [(0, 0), (0, 1), (0, 2), (1, 0), (1, 1), (1, 2), (0, 3), (1, 3)]
  var dots = List<ScreenDot>()
  for cell in cells_of(sheet) {
    if Int(cell.glyph) / 256 != 0x28 { continue }
    for bit, (across, down) in places {
      if Int(cell.glyph) / 2.pow(bit) % 2 == 0 { continue }
      dots.push(ScreenDot {
        x: F64(2 * cell.column + across) + 0.5,
        y: F64(4 * cell.row + down) + 0.5,
        cell,
      })
    }
  }

  dots
}

// How far a dot is along the line that leaves `origin` at this many degrees clockwise from straight
// up, and how far it is to either side.
pub fn ScreenDot.against_line(self, origin: (F64, F64), degrees: F64) -> (F64, F64) {
  (right, up) = (@x - origin.0, origin.1 - @y)
  (sin, cos) = (degrees.to_radians().sin(), degrees.to_radians().cos())
  (right * sin + up * cos, (right * cos - up * sin).abs())
}

pub fn ScreenDot.is_on_ray(self, origin: (F64, F64), degrees: Int) -> Bool {
  (along, aside) = @against_line(origin, F64(degrees))
  along > 0.0 and aside <= 0.501
}
